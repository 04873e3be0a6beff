// Adds to a text, without changing what's there.

pub data Insertion { at: Int, text: Text }

// Spells `text[..end]` with the first `count` insertions at their places.
spec fn spelling(text: [u8], insertions: [Insertion], count: Int, end: Int) -> [u8] {
  if not (0 <= end <= text.size) { return [] }
  if count <= 0 or count > insertions.size { return text[..end] }
  last = insertions[count - 1]
  if not (0 <= last.at <= end) { return [] }
  spelling(text, insertions, count - 1, last.at) + last.text.bytes + text[last.at..end]
}

// `insertions` are in the text's order.
pub fn applied(text: Str, insertions: [Insertion]) -> Text {
  claim result.bytes == spelling(text.bytes, insertions, insertions.size, text.size)
  claim result.size == text.size + insertions.sum(insertion => insertion.text.size)

  var longer = "", done = 0
  for count, insertion in insertions {
    invariant 0 <= done <= text.size
      and done == if count == 0 { 0 } else { insertions[count - 1].at }

    // The text up to the last insertion is spelled already.
    invariant longer.bytes == spelling(text.bytes, insertions, count, done)

    longer.add(text[done..insertion.at])
    longer.add(insertion.text)
    done = insertion.at
  }

  longer + text[done..]
}

expect applied("žák", [Insertion { at: 0, text: "[" }, Insertion { at: 5, text: "]" }]) == "[žák]"
