// Adds to a text, without changing what's there.

pub data Insertion { at: Int, text: Text }

// `insertions` are in the text's order.
pub fn applied(text: Str, insertions: [Insertion]) -> Text {
  var longer = "", done = 0
  for insertion in insertions {
    longer.add(text[done..insertion.at])
    longer.add(insertion.text)
    done = insertion.at
  }

  longer + text[done..]
}

expect applied("žák", [Insertion { at: 0, text: "[" }, Insertion { at: 5, text: "]" }]) == "[žák]"
