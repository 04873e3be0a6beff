// Decides where a link's brackets can go without changing what a reader sees.
import ./markdown { Source, Span, emphasis }
import ./prose
import ./words

// Returns `span` with the marks that it takes to hold each emphasis whole, as in "*Novák* 2019".
// Returns none if no link can hold it. `text` is its paragraph.
pub fn around(text: Str, span: Span) -> Span? {
  label = text[span.start..span.end]
  visible = Source(label).visible

  // A tag may begin or end outside, and a comment on a line of its own ends the paragraph.
  if visible.has('<') or (label.has('<') and label.has('\n')) { return none }

  before = text[..span.start].trim_end_chars(emphasis)
  after = text[span.end..].trim_start_chars(emphasis)
  marks_before = span.start - before.size
  marks_after = text.size - after.size - span.end

  // A bracket would change whether these marks open or close anything.
  if marks_before > 0 and closes_emphasis(before) { return none }
  if marks_after > 0 and words.starts_with_word(after) { return none }

  // A link that ended inside "2019’Žák" would leave a new word for a second run to find.
  if not label.ends_with(")") and prose.after_glue(text[span.end..]) is not none { return none }

  (unopened, unclosed) = loose_marks(visible)
  if unopened > marks_before or unclosed > marks_after { return none }

  // These would make the link an image, an escape, a footnote or another link's name.
  start = span.start - unopened
  if text.get(start - 1) is some('!' | '\\' | '^' | ']') { return none }
  Span { start, end: span.end + unclosed }
}

// Counts the marks that close an emphasis from before `label`, and those that open one for after.
pub fn loose_marks(label: Str) -> (Int, Int) {
  var unopened = 0, unclosed = 0
  for at, byte in label.bytes {
    if not emphasis.has(byte) { continue }
    if not closes_emphasis(label[..at].trim_end_chars(emphasis)) {
      unclosed += 1
    } else if unclosed > 0 {
      unclosed -= 1
    } else {
      unopened += 1
    }
  }

  (unopened, unclosed)
}

// Returns true if a mark right after `text` would close an emphasis, and not open one.
fn closes_emphasis(text: Str) -> Bool {
  var rest = text
  rest.next_back() is some(last) and (words.is_word_char(last) or last is '.' | ',' | ':' | ')')
}
