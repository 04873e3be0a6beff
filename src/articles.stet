// Cuts an article into its bibliography entries, its citations and the text around them.
import scan { LineIndex }
import ./alphabet { Alphabet }
import ./markdown { Item, Source }
import ./references { Reference }
import ./remarks { Remark }

// This is `{before}[{label}]({target})` in the article. `before` is the text since the last
// citation.
pub data Citation { before: Text, label: Text, target: Text, key: Text, line: Int }

pub data Passage { citations: List<Citation>, end: Text }

// This is `{head}{suffix}{rest}` in the article, where `head` ends with the year.
pub data Entry {
  head: Text,
  suffix: Text,
  rest: Passage,
  key: Text,
  reference: Reference,
  line: Int,
  list: Int,  // A bibliography may have several lists, such as sources and literature.
}

// Each entry has a passage before it, and the last has one after it too.
pub data Article { passages: List<Passage>, entries: List<Entry> }
  where passages.size == entries.size + 1

const anchor_start = "<a id=\"ref-"
const anchor_end = "\"></a>"
const target_start = "#ref-"
const entry_form = "an entry has to begin its line with - {anchor_start}KEY{anchor_end}"
const citation_form = "a citation has to be written as [Novák 2019]({target_start}KEY)"

pub fn Passage.text(self) -> Text {
  @citations.map(cited => "{cited.before}[{cited.label}]({cited.target})").join("") + @end
}

// Returns the text without its citations, which is the part that a repair never changes.
pub fn Passage.prose(self) -> Text { @citations.map(cited => cited.before).join("") + @end }

pub fn Article.text(self) -> Text {
  var text = @passages[0].text()
  for at, entry in @entries {
    text.add("{entry.head}{entry.suffix}{entry.rest.text()}{@passages[at + 1].text()}")
  }

  text
}

type Reader { source: Source, lines: LineIndex }

pub fn parse(text: Str, alphabet: Alphabet) -> Article {
  reader = Reader { source: Source(text), lines: LineIndex(text) }
  var passages = List<Passage>(), entries = List<Entry>(), keys = Set<Text>(), done = 0
  for list, items in reader.source.lists() {
    if items.all(item => reader.anchor(item) is none) { continue }
    for item in items {
      passages.push(reader.passage(done, item.start))
      entry = reader.entry(item, list, alphabet)
      if not keys.add(entry.key) {
        fail reader.remark(item.start, "an earlier entry has the key {entry.key} too")
      }

      entries.push(entry)
      done = item.end
    }
  }

  passages.push(reader.passage(done, text.size))
  if entries.is_empty() { fail reader.remark(0, "found no bibliography: {entry_form}") }
  Article { passages, entries }
}

fn Reader.remark(self, at: Int, message: Str) -> Remark {
  Remark { line: @lines.line_at(at), message }
}

// Returns the key in the anchor that an item begins with, and the offset at which the anchor ends.
fn Reader.anchor(self, item: Item) -> (Text, Int)? {
  after_bullet = @source.visible[item.start + 1..item.end].trim_start()
  (key, rest) = (try after_bullet.strip_prefix(anchor_start)).cut_text(anchor_end)
  if key.is_empty() or key.bytes.any(b => b.is_space() or b is '"' | '(' | ')') { return none }
  (key, item.end - (try rest).size)
}

fn Reader.entry(self, item: Item, list: Int, alphabet: Alphabet) -> Entry {
  (key, start) = @anchor(item) else fail @remark(item.start, entry_form)
  if item.unindented is some(at) {
    fail @remark(at, "indent this line if it's part of entry {key}, or put a blank line before it")
  }

  if not markdown.is_closed(@source.text[item.start..item.end]) {
    fail @remark(start, "entry {key}: a comment or a block of code isn't closed")
  }

  reference = references.parse(@source.visible[start..item.end], alphabet) catch problem {
    fail @remark(start, "entry {key}: {problem.message}")
  }

  suffix_start = start + reference.year.suffix_start
  suffix_end = start + reference.year.end
  Entry {
    head: @source.text[item.start..suffix_start],
    suffix: @source.text[suffix_start..suffix_end],
    rest: @passage(suffix_end, item.end),
    key,
    reference,
    line: @lines.line_at(item.start),
    list,
  }
}

// Anchors and links of other forms are refused, since they'd go stale without anyone noticing.
fn Reader.passage(self, start: Int, end: Int) -> Passage {
  visible = @source.visible[..end]
  if visible[start..].bytes.find_bytes("id=\"ref-") is some(at) {
    fail @remark(start + at, entry_form)
  }

  var citations = List<Citation>(), done = start, searched = start
  while visible[searched..].bytes.find_bytes(target_start) is some(distance) {
    at = searched + distance
    searched = at + target_start.size
    if is_inside_address(visible, at) { continue }

    citation = @citation(done, at, end) else fail @remark(at, citation_form)
    done = at + citation.target.size + 1
    searched = done
    citations.push(citation)
  }

  Passage { citations, end: @source.text[done..end] }
}

// The fragment in "https://example.org/#ref-1" belongs to another document.
fn is_inside_address(text: Str, at: Int) -> Bool {
  text.get(at - 1) is some(b) and not b.is_space() and b is not '(' | '<' | '{' | '"' | '\'' | ':'
}

// Reads the link whose target begins at `at`. All of it has to be within `start..end`.
fn Reader.citation(self, start: Int, at: Int, end: Int) -> Citation? {
  up_to_label_end = try @source.visible[start..at].strip_suffix("](")
  open = start + try opening_bracket(up_to_label_end)
  target = @source.text[at..at + try @source.visible[at..end].bytes.find(')')]
  Citation {
    before: @source.text[start..open],
    label: @source.text[open + 1..at - 2],
    target,
    key: target.trim_prefix(target_start).cut(' ').0,
    line: @lines.line_at(open),
  }
}

// Finds the last [ that hasn't been closed.
fn opening_bracket(text: Str) -> Int? {
  var depth = 0
  for at, byte in reverse text.bytes {
    if byte == ']' { depth += 1 }
    if byte == '[' {
      if depth == 0 { return at }
      depth -= 1
    }
  }

  none
}
