// Cuts an article into its bibliography entries, its citations and the text around them.
import scan { LineIndex }
import unicode
import ./alphabet { Alphabet }
import ./markdown { Item, Source, Span }
import ./references { Reference }
import ./remarks { Remark }

// This is `{before}[{label}]({target})` in the article. `before` is the text since the last
// citation, and `visible_before` is the same with its comments and code hidden. `visible_after` is
// what follows the link, as `Source.text_after` gives it. `ends_in_parentheses` says that one is
// open where the label ends.
pub data Citation {
  before: Text,
  label: Text,
  target: Text,
  key: Text,
  line: Int,
  visible_before: Text,
  visible_after: Text,
  ends_in_parentheses: Bool,
}

pub data Passage { citations: List<Citation>, end: Text }

// This is `{head}{suffix}{rest}` in the article, where `head` ends with the year.
pub data Entry {
  head: Text,
  suffix: Text,
  rest: Passage,
  key: Text,
  reference: Reference,
  line: Int,
  list: Int,  // A bibliography may have several lists, such as sources and literature.
}

// Each entry has a passage before it, and the last has one after it too.
pub data Article { passages: List<Passage>, entries: List<Entry> }
  where passages.size == entries.size + 1

pub const key_attribute = "id=\"ref-"
const anchor_start = "<a {key_attribute}"
const anchor_end = "\"></a>"
pub const target_start = "#ref-"
const entry_form = "an entry has to begin its line with - {anchor_start}KEY{anchor_end}"
const citation_form = "a citation has to be written as [Novák 2019]({target_start}KEY)"

const bibliography_titles: List<Text> = [
  "literatura", "seznam literatury", "použitá literatura", "bibliografie", "references",
]

pub fn anchor_of(key: Str) -> Text { "{anchor_start}{key}{anchor_end}" }

spec fn Citation.spelling(self) -> [u8] {
  @before.bytes + ['['] + @label.bytes + [']', '('] + @target.bytes + [')']
}

spec fn Passage.spelling(self) -> [u8] {
  @citations.flat_map(cited => cited.spelling()) + @end.bytes
}

spec fn Entry.spelling(self) -> [u8] { @head.bytes + @suffix.bytes + @rest.spelling() }

// Spells the first `count` entries, each with the passage before it.
spec fn spelling(passages: [Passage], entries: [Entry], count: Int) -> [u8] {
  if count <= 0 or count > min(passages.size, entries.size) { return [] }
  spelling(passages, entries, count - 1)
    + passages[count - 1].spelling()
    + entries[count - 1].spelling()
}

spec fn Article.spelling(self) -> [u8] {
  spelling(@passages, @entries, @entries.size) + @passages[@entries.size].spelling()
}

pub fn Passage.text(self) -> Text {
  claim result.bytes == @spelling()

  var text = ""
  for cited in @citations { text.add("{cited.before}[{cited.label}]({cited.target})") }

  text + @end
}

// Returns the text between the citation at this position and the next.
pub fn Passage.text_after(self, at: Int) -> Str {
  if @citations.get(at + 1) is some(next) { next.before } else { @end }
}

// Returns the text without its citations, which is the part that a repair never changes.
pub fn Passage.prose(self) -> Text { @citations.map(cited => cited.before).join("") + @end }

pub fn Article.text(self) -> Text {
  claim result.bytes == @spelling()

  var text = @passages[0].text()
  for at, entry in @entries {
    invariant text.bytes == spelling(@passages, @entries, at) + @passages[at].spelling()

    text.add("{entry.head}{entry.suffix}{entry.rest.text()}{@passages[at + 1].text()}")
  }

  text
}

// Finds an entry that's inside a comment. Sorting can do that, by moving an entry's --> ahead of
// the blank line that kept an earlier <!-- from opening one.
pub fn Article.hidden_entry(self) -> read Entry? {
  visible = Source(@text()).visible
  if visible.count(anchor_start) == @entries.size { return none }
  @entries.first_where(entry => not visible.contains(anchor_of(entry.key)))
}

// Returns the items of each list that has a key, or is under a bibliography's heading.
pub fn bibliography_items(source: Source) -> List<Item> {
  headings = source.headings()
  lists = source.lists().filter(items => {
    above = headings[..headings.partition_point(heading => heading.start < items[0].start)]
    items.any(item => anchor(source, item) is not none)
      or (above.last() is some(heading) and is_bibliography_title(heading.title))
  })

  lists.join([])
}

fn is_bibliography_title(title: Str) -> Bool {
  shown = markdown.without_markup(title)
  bibliography_titles.has(unicode.nfc(unicode.lower(unicode.words(shown).join(" "))))
}

// Returns the key of every anchor and link, even in a comment, from which it may be brought back.
pub fn keys_in(text: Str) -> Set<Text> {
  var keys = Set<Text>()
  for start in [key_attribute, target_start] {
    var done = 0
    while text.bytes[done..].find_bytes(start) is some(distance) {
      at = done + distance
      done = at + start.size
      if start == target_start and is_inside_address(text, at) { continue }
      keys.add(text[done..done + (text.bytes[done..].find_where(ends_key) else text.size - done)])
    }
  }

  keys
}

fn ends_key(byte: u8) -> Bool { byte.is_space() or byte is '"' | '(' | ')' }

type Reader { source: Source, lines: LineIndex, parentheses: List<Span> }

pub fn parse(text: Str, alphabet: Alphabet) -> Article {
  // Nothing is lost by cutting an article up and putting it together again.
  claim if succeeds { result.text() == text }

  // A key has only one entry.
  claim if succeeds { result.entries.all_distinct(entry => entry.key) }

  source = Source(text)
  reader = Reader { source, lines: LineIndex(text), parentheses: source.parentheses() }
  var passages = List<Passage>(), entries = List<Entry>(), keys = Set<Text>(), done = 0
  for list, items in reader.source.lists() {
    invariant spelling(passages, entries, entries.size) == text.bytes[..done]

    if items.all(item => anchor(reader.source, item) is none) { continue }
    for item in items {
      invariant passages.size == entries.size and 0 <= done <= text.size
      invariant spelling(passages, entries, entries.size) == text.bytes[..done]
      invariant entries.all_distinct(each => each.key)
        and every each in entries { keys.has(each.key) }

      spec earlier_passages = passages
      spec earlier_entries = entries
      passages.push(reader.passage(done, item.start))
      entry = reader.entry(item, list, alphabet)
      if not keys.add(entry.key) {
        fail reader.remark(item.start, "an earlier entry has the key {entry.key} too")
      }

      entries.push(entry)
      proof same_start(earlier_passages, earlier_entries, passages, entries, earlier_entries.size)
      done = item.end
    }
  }

  passages.push(reader.passage(done, text.size))
  if entries.is_empty() { fail reader.remark(0, "found no bibliography: {entry_form}") }
  Article { passages, entries }
}

proof fn same_start(a: [Passage], b: [Entry], c: [Passage], d: [Entry], count: Int) {
  require a.is_prefix_of(c), b.is_prefix_of(d), count <= a.size, count <= b.size

  claim spelling(a, b, count) == spelling(c, d, count)

  if count > 0 { same_start(a, b, c, d, count - 1) }
}

fn Reader.remark(self, at: Int, message: Str) -> Remark {
  Remark { line: @lines.line_at(at), message }
}

// Returns the key in the anchor that an item begins with, and the offset at which the anchor ends.
fn anchor(source: Source, item: Item) -> (Text, Int)? {
  after_bullet = source.visible[item.start + 1..item.end].trim_start()
  (key, rest) = (try after_bullet.strip_prefix(anchor_start)).cut_text(anchor_end)
  if key.is_empty() or key.bytes.any(ends_key) { return none }
  (key, item.end - (try rest).size)
}

fn Reader.entry(self, item: Item, list: Int, alphabet: Alphabet) -> Entry {
  claim if succeeds {
    0 <= item.start <= item.end <= @source.text.size
      and result.spelling() == @source.text.bytes[item.start..item.end]
  }

  (key, start) = anchor(@source, item) else fail @remark(item.start, entry_form)
  if item.unindented is some(at) {
    fail @remark(at, "indent this line if it's part of entry {key}, or put a blank line before it")
  }

  if not markdown.is_closed(@source.text[item.start..item.end]) {
    fail @remark(start, "entry {key}: a comment or a block of code isn't closed")
  }

  reference = references.parse(@source.visible[start..item.end], alphabet) catch problem {
    fail @remark(start, "entry {key}: {problem.message}")
  }

  suffix_start = start + reference.year.suffix_start
  suffix_end = start + reference.year.end
  Entry {
    head: @source.text[item.start..suffix_start],
    suffix: @source.text[suffix_start..suffix_end],
    rest: @passage(suffix_end, item.end),
    key,
    reference,
    line: @lines.line_at(item.start),
    list,
  }
}

// Anchors and links of other forms are refused, since they'd go stale without anyone noticing.
fn Reader.passage(self, start: Int, end: Int) -> Passage {
  claim if succeeds {
    0 <= start <= end <= @source.text.size and result.spelling() == @source.text.bytes[start..end]
  }

  visible = @source.visible[..end]
  if visible[start..].bytes.find_bytes(key_attribute) is some(at) {
    fail @remark(start + at, entry_form)
  }

  var citations = List<Citation>(), done = start, searched = start
  while visible[searched..].bytes.find_bytes(target_start) is some(distance) {
    invariant citations.flat_map(cited => cited.spelling()) == @source.text.bytes[start..done]

    at = searched + distance
    searched = at + target_start.size
    if is_inside_address(visible, at) { continue }

    citation = @citation(done, at, end) else fail @remark(at, citation_form)
    done = at + citation.target.size + 1
    searched = done
    citations.push(citation)
  }

  Passage { citations, end: @source.text[done..end] }
}

// The fragment in "https://example.org/#ref-1" belongs to another document.
fn is_inside_address(text: Str, at: Int) -> Bool {
  text.get(at - 1) is some(b) and not b.is_space() and b is not '(' | '<' | '{' | '"' | '\'' | ':'
}

// Reads the link whose target begins at `at`. All of it has to be within `start..end`.
fn Reader.citation(self, start: Int, at: Int, end: Int) -> Citation? {
  claim if result is some(cited) {
    0 <= start <= at < at + cited.target.size + 1 <= end <= @source.text.size
      and cited.spelling() == @source.text.bytes[start..at + cited.target.size + 1]
  }

  up_to_label_end = try @source.visible[start..at].strip_suffix("](")
  open = start + try opening_bracket(up_to_label_end)
  target = @source.text[at..at + try @source.visible[at..end].bytes.find(')')]
  Citation {
    before: @source.text[start..open],
    label: @source.text[open + 1..at - 2],
    target,
    key: target.trim_prefix(target_start).cut(' ').0,
    line: @lines.line_at(open),
    visible_before: @source.visible[start..open],
    visible_after: @source.text_after(at + target.size + 1, end),
    ends_in_parentheses: @is_in_parentheses(at - 2),
  }
}

fn Reader.is_in_parentheses(self, at: Int) -> Bool {
  @parentheses.get(@parentheses.partition_point(span => span.end <= at)) is some(span)
    and span.start <= at
}

// Finds the last [ that hasn't been closed.
fn opening_bracket(text: Str) -> Int? {
  claim if result is some(at) { 0 <= at < text.size and text[at] == '[' }

  var depth = 0
  for at, byte in reverse text.bytes {
    if byte == ']' { depth += 1 }
    if byte == '[' {
      if depth == 0 { return at }
      depth -= 1
    }
  }

  none
}
