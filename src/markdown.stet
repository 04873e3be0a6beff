// Finds what Markdown doesn't treat as text, and the items of its lists.
import html
import ./words { digits }

// `visible` is `text` with its comments blanked, and its code and escapes overwritten by their
// first character. They have the same size, so what's found in one can be cut from the other.
pub type Source { pub readonly text: Str, pub readonly visible: Text }
  claim @visible.size == @text.size
  claim every at, byte in @visible.bytes { is_kept_or_hidden(@text[at], byte) }

spec fn is_kept_or_hidden(byte: u8, shown: u8) -> Bool {
  shown == byte or shown is ' ' | '`' | '~' | '\\'
}

// An item runs from its bullet to the end of its last line, without the line break. `unindented` is
// where a line begins that's only part of it because no blank line comes between.
pub data Item { start: Int, end: Int, unindented: Int? = none }

pub const emphasis = ascii_set("*_")
const markup = ascii_set("\\`~<")
const margin = ascii_set(" \t>")

pub fn Source.new(text: Str) -> Source {
  var visible = ""
  while visible.size < text.size {
    at = visible.size
    rest = text[at..]
    if comment_size(text, at) is some(size) {
      visible.add(" ".repeat(size))
    } else if code_size(text, at) is some(size) {
      visible.add(rest[..1].repeat(size))
    } else {
      visible.add(rest[..(rest.bytes[1..].find_in(markup) else rest.size - 1) + 1])
    }
  }

  Source { text, visible }
}

// Returns false if `text` leaves a comment or a fence open, which could hide what's put after it.
// A <!-- with no --> after it counts as open, even where it's only text.
pub fn is_closed(text: Str) -> Bool {
  visible = Source("{text}\n\n-->").visible
  last_close = text.size - (text.cut_last_text("-->").1 else text).size
  visible.ends_with("-->") and not visible[last_close..].contains("<!--")
}

// Returns the size of the comment that begins at `at`. One that follows other text on its line has
// to end before the next blank line.
fn comment_size(text: Str, at: Int) -> Int? {
  claim if result is some(size) { at + size <= text.size }

  rest = text[at..]
  if not rest.starts_with("<!--") { return none }
  close = try rest.bytes.find_bytes("-->")
  is_stray = rest[..close + 3].split('\n').any(is_blank_line)
    and not after_markers(last_line(text[..at])).is_empty()
  if is_stray { none } else { close + 3 }
}

// Returns the size of the fenced block, the code span or the escape that begins at `at`.
fn code_size(text: Str, at: Int) -> Int? {
  claim if result is some(size) { at + size <= text.size and text[at] is '`' | '~' | '\\' }

  rest = text[at..]
  if rest.bytes is ['\\', '\\' | '`' | '[' | ']' | '<', ..] { return 2 }
  if rest[0] is not '`' | '~' { return none }

  fence = run_at_start(rest)
  line_start = last_line(text[..at])
  content = after_markers(line_start)
  if fence.size >= 3 and content.is_empty() and not rest[fence.size..].cut('\n').0.has('`') {
    fenced_size(rest, fence, is_quoted: line_start.has('>'))
  } else if rest[0] == '`' {
    span_size(if is_one_line_block(content) { rest.cut('\n').0 } else { rest }, fence)
  } else {
    none
  }
}

fn last_line(text: Str) -> Str { (text.cut_last('\n').1 else text).trim_prefix("\u{feff}") }

fn run_at_start(text: Str) -> Str {
  text[..text.bytes.find_where(b => b != text[0]) else text.size]
}

// Skips what puts a line in a quotation, a list or a footnote.
fn after_markers(line: Str) -> Str {
  var rest = line.trim_start_chars(margin)
  while after_marker(rest) is some(after) { rest = after.trim_start_chars(margin) }
  rest
}

// Skips the "- ", "1. " or "[^1]: " with which an item or a footnote begins.
fn after_marker(text: Str) -> Str? {
  if text.starts_with("[^") { return (try text.cut(']').1).strip_prefix(":") }
  size = text.skip(0, digits)
  is_marker = if size == 0 {
    text.bytes is ['-' | '*' | '+', ' ' | '\t', ..]
  } else {
    text.bytes[size..] is ['.' | ')', ' ' | '\t', ..]
  }

  if is_marker { text[size + 2..] } else { none }
}

// That's a heading, or a row of a table.
fn is_one_line_block(content: Str) -> Bool { content.bytes is ['#' | '|', ..] }

fn fenced_size(text: Str, fence: Str, is_quoted: Bool) -> Int {
  var end = text.bytes.find_or_end('\n')
  while end < text.size {
    line = text[end + 1..].cut('\n').0
    if is_quoted and not line.trim_start().starts_with(">") { break }
    end += 1 + line.size
    content = (if is_quoted { line.trim_start_chars(margin) } else { line }).trim()
    if content.starts_with(fence) and content == run_at_start(content) { break }
  }

  text[..end].trim_suffix("\r").size
}

// Backticks that aren't closed in their paragraph are only themselves.
fn span_size(text: Str, ticks: Str) -> Int {
  var at = ticks.size
  while at < text.size {
    if text[at] == '`' {
      run = run_at_start(text[at..])
      at += run.size
      if run == ticks { return at }
    } else {
      if text[at] == '\n' and ends_paragraph(text[at + 1..].cut('\n').0) { break }
      at += 1
    }
  }

  ticks.size
}

fn ends_paragraph(line: Str) -> Bool {
  content = line.trim_start_chars(margin)
  is_blank_line(line) or after_marker(content) is not none or is_one_line_block(content)
}

// In a quotation, a blank line still has its >.
fn is_blank_line(line: Str) -> Bool { line.trim_start_chars(margin).is_blank() }

// The first line doesn't count, since `text` may begin at the end of one.
pub fn up_to_blank_line(text: Str) -> Str {
  var end = text.bytes.find_or_end('\n')
  while end < text.size {
    line = text[end + 1..].cut('\n').0
    if is_blank_line(line) { break }
    end += 1 + line.size
  }

  text[..end]
}

// Returns the visible text from `start` to the end of its paragraph or its table's cell, within
// `start..end`. If a [ comes first, the text ends with it, since another link may begin there.
pub fn Source.text_after(self, start: Int, end: Int) -> Str {
  for at in start..end {
    match @visible[at] {
      '[' => return @visible[start..at + 1]
      '|' => return @visible[start..at]
      '\n' if ends_block(last_line(@text[..at]), @text[at + 1..].cut('\n').0) =>
        return @visible[start..at]
      else => {}
    }
  }

  @visible[start..end]
}

// Returns true if the text of `line` doesn't go on in the `next` one.
fn ends_block(line: Str, next: Str) -> Bool {
  is_one_line_block(after_markers(line))
    or ends_paragraph(next)
    or quotation_depth(next) > quotation_depth(line)
    or ["```", "~~~", "---", "==="].any(mark => after_markers(next).starts_with(mark))
}

fn quotation_depth(line: Str) -> Int { line[..line.size - after_markers(line).size].count(">") }

pub data Span { start: Int, end: Int }

// Cuts the article wherever its text doesn't go on from one line to the next.
pub fn Source.paragraphs(self) -> List<Span> {
  var spans = List<Span>(), previous = Span { start: 0, end: 0 }, start = 0
  for visible_line in @visible.split('\n') {
    end = start + visible_line.size
    line = @text[start..end]
    above = @text[previous.start..previous.end]
    if edit spans.last() is some(span)
        and not is_blank_line(above)
        and not ends_block(above, without_wrapped_number(line, @text[span.start..span.end])) {
      span.end = end
    } else {
      spans.push(Span { start, end })
    }

    previous = Span { start, end }
    start = end + 1
  }

  spans
}

// Returns what each outermost pair of them holds. One that isn't closed ends with its paragraph.
pub fn Source.parentheses(self) -> List<Span> {
  var spans = List<Span>()
  for paragraph in @paragraphs() {
    var depth = 0
    for at in paragraph.start..paragraph.end {
      if @visible[at] == '(' {
        if depth == 0 { spans.push(Span { start: at + 1, end: paragraph.end }) }
        depth += 1
      } else if @visible[at] == ')' and depth > 0 {
        depth -= 1
        if depth == 0 { spans[spans.size - 1].end = at }
      }
    }
  }

  spans
}

// A wrapped line may begin with "2019) " or "15. ". Only a 1 begins a list in mid-paragraph.
fn without_wrapped_number(line: Str, paragraph: Str) -> Text {
  content = line.trim_start_chars(margin)
  number = content[..content.skip(0, digits)]
  first = paragraph.trim_start_chars(margin)
  is_in_list = first.skip(0, digits) > 0 and after_marker(first) is not none
  is_wrapped = number.size >= 4 or not (number is "" | "1" or is_in_list)
  if is_wrapped { line[..line.size - content.size] + "text" } else { line }
}

// Returns the items of each bulleted list at the left margin.
pub fn Source.lists(self) -> List<List<Item>> {
  var lists = List<List<Item>>(), items = List<Item>()
  var next = @text.size - @text.trim_prefix("\u{feff}").size, follows_blank = false
  for line in @visible[next..].split('\n') {
    start = next
    end = start + line.trim_suffix("\r").size
    next += line.size + 1
    is_indented = @text.get(start) is some(' ' | '\t') and not @text[start..end].is_blank()

    if has_bullet(line) {
      items.push(Item { start, end })
    } else if edit items.last() is some(item) {
      if is_indented {
        item.end = end
      } else if line.is_blank() {
        follows_blank = true
        continue
      } else if follows_blank or line.starts_with("#") {
        lists.push(replace(edit items, []))
      } else {
        item = Item { ..item, end, unindented: item.unindented else start }
      }
    }

    follows_blank = false
  }

  if not items.is_empty() { lists.push(items) }
  lists
}

// A rule such as "* * *" isn't an item.
fn has_bullet(line: Str) -> Bool {
  line.bytes is ['-' | '*' | '+', ' ' | '\t', ..]
    and not line.trim_chars(ascii_set("-* \t\r")).is_empty()
}

pub data Heading { start: Int, title: Text }

// Returns the headings that begin with # or are underlined, apart from those in quotations.
pub fn Source.headings(self) -> List<Heading> {
  var headings = List<Heading>(), paragraph = ""
  var next = @text.size - @text.trim_prefix("\u{feff}").size
  for line in @visible[next..].split('\n') {
    if heading_title(line, paragraph) is some(title) {
      headings.push(Heading { start: next, title })
      paragraph = ""
    } else if line.is_blank() {
      paragraph = ""
    } else {
      paragraph.add("{line}\n")
    }

    next += line.size + 1
  }

  headings
}

// `paragraph` has the lines right above this one.
fn heading_title(line: Str, paragraph: Str) -> Text? {
  content = line.trim()
  if content.is_empty() or line.starts_with("    ") or line.starts_with("\t") { return none }

  level = content.skip(0, "#")
  if 1 <= level <= 6 and content.get(level) is none | some(' ' | '\t') {
    return Text(content.trim_chars("#"))
  }

  is_underline = content[0] is '=' | '-' and content.bytes.all(b => b == content[0])
  is_text = not paragraph.is_empty() and after_markers(paragraph) == paragraph.trim_start()
  if is_underline and is_text { Text(paragraph) } else { none }
}

pub fn without_comments(text: Str) -> Text {
  var kept = "", done = 0
  while text[done..].cut_text("<!--") is (before, some(_)) {
    at = done + before.size
    size = comment_size(text, at)
    kept.add(if size is none { text[done..at + 1] } else { before })
    done = at + (size else 1)
  }

  kept + text[done..]
}

// Drops tags, and decodes references such as "&amp;". The < of "a < b" stays.
pub fn without_html(text: Str) -> Text {
  var kept = "", rest = text
  while rest.cut('<') is (before, some(inside)) {
    kept.add(before)
    if after_tag(inside) is some(after) {
      rest = after
    } else {
      kept.add("<")
      rest = inside
    }
  }

  html.unescape(kept + rest)
}

// `text` is what follows a <.
fn after_tag(text: Str) -> Str? {
  match text.bytes {
    ['a'..='z' | 'A'..='Z' | '/', ..] => text.cut('>').1
    else => none
  }
}

pub fn without_emphasis(text: Str) -> Text { text.replace("*", "").replace("_", "") }

// Drops tags and emphasis, and decodes character references.
pub fn without_markup(text: Str) -> Text { without_emphasis(without_html(text)) }

// Drops each "[^1]".
pub fn without_footnote_marks(text: Str) -> Text {
  var kept = "", rest = text
  while rest.cut_text("[^") is (before, some(inside)) and inside.cut(']').1 is some(after) {
    kept.add(before)
    rest = after
  }

  kept + rest
}

// Drops the second part of each "[text](address)" and "[text][name]".
pub fn without_link_targets(text: Str) -> Text {
  var kept = "", depth = 0
  for c in text.chars {
    if c is '(' | '[' and (depth > 0 or kept.ends_with("]")) {
      depth += 1
    } else if depth == 0 {
      kept.push_char(c)
    } else if c is ')' | ']' {
      depth -= 1
    }
  }

  kept
}
