// Gives the text in which plain citations are looked for, as a reader sees it.
import html
import unicode
import ./articles
import ./markdown { Source, Span }
import ./words

// A citation that's linked already. Its label stays in view, since a series may go on from it.
pub data Link { label: Span, key: Text }

// `shown` has the same size as `typed`, which begins at `start` in the article. Marks that a
// reader doesn't see are blank, and code and other links are overwritten. Other offsets are in
// `shown`. `is_markdown` is false where a link would be printed as it's typed.
pub data Paragraph { start: Int, typed: Text, shown: Text, links: List<Link>, is_markdown: Bool }

pub fn Paragraph.link_at(self, offset: Int) -> read Link? {
  link = try @links.get(@links.partition_point(link => link.label.end <= offset))
  if link.label.start <= offset { link } else { none }
}

pub fn Paragraph.end_of_links_before(self, offset: Int) -> Int {
  @links[..@links.partition_point(link => link.label.end <= offset)].last()?.label.end else 0
}

// A word, or one other character. `text` has its character references decoded.
pub data Token { text: Text, start: Int, end: Int }

const hidden: u8 = '`'
const style_tags = "b cite em i small span strong u".words().map(Text)

const block_tags = """
  aside blockquote center dd details div dl dt figcaption figure h1 h2 h3 h4 h5 h6 li ol p pre
  script section style table tbody td th thead tr ul
  """.words()
  .map(Text)

const tag_chars = ascii_set_where(c => c is 'a'..='z' | 'A'..='Z' | '0'..='9')
const address_ends = ascii_set(" \t\r\n<[]")

// Leaves out the bibliography's entries.
pub fn paragraphs(source: Source) -> List<Paragraph> {
  entries = articles.bibliography_items(source)
  defined = Set.of(source.visible.split('\n').filter_map(defined_name))
  source.paragraphs().filter_map(span => {
    before = entries[..entries.partition_point(entry => entry.start < span.end)]
    if before.last() is some(entry) and span.start < entry.end { return none }
    paragraph(source, span, defined)
  })
}

// Returns a piece of prose as a paragraph shows it.
pub fn shown(text: Str) -> Text {
  paragraph(Source(text), Span { start: 0, end: text.size }, Set()).shown
}

// `defined` are the names that the article has given addresses to.
fn paragraph(source: Source, span: Span, defined: Set<Text>) -> Paragraph {
  visible = source.visible[span.start..span.end]
  var shown = copy visible.bytes, links = List<Link>(), brackets = List<Int>(), at = 0
  while at < visible.size {
    var end = at + 1
    if markup_at(visible, at) is some((size, filler)) {
      end = at + size
      shown[at..end].fill(filler)
    } else if visible[at] == '[' {
      brackets.push(at)
    } else if visible[at] == ']' and brackets.pop() is some(open) {
      if link_end(visible, open, at, defined) is some(after) {
        end = after
        if visible[at..end].strip_prefix("]({articles.target_start}") is some(target) {
          key = target.trim_suffix(")").cut(' ').0
          links.push(Link { label: Span { start: open + 1, end: at }, key })
          shown[open] = ' '
          shown[at..end].fill(' ')
        } else {
          shown[open..end].fill(hidden)
        }
      } else if is_first_edition(visible.bytes[open + 1..at]) {
        shown[open..end].fill(' ')
      }
    }

    at = end
  }

  is_front_matter = span.start == 0 and visible.starts_with("---")
  is_html = tag_name(visible.trim_start()) is some(name) and block_tags.has(name)
  Paragraph {
    start: span.start,
    typed: source.text[span.start..span.end],
    shown: shown.into_text() else panic("only whole characters are overwritten"),
    links,
    is_markdown: not is_front_matter and not is_html,
  }
}

// Returns the size of the tag, the address or the like that begins at `at`, and what to show of it.
fn markup_at(visible: Str, at: Int) -> (Int, u8)? {
  match visible.bytes[at..] {
    ['<', ..] => tag(visible[at..])
    [':', '/', '/', ..] | ['w', 'w', 'w', '.', ..] => (address_size(visible[at..]), hidden)
    ['[', ..] if at == 0 or visible[at - 1] == '\n' => {
      line = visible[at..].cut('\n').0
      if defined_name(line) is none { none } else { (line.size, hidden) }
    }

    // This is how `Source` shows "\[1925\]".
    ['\\', '\\', _, _, _, _, '\\', '\\', ..] if is_first_edition(visible.bytes[at + 2..at + 6]) =>
      (8, ' ')
    else => none
  }
}

fn is_first_edition(in_brackets: [u8]) -> Bool {
  in_brackets.size == 4 and in_brackets.all(b => b.is_digit())
}

fn tag_name(text: Str) -> Text? {
  rest = (try text.strip_prefix("<")).trim_prefix("/")
  name = rest[..rest.skip(0, tag_chars)]
  is_name = name.get(0) is some(first)
    and first.is_letter()
    and rest.get(name.size) is some(' ' | '\t' | '\r' | '\n' | '/' | '>' | ':' | '@')
  if is_name { name.lower_ascii() } else { none }
}

// A link's text goes with its tag.
fn tag(text: Str) -> (Int, u8)? {
  name = try tag_name(text)
  size = 1 + try text.bytes.find('>')
  if name == "a" and text[..size].lower_ascii().contains("href") {
    return (text.bytes.find_bytes("</a>") else text.bytes.find_bytes("</A>") else size, hidden)
  }

  (size, if style_tags.has(name) { ' ' } else { hidden })
}

// A parenthesis that the address didn't open belongs to the sentence.
fn address_size(text: Str) -> Int {
  address = text[..text.bytes.find_in(address_ends) else text.size]
  if address.count(")") > address.count("(") { address.cut_last(')').0.size } else { address.size }
}

// Returns the name in a line such as `[web]: https://example.org "Title"`.
fn defined_name(line: Str) -> Text? {
  (name, rest) = (try line.strip_prefix("[")).cut_text("]:")
  title = (try rest).trim().cut(' ').1 else ""
  if name.starts_with("^") or name.has(']') { return none }
  if title.trim().get(0) is none | some('"' | '\'' | '(') { words.name_key(name) } else { none }
}

// Returns where the link ends whose text is in the brackets at `open` and `close`, if it's one.
fn link_end(visible: Str, open: Int, close: Int, defined: Set<Text>) -> Int? {
  text = visible[open + 1..close]
  rest = visible[close + 1..]
  is_footnote = text.starts_with("^")
  size = match rest.bytes {
    _ if is_footnote => 0
    ['(', ..] => try parentheses_size(rest)
    ['[', next, ..] if next != '^' => 1 + try rest.bytes.find(']')
    else => if defined.has(words.name_key(text)) { 0 } else { return none }
  }

  close + 1 + size
}

fn parentheses_size(text: Str) -> Int? {
  var depth = 0
  for at, byte in text.bytes {
    if byte == '(' { depth += 1 }
    if byte == ')' { depth -= 1 }
    if depth == 0 { return at + 1 }
  }

  none
}

// Returns the tokens that a reader sees, decoded and with their offsets. Leaves out spaces,
// emphasis and backslashes. "O’Neill" and "file_name" are one word each. Use this to read a
// paragraph or to cut a text, and `words.tokens` to see a text as it's typed.
pub fn tokens(text: Str) -> List<Token> {
  var found = List<Token>(), rest = words.skip_spaces(text)
  while not rest.is_empty() {
    start = text.size - rest.size
    (first, after_first) = words.next_token(rest)
    rest = after_first
    if words.starts_with_word(html.unescape(first)) {
      while after_glue(rest) is some(after) { rest = words.next_token(after).1 }
    }

    end = text.size - rest.size
    token = html.unescape(text[start..end])
    if token is not "*" | "_" | "\\" and not unicode.trim(token).is_empty() {
      found.push(Token { text: token, start, end })
    }

    rest = words.skip_spaces(rest)
  }

  found
}

// Skips a character that makes one word of two.
pub fn after_glue(text: Str) -> Str? {
  if text.is_empty() or text[0] == ' ' { return none }
  (glue, rest) = words.next_token(text)
  if words.name_key(glue) is "'" | "_" and words.starts_with_word(rest) { rest } else { none }
}

// Drops the tokens of `phrase`, which has spaces between them, from the end of `tokens`.
pub fn without(tokens: [Token], phrase: Str) -> [Token]? {
  count = phrase.count(" ") + 1
  if spelling(tokens.last_items(count)) == phrase { tokens[..tokens.size - count] } else { none }
}

pub fn spelling(tokens: [Token]) -> Text { tokens.map(token => token.text).join(" ") }

// Counts the tokens that begin before `offset`.
pub fn count_before(tokens: [Token], offset: Int) -> Int {
  tokens.partition_point(token => token.start < offset)
}
