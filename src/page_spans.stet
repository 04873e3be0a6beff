// Finds the pages that follow a year, so that they can move with it.
import html
import ./conjunctions
import ./link_spans
import ./markdown { Span, emphasis }
import ./pages
import ./prose { Token, spelling, without }
import ./words { digits }

// `text` is the rest of a label after its year. All of that is pages, apart from a separator and
// whatever closes something that began before the year.
pub fn in_label(text: Str) -> Span {
  start = closers_size(text)
  all = prose.tokens(text[start..start + balanced_size(text[start..])])
  var tokens = all[..]
  if tokens is [.., last] and conjunctions.all.has(last.text) { tokens = tokens[..tokens.size - 1] }
  if tokens.last()?.text is some("," | ";" | ":" | ".") and not ends_with_onward(tokens) {
    tokens = tokens[..tokens.size - 1]
  }

  span_of(text, start, tokens)
}

// `text` is the prose after a link. Only a plain list of numbers is taken for its pages.
pub fn after_link(text: Str) -> Span {
  start = closers_size(text)
  tokens = prose.tokens(text[start..])
  var count = 0, is_marked = false
  while tokens[count..].find_where(token => token.text[0].is_digit()) is some(distance) {
    lead = tokens[count..count + distance]
    before_mark = without_mark(lead)
    joiner = spelling(before_mark else lead)
    is_range = count > 0 and joiner is "–" | "-" | "- -" | "až" | "/"
    is_listed =
      joiner is "," | ":" or (count > 0 and (joiner == ";" or conjunctions.spelled.has(joiner)))
    if not (is_range or is_listed or (before_mark is not none and joiner == "")) { break }

    is_marked = before_mark is not none or (is_range and is_marked)
    count += distance + 1
    count += onward_size(tokens[count - 1..])
  }

  // The 12 of "s. 5, 12 let poté" is no page.
  is_doubtful =
    not is_marked and counts_something(tokens[count..].first_items(2).map(it => it.text))
  span_of(text, start, tokens[..if is_doubtful { 0 } else { count }])
}

// Returns true if there may be pages in the `rest` of a citation's clause, after those `found`.
pub fn may_be_left(found: Str, rest: Str) -> Bool {
  shown = markdown.without_footnote_marks(markdown.without_html(rest))
  tokens = words.tokens(markdown.without_emphasis(shown)).map(Text)
  var other_words = 0
  for at, token in tokens {
    lead = tokens[..at]
    is_numeral = pages.is_number(token)
      and (pages.are_announced_by(found + lead.last_items(2).join(" "))
        or not (token.size == 1 or counts_something(tokens[at + 1..])))
    if token[0].is_digit() or is_numeral or token == "passim" {
      if other_words > 0 and lead.has(")") { return false }

      // In a sentence, a colon or "s" may lead to any number.
      is_marked = pages.may_come_after("{without_joined_word(found)} {lead.join(" ")}", :year)
        and not (other_words > 0 and lead.last() is some(":" | "s"))

      // The year of a first edition, in its brackets, is as good as a page.
      is_year = token.size == 4 and token[0].is_digit() and lead.last() is not some("[" | "\\")
      return is_marked
        or (other_words <= 1 and not is_year and not counts_something(tokens[at + 1..]))
    }

    if words.is_capitalized(token) and not pages.is_abbreviation(token) { return false }
    if words.starts_with_word(token) and not pages.may_be_in_lists(token) { other_words += 1 }
  }

  false
}

// A word that no space parts from the year is no mark of pages, since it reads as a suffix.
fn without_joined_word(after_year: Str) -> Str {
  (token, rest) = words.next_token(after_year)
  if words.starts_with_word(html.unescape(token)) { rest } else { after_year }
}

// Returns true if a number before these tokens is one like the 12 of "12 let" or "12. století".
fn counts_something(after: [Text]) -> Bool {
  word = match after {
    [period, next, ..] if period == "." and not words.is_capitalized(next) => next
    [next, ..] => next
    [] => return false
  }

  word == "%"
    or (words.starts_with_word(word) and not conjunctions.spelled.has(word) and word != "až")
}

fn without_mark(tokens: [Token]) -> [Token]? {
  for mark in pages.movable_marks {
    if without(tokens, mark) is some(rest) { return rest }
  }

  none
}

// Counts the tokens of "n." or "a násl." that follow the number with which `tokens` begin.
fn onward_size(tokens: [Token]) -> Int {
  for size in 1..min(tokens.size, 4) {
    is_joined = size < 3 or tokens[1].text == "a"
    if is_joined and ends_with_onward(tokens[..size + 1]) { return size }
  }

  if tokens.get(1) is some(next) and pages.onward.has(next.text) { 1 } else { 0 }
}

// The period of "5 n." belongs to the pages.
fn ends_with_onward(tokens: [Token]) -> Bool {
  tokens is [.., word, period]
    and period.text == "."
    and pages.onward.has(word.text.trim_start_chars(digits))
}

// Measures the marks and tags with which an emphasis ends at the start of `text`.
fn closers_size(text: Str) -> Int {
  var rest = text.trim_start_chars(emphasis)
  while rest.starts_with("</") and rest.cut('>').1 is some(after) {
    rest = after.trim_start_chars(emphasis)
  }

  text.size - rest.size
}

// Measures the start of `text` that has no tag or code, and no half of a comment or of brackets.
fn balanced_size(text: Str) -> Int {
  var size = 0, depth = 0
  for at, byte in text.bytes {
    if byte is '(' | '[' { depth += 1 }
    if byte is ')' | ']' { depth -= 1 }
    if depth < 0 or byte is '<' | '`' or text.bytes[at..].starts_with("-->") { break }
    if depth == 0 { size = at + 1 }
  }

  size
}

// `tokens` are those of `text[start..]`. The span is empty if it can't hold each emphasis whole.
fn span_of(text: Str, start: Int, tokens: [Token]) -> Span {
  end = start + (tokens.last()?.end else 0)
  (unopened, unclosed) = link_spans.loose_marks(text[start..end])
  is_whole = unopened == 0 and text.skip(end, emphasis) >= end + unclosed
  Span { start, end: if is_whole { end + unclosed } else { start } }
}
