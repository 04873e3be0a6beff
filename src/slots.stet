// Cuts a citation into what moves when its series is put in order, and what stays.
import ./articles { Citation }
import ./conjunctions
import ./datings
import ./markdown { Source, Span }
import ./page_spans
import ./pages
import ./prose
import ./series_ends
import ./wordings { Wording }
import ./words
import ./years

// A year, with all that it takes along. `text` has its suffix, and any first edition before it.
pub data CitedYear { text: Text, pages_inside: Text, pages_outside: Text, target: Text, key: Text }

// Returns true if a reader sees the same, wherever the link ends.
pub fn CitedYear.reads_as(self, other: CitedYear) -> Bool {
  @text == other.text and @pages_inside + @pages_outside == other.pages_inside + other.pages_outside
}

// The place of a year in a series. Its label is `{head}{year}{closers}{pages}{tail}`.
pub data Slot {
  year: CitedYear,
  head: Text,
  closers: Text,
  tail: Text,
  outside: Span?,         // This is where pages go in the text after the link, if any can.
  is_clear: Bool,         // Nothing that stays could belong to the year.
  has_plain_year: Bool,   // A year without a link is its neighbor in the series.
  ends_plainly: Bool,     // A series that ended here would plainly end.
  has_two_periods: Bool,  // What moves ends with a period, and what stays begins with one.
}

// `after` is the text up to the next citation, which is of the same series unless this `is_last`.
pub fn Slot.new(
  citation: Citation,
  wording: Wording,
  after: Str,
  is_first: Bool,
  is_last: Bool,
) -> Slot {
  claim result.year.key == citation.key and result.year.target == citation.target

  label = citation.label
  year_end = label.size - wording.pages.size
  year_start = first_edition_start(label[..year_end]) else wording.year_start()
  head = label[..year_start]
  inside = page_spans.in_label(wording.pages)
  tail = wording.pages[inside.end..]
  outside = pages_outside(head, tail, citation.visible_after, after)
  year = CitedYear {
    text: label[year_start..year_end],
    pages_inside: wording.pages[inside.start..inside.end],
    pages_outside: if outside is some(span) { after[span.start..span.end] } else { "" },
    target: citation.target,
    key: citation.key,
  }

  nearby = if is_last { rest_of_clause(citation.visible_after, after) } else { Text(after) }
  rest = tail + nearby[(outside?.end else 0)..]
  all_pages = year.pages_inside + year.pages_outside
  is_alone = wording.names.is_empty()
  next = shown_tokens(tail + citation.visible_after[(outside?.end else 0)..])
  Slot {
    year,
    head,
    closers: wording.pages[..inside.start],
    tail,
    outside,
    is_clear: not page_spans.may_be_left(all_pages, rest)
      and (is_last or not prose.tokens(rest).any(token => token.text[0].is_digit()))
      and shown_tokens(tail).filter(words.starts_with_word).all(word => conjunctions.all.has(word))
      and not ends_sentence(year.text + all_pages, rest)
      and not (is_alone and years.ends_with_first_edition(citation.visible_before)),
    has_plain_year: datings.has_year_after(year.pages_inside + tail, nearby)
      or (is_first and is_alone and datings.has_year_before(citation.visible_before)),
    ends_plainly: series_ends.is_plain(
      next,
      is_before_link: citation.visible_after.size > after.size,
      is_in_parentheses: citation.ends_in_parentheses or tail.has(')'),
    ),
    has_two_periods: markdown.without_emphasis(year.text + all_pages).ends_with(".")
      and next.first() == ".",
  }
}

// Leaves out comments and emphasis.
fn shown_tokens(text: Str) -> List<Text> {
  prose.tokens(prose.shown(text)).map(token => token.text)
}

// Finds the bracket in "Novák [1925] 2019".
fn first_edition_start(up_to_year: Str) -> Int? {
  year = try years.find_all(up_to_year).last()
  if year.lead_start == year.start { return none }
  (try up_to_year[..year.lead_start].strip_suffix("[")).trim_suffix("\\").size
}

// Pages can't follow a link that has its own separator, or that closes the series' parentheses.
fn pages_outside(head: Str, tail: Str, visible_after: Str, after: Str) -> Span? {
  shown = markdown.without_markup(tail)
  if shown != "" and not (shown == ")" and head.has('(')) { return none }

  span = page_spans.after_link(visible_after)
  has_comment = after[span.start..span.end] != visible_after[span.start..span.end]
  if has_comment { none } else { span }
}

// `visible_after` stops at any bracket, and at a wrapped line such as "15) ", which could begin a
// list. Pages may go on past either.
fn rest_of_clause(visible_after: Str, after: Str) -> Text {
  last = words.tokens(visible_after).last() else ""
  goes_on = last is "[" | "(" | "," | ";" | ":" | "–" | "-" | "§"
    or conjunctions.all.has(last)
    or pages.are_announced_by(visible_after)
  if goes_on { Source(markdown.up_to_blank_line(after)).visible } else { visible_after }
}

// The period of "b. r." or "s. 5 n." may be its sentence's too.
fn ends_sentence(moving: Str, rest: Str) -> Bool {
  moving.ends_with(".") and words.is_capitalized(words.skip_spaces(rest))
}

// Returns this slot's citation with another year in it.
pub fn Slot.filled(self, citation: Citation, year: CitedYear) -> Citation {
  // The key that's written is the year's own, and the names stay at the front.
  claim result.key == year.key and result.target == year.target
  claim result.label.starts_with(@head + year.text + @closers + year.pages_inside)

  inside = if @outside is none { year.pages_inside + year.pages_outside } else { year.pages_inside }
  Citation {
    ..citation,
    label: "{@head}{year.text}{@closers}{inside}{@tail}",
    target: year.target,
    key: year.key,
    visible_after: @text_after(citation.visible_after, year),
  }
}

// Returns the text after this slot's link, with another year's pages in it.
pub fn Slot.text_after(self, text: Str, year: CitedYear) -> Text {
  span = @outside else return text
  text[..span.start] + year.pages_outside + text[span.end..]
}
