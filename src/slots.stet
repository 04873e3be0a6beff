// Cuts a citation into what moves when its series is put in order, and what stays.
import ./articles { Citation }
import ./markdown { Span }
import ./page_spans
import ./wordings { Wording }
import ./years

// A year, with all that it takes along. `text` has its suffix, and any first edition before it.
pub data CitedYear { text: Text, pages_inside: Text, pages_outside: Text, target: Text, key: Text }

pub fn CitedYear.pages(self) -> Text { @pages_inside + @pages_outside }

pub fn CitedYear.with_pages(self) -> Text { @text + @pages() }

// Returns true if a reader sees the same, wherever the link ends.
pub fn CitedYear.reads_as(self, other: CitedYear) -> Bool {
  @text == other.text and @pages() == other.pages()
}

// The place of a year in a series. Its label is `{head}{year}{closers}{pages}{tail}`.
pub data Slot {
  year: CitedYear,
  head: Text,
  closers: Text,
  tail: Text,
  outside: Span?,  // This is where pages go in the text after the link, if any can.
  has_names: Bool,
}

// `after` is the text up to the next citation.
pub fn Slot.new(citation: Citation, wording: Wording, after: Str) -> Slot {
  claim result.year.key == citation.key and result.year.target == citation.target

  label = citation.label
  year_end = label.size - wording.pages.size
  year_start = first_edition_start(label[..year_end]) else wording.year_start()
  head = label[..year_start]
  inside = page_spans.in_label(wording.pages)
  tail = wording.pages[inside.end..]
  outside = pages_outside(head, tail, citation.visible_after, after)
  year = CitedYear {
    text: label[year_start..year_end],
    pages_inside: wording.pages[inside.start..inside.end],
    pages_outside: if outside is some(span) { after[span.start..span.end] } else { "" },
    target: citation.target,
    key: citation.key,
  }

  closers = wording.pages[..inside.start]
  Slot { year, head, closers, tail, outside, has_names: not wording.names.is_empty() }
}

// Finds the bracket in "Novák [1925] 2019".
fn first_edition_start(up_to_year: Str) -> Int? {
  year = try years.find_all(up_to_year).last()
  if year.lead_start == year.start { return none }
  (try up_to_year[..year.lead_start].strip_suffix("[")).trim_suffix("\\").size
}

// Pages can't follow a link that has its own separator, or that closes the series' parentheses.
fn pages_outside(head: Str, tail: Str, visible_after: Str, after: Str) -> Span? {
  shown = markdown.without_markup(tail)
  if shown != "" and not (shown == ")" and head.has('(')) { return none }

  span = page_spans.after_link(visible_after)
  has_comment = after[span.start..span.end] != visible_after[span.start..span.end]
  if has_comment { none } else { span }
}

// Returns the end of the label and the text `after` the link, without the pages that move.
pub fn Slot.what_stays(self, after: Str) -> Text { @tail + after[(@outside?.end else 0)..] }

// Returns this slot's citation with another year in it.
pub fn Slot.filled(self, citation: Citation, year: CitedYear) -> Citation {
  // The key that's written is the year's own, and the names stay at the front.
  claim result.key == year.key and result.target == year.target
  claim result.label.starts_with(@head + year.text + @closers + year.pages_inside)

  inside = if @outside is none { year.pages() } else { year.pages_inside }
  Citation {
    ..citation,
    label: "{@head}{year.text}{@closers}{inside}{@tail}",
    target: year.target,
    key: year.key,
    visible_after: @text_after(citation.visible_after, year),
  }
}

// Returns the text after this slot's link, with another year's pages in it.
pub fn Slot.text_after(self, text: Str, year: CitedYear) -> Text {
  span = @outside else return text
  text[..span.start] + year.pages_outside + text[span.end..]
}
