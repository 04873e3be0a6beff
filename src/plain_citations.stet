// Finds the citations that aren't links, and links those that can only mean one entry.
import scan { LineIndex }
import ./articles { Entry }
import ./bibliography { Bibliography }
import ./datings { Dating }
import ./inflection { Forms }
import ./insertions { Insertion }
import ./link_spans
import ./markdown { Source, Span }
import ./meanings { Matcher, Meaning }
import ./pages
import ./plain_names { NameReader }
import ./prose { Paragraph, Token }
import ./remarks { Remark }
import ./wording_parser
import ./years { Year }

// `label` is what its link would hold, and `span` is where that is in the article. `is_evident`
// says that it's a citation even if it fits no entry.
pub data PlainCitation {
  span: Span,
  label: Text,
  line: Int,
  meaning: Meaning,
  is_evident: Bool,
  can_be_linked: Bool,
}

type Finder { lines: LineIndex, matcher: Matcher, forms: read Forms }

// `entries` are those of `text`, which may not have the bibliography's order and suffixes yet.
pub fn find(
  text: Str,
  entries: [Entry],
  bibliography: Bibliography,
  forms: Forms,
) -> List<PlainCitation> {
  claim every citation in result {
    if citation.can_be_linked { citation.meaning.candidates.size == 1 }
  }

  finder = Finder { lines: LineIndex(text), matcher: Matcher(entries, bibliography), forms }
  var reader = NameReader(bibliography, forms), found = List<PlainCitation>()
  for paragraph in prose.paragraphs(Source(text)) {
    all_years = years.find_all(paragraph.shown)
    if all_years.all(year => paragraph.link_at(year.start) is not none) { continue }

    tokens = prose.tokens(paragraph.shown)
    enclosed = in_parentheses(tokens)
    dated = datings.read(paragraph, tokens, all_years, edit reader)
    for at, dating in dated {
      if paragraph.link_at(dating.year.start) is not none { continue }
      before = tokens[..prose.count_before(tokens, dating.names_start())]
      is_enclosed = enclosed[before.size]
      nearby = reader.nearby_surnames(before, end_of_years_before(all_years, dating.names_start()))
      end = closing_parenthesis(tokens, dating, dated.get(at + 1)) else dating.year.end
      if finder.citation(paragraph, dating, end, is_enclosed, nearby) is some(it) { found.push(it) }
    }
  }

  found
}

fn end_of_years_before(all_years: [Year], offset: Int) -> Int {
  all_years[..all_years.partition_point(year => year.end <= offset)].last()?.end else 0
}

// `is_enclosed` says that it stands in parentheses, names and all. `nearby` are the surnames that
// the words just before those names could be.
fn Finder.citation(
  self,
  paragraph: Paragraph,
  dating: Dating,
  end: Int,
  is_enclosed: Bool,
  nearby: [Text],
) -> PlainCitation? {
  // A link goes to the only entry that fits, and never from a year without names.
  claim if result is some(found) and found.can_be_linked {
    dating.names is not none
      and found.meaning.candidates.size == 1
      and every at, entry in @matcher.bibliography.entries {
        if @matcher.fits(dating.names, dating.year.name, suffix_in(paragraph, dating.year), at) {
          entry.key == found.meaning.candidates[0]
        }
      }
  }

  claim if result is some(found) and found.can_be_linked {
    any at, entry in @matcher.bibliography.entries {
      found.meaning.candidates.first() == entry.key
        and @matcher.fits(dating.names, dating.year.name, suffix_in(paragraph, dating.year), at)
    }
  }

  // Nor is there a link if its first author wrote another work of that year with someone nearby.
  claim if result is some(found) and found.can_be_linked {
    every at, entry in @matcher.bibliography.entries {
      if @matcher.is_joint(dating.names, nearby, dating.year.name, at) {
        entry.key == found.meaning.candidates[0]
      }
    }
  }

  suffix = suffix_in(paragraph, dating.year)
  is_evident = is_enclosed or dating.names?.has_author() == true

  // In "v knize Hrady (2019b)", the suffix is a better guide than the title.
  names = if is_evident { dating.names } else { none }
  if names is none and suffix == "" { return none }

  meaning = @matcher.meaning(names, nearby, dating.year.name, suffix)
  link = if names is not none and meaning.candidates is [key] {
    @link(paragraph, dating, end, key)
  } else {
    none
  }

  span = link else quoted_span(paragraph, dating, end, has_names: names is not none)
  PlainCitation {
    span: Span { start: paragraph.start + span.start, end: paragraph.start + span.end },
    label: paragraph.typed[span.start..span.end],
    line: @lines.line_at(paragraph.start + span.start),
    meaning,
    is_evident,
    can_be_linked: link is not none,
  }
}

// Returns what a warning quotes of a citation that gets no link.
fn quoted_span(paragraph: Paragraph, dating: Dating, end: Int, has_names: Bool) -> Span {
  if not has_names {
    return Span { start: dating.year.start, end: dating.year.end }
  }

  span = Span { start: dating.start(), end }
  link_spans.around(paragraph.typed, span) else span
}

// Returns what a link to `key` would hold. That has to be read as a label, so the Jan of "Jan
// Novák" stays outside if the entry has only "Novák, J.".
fn Finder.link(self, paragraph: Paragraph, dating: Dating, end: Int, key: Str) -> Span? {
  if not paragraph.is_markdown { return none }

  reference = @matcher.bibliography.entry(key).reference
  surname_start = (try dating.names).people[0].surname_start
  for start in [dating.start(), max(dating.start(), surname_start)] {
    span = link_spans.around(paragraph.typed, Span { start, end }) else continue
    label = paragraph.typed[span.start..span.end]
    wording = wording_parser.parse(label, reference, @forms) catch _ { continue }
    if span.start + wording.year_start() == dating.year.start { return span }
  }

  none
}

fn suffix_in(paragraph: Paragraph, year: Year) -> Str {
  paragraph.shown[year.suffix_start..year.end]
}

// Returns the end of the parentheses after the names, if they hold only this year and its pages.
fn closing_parenthesis(tokens: [Token], dating: Dating, next: Dating?) -> Int? {
  before = tokens[..prose.count_before(tokens, dating.year.start)]
  if before.last()?.text != "(" { return none }
  after = tokens[prose.count_before(tokens, dating.year.end)..]
  close = try after.first_where(token => not pages.may_be_in_lists(token.text))
  has_next_year = next is some(other) and other.year.start < close.start
  if close.text == ")" and not has_next_year { close.end } else { none }
}

// Says of each token whether it's between a pair of them.
fn in_parentheses(tokens: [Token]) -> List<Bool> {
  var opened = List<Int>(), enclosed = List.filled(tokens.size, false)
  for at, token in tokens {
    if token.text == "(" { opened.push(at) }
    if token.text == ")" and opened.pop() is some(open) { enclosed[open..at].fill(true) }
  }

  enclosed
}

// Returns the article with these citations linked. It has the same lines.
pub fn linked(text: Str, citations: [PlainCitation], edit changes: List<Remark>) -> Text {
  var marks = List<Insertion>()
  for citation in citations {
    key = citation.meaning.candidates[0]
    marks.push(Insertion { at: citation.span.start, text: "[" })
    marks.push(Insertion { at: citation.span.end, text: "]({articles.target_start}{key})" })
    changes.push(Remark { line: citation.line, message: "[{citation.label}] ({key}): is linked" })
  }

  insertions.applied(text, marks)
}

pub fn PlainCitation.warning(self) -> Remark? {
  candidates = @meaning.candidates
  if candidates.is_empty() and not @is_evident { return none }
  Remark { line: @line, message: "\"{@label}\" isn't linked, and fits {listed(candidates)}" }
}

// `after` are the same citations as `before`, in the repaired article.
pub fn changed_meanings(before: [PlainCitation], after: [PlainCitation]) -> List<Remark> {
  claim result.is_empty()
    == every at, citation in before { citation.meaning == (after.get(at)?.meaning else Meaning {}) }

  var problems = List<Remark>()
  for at, citation in before {
    (was, now) = citation.meaning.difference(after.get(at)?.meaning else Meaning {}) else continue
    change = "the repair would make it fit {listed(now)} in place of {listed(was)}"
    message = "\"{citation.label}\" isn't linked, and {change}, so link it or reword it"
    problems.push(Remark { line: citation.line, message })
  }

  problems
}

fn listed(keys: [Text]) -> Text {
  if keys.is_empty() { "no entry" } else { keys.join(", ") }
}
