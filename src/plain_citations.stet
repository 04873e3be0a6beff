// Finds the citations that aren't links, and the entries that each of them fits.
import scan { LineIndex }
import ./articles { Entry }
import ./bibliography { Bibliography }
import ./datings { Dating }
import ./inflection { Forms }
import ./markdown { Source, Span }
import ./pages
import ./plain_names { NameReader, PlainNames }
import ./prose { Paragraph, Token }
import ./remarks { Remark }
import ./years

// `label` is what its link would hold, and `span` is where that is in the article. `fits` has keys,
// in the repaired order. `is_evident` says that it's a citation even if it fits no entry.
pub data PlainCitation { span: Span, label: Text, line: Int, fits: List<Text>, is_evident: Bool }

// `suffixes` are those that the bibliography's entries have in `text`.
type Finder { text: Str, lines: LineIndex, bibliography: read Bibliography, suffixes: List<Text> }

// `entries` are those of `text`, which may not have the bibliography's order and suffixes yet.
pub fn find(
  text: Str,
  entries: [Entry],
  bibliography: Bibliography,
  forms: Forms,
) -> List<PlainCitation> {
  typed = Map.of(entries, entry => (entry.key, entry.suffix))
  suffixes = bibliography.entries.map(entry => typed.get(entry.key) else panic("they're the same"))
  finder = Finder { text, lines: LineIndex(text), bibliography, suffixes }
  var reader = NameReader(bibliography, forms), found = List<PlainCitation>()
  for paragraph in prose.paragraphs(Source(text)) {
    all_years = years.find_all(paragraph.shown)
    if all_years.all(year => paragraph.link_at(year.start) is not none) { continue }

    tokens = prose.tokens(paragraph.shown)
    enclosed = in_parentheses(tokens)
    dated = datings.read(paragraph, tokens, all_years, edit reader)
    for at, dating in dated {
      if paragraph.link_at(dating.year.start) is not none { continue }
      is_enclosed = enclosed[prose.count_before(tokens, dating.names_start())]
      end = closing_parenthesis(tokens, dating, dated.get(at + 1)) else dating.year.end
      if finder.citation(paragraph, dating, end, is_enclosed) is some(it) { found.push(it) }
    }
  }

  found
}

// `is_enclosed` says that it stands in parentheses, names and all.
fn Finder.citation(
  self,
  paragraph: Paragraph,
  dating: Dating,
  end: Int,
  is_enclosed: Bool,
) -> PlainCitation? {
  year = dating.year
  suffix = paragraph.shown[year.suffix_start..year.end]
  is_evident = is_enclosed or dating.names?.has_author() == true

  // In "v knize Hrady (2019b)", the suffix is a better guide than the title.
  names = if is_evident { dating.names } else { none }
  if names is none and suffix == "" { return none }

  in_paragraph = if names is none {
    Span { start: year.start, end: year.end }
  } else {
    Span { start: dating.start(), end }
  }

  span = Span {
    start: paragraph.start + in_paragraph.start,
    end: paragraph.start + in_paragraph.end,
  }

  PlainCitation {
    span,
    label: @text[span.start..span.end],
    line: @lines.line_at(span.start),
    fits: @fitting(names, year.name, suffix).map(at => @bibliography.entries[at].key),
    is_evident,
  }
}

// Returns positions in the bibliography.
fn Finder.fitting(self, names: PlainNames?, year: Str, suffix: Str) -> List<Int> {
  var found = List<Int>()
  for at, work in @bibliography.works {
    if work.year != year or (suffix != "" and suffix != @suffixes[at]) { continue }
    if names is some(given) and not given.fit(@bibliography, at) { continue }
    found.push(at)
  }

  found
}

// Returns the end of the parentheses after the names, if they hold only this year and its pages.
fn closing_parenthesis(tokens: [Token], dating: Dating, next: Dating?) -> Int? {
  before = tokens[..prose.count_before(tokens, dating.year.start)]
  if before.last()?.text != "(" { return none }
  after = tokens[prose.count_before(tokens, dating.year.end)..]
  close = try after.first_where(token => not pages.may_be_in_lists(token.text))
  has_next_year = next is some(other) and other.year.start < close.start
  if close.text == ")" and not has_next_year { close.end } else { none }
}

// Says of each token whether it's between a pair of them.
fn in_parentheses(tokens: [Token]) -> List<Bool> {
  var opened = List<Int>(), enclosed = List.filled(tokens.size, false)
  for at, token in tokens {
    if token.text == "(" { opened.push(at) }
    if token.text == ")" and opened.pop() is some(open) { enclosed[open..at].fill(true) }
  }

  enclosed
}

pub fn PlainCitation.warning(self) -> Remark? {
  if @fits.is_empty() and not @is_evident { return none }
  Remark { line: @line, message: "\"{@label}\" isn't linked, and fits {listed(@fits)}" }
}

// `after` are the same citations as `before`, in the repaired article.
pub fn changed_meanings(before: [PlainCitation], after: [PlainCitation]) -> List<Remark> {
  var problems = List<Remark>()
  for at, citation in before {
    fits = after.get(at)?.fits else []
    if fits == citation.fits { continue }
    change = "the repair would make it fit {listed(fits)} in place of {listed(citation.fits)}"
    message = "\"{citation.label}\" isn't linked, and {change}, so link it or reword it"
    problems.push(Remark { line: citation.line, message })
  }

  problems
}

fn listed(keys: [Text]) -> Text {
  if keys.is_empty() { "no entry" } else { keys.join(", ") }
}
