// Finds the citations that aren't links, and the entries that each of them fits.
import scan { LineIndex }
import ./articles { Entry }
import ./bibliography { Bibliography }
import ./datings { Dating }
import ./inflection { Forms }
import ./insertions { Insertion }
import ./link_spans
import ./markdown { Source, Span }
import ./pages
import ./plain_names { NameReader, PlainNames }
import ./prose { Paragraph, Token }
import ./remarks { Remark }
import ./wording_parser
import ./years { Year }

// `label` is what its link would hold, and `span` is where that is in the article. `fits` has keys,
// in the repaired order. Beside a single one, it has those of any joint works that could be meant.
// Where the names may mislead, `by_suffix` has the keys that the year and its suffix could mean.
// `is_evident` says that it's a citation even if it fits no entry.
pub data PlainCitation {
  span: Span,
  label: Text,
  line: Int,
  fits: List<Text>,
  by_suffix: List<Text>,
  is_evident: Bool,
  can_be_linked: Bool,
}

// `suffixes` are those that the bibliography's entries have in the article.
type Finder {
  lines: LineIndex,
  bibliography: read Bibliography,
  forms: read Forms,
  suffixes: List<Text>,
}

// `entries` are those of `text`, which may not have the bibliography's order and suffixes yet.
pub fn find(
  text: Str,
  entries: [Entry],
  bibliography: Bibliography,
  forms: Forms,
) -> List<PlainCitation> {
  claim every citation in result {
    if citation.can_be_linked { citation.fits.size == 1 }
  }

  typed = Map.of(entries, entry => (entry.key, entry.suffix))
  suffixes = bibliography.entries.map(entry => typed.get(entry.key) else panic("they're the same"))
  finder = Finder { lines: LineIndex(text), bibliography, forms, suffixes }
  var reader = NameReader(bibliography, forms), found = List<PlainCitation>()
  for paragraph in prose.paragraphs(Source(text)) {
    all_years = years.find_all(paragraph.shown)
    if all_years.all(year => paragraph.link_at(year.start) is not none) { continue }

    tokens = prose.tokens(paragraph.shown)
    enclosed = in_parentheses(tokens)
    dated = datings.read(paragraph, tokens, all_years, edit reader)
    for at, dating in dated {
      if paragraph.link_at(dating.year.start) is not none { continue }
      before = tokens[..prose.count_before(tokens, dating.names_start())]
      is_enclosed = enclosed[before.size]
      nearby = reader.nearby_surnames(before, end_of_years_before(all_years, dating.names_start()))
      end = closing_parenthesis(tokens, dating, dated.get(at + 1)) else dating.year.end
      if finder.citation(paragraph, dating, end, is_enclosed, nearby) is some(it) { found.push(it) }
    }
  }

  found
}

fn end_of_years_before(all_years: [Year], offset: Int) -> Int {
  all_years[..all_years.partition_point(year => year.end <= offset)].last()?.end else 0
}

// `is_enclosed` says that it stands in parentheses, names and all. `nearby` are the surnames that
// the words just before those names could be.
fn Finder.citation(
  self,
  paragraph: Paragraph,
  dating: Dating,
  end: Int,
  is_enclosed: Bool,
  nearby: [Text],
) -> PlainCitation? {
  // A link goes to the only entry that fits, and never from a year without names.
  claim if result is some(found) and found.can_be_linked {
    dating.names is not none and found.fits.size == 1 and every at, entry in @bibliography.entries {
      if @fits(dating.names, dating.year.name, suffix_in(paragraph, dating.year), at) {
        entry.key == found.fits[0]
      }
    }
  }

  claim if result is some(found) and found.can_be_linked {
    any at, entry in @bibliography.entries {
      found.fits.first() == entry.key
        and @fits(dating.names, dating.year.name, suffix_in(paragraph, dating.year), at)
    }
  }

  // Nor is there a link if its first author wrote another work of that year with someone nearby.
  claim if result is some(found) and found.can_be_linked {
    every at, entry in @bibliography.entries {
      if @is_joint(dating.names, nearby, dating.year.name, at) { entry.key == found.fits[0] }
    }
  }

  year = dating.year
  suffix = suffix_in(paragraph, year)
  is_evident = is_enclosed or dating.names?.has_author() == true

  // In "v knize Hrady (2019b)", the suffix is a better guide than the title.
  names = if is_evident { dating.names } else { none }
  if names is none and suffix == "" { return none }

  fits = @fitting(names, year.name, suffix)
  joint = @joint_works(names, nearby, year.name, fits)
  words = Span { start: dating.start(), end }
  link = if names is not none and fits is [only] and joint.is_empty() {
    @link(paragraph, dating, end, only)
  } else {
    none
  }

  span = if names is none {
    Span { start: year.start, end: year.end }
  } else {
    link else link_spans.around(paragraph.typed, words) else words
  }

  PlainCitation {
    span: Span { start: paragraph.start + span.start, end: paragraph.start + span.end },
    label: paragraph.typed[span.start..span.end],
    line: @lines.line_at(paragraph.start + span.start),
    fits: @keys_to_list(fits, joint),
    by_suffix: @by_suffix(year.name, suffix, fits, joint),
    is_evident,
    can_be_linked: link is not none,
  }
}

// Finds the work of "Svoboda s Malou (2019)", whose names were read as Malá's alone. Returns
// positions in the bibliography, apart from those in `fits`.
fn Finder.joint_works(
  self,
  names: PlainNames?,
  nearby: [Text],
  year: Str,
  fits: [Int],
) -> List<Int> {
  claim every at in 0..@bibliography.entries.size {
    result.has(at) == (@is_joint(names, nearby, year, at) and not fits.has(at))
  }

  var found = List<Int>()
  if nearby.is_empty() { return found }  // This only saves time.
  for at in 0..@bibliography.works.size {
    if @is_joint(names, nearby, year, at) and not fits.has(at) { found.push(at) }
  }

  found
}

fn Finder.is_joint(self, names: PlainNames?, nearby: [Text], year: Str, entry: Int) -> Bool {
  @bibliography.works[entry].year == year
    and names is some(given)
    and given.wrote_with(nearby, @bibliography, entry)
}

// Joint works are listed only where they're what keeps a citation from being linked.
fn Finder.keys_to_list(self, fits: [Int], joint: [Int]) -> List<Text> {
  if fits.size == 1 and not joint.is_empty() { @keys((fits + joint).sorted()) } else { @keys(fits) }
}

// Names that fit no entry may be a slip, so then any work with this year and suffix could be meant.
// Otherwise only a joint one could.
fn Finder.by_suffix(self, year: Str, suffix: Str, fits: [Int], joint: [Int]) -> List<Text> {
  if suffix == "" or (joint.is_empty() and not fits.is_empty()) { return [] }
  @keys(@fitting(none, year, suffix).filter(at => fits.is_empty() or joint.has(at)))
}

fn Finder.keys(self, positions: [Int]) -> List<Text> {
  positions.map(at => @bibliography.entries[at].key)
}

// Returns what a link to `entry` would hold. That has to be read as a label, so the Jan of "Jan
// Novák" stays outside if the entry has only "Novák, J.".
fn Finder.link(self, paragraph: Paragraph, dating: Dating, end: Int, entry: Int) -> Span? {
  if not paragraph.is_markdown { return none }

  reference = @bibliography.entries[entry].reference
  surname_start = (try dating.names).people[0].surname_start
  for start in [dating.start(), max(dating.start(), surname_start)] {
    span = link_spans.around(paragraph.typed, Span { start, end }) else continue
    label = paragraph.typed[span.start..span.end]
    wording = wording_parser.parse(label, reference, @forms) catch _ { continue }
    if span.start + wording.year_start() == dating.year.start { return span }
  }

  none
}

// Returns positions in the bibliography.
fn Finder.fitting(self, names: PlainNames?, year: Str, suffix: Str) -> List<Int> {
  claim every at in result { 0 <= at < @bibliography.entries.size }
  claim every at in 0..@bibliography.entries.size {
    result.has(at) == @fits(names, year, suffix, at)
  }

  // No link goes to a work of another year, or with another suffix than the one that was typed.
  claim every at in result {
    @bibliography.works[at].year == year and (suffix == "" or suffix == @suffixes[at])
  }

  var found = List<Int>()
  for at in 0..@bibliography.works.size {
    invariant every earlier in found {
      0 <= earlier < at
        and @bibliography.works[earlier].year == year
        and (suffix == "" or suffix == @suffixes[earlier])
    }

    if @fits(names, year, suffix, at) { found.push(at) }
  }

  found
}

fn Finder.fits(self, names: PlainNames?, year: Str, suffix: Str, entry: Int) -> Bool {
  if @bibliography.works[entry].year != year { return false }
  if suffix != "" and suffix != @suffixes[entry] { return false }
  if names is some(given) { given.fit(@bibliography, entry) } else { true }
}

fn suffix_in(paragraph: Paragraph, year: Year) -> Str {
  paragraph.shown[year.suffix_start..year.end]
}

// Returns the end of the parentheses after the names, if they hold only this year and its pages.
fn closing_parenthesis(tokens: [Token], dating: Dating, next: Dating?) -> Int? {
  before = tokens[..prose.count_before(tokens, dating.year.start)]
  if before.last()?.text != "(" { return none }
  after = tokens[prose.count_before(tokens, dating.year.end)..]
  close = try after.first_where(token => not pages.may_be_in_lists(token.text))
  has_next_year = next is some(other) and other.year.start < close.start
  if close.text == ")" and not has_next_year { close.end } else { none }
}

// Says of each token whether it's between a pair of them.
fn in_parentheses(tokens: [Token]) -> List<Bool> {
  var opened = List<Int>(), enclosed = List.filled(tokens.size, false)
  for at, token in tokens {
    if token.text == "(" { opened.push(at) }
    if token.text == ")" and opened.pop() is some(open) { enclosed[open..at].fill(true) }
  }

  enclosed
}

// Returns the article with these citations linked. It has the same lines.
pub fn linked(text: Str, citations: [PlainCitation], edit changes: List<Remark>) -> Text {
  var marks = List<Insertion>()
  for citation in citations {
    key = citation.fits[0]
    marks.push(Insertion { at: citation.span.start, text: "[" })
    marks.push(Insertion { at: citation.span.end, text: "]({articles.target_start}{key})" })
    changes.push(Remark { line: citation.line, message: "[{citation.label}] ({key}): is linked" })
  }

  insertions.applied(text, marks)
}

pub fn PlainCitation.warning(self) -> Remark? {
  if @fits.is_empty() and not @is_evident { return none }
  Remark { line: @line, message: "\"{@label}\" isn't linked, and fits {listed(@fits)}" }
}

// `after` are the same citations as `before`, in the repaired article.
pub fn changed_meanings(before: [PlainCitation], after: [PlainCitation]) -> List<Remark> {
  claim result.is_empty() == every at, citation in before {
    citation.fits == (after.get(at)?.fits else [])
      and citation.by_suffix == (after.get(at)?.by_suffix else [])
  }

  var problems = List<Remark>()
  for at, citation in before {
    fits = after.get(at)?.fits else []
    by_suffix = after.get(at)?.by_suffix else []
    (was, now) = if fits == citation.fits {
      (citation.by_suffix, by_suffix)
    } else {
      (citation.fits, fits)
    }

    if now == was { continue }
    change = "the repair would make it fit {listed(now)} in place of {listed(was)}"
    message = "\"{citation.label}\" isn't linked, and {change}, so link it or reword it"
    problems.push(Remark { line: citation.line, message })
  }

  problems
}

fn listed(keys: [Text]) -> Text {
  if keys.is_empty() { "no entry" } else { keys.join(", ") }
}
