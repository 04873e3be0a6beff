// Has every reason for which a series keeps its order. `Series.ends_plainly` can be asked before
// anything moves, and `Reordering.has_obstacle` goes through the others.
import ./articles { Citation, Passage }
import ./bibliography { Bibliography }
import ./citations
import ./conjunctions
import ./datings
import ./inflection { Forms }
import ./markdown { Source }
import ./page_spans
import ./pages
import ./prose
import ./remarks { Report }
import ./slots { CitedYear, Slot }
import ./words
import ./years

// A series in one order. `passage` has a citation for each slot, and then what follows the series:
// the next citation, or else its end.
pub type Series { passage: read Passage, sites: List<Site> }

pub fn Series.new(passage: Passage, places: [Slot]) -> Series {
  var sites = List<Site>()
  for at, slot in places {
    citation = passage.citations[at]
    after = passage.text_after(at)
    is_last = at == places.size - 1
    clause = if is_last { last_clause(citation.visible_after, after) } else { Text(after) }
    sites.push(Site { slot, citation, after, clause, is_first: at == 0, is_last })
  }

  Series { passage, sites }
}

pub fn Series.ends_plainly(self) -> Bool { @sites[@sites.size - 1].ends_plainly() }

// `sorted` was made by writing `years` into the slots of `typed`, and was then cut up again, as a
// second run would do. The series begins at the citation `start` of `surroundings`.
pub data Reordering {
  typed: Series,
  sorted: Series,
  years: [CitedYear],
  surroundings: read Passage,
  start: Int,
}

pub fn Reordering.has_obstacle(self, bibliography: Bibliography, forms: Forms) -> Bool {
  for at, year in @years {
    (from, to) = (@typed.sites[at], @sorted.sites[at])
    if from.has_plain_year() or to.has_plain_year() { return true }

    // A year may run into the text of its new place, and then be found with other pages.
    if not to.slot.year.reads_as(year) { return true }
    if year == from.slot.year { continue }
    if to.has_two_periods() or not from.is_clear() or not to.is_clear() { return true }
  }

  @breaks_block() or not @sorted.is_settled(bibliography, forms)
}

// A slot with the text around it. `after` is the text up to the next citation, as it's typed, and
// `clause` is as much of that as the year's pages or a further year could be in.
type Site {
  slot: read Slot,
  citation: read Citation,
  after: Str,
  clause: Text,
  is_first: Bool,
  is_last: Bool,
}

// `visible_after` stops at any bracket, and at a wrapped line such as "15) ", which could begin a
// list. A series may plainly end and still go on past either, as in "2010), s.\n15) " or
// "2010;\n2015) ".
fn last_clause(visible_after: Str, after: Str) -> Text {
  last = words.tokens(visible_after).last() else ""
  goes_on = last is "[" | "(" | "," | ";" | ":" | "–" | "-" | "§"
    or conjunctions.all.has(last)
    or pages.are_announced_by(visible_after)
  if goes_on { Source(markdown.up_to_blank_line(after)).visible } else { visible_after }
}

// Returns the rest of the clause, which stays when the year moves.
fn Site.rest(self) -> Text { @slot.what_stays(@clause) }

// Returns the tokens that a reader sees next after the year and its pages. They run to the end of
// the paragraph or the cell, or up to and including a [.
fn Site.next_tokens(self) -> List<Text> { shown_tokens(@slot.what_stays(@citation.visible_after)) }

// Leaves out comments and emphasis.
fn shown_tokens(text: Str) -> List<Text> {
  prose.tokens(prose.shown(text)).map(token => token.text)
}

// After an ordinal number, as in "2. Aufl.", these have a capital but begin no sentence.
const german_parts = "Aufl Auflage Ausg Ausgabe Bd Band Heft Teil".words().map(Text)

// Pages can be written in too many ways to know them all, so any other text right after the last
// year of a series might belong to that work.
fn Site.ends_plainly(self) -> Bool {
  match @next_tokens() {
    [] | [")" | ";", ..] => true
    [joiner, "["] if joiner == "," or conjunctions.all.has(joiner) => @is_before_citation()
    [".", next, ..] if words.continues_sentence(next) or german_parts.has(next) => false
    ["." | "!" | "?" | "…", ..] => not (@citation.ends_in_parentheses or @slot.tail.has(')'))
    else => false
  }
}

// `visible_after` includes the first bracket, while `after` ends just before the next citation's.
// So the first is the longer only if those are the same bracket.
fn Site.is_before_citation(self) -> Bool { @citation.visible_after.size > @after.size }

// Returns true if a year without a link is this one's neighbor in the series.
fn Site.has_plain_year(self) -> Bool {
  datings.has_year_after(@slot.year.pages_inside + @slot.tail, @clause)
    or (@is_first and not @slot.has_names and datings.has_year_before(@citation.visible_before))
}

// Returns true if what moves ends with a period, and what stays begins with one.
fn Site.has_two_periods(self) -> Bool {
  markdown.without_emphasis(@slot.year.with_pages()).ends_with(".")
    and @next_tokens().first() == "."
}

// Returns true if nothing that stays could belong to the year, and nothing that moves to the rest.
fn Site.is_clear(self) -> Bool {
  not (@leaves_pages()
    or @leaves_number_between_links()
    or @leaves_word_in_link()
    or @leaves_first_edition()
    or @takes_period_of_sentence())
}

// `ends_plainly` sees only what comes right after the last year as typed. This also finds the pages
// beyond a plain end, as in "(2019, 2010), s. 5" or "2010; s. xii", and those of the other years.
fn Site.leaves_pages(self) -> Bool { page_spans.may_be_left(@slot.year.pages(), @rest()) }

// Any number between two links could be either's, even a footnote's.
fn Site.leaves_number_between_links(self) -> Bool {
  not @is_last and prose.tokens(@rest()).any(token => token.text[0].is_digit())
}

// This finds the II of "[2015, díl <i>II</i>]", where a tag cut the pages short.
fn Site.leaves_word_in_link(self) -> Bool {
  shown_tokens(@slot.tail)
    .any(token => words.starts_with_word(token) and not conjunctions.all.has(token))
}

// This finds the 1925 of "Novák [1925] [2019]", which is outside the link.
fn Site.leaves_first_edition(self) -> Bool {
  not @slot.has_names and years.ends_with_first_edition(@citation.visible_before)
}

// The period of "b. r." or "s. 5 n." may be its sentence's too.
fn Site.takes_period_of_sentence(self) -> Bool {
  @slot.year.with_pages().ends_with(".") and words.is_capitalized(words.skip_spaces(@rest()))
}

// A line break can't move to another block, and a link that spans two is no link to Markdown.
fn Reordering.breaks_block(self) -> Bool {
  has_line_break = @typed.passage.citations[..@years.size].any(it => it.label.has('\n'))
    or @years.any(it => it.pages_outside.has('\n'))
  if not has_line_break { return false }

  line = line_before(@surroundings, @start)
  not (@typed.is_one_block(line) and @sorted.is_one_block(line))
}

// Returns the start of the line on which the citation at this position begins.
fn line_before(passage: Passage, at: Int) -> Text {
  from = passage.citations[..at + 1].find_last_where(citation => citation.before.has('\n')) else 0
  text =
    Passage { citations: passage.citations[from..at], end: passage.citations[at].before }.text()
  text.cut_last('\n').1 else text
}

// Returns true if the lines of the series are in one paragraph, which could go on after them.
fn Series.is_one_block(self, line: Str) -> Bool {
  after = @passage.text_after(@sites.size - 1)
  pages_end = @sites[@sites.size - 1].slot.outside?.end else 0
  text = Passage {
    citations: @passage.citations[..@sites.size],
    end: after[..pages_end + after.bytes[pages_end..].find_or_end('\n')],
  }.text()

  // The paragraph may be in a numbered list, where a line such as "5) " begins an item.
  Source("1. {line}{text[@passage.citations[0].before.size..]}\ntext").paragraphs().size == 1
}

// Returns true if a second run would find the same series, and neither refuse nor reword it. The
// names may not suit the new first year, as "Jan Novák" doesn't suit an entry of "Novák, J.".
fn Series.is_settled(self, bibliography: Bibliography, forms: Forms) -> Bool {
  var report = Report {}
  alone = Passage { citations: @passage.citations[..@sites.size], end: "" }
  _ = citations.relabeled(alone, bibliography, forms, edit report)
  report.problems.is_empty()
    and report.changes.is_empty()
    and citations.series_size(@passage.citations, bibliography, forms) == @sites.size
}
