// Rewrites the labels of a passage's citations, going by their keys.
import unicode
import ./articles { Citation, Entry, Passage }
import ./bibliography { Bibliography, names_identify }
import ./conjunctions
import ./doubts
import ./further_works
import ./inflection { Forms }
import ./labels { Byline }
import ./markdown { Source }
import ./mentions { Findings }
import ./pages
import ./remarks { Remark, Report }
import ./second_suffixes
import ./wording_parser
import ./wordings { Wording }

// A citation that has been understood. `entry` is a position in the bibliography.
data Reading { citation: Citation, entry: Int, wording: Wording }

fn Reading.has_names(self) -> Bool { not @wording.names.is_empty() }

// If this reports a problem, the result mustn't be used.
pub fn relabeled(
  passage: Passage,
  bibliography: Bibliography,
  forms: Forms,
  edit report: Report,
) -> Passage {
  // Nothing changes but labels.
  claim result.end == passage.end and result.citations.size == passage.citations.size
  claim every at, citation in result.citations {
    has_only_new_label(citation, passage.citations[at])
  }

  // Unless the article is refused, every citation has an entry.
  claim report.problems.size >= old report.problems.size
  claim if report.problems.size == old report.problems.size {
    every citation in passage.citations { bibliography.find(citation.key) is not none }
  }

  var readings = List<Reading>()
  for at, citation in passage.citations {
    invariant report.problems.size == old report.problems.size + at - readings.size
    invariant if readings.size == at {
      every done, reading in readings {
        reading.citation == passage.citations[done]
          and bibliography.find(reading.citation.key) == reading.entry
      }
    }

    readings.push(understand(citation, bibliography, forms)) catch problem {
      report.problems.push(problem)
    }
  }

  if readings.size < passage.citations.size { return passage }

  var citations = List<Citation>()
  all_series = in_series(readings)
  for at, series in all_series {
    invariant citations.size == all_series[..at].flat_map(each => each).size
    invariant every done, citation in citations {
      has_only_new_label(citation, all_series[..at].flat_map(each => each)[done].citation)
    }

    citations.append(relabel_series(series, bibliography, forms, edit report))
  }

  Passage { citations, end: passage.end }
}

spec fn has_only_new_label(after: Citation, before: Citation) -> Bool {
  after == Citation { ..before, label: after.label }
}

fn understand(citation: Citation, bibliography: Bibliography, forms: Forms) -> Reading {
  claim if succeeds {
    result.citation == citation and bibliography.find(citation.key) == result.entry
  }

  entry = bibliography.find(citation.key) else fail remark(citation, "no entry has this key")
  reference = bibliography.entries[entry].reference
  wording = wording_parser.parse(citation.label, reference, forms) catch problem {
    fail remark(citation, problem.message)
  }

  if wording.names.is_empty() and pages.are_announced_by(citation.before + wording.middle) {
    fail remark(citation, "this is a page number, so put the link around the year")
  }

  second_suffix = second_suffixes.find(wording, bibliography.entries[entry], citation.visible_after)
  if second_suffix == :inside_link
      or further_works.are_named_in(wording, bibliography.works[entry], bibliography.works) {
    fail remark(citation, "this may name a second work, so move that part out of the link")
  }

  if second_suffix == :after_link {
    message = "the letter after this link reads as a suffix, so put it in a link or reword the text"
    fail remark(citation, message)
  }

  Reading { citation, entry, wording }
}

// In a series, such as "Novák 2018, s. 5; 2019", the first citation's names serve for the rest.
fn in_series(readings: [Reading]) -> List<List<Reading>> {
  claim result.flat_map(series => series) == readings
  claim every series in result { is_series(series) }

  var all_series = List<List<Reading>>()
  for at, reading in readings {
    invariant all_series.flat_map(series => series) == readings[..at]
    invariant every series in all_series { is_series(series) }

    continues = not reading.has_names() and only_joins(reading.citation.before)
    if continues and edit all_series.last() is some(series) {
      series.push(reading)
    } else {
      all_series.push([reading])
    }
  }

  all_series
}

// Counts the citations of the series with which `citations` begin.
pub fn series_size(citations: [Citation], bibliography: Bibliography, forms: Forms) -> Int {
  claim min(1, citations.size) <= result <= citations.size

  for at in 1..citations.size {
    if not only_joins(citations[at].before) { return at }
    reading = understand(citations[at], bibliography, forms) catch _ { return at }
    if reading.has_names() { return at }
  }

  citations.size
}

// Only the first citation may have names, and no blank line comes between two of them.
spec fn is_series(readings: [Reading]) -> Bool {
  readings.size > 0 and every at in 1..readings.size {
    readings[at].wording.names.is_empty() and readings[at].citation.before.count("\n") < 2
  }
}

// The text between citations isn't decoded, so these letters of "&nbsp;" look like a word. Those of
// "&amp;" aren't let through, so it ends a series.
const space_name = "nbsp"

// Returns true if the text between two citations is no more than pages and a conjunction. Only its
// words are looked at, so numbers pass, and so do "&" and "§".
fn only_joins(gap: Str) -> Bool {
  gap.count("\n") <= 1
    and not gap.has(')')
    and unicode.split_where(gap, c => not unicode.is_letter(c)).all(word => {
      word == ""
        or word == space_name
        or conjunctions.spelled.has(word)
        or pages.may_be_in_series(word)
    })
}

fn relabel_series(
  series: [Reading],
  bibliography: Bibliography,
  forms: Forms,
  edit report: Report,
) -> List<Citation> {
  proved require is_series(series)
  proved require every reading in series { 0 <= reading.entry < bibliography.entries.size }

  claim result.size == series.size
  claim every at, citation in result { is_rewritten(citation, series[at], bibliography) }
  claim if series[0].has_names() {
    result[0].label == reworded(series[0], series_names(series, bibliography), bibliography).text()
  }

  // Unless the article is refused, the series' names identify each work that it cites.
  claim report.problems.size >= old report.problems.size
  claim if report.problems.size == old report.problems.size {
    every reading in series {
      bibliography.identifies(series_names(series, bibliography), reading.entry)
    }
  }

  first = series[0]
  names = series_names(series, bibliography)
  no_names = Byline { people: [] }
  var citations = List<Citation>(), has_warned = false, has_named_namesake = false
  for at, reading in series {
    invariant citations.size == at

    invariant if at > 0 and first.has_names() {
      citations[0].label == reworded(first, names, bibliography).text()
    }

    invariant if report.problems.size == old report.problems.size {
      every done in series[..at] { bibliography.identifies(names, done.entry) }
    }

    Findings { verdict, wrong_first_name } = judge_prose(first, reading.entry, bibliography, forms)
    is_clear = reading.has_names() or can_go_without_names(reading, first, names, bibliography)
    reference = bibliography.entries[reading.entry].reference
    if not is_clear or verdict == :other_entry {
      message = "the year alone is unclear here, so put the names inside the link"
      report.problems.push(remark(reading.citation, message))
    } else if not has_warned and doubts.names_in_prose(verdict, reference) is some(message) {
      report.warnings.push(remark(reading.citation, message))
      has_warned = true
    }

    if not has_named_namesake and wrong_first_name is some(word) {
      report.warnings.push(remark(reading.citation, doubts.namesake(word, reference)))
      has_named_namesake = true
    }

    shown = if reading.has_names() { names } else { no_names }
    citations.push(relabel(reading, shown, bibliography, forms, edit report))
  }

  citations
}

// The prose before a series' `first` citation has to suit each work that the series cites.
fn judge_prose(first: Reading, cited: Int, bibliography: Bibliography, forms: Forms) -> Findings {
  before = first.citation.visible_before
  if first.has_names() {
    mentions.before_names(before, Source(first.wording.lead).visible, cited, bibliography, forms)
  } else {
    mentions.before_year(before + Source(first.wording.middle).visible, cited, bibliography, forms)
  }
}

// The names have to be enough for each year in which the series cites the same authors.
fn series_names(series: [Reading], bibliography: Bibliography) -> Byline {
  claim every reading in series {
    if bibliography.works[reading.entry].byline == bibliography.works[series[0].entry].byline {
      bibliography.identifies(result, reading.entry)
    }
  }

  cited = series.map(reading => bibliography.works[reading.entry])
  years = cited.filter(work => work.byline == cited[0].byline).map(work => work.year)
  names = labels.names_to_show(cited[0].byline, years, bibliography.works)
  prove every at, reading in series {
    if cited[at].byline == cited[0].byline { bibliography.identifies(names, reading.entry) }
  } by {
    if cited[at].byline == cited[0].byline { names_identify(bibliography, years, reading.entry) }
  }

  names
}

// `first` begins the reading's series, and `names` are the series' names. If those are in the prose
// and not in a link, nothing can be added to them, so the usual surnames have to be enough.
fn can_go_without_names(
  reading: Reading,
  first: Reading,
  names: Byline,
  bibliography: Bibliography,
) -> Bool {
  claim if result {
    bibliography.works[reading.entry].byline == bibliography.works[first.entry].byline
      or bibliography.identifies(names, reading.entry)
  }

  work = bibliography.works[reading.entry]
  proof names_identify(bibliography, [work.year], reading.entry)
  has_same_names = work.byline == bibliography.works[first.entry].byline
    or names == labels.names_to_show(work.byline, [work.year], bibliography.works)
  has_same_names
    and (first.has_names() or names == labels.names_to_show(work.byline, [], []))
    and shares_first_names(reading, first, bibliography)
}

// First names that are spelled out stay in the label, so "Jan Novák 2018, 2019" can't cite Petr.
fn shares_first_names(reading: Reading, first: Reading, bibliography: Bibliography) -> Bool {
  authors = bibliography.entries[reading.entry].reference.authors
  for at, name in first.wording.names.first_items(authors.size) {
    spelled = bibliography.entries[first.entry].reference.authors[at].given[..name.first_names.size]
    for place, given in authors[at].given.first_items(spelled.size) {
      if not given.could_be(spelled[place]) { return false }
    }
  }

  true
}

fn relabel(
  reading: Reading,
  shown: Byline,
  bibliography: Bibliography,
  forms: Forms,
  edit report: Report,
) -> Citation {
  claim is_rewritten(result, reading, bibliography)
  claim result.label == reworded(reading, shown, bibliography).text()
  claim report.problems == old report.problems

  Reading { citation, wording: before, .. } = reading
  reference = bibliography.entries[reading.entry].reference
  after = reworded(reading, shown, bibliography)
  for doubt in [
    doubts.other_year(before, reference),
    doubts.other_initials(before, reference),
    doubts.uninflected_coauthors(before, after, reference),
    doubts.repeated_first_name(citation.before, after, reference, forms),
    doubts.lookalike(after, shown, reference, bibliography.works, forms),
  ] {
    if doubt is some(message) { report.warnings.push(remark(citation, message)) }
  }

  label = after.text()
  if label != citation.label { report.changes.push(remark(citation, "becomes [{label}]")) }
  Citation { ..citation, label }
}

fn reworded(reading: Reading, shown: Byline, bibliography: Bibliography) -> Wording {
  Entry { reference, suffix, .. } = bibliography.entries[reading.entry]
  reading.wording.reworded(reference, shown, suffix)
}

// Only the label changes, and it ends with the entry's suffix and the pages that it had.
spec fn is_rewritten(citation: Citation, reading: Reading, bibliography: Bibliography) -> Bool {
  has_only_new_label(citation, reading.citation)
    and 0 <= reading.entry < bibliography.entries.size
    and citation.label.bytes.ends_with(
      bibliography.entries[reading.entry].suffix.bytes + reading.wording.pages.bytes
    )
}

fn remark(citation: Citation, message: Str) -> Remark {
  Remark { line: citation.line, message: "[{citation.label}] ({citation.key}): {message}" }
}
