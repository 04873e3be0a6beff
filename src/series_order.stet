// Puts the years of each series in order, once their labels have been repaired.
import ./alphabet { Alphabet }
import ./articles { Citation, Passage }
import ./bibliography { Bibliography, YearPlace }
import ./citations
import ./inflection { Forms }
import ./markdown { Source }
import ./remarks { Remark, Report }
import ./slots { CitedYear, Slot }
import ./wording_parser

pub data Sorter { bibliography: read Bibliography, forms: read Forms, alphabet: read Alphabet }

spec fn keys(citations: [Citation]) -> [Text] { citations.map(citation => citation.key) }

pub fn Sorter.put_in_order(self, edit passage: Passage, edit changes: List<Remark>) {
  // No work is lost or gained, and --check misses no change.
  claim is_permutation(keys(passage.citations), keys((old passage).citations))
  claim if changes.size == old changes.size { passage == old passage }

  var start = 0
  while start < passage.citations.size {
    invariant start >= 0 and is_permutation(keys(passage.citations), keys((old passage).citations))
    invariant changes.size >= old changes.size
    invariant if changes.size == old changes.size { passage == old passage }

    size = citations.series_size(passage.citations[start..], @bibliography, @forms)
    end = start + size
    if size > 1 and @reordered(passage, start, end) is some(series) {
      spec earlier = passage.citations
      for at, citation in series.citations { passage.citations[start + at] = citation }
      prove keys(earlier)
        == keys(earlier[..start]) + keys(earlier[start..end]) + keys(earlier[end..])
      prove keys(passage.citations)
        == keys(earlier[..start]) + keys(series.citations[..size]) + keys(earlier[end..])
      if end == passage.citations.size { passage.end = series.end }
      years = series.citations[..size].map(citation => @year_of(citation.key))
      message = "the series is put in order: {years.join(", ")}"
      changes.push(Remark { line: series.citations[0].line, message })
    }

    start = end
  }
}

// Returns the series at `start..end` in order, with what follows it: the next citation, or else the
// passage's end. Returns none if it's in order already, or has to keep its order.
fn Sorter.reordered(self, passage: Passage, start: Int, end: Int) -> Passage? {
  // It cites the same works, each as many times, and the next citation keeps its own.
  claim if result is some(series) {
    series.citations.size == min(end + 1, passage.citations.size) - start
      and is_permutation(keys(series.citations[..end - start]), keys(passage.citations[start..end]))
      and series.citations.get(end - start)?.key == passage.citations.get(end)?.key
  }

  if passage.citations[start..end].map(citation => @place(citation.key)).is_sorted() { return none }

  size = end - start
  before = Passage {
    citations: passage.citations[start..].first_items(size + 1),
    end: if end == passage.citations.size { passage.end } else { "" },
  }

  old_slots = try @slots(before, size)
  if not old_slots[size - 1].ends_plainly { return none }

  years = old_slots.map(slot => slot.year).sorted_by(year => @place(year.key))
  after = filled(before, old_slots, years)
  prove keys(after.citations[..size]) == years.map(year => year.key)
  prove keys(passage.citations[start..end])
    == old_slots.map(slot => slot.year).map(year => year.key)

  // Reading it again shows whether the pages are clear in their new places too.
  new_slots = try @slots(after, size)
  for at, year in years {
    (from, to) = (old_slots[at], new_slots[at])
    if from.has_plain_year or to.has_plain_year or not to.year.reads_as(year) { return none }
    if year != from.year and (to.has_two_periods or not (from.is_clear and to.is_clear)) {
      return none
    }
  }

  // A line break can't move to another block, and a link that spans two is no link to Markdown.
  if before.citations[..size].any(it => it.label.has('\n'))
      or years.any(it => it.pages_outside.has('\n')) {
    line = line_before(passage, start)
    if not (is_one_block(line, before, old_slots) and is_one_block(line, after, new_slots)) {
      return none
    }
  }

  if @is_settled(after, size) { after } else { none }
}

// Returns the start of the line on which the citation at this position begins.
fn line_before(passage: Passage, at: Int) -> Text {
  from = passage.citations[..at + 1].find_last_where(citation => citation.before.has('\n')) else 0
  text =
    Passage { citations: passage.citations[from..at], end: passage.citations[at].before }.text()
  text.cut_last('\n').1 else text
}

// Returns true if the lines of the series are in one paragraph, which could go on after them.
fn is_one_block(line: Str, series: Passage, places: [Slot]) -> Bool {
  after = series.text_after(places.size - 1)
  pages_end = places[places.size - 1].outside?.end else 0
  text = Passage {
    citations: series.citations[..places.size],
    end: after[..pages_end + after.bytes[pages_end..].find_or_end('\n')],
  }.text()

  // The paragraph may be in a numbered list, where a line such as "5) " begins an item.
  Source("1. {line}{text[series.citations[0].before.size..]}\ntext").paragraphs().size == 1
}

// Cuts up the first `size` citations.
fn Sorter.slots(self, series: Passage, size: Int) -> List<Slot>? {
  claim if result is some(all) {
    all.size == size and every at, slot in all { slot.year.key == series.citations[at].key }
  }

  var found = List<Slot>()
  for at, citation in series.citations[..size] {
    reference = @bibliography.entry(citation.key).reference
    wording = wording_parser.parse(citation.label, reference, @forms) catch _ { return none }
    after = series.text_after(at)
    found.push(Slot(citation, wording, after, is_first: at == 0, is_last: at == size - 1))
  }

  found
}

fn filled(series: Passage, places: [Slot], years: [CitedYear]) -> Passage {
  claim result.citations.size == series.citations.size
  claim every at, citation in result.citations {
    citation.key == if at < places.size { years[at].key } else { series.citations[at].key }
  }

  var moved = series
  for at, slot in places {
    moved.citations[at] = slot.filled(moved.citations[at], years[at])
    if edit moved.citations.get(at + 1) is some(next) {
      next.before = slot.text_after(next.before, years[at])
      next.visible_before = slot.text_after(next.visible_before, years[at])
    } else {
      moved.end = slot.text_after(moved.end, years[at])
    }
  }

  moved
}

// Returns true if a second run would find a series of this size, and neither refuse nor reword it.
// The names may not suit the new first year, as "Jan Novák" doesn't suit an entry of "Novák, J.".
fn Sorter.is_settled(self, series: Passage, size: Int) -> Bool {
  var report = Report {}
  alone = Passage { citations: series.citations[..size], end: "" }
  _ = citations.relabeled(alone, @bibliography, @forms, edit report)
  report.problems.is_empty()
    and report.changes.is_empty()
    and citations.series_size(series.citations, @bibliography, @forms) == size
}

fn Sorter.year_of(self, key: Str) -> Text {
  entry = @bibliography.entry(key)
  entry.reference.year.name + entry.suffix
}

// The suffix's size comes first, since aa follows z.
fn Sorter.place(self, key: Str) -> (YearPlace, Int, Text) {
  entry = @bibliography.entry(key)
  (YearPlace(entry.reference.year, @alphabet), entry.suffix.size, entry.suffix)
}
