// Puts the years of each series in order, once their labels have been repaired.
import ./alphabet { Alphabet }
import ./articles { Citation, Passage }
import ./bibliography { Bibliography, YearPlace }
import ./citations
import ./inflection { Forms }
import ./obstacles { Reordering, Series }
import ./remarks { Remark }
import ./slots { CitedYear, Slot }
import ./wording_parser

pub data Sorter { bibliography: read Bibliography, forms: read Forms, alphabet: read Alphabet }

spec fn keys(citations: [Citation]) -> [Text] { citations.map(citation => citation.key) }

pub fn Sorter.put_in_order(self, edit passage: Passage, edit changes: List<Remark>) {
  // No work is lost or gained, and --check misses no change.
  claim is_permutation(keys(passage.citations), keys((old passage).citations))
  claim if changes.size == old changes.size { passage == old passage }

  var start = 0
  while start < passage.citations.size {
    invariant start >= 0 and is_permutation(keys(passage.citations), keys((old passage).citations))
    invariant changes.size >= old changes.size
    invariant if changes.size == old changes.size { passage == old passage }

    size = citations.series_size(passage.citations[start..], @bibliography, @forms)
    end = start + size
    if size > 1 and @reordered(passage, start, end) is some(series) {
      spec earlier = passage.citations
      for at, citation in series.citations { passage.citations[start + at] = citation }
      prove keys(earlier)
        == keys(earlier[..start]) + keys(earlier[start..end]) + keys(earlier[end..])
      prove keys(passage.citations)
        == keys(earlier[..start]) + keys(series.citations[..size]) + keys(earlier[end..])
      if end == passage.citations.size { passage.end = series.end }
      years = series.citations[..size].map(citation => @year_of(citation.key))
      message = "the series is put in order: {years.join(", ")}"
      changes.push(Remark { line: series.citations[0].line, message })
    }

    start = end
  }
}

// Returns the series at `start..end` in order, with what follows it: the next citation, or else the
// passage's end. Returns none if it's in order already, or has to keep its order.
fn Sorter.reordered(self, passage: Passage, start: Int, end: Int) -> Passage? {
  // It cites the same works, each as many times, and the next citation keeps its own.
  claim if result is some(series) {
    series.citations.size == min(end + 1, passage.citations.size) - start
      and is_permutation(keys(series.citations[..end - start]), keys(passage.citations[start..end]))
      and series.citations.get(end - start)?.key == passage.citations.get(end)?.key
  }

  if passage.citations[start..end].map(citation => @place(citation.key)).is_sorted() { return none }

  size = end - start
  before = Passage {
    citations: passage.citations[start..].first_items(size + 1),
    end: if end == passage.citations.size { passage.end } else { "" },
  }

  old_slots = try @slots(before, size)
  typed = Series(before, old_slots)
  if not typed.ends_plainly() { return none }

  years = old_slots.map(slot => slot.year).sorted_by(year => @place(year.key))
  after = filled(before, old_slots, years)
  prove keys(after.citations[..size]) == years.map(year => year.key)
  prove keys(passage.citations[start..end])
    == old_slots.map(slot => slot.year).map(year => year.key)

  new_slots = try @slots(after, size)
  sorted = Series(after, new_slots)
  reordering = Reordering { typed, sorted, years, surroundings: passage, start }
  if reordering.has_obstacle(@bibliography, @forms) { none } else { after }
}

// Cuts up the first `size` citations. Returns none if a second run would refuse one's label.
fn Sorter.slots(self, series: Passage, size: Int) -> List<Slot>? {
  claim if result is some(all) {
    all.size == size and every at, slot in all { slot.year.key == series.citations[at].key }
  }

  var found = List<Slot>()
  for at, citation in series.citations[..size] {
    reference = @bibliography.entry(citation.key).reference
    wording = wording_parser.parse(citation.label, reference, @forms) catch _ { return none }
    found.push(Slot(citation, wording, series.text_after(at)))
  }

  found
}

fn filled(series: Passage, places: [Slot], years: [CitedYear]) -> Passage {
  claim result.citations.size == series.citations.size
  claim every at, citation in result.citations {
    citation.key == if at < places.size { years[at].key } else { series.citations[at].key }
  }

  var moved = series
  for at, slot in places {
    moved.citations[at] = slot.filled(moved.citations[at], years[at])
    if edit moved.citations.get(at + 1) is some(next) {
      next.before = slot.text_after(next.before, years[at])
      next.visible_before = slot.text_after(next.visible_before, years[at])
    } else {
      moved.end = slot.text_after(moved.end, years[at])
    }
  }

  moved
}

fn Sorter.year_of(self, key: Str) -> Text {
  entry = @bibliography.entry(key)
  entry.reference.year.name + entry.suffix
}

// The suffix's size comes first, since aa follows z.
fn Sorter.place(self, key: Str) -> (YearPlace, Int, Text) {
  entry = @bibliography.entry(key)
  (YearPlace(entry.reference.year, @alphabet), entry.suffix.size, entry.suffix)
}
