// Finds the years in a paragraph that aren't pages, and the names that each belongs to.
import ./bibliography { Bibliography }
import ./conjunctions
import ./pages { Previous }
import ./plain_names { NameReader, PlainName, PlainNames }
import ./prose { Link, Paragraph, Token }
import ./wording_parser
import ./years { Year }

// Offsets are in the paragraph. A further year of a series has the names of the first.
pub data Dating { year: Year, names: PlainNames?, is_further: Bool = false }

pub fn Dating.names_start(self) -> Int {
  if @names is some(names) { names.people[0].start } else { @year.start }
}

// Returns where its link would begin.
pub fn Dating.start(self) -> Int {
  if @is_further { @year.start } else { @names_start() }
}

pub fn read(
  paragraph: Paragraph,
  tokens: [Token],
  all_years: [Year],
  edit reader: NameReader,
) -> List<Dating> {
  var found = List<Dating>(), done = 0, previous = Previous.prose, series: PlainNames? = none
  for year in all_years {
    at = prose.count_before(tokens, year.start)
    if tokens.get(at)?.start != year.start { continue }  // It's the end of a word.

    end = prose.count_before(tokens, year.end)
    gap = tokens[done..at]
    if ends_series(gap) { series = none }

    after_links = prose.count_before(tokens, paragraph.end_of_links_before(year.start))
    names = reader.names(without_lead(tokens[after_links..at]), year.name)
    follows_author = names is some(it) and not it.people[it.people.size - 1].surnames.is_empty()
    var dating = Dating { year, names }
    if names is none and series is not none and is_joined(gap) {
      dating = Dating { year, names: series, is_further: true }
    }

    if paragraph.link_at(year.start) is some(link) {
      dating = as_linked(dating, link, paragraph, tokens, edit reader) else continue
    } else if not follows_author and is_page(year, gap, tokens[end..], previous) {
      (done, previous) = (end, Previous.page)
      continue
    }

    // The 2000 of "Forum 2000 (2019)" turns out to be part of a name.
    while found.last() is some(last) and last.year.end > dating.start() { _ = found.pop() }
    found.push(dating)
    (done, previous) = (end, Previous.year)
    series = dating.names
  }

  found
}

fn ends_series(gap: [Token]) -> Bool {
  not gap.all(token => pages.may_be_in_lists(token.text) or conjunctions.all.has(token.text))
}

fn is_joined(gap: [Token]) -> Bool {
  gap.last() is some(last) and (last.text is "," | ";" or conjunctions.all.has(last.text))
}

// Returns true if a plain year goes on from a link. `own_pages` end it, and `after` follows it.
pub fn has_year_after(own_pages: Str, after: Str) -> Bool {
  text = prose.shown(own_pages + after)
  tokens = prose.tokens(text)
  var done = 0, previous = Previous.year
  for year in years.find_all(text).filter(year => year.start >= own_pages.size) {
    gap = tokens[done..prose.count_before(tokens, year.start)]
    if ends_series(gap) { return false }

    done = prose.count_before(tokens, year.end)
    if not is_page(year, gap, tokens[done..], previous) { return is_joined(gap) }
    previous = Previous.page
  }

  false
}

// Returns true if a lone year would go on from a plain one in the text `before` it.
pub fn has_year_before(before: Str) -> Bool {
  text = prose.shown(before)
  year = years.find_all(text).last() else return false
  gap = prose.tokens(text[year.end..])
  is_joined(gap) and not ends_series(gap)
}

// Drops what may come between names and their year.
fn without_lead(tokens: [Token]) -> [Token] {
  rest = prose.without(tokens, "(") else tokens
  prose.without(rest, ",") else rest
}

// A link's key shows which of its numbers is the year, and where its names are. Returns none for
// any other number.
fn as_linked(
  dating: Dating,
  link: Link,
  paragraph: Paragraph,
  tokens: [Token],
  edit reader: NameReader,
) -> Dating? {
  entry = try reader.bibliography.find(link.key)
  reference = reader.bibliography.entries[entry].reference
  label = paragraph.typed[link.label.start..link.label.end]
  wording = wording_parser.parse(label, reference, reader.forms) catch _ { return none }
  year = dating.year
  if year.start != link.label.start + wording.year_start() { return none }

  if wording.names.is_empty() and dating.names?.has_author() == true { return dating }

  before_middle = tokens[..prose.count_before(tokens, year.start - wording.middle.size)]
  names = reader.names(before_middle, year.name, earliest: link.label.start)
  Dating { year, names: names else surnames_of(entry, reader.bibliography, year.start) }
}

// These stand for names that can't be read, such as those far from their lone year.
fn surnames_of(entry: Int, bibliography: Bibliography, start: Int) -> PlainNames {
  authors = bibliography.works[entry].byline
  people = authors.people.map(person => PlainName {
    start,
    surname_start: start,
    first_names: [],
    surnames: [person.surname],
  })

  PlainNames { people, et_al: authors.et_al }
}

// `gap` has the tokens since the `previous` number that looked like a year.
fn is_page(year: Year, gap: [Token], after: [Token], previous: Previous) -> Bool {
  // Any word that's no part of a list of pages cuts the number off from the previous one.
  other_word = gap.find_last_where(token => not pages.may_be_in_lists(token.text))
  (list, before_list) = if other_word is some(at) {
    (gap[at + 1..], Previous.prose)
  } else {
    (gap, previous)
  }

  // These show that it's a year, in "s. 5, 2019b" and "2018: 5, 2019: 7".
  has_suffix = year.suffix_start < year.end
  has_pages = pages.follow_in(prose.spelling(after.first_items(3)))
  if has_suffix or has_pages {
    pages.must_come_after(prose.spelling(list), before_list)
  } else {
    pages.may_come_after(prose.spelling(list), before_list)
  }
}
