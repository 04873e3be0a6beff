// Finds the years in a paragraph that aren't pages, and the names that each belongs to.
import ./pages
import ./plain_names { NameReader, PlainNames }
import ./prose { Paragraph, Token }
import ./years { Year }

// Offsets are in the paragraph.
pub data Dating { year: Year, names: PlainNames? }

pub fn Dating.names_start(self) -> Int {
  if @names is some(names) { names.people[0].start } else { @year.start }
}

// Returns where its link would begin.
pub fn Dating.start(self) -> Int { @names_start() }

pub fn read(
  paragraph: Paragraph,
  tokens: [Token],
  all_years: [Year],
  edit reader: NameReader,
) -> List<Dating> {
  var found = List<Dating>(), done = 0, follows_page = false
  for year in all_years {
    at = prose.count_before(tokens, year.start)
    if tokens.get(at)?.start != year.start { continue }  // It's the end of a word.

    after_links = prose.count_before(tokens, paragraph.end_of_links_before(year.start))
    names = reader.names(without_lead(tokens[after_links..at]), year.name)
    end = prose.count_before(tokens, year.end)
    follows_author = names is some(it) and not it.people[it.people.size - 1].surnames.is_empty()
    follows_page = not follows_author
      and is_page(year, tokens[done..at], tokens[end..], if done > 0 { follows_page } else { none })
    done = end
    if follows_page { continue }

    // The 2000 of "Forum 2000 (2019)" turns out to be part of a name.
    dating = Dating { year, names }
    while found.last() is some(last) and last.year.start >= dating.start() { _ = found.pop() }
    found.push(dating)
  }

  found
}

// Drops what may come between names and their year.
fn without_lead(tokens: [Token]) -> [Token] {
  rest = prose.without(tokens, "(") else tokens
  prose.without(rest, ",") else rest
}

// `gap` has the tokens since the last number like a year, and `follows_page` says whether that was
// a page. It's none if there was no such number.
fn is_page(year: Year, gap: [Token], after: [Token], follows_page: Bool?) -> Bool {
  start = gap.find_last_where(token => not pages.may_be_in_lists(token.text)).map(at => at + 1)
  before = if start is none and follows_page is some(was_page) {
    "{if was_page { "s." } else { "" }} 1234 {prose.spelling(gap)}"
  } else {
    // A colon only leads to pages after a year.
    prose.spelling(gap[(start else 0)..]).replace(":", "")
  }

  // These show that it's a year, in "s. 5, 2019b" and "2018: 5, 2019: 7".
  has_suffix = year.suffix_start < year.end
  has_pages = pages.follow_in(prose.spelling(after.first_items(3)))
  if has_suffix or has_pages { pages.must_come_after(before) } else { pages.may_come_after(before) }
}
