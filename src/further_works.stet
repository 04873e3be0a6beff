// Finds a second work inside one link, as in "Novák 2018, 2019". It has no key of its own, so
// nothing would keep its label right.
import ./labels { Work }
import ./pages
import ./wordings { Wording }
import ./words
import ./years { Year }

// Returns true if a reader could take part of a label of `cited` for another citation.
pub fn are_named_in(wording: Wording, cited: Work, works: [Work]) -> Bool {
  has_year_of_author = [wording.lead, wording.middle, wording.pages].any(part => {
    loose_years(part).any(year => {
      works.any(work => work.year == year.name and has_same_first_surname(work, cited))
    })
  })

  has_year_of_author or has_name_and_year(wording.pages) or begins_with_suffix(wording.pages)
}

// Leaves out pages, and the year of a first edition, as in "Novák 2019 [1925]".
fn loose_years(text: Str) -> List<Year> {
  years.find_all(text).filter(year => {
    before = text[..year.start]
    not pages.must_come_after(before) and not before.ends_with("[")
  })
}

fn has_same_first_surname(a: Work, b: Work) -> Bool {
  a.byline.people[0].surname == b.byline.people[0].surname
}

// This finds "; Malá 2020", whether or not she has an entry.
fn has_name_and_year(text: Str) -> Bool {
  loose_years(text).any(year => words.tokens(text[..year.start]).any(is_name))
}

fn is_name(token: Str) -> Bool {
  words.is_capitalized(token) and not pages.is_part_of_list(token)
}

// This finds the b of "2019a, b". Later letters may be words or Roman numerals.
fn begins_with_suffix(text: Str) -> Bool {
  tokens = words.tokens(text).filter(token => token is not "*" | "_")
  for at, token in tokens {
    is_letter = token.bytes is ['a'..='h']
    if is_letter and tokens.get(at + 1) is none | some("," | ";" | ":" | ")") { return true }
    if not is_letter and token is not "," | ";" | "-" | "–" | "/" { return false }
  }

  false
}
