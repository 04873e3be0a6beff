// Finds another work's year inside a link, as in "Novák 2018, 2019". It has no key of its own, so
// nothing would keep it right. `second_suffixes` finds a work that's named by its letter alone.
import ./labels { Work }
import ./pages
import ./wordings { Wording }
import ./words
import ./years { Year }

// Returns true if a reader could take part of a label of `cited` for another citation.
pub fn are_named_in(wording: Wording, cited: Work, works: [Work]) -> Bool {
  has_year_of_author = [wording.lead, wording.middle, wording.pages].any(part => {
    loose_years(part).any(year => {
      works.any(work => work.year == year.name and has_same_first_surname(work, cited))
    })
  })

  has_year_of_author or has_name_and_year(wording.pages)
}

// Leaves out pages, and the year of a first edition, as in "Novák 2019 [1925]".
fn loose_years(text: Str) -> List<Year> {
  years.find_all(text).filter(year => {
    before = text[..year.start]
    not pages.must_come_after(before) and not before.ends_with("[")
  })
}

fn has_same_first_surname(a: Work, b: Work) -> Bool {
  a.byline.people[0].surname == b.byline.people[0].surname
}

// This finds "; Malá 2020", whether or not she has an entry.
fn has_name_and_year(text: Str) -> Bool {
  loose_years(text).any(year => words.tokens(text[..year.start]).any(is_name))
}

fn is_name(token: Str) -> Bool {
  words.is_capitalized(token) and not pages.is_part_of_list(token)
}
