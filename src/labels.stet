// Decides what a label has to show so that it fits one work alone: initials, coauthors or a suffix.

// Both texts are in the form in which they're compared. `initials` is empty if there are none.
pub data Person { surname: Text, initials: Text = "" }

// The authors that an entry or a citation names. `et_al` says that there are others.
pub data Byline { people: List<Person>, et_al: Bool = false }

pub data Work { byline: Byline, year: Text }

// "Et al." is only used of a work that has at least this many authors.
const min_authors_for_et_al = 3

pub fn could_be(shown: Person, author: Person) -> Bool {
  shown.surname == author.surname
    and (shown.initials == author.initials or shown.initials == "" or author.initials == "")
}

// Returns true if a reader could take the names in a citation to mean these authors.
pub fn fits(shown: Byline, authors: Byline) -> Bool {
  count_fits = if shown.et_al {
    authors.et_al
      or (authors.people.size > shown.people.size and authors.people.size >= min_authors_for_et_al)
  } else {
    not authors.et_al and authors.people.size == shown.people.size
  }

  count_fits
    and shown.people.size <= authors.people.size
    and every i in 0..shown.people.size { could_be(shown.people[i], authors.people[i]) }
}

// Returns true if the two could be confused even with every name and initial shown.
fn are_alike(a: Byline, b: Byline) -> Bool { fits(a, b) or fits(b, a) }

// Twins are works that only a suffix can tell apart.
fn are_twins(a: Work, b: Work) -> Bool { a.year == b.year and are_alike(a.byline, b.byline) }

fn fits_none(shown: Byline, rivals: [Work]) -> Bool {
  rivals.all(rival => not fits(shown, rival.byline))
}

fn Byline.shortened_to(self, count: Size) -> Byline {
  if count >= @people.size or @people.size < min_authors_for_et_al and not @et_al { return self }
  Byline { people: @people[..count], et_al: true }
}

fn Byline.without_initials(self, at: Size) -> Byline {
  var plainer = self
  plainer.people[at].initials = ""
  plainer
}

// Returns the least that a citation has to show of `authors`, when it cites their works of `years`.
// Initials are preferred to coauthors, since they have no case endings to get wrong.
pub fn names_to_show(authors: Byline, years: [Text], works: [Work]) -> Byline {
  claim fits(result, authors)
  claim sets_apart(result, authors, years, works)

  // Nobody's initials could be left out.
  claim every at, person in result.people {
    if person.initials != "" {
      not sets_apart(result.without_initials(at), authors, years, works)
    }
  }

  // Fewer authors wouldn't do, even with all their initials.
  claim every count in 1..result.people.size {
    fewer = authors.shortened_to(count)
    if fewer.people.size == count { not sets_apart(fewer, authors, years, works) }
  }

  rivals = works.filter(work => years.has(work.year) and not are_alike(authors, work.byline))
  drop_spare_initials(fewest_authors(authors, rivals), rivals)
}

// True if the names fit no work of those years, apart from ones that no names could rule out.
spec fn sets_apart(shown: Byline, authors: Byline, years: [Text], works: [Work]) -> Bool {
  every work in works {
    if years.has(work.year) and fits(shown, work.byline) { are_alike(authors, work.byline) }
  }
}

fn fewest_authors(authors: Byline, rivals: [Work]) -> Byline {
  for count in 1..authors.people.size {
    shown = authors.shortened_to(count)
    if fits_none(shown, rivals) { return shown }
  }

  authors
}

// This starts from the last author, so that where there's a choice, the first one has the initials.
fn drop_spare_initials(full: Byline, rivals: [Work]) -> Byline {
  var shown = full
  for at in reverse 0..full.people.size {
    plainer = shown.without_initials(at)
    if fits_none(plainer, rivals) { shown = plainer }
  }

  shown
}

// Returns the suffix of each work, given in the bibliography's order: 0 for none, 1 for a, 2 for b.
pub fn suffixes(works: [Work]) -> List<Int> {
  claim never panics
  claim result.size == works.size
  claim every i in 0..works.size { is_right_suffix(works, result, i) }

  var numbers = List<Int>()
  for at, work in works {
    invariant numbers.size == at and every earlier in numbers { earlier <= at }

    var number = 0
    for other_at, other in works {
      if other_at != at and are_twins(work, other) {
        number = max(number, if other_at < at { numbers[other_at] + 1 } else { 1 })
      }
    }

    numbers.push(number)
  }

  numbers
}

// A work has a suffix only if it has a twin. It follows those of earlier twins, and skips no
// letter.
spec fn is_right_suffix(works: [Work], numbers: [Int], i: Int) -> Bool {
  0 <= i < numbers.size <= works.size
    and numbers[i] >= 0
    and (numbers[i] > 0) == (any j in 0..works.size { j != i and are_twins(works[i], works[j]) })
    and (every j in 0..i {
      if are_twins(works[i], works[j]) { numbers[j] < numbers[i] }
    })
    and (numbers[i] <= 1 or any j in 0..i {
      are_twins(works[i], works[j]) and numbers[j] + 1 == numbers[i]
    })
}

// A reader who looks up a label's names, year and suffix finds the cited work, and no other.
pub proof fn a_label_fits_one_work(works: [Work], years: [Text], cited: Size, found: Size) {
  require cited < works.size, found < works.size, years.has(works[cited].year)

  claim (found == cited)
    == (fits(names_to_show(works[cited].byline, years, works), works[found].byline)
      and works[found].year == works[cited].year
      and suffixes(works)[found] == suffixes(works)[cited])
}

// Two works never get the same label, however a reader goes about looking one up.
pub proof fn no_label_is_shared(works: [Work], a: Size, b: Size, a_years: [Text], b_years: [Text]) {
  require a < b < works.size, a_years.has(works[a].year), b_years.has(works[b].year)

  claim names_to_show(works[a].byline, a_years, works)
      != names_to_show(works[b].byline, b_years, works)
    or works[a].year != works[b].year
    or suffixes(works)[a] != suffixes(works)[b]
}
