// Takes a citation's label apart. Its key has already said which names to look for.
import html
import unicode
import ./coauthors
import ./inflection { Forms }
import ./markdown { emphasis }
import ./name_joiners
import ./pages
import ./references { Author, Reference }
import ./wordings { Name, Wording, spelling }
import ./words
import ./years { Year }

pub table Problem | message: Str {
  wrong_names     | "the names don't match the entry's authors"
  other_et_al     | "write \"et al.\" or \"a kol.\" for the other authors"
  no_year         | "the entry's year has to be inside the link"
  joined_pages    | "put a space between the year and its pages"
}

pub fn parse(label: Str, reference: Reference, forms: Forms) -> Wording {
  claim if succeeds { result.text() == label }
  claim if succeeds { not pages.may_come_after(result.middle) }

  (lead, names, after_names) = find_names(label, reference.authors, forms)
  rest = skip_et_al(after_names) else after_names
  year = choose_year(rest, reference.year.name) else fail Problem.no_year
  middle = rest[..year.start]
  more = more_authors(names, middle, reference.authors)
  has_other_names = if names.is_empty() {
    rest.size < after_names.size or middle.char_list().any(unicode.is_upper)
  } else {
    more == :named or has_stray_names(middle, reference.authors, forms)
  }

  if has_other_names { fail Problem.wrong_names }
  if more == :unnamed { fail Problem.other_et_al }
  if pages.begin(rest[year.suffix_start..]) { fail Problem.joined_pages }

  Wording {
    lead,
    names,
    et_al: skipped(after_names, rest),
    middle,
    year: rest[year.start..year.suffix_start],
    suffix: rest[year.suffix_start..year.end],
    pages: rest[year.end..],
  }
}

// Returns the part of `text` that comes before `rest`.
fn skipped(text: Str, rest: Str) -> Text { text[..text.size - rest.size] }

// Returns the text before the names, the names and the text after them. A capitalized word can't
// come before them, since it might be someone else's name.
fn find_names(label: Str, authors: [Author], forms: Forms) -> (Str, List<Name>, Str) {
  claim result.0.bytes + spelling(result.1) + result.2.bytes == label.bytes

  for start in [0] + words.starts(label) {
    (names, rest) = read_names(label[start..], authors, forms)
    if not names.is_empty() { return (label[..start], names, rest) }
    if words.is_capitalized(label[start..]) { break }
  }

  ("", [], label)
}

// Reads as many of the authors as the text begins with.
pub fn read_names(text: Str, authors: [Author], forms: Forms) -> (List<Name>, Str) {
  claim spelling(result.0) + result.1.bytes == text.bytes

  var names = List<Name>(), rest = text
  for author in authors {
    start = if names.is_empty() { rest } else { skip_separator(rest) else break }
    (name, after) = read_name(start, author, forms) else break
    names.push(Name { ..name, separator: skipped(rest, start) })
    rest = after
  }

  (names, rest)
}

fn read_name(text: Str, author: Author, forms: Forms) -> (Name, Str)? {
  claim if result is some((name, left)) {
    name.separator == "" and name.spelling() + left.bytes == text.bytes
  }

  var first_names = List<Text>(), rest = text
  for given in author.given {
    invariant first_names.flat_map(name => name.bytes) + rest.bytes == text.bytes

    if given.is_initial() { break }
    after = forms.skip(rest, given.name) else break
    next = words.skip_spaces(after)
    if next.size == after.size { break }
    first_names.push(skipped(rest, next))
    rest = next
  }

  surname = skip_initials(rest, author)
  if skip_surname(surname, author, forms) is some(after) {
    initials = skipped(rest, surname)
    return (Name { first_names, initials, surname: skipped(surname, after) }, after)
  }

  // What looked like a first name may be the surname, as with Pavel Pavel.
  after = try skip_surname(text, author, forms)
  (Name { surname: skipped(text, after) }, after)
}

// A particle counts as part of the surname, so that initials go before it: "T. van Dijk".
fn skip_surname(text: Str, author: Author, forms: Forms) -> Str? {
  claim if result is some(left) { text.ends_with(left) }

  var rest = text
  loop {
    if forms.skip(rest, author.surname) is some(after) { return after }
    (word, after_word) = unicode.split_prefix_where(rest, words.is_word_char)
    if not references.particles.has(word.lower_ascii()) { return none }
    rest = words.skip_spaces(after_word)
  }
}

fn skip_initials(text: Str, author: Author) -> Str {
  claim text.ends_with(result)

  var rest = text
  while words.is_capitalized(rest) {
    (word, after) = unicode.split_prefix_where(rest, words.is_word_char)
    if not after.starts_with(".") or not could_be_initial(word, author) { break }
    rest = words.skip_spaces(after[1..].trim_prefix("-"))
  }

  rest
}

// Initials may be removed, so "Fr." is only one for a František, and "Srv." for nobody.
fn could_be_initial(word: Str, author: Author) -> Bool {
  letters = words.name_key(word)
  size = unicode.grapheme_count(word)
  first_names = author.given.flat_map(given => given.name.split('-').map(words.name_key))
  size == 1 or letters == "ch" or (size <= 3 and first_names.any(name => name.starts_with(letters)))
}

fn skip_separator(text: Str) -> Str? {
  claim if result is some(left) { text.ends_with(left) }

  for separator in name_joiners.in_label {
    rest = words.skip_phrase(words.skip_spaces(text), separator) else continue
    is_part_of_word =
      words.starts_with_word(separator.last_bytes(1)) and words.starts_with_word(rest)
    if not is_part_of_word { return words.skip_spaces(rest) }
  }

  none
}

// Skips " et al." or " a kol.", which may be in italics.
fn skip_et_al(text: Str) -> Str? {
  claim if result is some(left) { text.ends_with(left) }

  marked = words.skip_spaces(text.trim_prefix(","))
  start = marked.trim_start_chars(emphasis)
  for phrase in references.et_al_phrases {
    rest = words.skip_phrase(start, phrase) else continue
    return rest.strip_prefix(marked[..marked.size - start.size])
  }

  none
}

// Says whether the `text` after `names` goes on with authors who couldn't be read as part of them.
pub fn more_authors(names: [Name], text: Str, authors: [Author]) -> coauthors.More {
  // This goes by the first name, since a coauthor may have been added without an ending.
  first = names.first() else return :nobody
  coauthors.after_names(text, first.is_inflected(authors[0]))
}

// Returns true if the words before the year have "et al." or one of the authors among them.
fn has_stray_names(middle: Str, authors: [Author], forms: Forms) -> Bool {
  words.starts(middle).any(start => {
    text = middle[start..]
    skip_et_al(text) is not none
      or (words.is_capitalized(text)
        and authors.any(author => forms.skip(text, author.surname) is not none))
  })
}

// A page number or a title may look like a year, and the label's own year may be out of date. So a
// page never counts, and another year than the entry's counts only where a year belongs.
fn choose_year(text: Str, entry_year: Str) -> Year? {
  found = years.find_all(text).filter(year => not pages.may_come_after(text[..year.start]))
  found.first_where(year => year.name == entry_year and is_in_place(year, text))
    else found.first_where(year => year.name == entry_year or may_be_out_of_date(year, text))
}

fn may_be_out_of_date(year: Year, text: Str) -> Bool {
  is_in_place(year, text) and not year.is_range() and not year.is_first_edition
}

// A year belongs right after the names or an opening parenthesis.
fn is_in_place(year: Year, text: Str) -> Bool {
  before = html.unescape(text[..year.lead_start].trim_end_chars(ascii_set("[\\")))
  before.ends_with("(") or (words.starts(before).is_empty() and not before.has(':'))
}
