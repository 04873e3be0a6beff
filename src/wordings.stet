// The visible text of a citation, and how it's reworded to show other names or another suffix.
import unicode
import ./labels { Byline }
import ./references { Author, Reference }
import ./words
import ./years

// One author in a citation. In "Nováka a Jana P. Malého", the second one's fields are " a ",
// ["Jana "], "P. " and "Malého".
pub data Name {
  separator: Text = "",
  first_names: List<Text> = [],
  initials: Text = "",
  surname: Text,
}

pub fn Name.is_inflected(self, author: Author) -> Bool {
  words.name_key(@surname) != words.name_key(author.surname)
}

// The comments show the parts of "viz Novákova a kol. studie (2019b, s. 15)".
pub data Wording {
  lead: Text,         // "viz "
  names: List<Name>,  // "Novákova". There are none if only the year is shown.
  et_al: Text,        // " a kol."
  middle: Text,       // " studie ("
  year: Text,         // "2019"
  suffix: Text,       // "b"
  pages: Text,        // ", s. 15)"
}

pub spec fn Name.spelling(self) -> [u8] {
  @separator.bytes + @first_names.flat_map(name => name.bytes) + @initials.bytes + @surname.bytes
}

pub spec fn spelling(names: [Name]) -> [u8] { names.flat_map(name => name.spelling()) }

pub fn Wording.text(self) -> Text {
  claim result.bytes
    == @lead.bytes
      + spelling(@names)
      + @et_al.bytes
      + @middle.bytes
      + @year.bytes
      + @suffix.bytes
      + @pages.bytes

  var names = ""
  for at, name in @names {
    invariant names.bytes == spelling(@names[..at])

    names.add("{name.separator}{name.first_names.join("")}{name.initials}{name.surname}")
  }

  "{@lead}{names}{@et_al}{@middle}{@year}{@suffix}{@pages}"
}

// Returns the year's offset in the label.
pub fn Wording.year_start(self) -> Int { @text().size - @year.size - @suffix.size - @pages.size }

// Returns the wording that shows the names in `shown`, the reference's year and `suffix`.
pub fn Wording.reworded(self, reference: Reference, shown: Byline, suffix: Str) -> Wording {
  require shown.people.size <= reference.authors.size

  claim result.lead == @lead and result.middle == @middle and result.pages == @pages
  claim result.suffix == suffix and result.names.size == shown.people.size
  claim every at in 0..min(@names.size, shown.people.size) {
    result.names[at].surname == @names[at].surname
  }

  claim result.year == reference.year.name or (result.year == @year and @shows_year(reference))
  claim if shown.et_al { result.et_al != "" } else { result.et_al is "" | " " }

  // A surname without a first name has initials if they were chosen, and otherwise none.
  claim every at, name in result.names {
    if name.first_names.is_empty() {
      if shown.people[at].initials == "" {
        name.initials == ""
      } else {
        name.initials != "" or reference.authors[at].given.is_empty()
      }
    }
  }

  is_same_list = @names.size == shown.people.size and shown.et_al == (@et_al != "")
  var names = List<Name>()
  for at, person in shown.people {
    author = reference.authors[at]
    var name = @names.get(at) else Name { surname: @added_surname(author, reference) }
    name.initials = initials_for(name, author, is_needed: person.initials != "")
    if at > 0 and not is_same_list {
      name.separator = if at == shown.people.size - 1 and not shown.et_al { " a " } else { ", " }
    }

    names.push(name)
  }

  Wording {
    ..self,
    names,
    et_al: @et_al_for(shown),
    year: if @shows_year(reference) { @year } else { reference.year.name },
    suffix,
  }
}

fn Wording.et_al_for(self, shown: Byline) -> Text {
  if shown.et_al {
    return if @et_al == "" { " et al." } else { @et_al }
  }

  // Without this space, "Novák et al.2019" would become one word.
  if @et_al != "" and words.starts_with_word(@middle + @year) { " " } else { "" }
}

pub fn Wording.shows_year(self, reference: Reference) -> Bool {
  years.find_all(@year).any(year => year.name == reference.year.name)
}

// A first name that's spelled out stands for its initial. Initials that are already right keep
// their spacing, since a typesetter may have made it unbreakable.
fn initials_for(name: Name, author: Author, is_needed: Bool) -> Text {
  is_part_of_full_name = not name.first_names.is_empty() and name.initials != ""
  if not is_needed and not is_part_of_full_name { return "" }

  initials = author.given[name.first_names.size..].map(given => "{given.initial} ").join("")
  if name.initials == "" { return initials }

  is_right =
    words.skip_phrase(name.initials, initials) is some(rest) and words.skip_spaces(rest) == ""
  if is_right { name.initials } else { initials }
}

// A bibliography may have its surnames in capitals where the citations don't. An institution's
// capitals may be an abbreviation, so they stay.
fn Wording.added_surname(self, author: Author, reference: Reference) -> Text {
  if author.given.is_empty()
      or not is_in_capitals(reference.authors[0].surname)
      or @names.any(name => is_in_capitals(name.surname)) {
    return author.surname
  }

  var surname = "", follows_capital = false
  for c in author.surname.chars {
    surname.push_char(if follows_capital { unicode.lower_char(c) } else { c })
    follows_capital = words.is_word_char(c) and not unicode.is_lower(c)
  }

  surname
}

fn is_in_capitals(text: Str) -> Bool { not text.char_list().any(unicode.is_lower) }
