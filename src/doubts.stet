// What a person should look at in a repaired label, since it takes grammar or judgment.
import unicode
import ./inflection { Forms }
import ./labels { Byline, Work }
import ./mentions { Verdict }
import ./references { Reference }
import ./wordings { Wording }
import ./words

// The key wins, but it may be the key that's wrong.
pub fn other_year(before: Wording, reference: Reference) -> Text? {
  if before.shows_year(reference) { return none }
  "the entry's year is {reference.year.name}, so check that the key is right"
}

pub fn other_initials(before: Wording, reference: Reference) -> Text? {
  for at, name in before.names {
    author = reference.authors[at]
    initials = author.given[name.first_names.size..].map(given => given.initial).join("")
    if not letters_of(initials).starts_with(letters_of(name.initials)) {
      return "the entry's {author.surname} has other initials, so check that the key is right"
    }
  }

  none
}

fn letters_of(initials: Str) -> Text {
  bare = words.name_key(initials)
  unicode.split_where(bare, c => not unicode.is_letter(c)).join("")
}

// "Nováka" may be a genitive or an accusative, so it doesn't say which case a coauthor needs.
pub fn uninflected_coauthors(before: Wording, after: Wording, reference: Reference) -> Text? {
  first = try before.names.first()
  is_in_sentence = before.middle.has('(') or first.is_inflected(reference.authors[0])
  if not is_in_sentence or after.names.size <= before.names.size { return none }

  added = after.names[before.names.size..].map(name => name.surname)
  "added {added.join(", ")} in the nominative, so check the grammar"
}

// This finds "Jan [J. Novák (2019)]". `prose` is the text before the link.
pub fn repeated_first_name(
  prose: Str,
  after: Wording,
  reference: Reference,
  forms: Forms,
) -> Text? {
  if (try after.names.first()).initials == "" { return none }
  spaced = prose.replace("&nbsp;", " ")
  word = (try unicode.words(spaced).last()).trim_prefix("(")
  is_repeated = reference.authors[0].given.any(given => mentions.is_form_of(word, given, forms))
  if not is_repeated { return none }
  "\"{word}\" is repeated by the initials, so move it inside the link"
}

// A year by itself relies on the prose before it to name its authors, and the prose may seem to add
// a coauthor to any citation.
pub fn names_in_prose(verdict: Verdict, reference: Reference) -> Text? {
  surname = reference.authors[0].surname
  doubt: Text = match verdict {
    :same => return none
    :unnamed => "the text before it doesn't name {surname}"
    :other_coauthors | :other_entry =>
      "the text before it doesn't give {surname} the entry's coauthors"
    :beside(name) => "the text before it names {name} too"
  }

  "{doubt}, so check that it's clear whose work this is"
}

pub fn namesake(first_name: Str, reference: Reference) -> Text {
  surname = reference.authors[0].surname
  "\"{first_name}\" belongs to another {surname}, so check that the key is right"
}

// "Vaňka" is a case of Vaněk but also a surname of its own, and "Vaňkovi" is a case of both.
pub fn lookalike(
  after: Wording,
  shown: Byline,
  reference: Reference,
  works: [Work],
  forms: Forms,
) -> Text? {
  for at, name in after.names {
    if not name.is_inflected(reference.authors[at]) { continue }
    own = shown.people[at].surname
    for work in works {
      if work.year != reference.year.name { continue }
      other = work.byline.people.get(at) else continue
      if other.surname.first_chars(1) != own.first_chars(1) { continue }  // This only saves time.

      // "Novákovou" could be a possessive of Novák, but a reader takes it for Nováková.
      if other.surname == own or inflection.is_feminine_of(own, other.surname) { continue }

      var as_read = copy shown
      as_read.people[at].surname = other.surname
      if labels.fits(as_read, work.byline) and forms.skip(name.surname, other.surname) == "" {
        return "{name.surname} is also another author of {work.year}, so check that the sentence is clear"
      }
    }
  }

  none
}
