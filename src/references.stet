// Reads the authors and the year with which a bibliography entry begins.
import unicode
import ./alphabet { Alphabet }
import ./labels { Byline, Person, Work }
import ./markdown
import ./name_joiners
import ./words
import ./years { Year }

pub const et_al_phrases: List<Text> = ["et al.", "a kol.", "aj."]

// Lowercase words that may follow the first names, as in "Dijk, Teun van".
pub const particles = "da de del della den der di dos du la le ten ter van von zu".words().map(Text)

// What may follow a name without being part of it.
const roles: List<Text> = ["ed", "eds", "Ed", "Eds", "red", "Hg", "Hrsg", "Jr", "Sr", "ml", "st"]

// These stand for the authors of the entry above, which sorting may change.
const same_author = "týž táž tíž titíž tentýž tatáž idem eadem".words().map(words.name_key)

pub data GivenName { name: Text, initial: Text }

// An institution has its whole name as its surname.
pub data Author { surname: Text, given: List<GivenName> = [] }

pub data Reference { authors: List<Author>, et_al: Bool, year: Year }

pub table Problem | message: Str {
  no_year         | "expected its authors and then a year, as in \"Novák, Jan (2019)\""
  full_date       | "write the year by itself, as in \"(2019, 12. května)\""
  no_comma        | "put a comma between a surname and its initials, as in \"Novák, P.; Malá, E.\""
  bad_author      | "expected only authors before the year, as in \"Novák, Jan; Malá, Eva (2019)\""
  no_name         | "write the author's name, since \"Týž\" or \"Idem\" may be sorted under another"
}

// An entry may give a first name in full, or only its initial.
pub fn GivenName.is_initial(self) -> Bool { @name.replace("-", ".-") + "." == @initial }

pub fn GivenName.could_be(self, spelled: GivenName) -> Bool {
  if @is_initial() { return @initial == spelled.initial }
  words.name_key(@name) == words.name_key(spelled.name)
}

pub fn Reference.work(self) -> Work {
  claim result.year == @year.name and result.byline.et_al == @et_al
  claim result.byline.people.map(person => person.surname)
    == @authors.map(author => words.name_key(author.surname))

  people = @authors.map(author => Person {
    surname: words.name_key(author.surname),
    initials: words.name_key(author.given.map(given => given.initial).join("").replace("-", "")),
  })

  Work { byline: Byline { people, et_al: @et_al }, year: @year.name }
}

pub fn parse(text: Str, alphabet: Alphabet) -> Reference {
  found = years.find_all(text)

  // The year of "Týž 2019: Hrady" would be taken for part of a name.
  if found.first() is some(first) and is_same_author(normalized(text[..first.lead_start])) {
    fail Problem.no_name
  }

  year = found.first_where(year => ends_authors(year, text)) else fail Problem.no_year
  if year.is_range() and text.bytes[year.end..] is ['-' | '/', '0'..='9', ..] {
    fail Problem.full_date
  }

  lead = normalized(text[..year.lead_start])
  head = lead.trim_end_chars(ascii_set(" ([\\,.:"))
  period = if lead[head.size..].starts_with(".") { "." } else { "" }  // It may be an initial's.
  before_et_al = et_al_phrases.filter_map(phrase => head.strip_suffix(" {phrase.trim_suffix(".")}"))
  names = (before_et_al.first().map(Text) else head + period).trim_suffix(",").replace(" – ", ";")
  Reference {
    authors: names.split(';').map(name => parse_author(name, alphabet)),
    et_al: not before_et_al.is_empty(),
    year,
  }
}

// The number in "Forum 2000" isn't a year, since it follows neither punctuation nor a first name.
// The one in "Novák, Jan; ČSÚ 2019: Města" is, since the title comes next.
fn ends_authors(year: Year, text: Str) -> Bool {
  if year.is_first_edition { return false }
  head = normalized(text[..year.lead_start]).replace(" – ", ";")
  last_author = head.cut_last(';').1 else head
  last_author.has(',')
    or head.bytes.last() is some('(' | '[' | '\\' | '.' | ':')
    or (head.has(',') and begins_title(text[year.end..]))
}

fn begins_title(text: Str) -> Bool {
  match words.tokens(text) {
    [] | ["." | ":" | ","] => true
    ["." | ":" | ",", next, ..] => years.find_all(next).is_empty()
    else => false
  }
}

// Drops markup, and leaves one ordinary space between words.
fn normalized(text: Str) -> Text {
  unicode.nfc(unicode.words(markdown.without_markup(text)).join(" "))
}

// A surname may be copied into a link, so it can't be left with any markup that would break one.
fn parse_author(text: Str, alphabet: Alphabet) -> Author {
  without_brackets = text.split_in(ascii_set("[]\\")).join("")
  var written = without_brackets.trim()
  for conjunction in name_joiners.conjunctions {
    if written.strip_prefix(conjunction)?.strip_prefix(" ") is some(rest) { written = rest }
  }

  var name = written.trim_suffix(".")
  for role in roles {
    name = name.trim_suffix(" ({role}.)").trim_suffix(".")
    is_first_name = role == "Ed" and name.count(",") == 1
    if not is_first_name { name = name.trim_suffix(", {role}") }
  }

  if is_same_author(name) { fail Problem.no_name }

  (surname, given_names) = name.cut(',')
  has_markup = surname.bytes.any(b => b is ':' | '`' | '<' | '>' | '#')
    or surname.count("(") != surname.count(")")
  if not surname.char_list().any(unicode.is_letter) or has_markup { fail Problem.bad_author }

  has_period = surname.trim().ends_with(".") or written[surname.size..].starts_with(".")
  if has_period and ends_with_initial(surname, alphabet) { fail Problem.no_comma }
  Author { surname: surname.trim(), given: parse_given_names(given_names else "", alphabet) }
}

// This also finds "Týž (vyd.)", and "Týž a Malá, Eva", which would be read as one person.
fn is_same_author(name: Str) -> Bool {
  parts = unicode.words(name.trim_suffix(","))
  is_alone =
    parts.size < 2 or name_joiners.after_same_author.has(parts[1]) or parts[1].starts_with("(")
  is_alone and parts.first() is some(word) and same_author.has(words.name_key(word))
}

// This finds "Novák P" and "Sartre J.-P". "N. N" has no surname that could clash.
fn ends_with_initial(name: Str, alphabet: Alphabet) -> Bool {
  parts = name.replace(".-", "-").replace(".", " ").words().map(Text)
  parts is [.., last]
    and is_initial(last, alphabet)
    and not parts.all(part => is_initial(part, alphabet))
}

fn is_initial(word: Str, alphabet: Alphabet) -> Bool {
  word.split('-').all(part => words.is_capitalized(part) and alphabet.first_letter(part) == part)
}

// This is strict, so that a title or a second author is never taken for someone's first names.
fn parse_given_names(text: Str, alphabet: Alphabet) -> List<GivenName> {
  spaced = text.replace(".-", "-").replace(".", ". ")
  var given = List<GivenName>()
  for word in spaced.words() {
    if particles.has(word) { continue }
    name = word.trim_suffix(".")
    ends_sentence = word.ends_with(".") and name.char_count() > 2
    is_name = name.char_list().all(c => unicode.is_letter(c) or c is '-' | '\'' | '’')
    if ends_sentence or not is_name or not words.is_capitalized(name) { fail Problem.bad_author }

    parts = name.split('-').filter(words.is_capitalized)
    given.push(GivenName {
      name,
      initial: parts.map(part => "{alphabet.first_letter(part)}.").join("-"),
    })
  }

  given
}
