// Reads the names of a plain citation. No key says whose they are, so they're read backward from
// the year, and then compared with each entry.
import unicode
import ./bibliography { Bibliography }
import ./inflection { Forms, is_feminine_of }
import ./labels { Byline, Person }
import ./mentions
import ./name_joiners
import ./prose { Token, spelling, without }
import ./references { GivenName }
import ./words

const et_al_phrases = references.et_al_phrases
  .flat_map(phrase => [phrase.replace(".", " ."), phrase.replace(".", "")])
  .flat_map(phrase => [", {phrase}", phrase])

// A coauthor's name may be this many words before a citation, as in "Svoboda spolu s Malou".
const nearby_words = 3

// A name that's spelled out has the namesakes' first names that it could be a form of.
pub type FirstName = initial(Text) | spelled(List<GivenName>)

// `surnames` are the bibliography's that this could be a form of, as `words.name_key` gives them.
// `start` is the offset of the first names, if there are any.
pub data PlainName {
  start: Int,
  surname_start: Int,
  first_names: List<FirstName>,
  surnames: List<Text>,
}

pub data PlainNames { people: List<PlainName>, et_al: Bool } where people.size > 0

pub fn PlainNames.has_author(self) -> Bool { @people.any(name => not name.surnames.is_empty()) }

// Returns true if a reader could take these names for the authors of the entry at this position.
pub fn PlainNames.fit(self, bibliography: Bibliography, entry: Int) -> Bool {
  // Nobody who's named is missing from the entry, and without "et al." none of its authors is.
  claim if result {
    byline = bibliography.works[entry].byline
    @people.size <= byline.people.size
      and (@et_al or (@people.size == byline.people.size and not byline.et_al))
      and every at, name in @people { name.surnames.has(byline.people[at].surname) }
  }

  authors = bibliography.works[entry].byline
  if @people.size > authors.people.size { return false }

  var people = List<Person>()
  for at, name in @people {
    surname = authors.people[at].surname
    if not name.surnames.has(surname) { return false }
    own = bibliography.entries[entry].reference.authors[at].given
    people.push(Person { surname, initials: name.initials_among(own) else return false })
  }

  labels.fits(Byline { people, et_al: @et_al }, authors)
}

// Returns true if the first of these names, and someone else who has one of `surnames`, could both
// be among the authors of the entry at this position.
pub fn PlainNames.wrote_with(
  self,
  surnames: [Text],
  bibliography: Bibliography,
  entry: Int,
) -> Bool {
  first = @people[0]
  authors = bibliography.works[entry].byline.people
  for at, author in authors {
    if not first.surnames.has(author.surname) { continue }
    own = bibliography.entries[entry].reference.authors[at].given
    shown = Person { surname: author.surname, initials: first.initials_among(own) else continue }
    others = authors[..at] + authors[at + 1..]
    if labels.could_be(shown, author) and others.any(other => surnames.has(other.surname)) {
      return true
    }
  }

  false
}

// Returns the initials that are shown for an author with these first names, or none if a name
// that's spelled out isn't one of them. Beside an initial, such a name stands for its own.
fn PlainName.initials_among(self, own: [GivenName]) -> Text? {
  if own.is_empty() { return "" }

  var initials = ""
  for first_name in @first_names {
    match first_name {
      :initial(letters) => initials.add(letters)
      :spelled(meanings) => {
        given = try own.first_where(given => meanings.any(meaning => given.could_be(meaning)))
        initials.add(given.initial.replace("-", ""))
      }
    }
  }

  if @first_names.any(name => name is :initial(_)) { words.name_key(initials) } else { "" }
}

// `by_shape` has the surnames by the number of tokens and the first letter of each of their
// spellings. `looked_up` keeps the answers of `surnames_of`, since an article repeats its names.
pub type NameReader {
  pub readonly bibliography: read Bibliography,
  pub readonly forms: read Forms,
  by_shape: Map<(Int, Text), Set<Text>>,
  most_tokens: Int,
  looked_up: Map<Text, List<Text>> = Map(),
}

pub fn NameReader.new(bibliography: Bibliography, forms: Forms) -> NameReader {
  authors = bibliography.entries.flat_map(entry => entry.reference.authors)
  var by_shape = Map<(Int, Text), Set<Text>>()
  for surname in Set.of(authors.map(author => author.surname)) {
    for spelling in forms.spellings(surname) {
      by_shape.get_or_insert(shape(prose.tokens(spelling)), Set()).add(surname)
    }
  }

  most_tokens = by_shape.keys().map(key => key.0).max() else 0
  NameReader { bibliography, forms, by_shape, most_tokens }
}

fn shape(tokens: [Token]) -> (Int, Text) {
  (tokens.size, words.name_key(tokens.first()?.text else "").first_chars(1))
}

// Reads the names with which `tokens` end, in a citation of `year`. No name is joined on from
// before the offset `earliest`.
pub fn NameReader.names(edit self, tokens: [Token], year: Str, earliest: Int = 0) -> PlainNames? {
  before_et_al = et_al_phrases.filter_map(phrase => without(tokens, phrase)).first()
  et_al = before_et_al is not none
  var rest = before_et_al else tokens, people = List<PlainName>(), counts = List<Int>()
  while rest is [.., last] and last.start >= earliest and @name(rest) is some((name, left)) {
    people.insert(0, name)

    // The Karel of "Svoboda a Karel Novák" may be nobody's first name, but Svoboda is still joined.
    before = without_first_names(left)
    if before_joiner(before) is some(joined) {
      rest = joined
    } else {
      counts.push(people.size)
      rest = without(before, ";") else break
    }
  }

  if people.is_empty() { return none }
  counts.push_unique(people.size)

  // A semicolon may as well end another remark, so it joins only the authors of an entry.
  count = counts[1..].last_where(count => {
    @has_entry(PlainNames { people: people.last_items(count), et_al }, year)
  })

  PlainNames { people: people.last_items(count else counts[0]), et_al }
}

fn before_joiner(tokens: [Token]) -> [Token]? {
  name_joiners.in_plain_citation.filter_map(joiner => without(tokens, joiner)).first()
}

// Returns the surnames that any of the last three words of `tokens` could name, however they're
// joined to what follows. A name that ends before the offset `earliest` doesn't count.
pub fn NameReader.nearby_surnames(edit self, tokens: [Token], earliest: Int) -> List<Text> {
  var found = List<Text>(), count = 0
  for at, token in reverse tokens {
    if words.starts_with_word(token.text) and not is_hyphenated(tokens[at..]) { count += 1 }
    if count > nearby_words or token.end < earliest { break }
    if @known_surname(tokens[..at + 1]) is some((surnames, _)) { found.append(surnames) }
  }

  found
}

fn NameReader.has_entry(self, names: PlainNames, year: Str) -> Bool {
  for at, work in @bibliography.works {
    if work.year == year and names.fit(@bibliography, at) { return true }
  }

  false
}

// Reads the name with which `tokens` end, and returns the tokens before it too.
fn NameReader.name(edit self, tokens: [Token]) -> (PlainName, [Token])? {
  (surnames, count) = @known_surname(tokens) else ([], try unknown_surname_size(tokens))
  var rest = tokens[..tokens.size - count]
  var surname_start = tokens[rest.size].start
  while rest is [.., last] and references.particles.has(last.text) {
    rest = rest[..rest.size - 1]

    // These two are Czech words as well.
    if last.text is not "ten" | "den" { surname_start = last.start }
  }

  namesakes = surnames.flat_map(surname => copy @bibliography.first_names_of(surname))
  var first_names = List<FirstName>(), start = surname_start
  while before_word(rest) is some(before)
      and first_name(rest[before.size..], namesakes, @forms) is some(found) {
    first_names.insert(0, found)
    start = rest[before.size].start
    rest = before
  }

  (PlainName { start, surname_start, first_names, surnames }, rest)
}

// Finds the longest of the bibliography's surnames with which `tokens` end. Returns all that it
// could be, and its number of tokens.
fn NameReader.known_surname(edit self, tokens: [Token]) -> (List<Text>, Int)? {
  before_period = without(tokens, ".")
  name = before_period else tokens
  var surnames = List<Text>(), size = 0
  for count in reverse 1..=min(@most_tokens, name.size) {
    // "van Dijk" is Dijk too, but "García Márquez" isn't Márquez.
    if size > 0 and not references.particles.has(name[name.size - count - 1].text) { break }
    surnames.append(@surnames_of(name.last_items(count)))
    if size == 0 and not surnames.is_empty() { size = count }
  }

  if size == 0 { return none }
  if before_period is none { return (surnames, size) }

  // The period may end a sentence, unless the name is one like "Karel IV." or "Apple Inc.".
  last = name[name.size - 1].text
  is_abbreviated = size > 1 and (last.char_count() <= 3 or last == unicode.upper(last))
  if is_abbreviated { (surnames, size + 1) } else { none }
}

fn NameReader.surnames_of(edit self, tokens: [Token]) -> List<Text> {
  candidates = @by_shape.get(shape(tokens)) else return []
  text = spelling(tokens)
  if @looked_up.get(text) is some(surnames) { return surnames }

  found = candidates.filter(surname => @forms.skip(text, surname) == "").map(words.name_key)

  // "Novákovou" could be a possessive of Novák, but a reader takes it for Nováková.
  surnames = found.filter(surname => not found.any(other => is_feminine_of(other, surname)))
  @looked_up[text] = surnames
  surnames
}

// An initial counts, so that Malá isn't alone in "Novák, J. a Malá".
fn unknown_surname_size(tokens: [Token]) -> Int? {
  match tokens {
    [.., word, period] if period.text == "." and is_initial(word.text) => 2
    [.., word] if words.is_capitalized(word.text) => 1
    else => none
  }
}

// `tokens` are a word as `before_word` finds it. One that no namesake has is no first name.
fn first_name(tokens: [Token], namesakes: [GivenName], forms: Forms) -> FirstName? {
  word = tokens.map(token => token.text).join("")
  meanings = if word.trim_suffix("-").strip_suffix(".") is some(letters) {
    if is_initial(letters) { return :initial("{letters}.") }
    namesakes.filter(given => is_short_for(letters, given))
  } else {
    namesakes.filter(given => mentions.is_form_of(word, given, forms))
  }

  if meanings.is_empty() { none } else { :spelled(meanings) }
}

fn is_initial(word: Str) -> Bool {
  words.is_capitalized(word) and (unicode.grapheme_count(word) == 1 or word is "Ch" | "CH")
}

// "Fr." is short for František, but "Jan." only ends a sentence.
fn is_short_for(letters: Str, given: GivenName) -> Bool {
  rest = words.name_key(given.name).strip_prefix(words.name_key(letters)) else return false
  letters.char_count() <= 3 and (rest != "" or given.is_initial())
}

// Drops the words that could be anybody's first names. A period ends a sentence after "Žák" or
// "ČR", but not after "J" or "Fr".
fn without_first_names(tokens: [Token]) -> [Token] {
  var rest = tokens
  while before_word(rest) is some(before) {
    word = rest[before.size].text
    is_short = is_initial(word) or (word.char_count() == 2 and word != unicode.upper(word))
    if rest[rest.size - 1].text == "." and not is_short { break }
    rest = before
  }

  rest
}

// Drops the capitalized word with which `tokens` end, such as "Jan", "Jean-Paul", "Fr." or "J.-".
fn before_word(tokens: [Token]) -> [Token]? {
  has_hyphen = tokens is [.., period, last] and last.text == "-" and period.end == last.start
  if without(tokens, if has_hyphen { ". -" } else { "." }) is some(rest) {
    return if words.is_capitalized((try rest.last()).text) { rest[..rest.size - 1] } else { none }
  }

  var at = tokens.size - 1
  if not words.starts_with_word((try tokens.last()).text) { return none }
  while at >= 2 and is_hyphenated(tokens[at - 2..]) { at -= 2 }

  if words.is_capitalized(tokens[at].text) { tokens[..at] } else { none }
}

// Returns true if `tokens` begin with a word that goes on after a hyphen.
fn is_hyphenated(tokens: [Token]) -> Bool {
  tokens is [word, hyphen, next, ..]
    and hyphen.text is "-" | "\u{2010}" | "\u{2011}"
    and words.starts_with_word(word.text)
    and words.starts_with_word(next.text)
    and word.end == hyphen.start
    and hyphen.end == next.start
}
