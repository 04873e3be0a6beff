// Reads the authors that the prose names before a link. Nothing there is ever rewritten, so it has
// to be right already. It comes with its comments and code hidden, as by `markdown.Source`.
import unicode
import ./bibliography { Bibliography }
import ./inflection { Forms }
import ./labels { Byline }
import ./markdown
import ./name_joiners
import ./references { Author, GivenName, Reference }
import ./wording_parser
import ./wordings { Name }
import ./words

// What the prose before a citation says of its entry's authors.
pub type Verdict =
  | same
  | unnamed
  | other_coauthors
  | other_entry   // They're exactly the authors of another entry of that year.
  | beside(Text)  // This name is the first author of another entry of that year.

// `wrong_first_name` is the word before the surname, if only a namesake could be called that.
pub data Findings { verdict: Verdict, wrong_first_name: Text? = none }

// Judges the prose before a lone year. `cited` is a position in the bibliography.
pub fn before_year(markup: Str, cited: Int, bibliography: Bibliography, forms: Forms) -> Findings {
  prose = markdown.without_markup(markup)
  mention = last_mention(prose, bibliography.entries[cited].reference, forms)
    else return Findings { verdict: :unnamed }
  Findings {
    verdict: verdict_on_mention(prose, mention, cited, bibliography, forms),
    wrong_first_name: wrong_first_name(prose[..mention.surname_start], cited, bibliography, forms),
  }
}

// Judges the prose before a link with names. `lead` is the label's own text before them.
pub fn before_names(
  markup: Str,
  lead: Str,
  cited: Int,
  bibliography: Bibliography,
  forms: Forms,
) -> Findings {
  prose = markdown.without_markup(markup)
  author = bibliography.entries[cited].reference.authors[0]
  before_author = without_first_names(prose, author, forms) + markdown.without_markup(lead)
  name = name_joined_to(words.last_words(before_author, 2))
  Findings {
    verdict: verdict_on_neighbor(name, cited, bibliography, forms),
    wrong_first_name: wrong_first_name(prose, cited, bibliography, forms),
  }
}

fn verdict_on_mention(
  prose: Str,
  mention: Mention,
  cited: Int,
  bibliography: Bibliography,
  forms: Forms,
) -> Verdict {
  if not mention.fits {
    others = others_of_year(cited, bibliography).map(at => bibliography.entries[at].reference)
    first_surname = bibliography.works[cited].byline.people[0].surname
    namesakes = others.filter(other => words.name_key(other.authors[0].surname) == first_surname)
    fits_another = namesakes.any(other => last_mention(prose, other, forms)?.fits == true)
    return if fits_another { :other_entry } else { :other_coauthors }
  }

  name = last_name_in(prose[mention.end..]) else name_joined_to(prose[..mention.start])
  verdict_on_neighbor(name, cited, bibliography, forms)
}

fn verdict_on_neighbor(
  name: Str?,
  cited: Int,
  bibliography: Bibliography,
  forms: Forms,
) -> Verdict {
  word = name else return :same
  var tried = Set<Str>()
  for other in others_of_year(cited, bibliography) {
    surname = bibliography.entries[other].reference.authors[0].surname
    if tried.add(surname) and forms.skip(word, surname) == "" { return :beside(word) }
  }

  :same
}

// Finds the Petr of "Petr Novák" if the entry is Jan's. `prose` ends where the surname begins.
fn wrong_first_name(prose: Str, cited: Int, bibliography: Bibliography, forms: Forms) -> Text? {
  (_, word) = try split_last_word(prose)
  author = bibliography.entries[cited].reference.authors[0]
  if author.given.is_empty() { return none }

  // These include the author's own names.
  meanings = bibliography.first_names_of(author.surname).filter(given => {
    is_form_of(word, given, forms) or given.initial.split('-').has(word)
  })

  could_be_own = meanings.any(meaning => author.given.any(own => own.could_be(meaning)))
  if meanings.is_empty() or could_be_own { none } else { word }
}

fn without_first_names(prose: Str, author: Author, forms: Forms) -> Str {
  var rest = prose
  while split_last_word(rest) is some((before, word))
      and author.given.any(given => is_form_of(word, given, forms)) {
    rest = before
  }

  rest
}

// Returns true if `word` is the first name, with any ending, or its initial.
pub fn is_form_of(word: Str, given: GivenName, forms: Forms) -> Bool {
  if not words.is_capitalized(word) { return false }
  if word.ends_with(".") { return words.name_key(word) == words.name_key(given.initial) }
  not given.is_initial() and forms.skip(word, given.name) == ""
}

// Returns their positions in the bibliography.
fn others_of_year(cited: Int, bibliography: Bibliography) -> List<Int> {
  var others = List<Int>()
  for at, work in bibliography.works {
    if at != cited and work.year == bibliography.works[cited].year { others.push(at) }
  }

  others
}

// Names at `start..end` that begin with an entry's first author. `fits` says that a label of the
// entry could have them.
data Mention { start: Int, surname_start: Int, end: Int, fits: Bool }

fn last_mention(prose: Str, reference: Reference, forms: Forms) -> Mention? {
  var start = 0, end = 0, names = List<Name>()
  for at in words.starts(prose) {
    if at < end { continue }
    (found, rest) = wording_parser.read_names(prose[at..], reference.authors, forms)
    if found.is_empty() { continue }
    start = at
    end = prose.size - rest.size
    names = found
  }

  if names.is_empty() { return none }
  after = prose[end..]
  more = wording_parser.more_authors(names, after, reference.authors)
  authors = reference.work().byline
  shown = Byline { people: authors.people[..names.size], et_al: more == :unnamed }
  surname_start = start + names[0].first_names.sum(name => name.size) + names[0].initials.size
  Mention { start, surname_start, end, fits: more != :named and labels.fits(shown, authors) }
}

// Finds the Svoboda of "navazuje Svoboda (".
fn last_name_in(text: Str) -> Str? {
  word = try words.tokens(text).last_where(token => token != "(")
  if words.is_capitalized(word) { word } else { none }
}

// Finds the Malá of "Malá a ".
fn name_joined_to(text: Str) -> Str? {
  [.., word, joiner] = words.tokens(text) else return none
  if name_joiners.before_link.has(joiner) and words.is_capitalized(word) { word } else { none }
}

// Splits off the word with which `prose` ends, unless its paragraph has ended too. "Jean-Paul" and
// "J.-P." are one word each, and "J.P." is two.
fn split_last_word(prose: Str) -> (Str, Str)? {
  (text, gap) = unicode.split_suffix_where(prose, c => c.is_space() or c == '>')
  if gap.count("\n") > 1 or not words.skip_spaces(gap).is_empty() { return none }

  (_, run) = unicode.split_suffix_where(text, c => {
    words.is_word_char(c) or c is '.' | '-' | '\u{2010}' | '\u{2011}' | '\'' | '’'
  })

  starts = words.starts(run)
  word = run[(starts.last_where(at => run[..at].ends_with(".")) else try starts.first())..]
  (text[..text.size - word.size], word)
}
