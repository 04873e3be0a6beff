// Finds a second work inside one link, as in "Novák 2018, 2019", or a suffix after the link. It has
// no key of its own, so nothing would keep it right.
import html
import unicode
import ./labels { Work }
import ./markdown { Source }
import ./pages
import ./prose
import ./wordings { Wording }
import ./words
import ./years { Year }

// Returns true if a reader could take part of a label of `cited` for another citation.
pub fn are_named_in(wording: Wording, cited: Work, works: [Work]) -> Bool {
  has_year_of_author = [wording.lead, wording.middle, wording.pages].any(part => {
    loose_years(part).any(year => {
      works.any(work => work.year == year.name and has_same_first_surname(work, cited))
    })
  })

  has_year_of_author or has_name_and_year(wording.pages) or begins_with_suffix(wording.pages)
}

// Leaves out pages, and the year of a first edition, as in "Novák 2019 [1925]".
fn loose_years(text: Str) -> List<Year> {
  years.find_all(text).filter(year => {
    before = text[..year.start]
    not pages.must_come_after(before) and not before.ends_with("[")
  })
}

fn has_same_first_surname(a: Work, b: Work) -> Bool {
  a.byline.people[0].surname == b.byline.people[0].surname
}

// This finds "; Malá 2020", whether or not she has an entry.
fn has_name_and_year(text: Str) -> Bool {
  loose_years(text).any(year => words.tokens(text[..year.start]).any(is_name))
}

fn is_name(token: Str) -> Bool {
  words.is_capitalized(token) and not pages.is_part_of_list(token)
}

// This finds the b of "2019a, b".
fn begins_with_suffix(text: Str) -> Bool {
  var rest = markdown.without_emphasis(text)[..]
  while not is_lone_suffix(rest) {
    (token, after) = words.next_token(words.skip_spaces(rest))
    if not could_be_suffix(token) and token is not "," | ";" | "-" | "–" | "/" { return false }
    rest = after
  }

  true
}

// This finds the b of "[Novák 2019]b" and of "[Novák 2019a], b". `after` follows the link.
pub fn has_suffix_outside(wording: Wording, cited: Work, after: Str) -> Bool {
  if not markdown.without_emphasis(wording.pages).is_empty() { return false }

  // The entry's year counts too, since it's the one that a second run will find in the label.
  takes_hyphen =
    years.is_word(cited.year) or years.find_all(wording.year).any(year => years.is_word(year.name))
  text = markdown.without_emphasis(html.unescape(after))
  match text.first_chars(2).char_list() {
    [first, ..] if unicode.is_letter(first) => true
    ['-' | '\u{2010}' | '\u{2011}', next] => takes_hyphen and unicode.is_letter(next)
    else => words.skip_spaces(text).strip_prefix(",") is some(rest) and is_lone_suffix(rest)
  }
}

// This finds the b of "2019a–b" and of "2019a a b". `text` follows the first suffix, so a letter
// there is likelier to be one than after a bare year.
pub fn adds_suffix(text: Str) -> Bool {
  shown = markdown.without_markup(Source(text).visible)
  var rest = shown[..], is_joined = false
  loop {
    (token, after) = words.next_token(words.skip_spaces(rest))
    if not joins_suffixes(token) {
      return is_joined
        and could_be_suffix(token)
        and not is_in_word(after)
        and not is_abbreviation(after)
    }

    (rest, is_joined) = (after, true)
  }
}

fn joins_suffixes(token: Str) -> Bool { token is "," | ";" | "/" | "a" or is_dash(token) }

fn is_dash(token: Str) -> Bool { token == "−" or words.name_key(token) == "-" }

// Returns true if the letter before `text` is part of a word, such as "d’Arc" or "e-mail".
fn is_in_word(text: Str) -> Bool {
  if prose.after_glue(text) is not none { return true }
  word = words.next_token(text.strip_prefix("-") else return false).0
  word.char_count() > 1 and not word[0].is_digit()
}

// Returns true if the letter before `text` is like those of "f. 12", "d. II" and "b. r.". The V of
// "b. V Praze" is no number.
fn is_abbreviation(text: Str) -> Bool {
  next = words.next_token(words.skip_spaces(text.strip_prefix(".") else return false)).0
  is_roman = next.size > 1 and pages.is_number(next) and next == next.upper_ascii()
  is_roman or words.continues_sentence(next)
}

// Returns true if `text` begins with a letter that no word or page follows, as one does in "a to"
// and "f. 12".
fn is_lone_suffix(text: Str) -> Bool {
  (token, after) = words.next_token(words.skip_spaces(text))
  next = words.skip_spaces(words.skip_spaces(after).trim_prefix("."))
  could_be_suffix(token) and next.get(0) is none | some(',' | ';' | ':' | ')')
}

// Later letters may be words or Roman numerals.
fn could_be_suffix(token: Str) -> Bool { token.bytes is ['a'..='h'] }
