// Finds a letter that reads as a suffix, but isn't the one that a repair writes: the b of
// "2019a, b" or of "[Novák 2019]b". It has no key of its own, so nothing would keep it right.
import html
import unicode
import ./articles { Entry }
import ./markdown { Source }
import ./pages
import ./prose
import ./wordings { Wording }
import ./words
import ./years

pub type Place = inside_link | after_link

// `wording` is a label of `entry`, and `after` is the visible text that follows its link.
pub fn find(wording: Wording, entry: Entry, after: Str) -> Place? {
  // A second run will find the entry's suffix in the label, so that counts too.
  has_suffix = wording.suffix != "" or entry.suffix != ""
  if has_letter(:year_in_label, wording.pages) { return :inside_link }
  if has_suffix and has_letter(:suffix, wording.pages) { return :inside_link }

  if markdown.without_emphasis(wording.pages).is_empty() {
    text = shown(:year_at_end, after)
    if is_attached(text, wording, entry) or begins_with_letter(:year_at_end, text) {
      return :after_link
    }
  }

  if has_suffix and has_letter(:suffix, wording.pages + after) { :after_link } else { none }
}

// What the text to search comes after. The likelier a letter is to be a suffix there, the more ways
// of writing it count. The next three functions have all the differences.
type Start =
  | year_in_label  // Any year, with the rest of its label after it.
  | year_at_end    // Any year that ends its link, so the text is the author's own sentence.
  | suffix         // A year with a suffix, wherever its link ends.

// Returns the text without the markup that may come before the letter.
fn shown(start: Start, text: Str) -> Text {
  match start {
    :year_in_label => markdown.without_emphasis(text)
    :year_at_end => markdown.without_emphasis(html.unescape(text))
    :suffix => markdown.without_markup(Source(text).visible)
  }
}

// Returns true if the token may come before the letter.
fn is_joiner(start: Start, token: Str) -> Bool {
  match start {
    :year_in_label => token is "," | ";" | "/" | "-" | "–" or could_be_suffix(token)
    :year_at_end => token == ","
    :suffix => token is "," | ";" | "/" | "a" or is_dash(token)
  }
}

// `letter` comes after this many `joiners`, and before `rest`.
fn reads_as_suffix(start: Start, joiners: Int, letter: Str, rest: Str) -> Bool {
  match start {
    :year_in_label => is_lone(rest)
    :year_at_end => joiners == 1 and is_lone(rest)
    :suffix => joiners >= 1 and letter != "a" and not is_in_word(rest) and not is_abbreviation(rest)
  }
}

fn has_letter(start: Start, typed: Str) -> Bool { begins_with_letter(start, shown(start, typed)) }

// Returns true if `text` begins with any joiners, and then a letter that reads as a suffix.
fn begins_with_letter(start: Start, text: Str) -> Bool {
  var rest = text, joiners = 0
  loop {
    (token, after) = words.next_token(words.skip_spaces(rest))
    if could_be_suffix(token) and reads_as_suffix(start, joiners, token, after) { return true }
    if not is_joiner(start, token) { return false }
    (rest, joiners) = (after, joiners + 1)
  }
}

// This finds the b of "[Novák 2019]b" and of "[Novák v tisku]-b", where any letter counts.
fn is_attached(text: Str, wording: Wording, entry: Entry) -> Bool {
  match text.first_chars(2).char_list() {
    [first, ..] if unicode.is_letter(first) => true
    ['-' | '\u{2010}' | '\u{2011}', next] =>
      unicode.is_letter(next) and takes_hyphen(wording, entry)
    else => false
  }
}

// The entry's year counts too, since it's the one that a second run will find in the label.
fn takes_hyphen(wording: Wording, entry: Entry) -> Bool {
  years.is_word(entry.reference.year.name)
    or years.find_all(wording.year).any(year => years.is_word(year.name))
}

// Later letters may be words or Roman numerals.
fn could_be_suffix(token: Str) -> Bool { token.bytes is ['a'..='h'] }

fn is_dash(token: Str) -> Bool { token == "−" or words.name_key(token) == "-" }

// Returns true if no word or page follows the letter before `text`, as one does in "a to" and
// "f. 12".
fn is_lone(text: Str) -> Bool {
  next = words.skip_spaces(words.skip_spaces(text).trim_prefix("."))
  next.get(0) is none | some(',' | ';' | ':' | ')')
}

// Returns true if the letter before `text` is part of a word, such as "d’Arc" or "e-mail".
fn is_in_word(text: Str) -> Bool {
  if prose.after_glue(text) is not none { return true }
  word = words.next_token(text.strip_prefix("-") else return false).0
  word.char_count() > 1 and not word[0].is_digit()
}

// Returns true if the letter before `text` is like those of "f. 12", "d. II" and "b. r.". The V of
// "b. V Praze" is no number.
fn is_abbreviation(text: Str) -> Bool {
  next = words.next_token(words.skip_spaces(text.strip_prefix(".") else return false)).0
  is_roman = next.size > 1 and pages.is_number(next) and next == next.upper_ascii()
  is_roman or words.continues_sentence(next)
}
