// Reads words from the start of a text. Each function returns the text that's left.
import html
import unicode

// Skips spaces of any kind, and the > with which a quotation goes on after a line break.
pub fn skip_spaces(text: Str) -> Str {
  claim text.ends_with(result)

  var rest = text, is_new_line = false
  loop {
    (spaces, after) = unicode.split_prefix_where(rest, c => c.is_space())
    if spaces.has('\n') { is_new_line = true }
    if is_new_line and after.starts_with(">") {
      rest = after[1..]
    } else {
      rest = after.strip_prefix("&nbsp;") else return after
    }
  }
}

pub const digits = ascii_set_where(c => c is '0'..='9')
const soft_hyphen: Char = '\u{ad}'
const reference_chars = ascii_set_where(c => c is 'a'..='z' | 'A'..='Z' | '0'..='9' | '#')

// Marks count, since an accent may be a character of its own.
pub fn is_word_char(c: Char) -> Bool {
  unicode.is_letter(c)
    or c.is_digit()
    or c == soft_hyphen
    or unicode.category(c) is :nonspacing_mark
}

// Names are compared by this. It ignores case, and whatever a reader can hardly see: the kind of
// apostrophe or hyphen, and how a character is encoded.
pub fn name_key(name: Str) -> Text {
  var key = ""
  for c in html.unescape(name).chars {
    if c is '’' | '‘' | '´' {
      key.push('\'')
    } else if unicode.category(c) is :dash_punctuation {
      key.push('-')
    } else if not unicode.is_default_ignorable(c) {
      key.push_char(c)
    }
  }

  unicode.name_key(key)
}

pub fn starts_with_word(text: Str) -> Bool { text.first_chars(1).char_list().any(is_word_char) }

pub fn is_capitalized(text: Str) -> Bool { text.first_chars(1).char_list().any(unicode.is_upper) }

// A period before a number or a small letter ends an abbreviation, and not a sentence.
pub fn continues_sentence(after_period: Str) -> Bool {
  after_period.first_chars(1).char_list().any(c => c.is_digit() or unicode.is_lower(c))
}

// Skips `phrase`, in which a space stands for any spaces, or none.
pub fn skip_phrase(text: Str, phrase: Str) -> Str? {
  claim if result is some(left) { text.ends_with(left) }

  var rest = text
  for at, word in phrase.words().list() {
    if at > 0 { rest = skip_spaces(rest) }
    rest = try rest.strip_prefix(word)
  }

  rest
}

// Returns the offset at which each word of `text` begins.
pub fn starts(text: Str) -> List<Int> {
  var offsets = List<Int>(), is_in_word = false
  for (at, c) in unicode.char_indices(text) {
    if is_word_char(c) and not is_in_word { offsets.push(at) }
    is_in_word = is_word_char(c)
  }

  offsets
}

// Returns the end of `text` that has its last `count` words, without reading the rest.
pub fn last_words(text: Str, count: Int) -> Str {
  var before = text
  for _ in 0..count {
    before = unicode.split_suffix_where(before, c => not is_word_char(c)).0
    before = unicode.split_suffix_where(before, is_word_char).0
  }

  text[before.size..]
}

// Returns the words of `text`, and each of its other characters apart from spaces. Each is
// as it's typed, so "*" and "&amp;" are tokens, and "O’Neill" is three. Use this for a quick look
// at a label or a short text, and `prose.tokens` where offsets or decoded words are needed.
pub fn tokens(text: Str) -> List<Str> {
  var found = List<Str>(), rest = skip_spaces(text)
  while not rest.is_empty() {
    (token, after) = next_token(rest)
    found.push(token)
    rest = skip_spaces(after)
  }

  found
}

// Splits off a word, or else one character.
pub fn next_token(text: Str) -> (Str, Str) {
  claim text.ends_with(result.1)

  var size = 0
  while size < text.size {
    next = first_character(text[size..])
    if not starts_with_word(html.unescape(next)) { break }
    size += next.size
  }

  if size == 0 { size = first_character(text).size }
  (text[..size], text[size..])
}

// A reference such as "&amp;" is one character.
fn first_character(text: Str) -> Str {
  if text.starts_with("&") {
    end = text.skip(1, reference_chars)
    if text.get(end) == ';' and html.unescape(text[..end + 1]).char_count() == 1 {
      return text[..end + 1]
    }
  }

  text.first_chars(1)
}

expect tokens(" (Žák, s.&nbsp;5a)") == ["(", "Žák", ",", "s", ".", "5a", ")"]
expect skip_spaces(" \u{a0}&nbsp;\r\n> > a b") == "a b"
expect skip_spaces(" > a") == "> a"
expect skip_phrase("et\u{a0}al. 2019", "et al.") == " 2019"
expect skip_phrase("et alii", "et al.") is none
expect starts("(Žák, s. 5)") == [1, 8, 11]
expect last_words("Žák, Malá a (", 2) == "Malá a (" and last_words(" a", 2) == " a"
