// Reads words from the start of a text. Each function returns the text that's left.
import unicode

// Skips spaces of any kind, and the > with which a quotation goes on after a line break.
pub fn skip_spaces(text: Str) -> Str {
  claim text.ends_with(result)

  var rest = text, is_new_line = false
  loop {
    (spaces, after) = unicode.split_prefix_where(rest, c => c.is_space())
    if spaces.has('\n') { is_new_line = true }
    if is_new_line and after.starts_with(">") {
      rest = after[1..]
    } else {
      rest = after.strip_prefix("&nbsp;") else return after
    }
  }
}

// Marks count, since an accent may be a character of its own.
pub fn is_word_char(c: Char) -> Bool {
  unicode.is_letter(c) or c.is_digit() or unicode.category(c) is :nonspacing_mark
}

pub fn starts_with_word(text: Str) -> Bool { text.first_chars(1).char_list().any(is_word_char) }

pub fn is_capitalized(text: Str) -> Bool { text.first_chars(1).char_list().any(unicode.is_upper) }

// Skips `phrase`, in which a space stands for any spaces, or none.
pub fn skip_phrase(text: Str, phrase: Str) -> Str? {
  claim if result is some(left) { text.ends_with(left) }

  var rest = text
  for at, word in phrase.words().list() {
    if at > 0 { rest = skip_spaces(rest) }
    rest = try rest.strip_prefix(word)
  }

  rest
}

// Returns the offset at which each word of `text` begins.
pub fn starts(text: Str) -> List<Int> {
  var offsets = List<Int>(), is_in_word = false
  for (at, c) in unicode.char_indices(text) {
    if is_word_char(c) and not is_in_word { offsets.push(at) }
    is_in_word = is_word_char(c)
  }

  offsets
}

// Returns the words of `text`, and each of its other characters apart from spaces.
pub fn tokens(text: Str) -> List<Str> {
  var found = List<Str>(), rest = skip_spaces(text)
  while not rest.is_empty() {
    (token, after) = next_token(rest)
    found.push(token)
    rest = skip_spaces(after)
  }

  found
}

// Splits off a word, or else one character.
pub fn next_token(text: Str) -> (Str, Str) {
  claim text.ends_with(result.1)

  if starts_with_word(text) { return unicode.split_prefix_where(text, is_word_char) }
  first = text.first_chars(1)
  (first, text[first.size..])
}

expect tokens(" (Žák, s.&nbsp;5a)") == ["(", "Žák", ",", "s", ".", "5a", ")"]
expect skip_spaces(" \u{a0}&nbsp;\r\n> > a b") == "a b"
expect skip_spaces(" > a") == "> a"
expect skip_phrase("et\u{a0}al. 2019", "et al.") == " 2019"
expect skip_phrase("et alii", "et al.") is none
expect starts("(Žák, s. 5)") == [1, 8, 11]
