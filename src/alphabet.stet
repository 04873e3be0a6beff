// Alphabetical order, by an alphabet in which a letter may be several characters, as ch is.
import unicode
import ./remarks { Remark }

pub const czech_source: Str = embed "czech.txt"

// `rank` is a letter's place in the alphabet, and `accent` its place among letters of that rank.
data Weight { rank: Int, accent: Int }

pub type Alphabet { weights: Map<Text, Weight>, longest_letter: Int }

// Texts are compared by their letters, and by their accents only if all the letters are equal.
pub type SortKey { letters: List<(Int, Int)>, accents: List<Int> }

pub SortKey is Ordered

// The kinds of character, in the order in which they sort.
type Kind = word_break | letter | foreign_letter | number

// Reads an alphabet, which has a line for each rank. czech.txt shows the format.
pub fn parse(source: Str) -> Alphabet {
  var weights = Map<Text, Weight>(), longest_letter = 1
  for rank, line in source.trim_prefix("\u{feff}").lines() {
    for accent, word in unicode.words(line.cut('#').0) {
      letter = folded(word)
      if not letter.char_list().all(unicode.is_letter) {
        fail Remark { line: rank + 1, message: "\"{word}\" isn't a letter" }
      }

      if weights.has(letter) {
        fail Remark { line: rank + 1, message: "\"{word}\" is in the alphabet twice" }
      }

      longest_letter = max(longest_letter, letter.char_count())
      weights[letter] = Weight { rank, accent }
    }
  }

  if weights.count((_, weight) => weight.accent == 0) < 2 {
    fail Remark { line: 1, message: "expected an alphabet, with each letter on a line of its own" }
  }

  Alphabet { weights, longest_letter }
}

pub fn czech() -> Alphabet {
  parse(czech_source) catch _ { panic("czech.txt is a valid alphabet") }
}

fn folded(text: Str) -> Text { unicode.nfc(unicode.fold_full(text)) }

// Returns the letter that `text` begins with, as it's written there: "Ch" for "Chalupa".
pub fn Alphabet.first_letter(self, text: Str) -> Str {
  for length in reverse 2..=@longest_letter {
    start = text.first_chars(length)
    if @weights.has(unicode.fold_simple(start)) { return start }
  }

  unicode.first_graphemes(text, 1)
}

// Case and punctuation don't count, and a space or a dash ends a word.
pub fn Alphabet.sort_key(self, text: Str) -> SortKey {
  var key = SortKey { letters: [], accents: [] }
  lower = folded(text)
  for word in unicode.split_where(lower, is_word_break) {
    size_before = key.letters.size
    var rest = word
    while not rest.is_empty() {
      digits = unicode.split_prefix_where(rest, c => c.is_digit()).0
      if digits.is_empty() {
        letter = @first_letter(rest)
        @add_letter(edit key, letter)
        rest = rest[letter.size..]
      } else {
        key.add_number(digits)
        rest = rest[digits.size..]
      }
    }

    if key.letters.size > size_before { key.add(:word_break, 0) }
  }

  key
}

fn is_word_break(c: Char) -> Bool { c.is_space() or unicode.category(c) is :dash_punctuation }

// A letter that the alphabet lacks, such as ö, sorts with its base letter, after the listed
// accents.
fn Alphabet.add_letter(self, edit key: SortKey, letter: Str) {
  if @weights.get(letter) is some(weight) { return key.add(:letter, weight.rank, weight.accent) }

  parts = unicode.nfd(letter).char_list()
  if @weights.get("{parts[0]}") is some(base) {
    key.add(:letter, base.rank, @weights.size + parts[1..].sum(mark => Int(mark)))
  } else if unicode.is_letter(parts[0]) {
    for part in letter.chars { key.add(:foreign_letter, Int(part)) }
  }
}

fn SortKey.add(edit self, kind: Kind, rank: Int, accent: Int = 0) {
  @letters.push((Int(kind), rank))
  @accents.push(accent)
}

// The length goes first, so that volume 2 comes before volume 10.
fn SortKey.add_number(edit self, digits: Str) {
  significant = digits.trim_start_chars("0")
  @add(:number, significant.size)
  for digit in significant.bytes { @add(:number, digit) }
}
