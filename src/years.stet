// Finds years in a text, and writes their suffixes.
import ./words { digits }

// What may stand in place of a year. A hyphen joins a suffix to it, as in "v tisku-a".
const unknown: List<Text> = ["b. r.", "b. d.", "n. d.", "s. a.", "s. d.", "nedat.", "nedatováno"]
const forthcoming: List<Text> = ["v tisku", "in press"]
const undated = unknown + forthcoming

const suffix_letters = ascii_set_where(c => c is 'a'..='z')

// A year is at `start..suffix_start`, and its suffix runs from there to `end`. `name` is the same
// whichever spaces or dash it's written with. In "[1925] 2019", the first year is a first
// edition's, and the second one's `lead_start` is where the first begins. Otherwise that's the same
// as `start`.
pub data Year {
  name: Text,
  lead_start: Int,
  start: Int,
  suffix_start: Int,
  end: Int,
  is_first_edition: Bool = false,
}

pub fn Year.is_range(self) -> Bool { @name.contains("–") }

pub fn Year.is_forthcoming(self) -> Bool { forthcoming.has(@name) }

// Returns true if the year with this name takes a hyphen before its suffix.
pub fn is_word(name: Str) -> Bool { undated.has(name) }

pub fn find_all(text: Str) -> List<Year> {
  var found = List<Year>()
  for start in words.starts(text) {
    if found.last() is some(previous) and start < previous.end { continue }
    if text[..start].ends_with("&#") { continue }  // This is a character's number.
    (name, after_year) = read_year(text[start..]) else continue
    rest = skip_suffix(after_year, joiner(name))
    if words.starts_with_word(rest) { continue }

    var lead_start = start
    if edit found.last() is some(previous) and closes_brackets(text[previous.end..start]) {
      previous.is_first_edition = true
      lead_start = previous.start
    }

    found.push(Year {
      name,
      lead_start,
      start,
      suffix_start: text.size - after_year.size,
      end: text.size - rest.size,
    })
  }

  found
}

// Returns true if a year after `text` would be like the second of "[1925] 2019".
pub fn ends_with_first_edition(text: Str) -> Bool {
  find_all(text).last() is some(year) and closes_brackets(text[year.end..])
}

// The bracket may be escaped, and then `markdown.Source` shows it as a backslash.
fn closes_brackets(gap: Str) -> Bool {
  rest = gap.trim_start_chars(ascii_set("]\\"))
  rest.size < gap.size and words.skip_spaces(rest).is_empty()
}

// Reads 2019, 1990–1995, 1990/91 or "b. r.". Returns its name and the text that's left.
fn read_year(text: Str) -> (Text, Str)? {
  for phrase in undated {
    if text[0] != phrase[0] { continue }  // This only saves time.
    if words.skip_phrase(text, phrase) is some(rest) { return (phrase, rest) }
  }

  if text.skip(0, digits) != 4 { return none }
  for dash in ["–", "--", "-", "/"] {
    last = text[4..].strip_prefix(dash) else continue
    size = last.skip(0, digits)
    if size is 2 | 4 { return ("{text[..4]}–{last[..size]}", last[size..]) }
  }

  (text[..4], text[4..])
}

fn skip_suffix(text: Str, joined_by: Str) -> Str {
  letters = text.strip_prefix(joined_by) else return text
  rest = letters.trim_start_chars(suffix_letters)
  if rest.size < letters.size { rest } else { text }
}

fn joiner(year: Str) -> Text {
  if undated.has(year) { "-" } else { "" }
}

// Returns nothing for 0, and then a to z, aa, ab and so on.
pub fn suffix(year: Str, number: Int) -> Text {
  require number >= 0

  claim result.bytes == if number == 0 { [] } else { joiner(year).bytes + letters_of(number) }

  if number == 0 { return "" }
  var letters = "", left = number
  while left > 0 {
    invariant left >= 0 and letters_of(number) == letters_of(left) + letters.bytes

    letters = "{Char(u8('a' + (left - 1) % 26))}{letters}"
    left = (left - 1) / 26
  }

  joiner(year) + letters
}

spec fn letters_of(number: Int) -> [u8] {
  claim result.is_empty() == (number <= 0)

  if number <= 0 {
    []
  } else {
    letters_of((number - 1) / 26) + [u8('a' + (number - 1) % 26)]
  }
}

// Works with different numbers are never given the same letters.
pub proof fn suffixes_differ(year: Str, a: Int, b: Int) {
  require a >= 0, b >= 0

  claim (suffix(year, a) == suffix(year, b)) == (a == b)

  letters_differ(a, b)
}

proof fn letters_differ(a: Int, b: Int) {
  require a >= 0, b >= 0

  claim if letters_of(a) == letters_of(b) { a == b }

  if a > 0 and b > 0 { letters_differ((a - 1) / 26, (b - 1) / 26) }
}
