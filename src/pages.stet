// Has the words that mark pages, and tells a page number from a year by the text before it.
import ./conjunctions
import ./words

// Only these keep a series going, show that the number before them is a year, or move with a year
// from outside its link.
const usual_abbreviations = "s str p pp".words().map(Text)

// What comes before a page, or before a column, a note or another part of a work. The number after
// any of these is no year.
const abbreviations = usual_abbreviations + "S Str sl col fol č pozn".words().map(Text)

const marks =
  abbreviations + ": § strana strany straně stranu stranách page pages".words().map(Text)

// Pages after a link can move if they begin with one of these. Each has a space between its tokens.
pub const movable_marks = usual_abbreviations.map(word => "{word} .") + ["§"]

// These mean "and the following". A list of pages goes on only after the usual ones, and a series
// only after "n".
const usual_onward = "n nn f ff násl".words().map(Text)
pub const onward = usual_onward + "an sq sqq ad".words().map(Text)

// What may come between the numbers of a list of pages.
const joiners = ". , - – * _ > až".words().map(Text) + conjunctions.spelled + usual_onward

pub fn is_abbreviation(token: Str) -> Bool { abbreviations.has(token) }

// Returns true if this word of a year's pages may come before the next link of its series.
pub fn may_be_in_series(word: Str) -> Bool { usual_abbreviations.has(word) or word == "n" }

// What stands right before the text that leads to a number.
pub type Previous =
  | names  // These are a label's. A colon by itself may only lead from them to the year.
  | prose  // A colon in a sentence may lead to anything, so it's passed over.
  | year   // A colon leads to its pages.
  | page   // Its list goes on without another mark.

// Returns true if a number after `before` could be a page, as it could after "s. " or "s. 5, ".
pub fn may_come_after(before: Str, previous: Previous = :names) -> Bool {
  tokens = words.tokens(before)
  if previous == :names and tokens == [":"] { return false }
  leads_to_page(tokens.filter(token => not is_number(token)), previous)
}

// Returns true if a number of four digits after `before` can only be a page. After "s. 5, " it
// could be a year too, but hardly after "s. 1234, ".
pub fn must_come_after(before: Str, previous: Previous = :names) -> Bool {
  tokens = words.tokens(before).filter(token => token.size != 4 or not token[0].is_digit())
  leads_to_page(tokens, previous)
}

fn leads_to_page(tokens: [Str], previous: Previous) -> Bool {
  last =
    tokens.last_where(token => not (joiners.has(token) or (previous == :prose and token == ":")))
  if last is some(token) { marks.has(token) } else { previous == :page }
}

pub fn is_part_of_list(token: Str) -> Bool { marks.has(token) or is_number(token) }

// Returns true if the token may be part of a list of pages, or come between two such lists.
pub fn may_be_in_lists(token: Str) -> Bool {
  is_part_of_list(token) or joiners.has(token) or token == ";"
}

pub fn is_number(token: Str) -> Bool {
  token[0].is_digit() or token.lower_ascii().trim_chars(ascii_set("ivxlc")).is_empty()
}

// Returns true if `text` begins with "s. 5" or the like. After a year, that s looks like a suffix.
pub fn begin(text: Str) -> Bool {
  (word, some(rest)) = text.cut('.') else return false
  is_abbreviation(word) and words.tokens(rest).first() is some(page) and is_number(page)
}

// Returns true if the text after a year begins with ": 5" or ", s.".
pub fn follow_in(text: Str) -> Bool {
  match words.tokens(text) {
    [":", page, ..] => is_number(page)
    [",", word, ".", ..] => usual_abbreviations.has(word)
    else => false
  }
}

// Returns true if prose ends with "s." or the like. In prose, the other marks may mean anything.
pub fn are_announced_by(prose: Str) -> Bool {
  words.tokens(prose) is [.., last, "."] and is_abbreviation(last)
}

expect [", s. ", " str.&nbsp;", " 2018: ", ", s. xii, 3a–7 n. a ", " na straně "].all(
  before => may_come_after(before)
)

expect not ["", " (", ": ", ": Města, ", " s kolegy ", ", s. 5; ", " čas. "].any(
  before => may_come_after(before)
)

expect are_announced_by("viz s.\u{a0}") and not are_announced_by("viz s. 5, ")

test may_come_after {
  ": ", :names    => false
  ": ", :prose    => false
  ": ", :year     => true
  "s.: ", :prose  => true
  ", ", :year     => false
  ", 5 a ", :page => true
  "; ", :page     => false
}

expect must_come_after(", ", :page) and not must_come_after(", 5, ", :page)
