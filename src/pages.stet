// Tells a page number from a year, by the text that comes before it.
import ./words

// What comes before a page, or before a column, a note or another part of a work.
const abbreviations = "s str S Str p pp sl col fol č pozn".words().map(Text)

const marks =
  abbreviations + ": § strana strany straně stranu stranách page pages".words().map(Text)

// What may come between the numbers of a list of pages.
const joiners = ". , - – * _ > a i až and n nn f ff násl".words().map(Text)

// Returns true if a number after `before` could be a page, as it could after "s. " or "s. 5, ".
// `before` starts after the names, so a colon by itself may only lead to the year.
pub fn may_come_after(before: Str) -> Bool {
  tokens = words.tokens(before)
  if tokens == [":"] { return false }
  tokens.last_where(token => not joiners.has(token) and not is_number(token)) is some(last)
    and marks.has(last)
}

fn is_number(token: Str) -> Bool {
  token[0].is_digit() or token.lower_ascii().trim_chars(ascii_set("ivxlc")).is_empty()
}

// Returns true if prose ends with "s." or the like. In prose, the other marks may mean anything.
pub fn are_announced_by(prose: Str) -> Bool {
  words.tokens(prose) is [.., last, "."] and abbreviations.has(last)
}

expect [", s. ", " str.&nbsp;", " 2018: ", ", s. xii, 3a–7 n. a ", " na straně "].all(
  may_come_after
)

expect not ["", " (", ": ", ": Města, ", " s kolegy ", ", s. 5; ", " čas. "].any(may_come_after)
expect are_announced_by("viz s.\u{a0}") and not are_announced_by("viz s. 5, ")
