// Says whether a series plainly ends. Pages can be written in too many ways to know them all, so
// any other text after its last year might belong to that work.
import ./conjunctions
import ./words

// After an ordinal number, as in "2. Aufl.", these have a capital but begin no sentence.
const german_parts = "Aufl Auflage Ausg Ausgabe Bd Band Heft Teil".words().map(Text)

// `rest` has the tokens after the last year and its pages, up to the end of the paragraph or the
// cell, or up to a [. `is_before_link` says that this bracket is another citation's.
pub fn is_plain(rest: [Text], is_before_link: Bool, is_in_parentheses: Bool) -> Bool {
  match rest {
    [] | [")" | ";", ..] => true
    [joiner, "["] if joiner == "," or conjunctions.all.has(joiner) => is_before_link
    [".", next, ..] if words.continues_sentence(next) or german_parts.has(next) => false
    ["." | "!" | "?" | "…", ..] => not is_in_parentheses
    else => false
  }
}
