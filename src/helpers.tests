// What the tests of several modules share. The models take no rule from here.
import random
import ./alphabet { czech }
import ./repairs { Repair, repair }

// Returns a line of a bibliography.
pub fn entry_line(key: Str, text: Str) -> Text { "- <a id=\"ref-{key}\"></a>{text}\n" }

// Returns an article whose entries have the keys 0, 1, 2 and so on.
pub fn article_of(prose: Str, entries: [Str]) -> Text {
  "{prose}\n\n" + List.filled_by(entries.size, at => entry_line("{at}", entries[at])).join("")
}

// Returns the part of an article that comes before its entries.
pub fn prose_of(article: Str) -> Text { article.cut_text("\n\n- <a").0 }

pub fn repaired_prose(prose: Str, entries: [Str]) -> Text {
  prose_of(repair(article_of(prose, entries), czech()).text)
}

// Repairs a label of the first entry.
pub fn repaired_label(label: Str, entries: [Str]) -> Text {
  repaired_prose("[{label}](#ref-0)", entries)[1..].cut_text("](#ref-0)").0
}

// Returns a repair and a second one of its result, which may neither change nor refuse it. So this
// fails only if the first is refused.
pub fn repair_twice(article: Str, link: Bool = false) -> (Repair, Repair) {
  once = repair(article, czech(), link)
  twice = repair(once.text, czech(), link) catch _ { panic("a second run refused the article") }
  expect twice.changes == [] and twice.text == once.text
  (once, twice)
}

// The suffixes of these two entries have to swap.
pub const swapped_entries =
  entry_line("vsi", "Novák, Jan (2019a). Vsi.") + entry_line("hrady", "Novák, Jan (2019b). Hrady.")

// These are the same two, as a manuscript has them.
pub const swapped_manuscript_entries =
  "## Literatura\n\n- Novák, Jan (2019a). Vsi.\n- Novák, Jan (2019b). Hrady.\n"

pub fn pick<T: Copy>(choices: [T], edit rng: random.Rng) -> T { choices[rng.below(choices.size)] }
