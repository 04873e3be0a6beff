// Returns a line of a bibliography.
pub fn entry_line(key: Str, text: Str) -> Text { "- <a id=\"ref-{key}\"></a>{text}\n" }

// Returns an article whose entries have the keys 0, 1, 2 and so on.
pub fn article_of(prose: Str, entries: [Str]) -> Text {
  "{prose}\n\n" + List.filled_by(entries.size, at => entry_line("{at}", entries[at])).join("")
}

// The suffixes of these two entries have to swap.
pub const swapped_entries =
  entry_line("vsi", "Novák, Jan (2019a). Vsi.") + entry_line("hrady", "Novák, Jan (2019b). Hrady.")

// These are the same two, as a manuscript has them.
pub const swapped_manuscript_entries =
  "## Literatura\n\n- Novák, Jan (2019a). Vsi.\n- Novák, Jan (2019b). Hrady.\n"
