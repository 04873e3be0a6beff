// Returns a line of a bibliography.
pub fn entry_line(key: Str, text: Str) -> Text { "- <a id=\"ref-{key}\"></a>{text}\n" }

// Returns an article whose entries have the keys 0, 1, 2 and so on.
pub fn article_of(prose: Str, entries: [Str]) -> Text {
  "{prose}\n\n" + List.filled_by(entries.size, at => entry_line("{at}", entries[at])).join("")
}
