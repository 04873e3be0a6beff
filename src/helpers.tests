// Returns a line of a bibliography.
pub fn entry_line(key: Str, text: Str) -> Text { "- <a id=\"ref-{key}\"></a>{text}\n" }
