import ./alphabet { czech }
import ./helpers { entry_line }

const towns = entry_line("towns", "Novák, Jan (2019b). Města.")

fn cited_in(prose: Str) -> List<Text> {
  article = parse("{prose}\n\n{towns}", czech())
  article.passages[0].citations.map(cited => "{cited.line} {cited.key} {cited.label}")
}

expect cited_in("a [b] [[A [1925] 2019](#ref-x)]\n[B\n2020](#ref-y \"title\")")
  == ["1 x A [1925] 2019", "2 y B\n2020"]

expect cited_in("[a](#top) [b](https://example.org/#ref-1) `[c](#ref-x)` <!--[d](#ref-x)-->") == []

test "an article is put together as it was" {
  chapter = entry_line("chapter", "Malá, Eva (2019). In\n  [Novák 2019](#ref-towns).")
  text = "[Malá 2019](#ref-chapter)\n\n- a list\n\n# Sources\n{towns}\n# Other\n{chapter}\nThe end"
  article = parse(text, czech())
  expect article.text() == text
  expect article.entries.map(entry => "{entry.line} {entry.list} {entry.key} {entry.suffix}")
    == ["6 1 towns b", "9 2 chapter "]
  expect article.entries[1].rest.prose() == "). In\n  ."
}

test "a citation of another form is refused" {
  link = each(
    "[A 2019]\{#ref-towns}",
    "<a href=\"#ref-towns\">",
    "[1]: #ref-towns",
    "A 2019](#ref-towns)",
    "[A](#ref-towns",
  )
  expect cited_in(link) fails Remark { line: 1, message: citation_form }
}

test "an entry of another form is refused" {
  line = each("- Malá, Eva (2019)", "<a id=\"ref-x\"></a>Malá (2019)", "  {towns}")
  expect parse("{towns}\n{line}", czech()) fails Remark { line: 3, message: entry_form }
}

test "an entry that would hide the ones sorted after it is refused" {
  open = each("  <!--", "  ```", "  a <!--", "  a <!-- b\n\n  c", "  <!-- a --> <!--")
  expect parse(towns + open, czech()) fails Remark {
    line: 1,
    message: "entry towns: a comment or a block of code isn't closed",
  }
}

expect parse("", czech()) fails Remark { line: 1, .. }
expect parse("{towns}Praha.", czech()) fails Remark { line: 2, .. }
expect parse(towns + entry_line("x", "Malá, Eva."), czech()) fails Remark { line: 2, .. }

expect parse(towns + towns, czech()) fails Remark {
  line: 2,
  message: "an earlier entry has the key towns too",
}
