// `marked` has ⟨ and ⟩ around a citation. Returns the text with a link's brackets, if it can have
// them.
fn bracketed(marked: Str) -> Text? {
  start = marked.cut_text("⟨").0.size
  end = marked.replace("⟨", "").cut_text("⟩").0.size
  text = marked.replace("⟨", "").replace("⟩", "")
  span = try around(text, Span { start, end })
  "{text[..span.start]}[{text[span.start..span.end]}]{text[span.end..]}"
}

test "a link holds an emphasis whole, or is inside it" {
  (marked, expected) = each(
    ("(⟨Žák 2019⟩)", "([Žák 2019])"),
    ("⟨Žák (2019)⟩’s", "[Žák (2019)]’s"),
    ("*⟨Žák 2019⟩*.", "*[Žák 2019]*."),
    ("**⟨Žák** (2019)⟩", "[**Žák** (2019)]"),
    ("⟨Žák _2019⟩_", "[Žák _2019_]"),
    ("⟨Žák *et al.* 2019⟩", "[Žák *et al.* 2019]"),
    ("***⟨Žák* 2019⟩**", "**[*Žák* 2019]**"),
    ("⟨Žák <!-- * --> 2019⟩", "[Žák <!-- * --> 2019]"),
  )

  expect bracketed(marked) == expected
}

test "no link is made where it would change what a reader sees" {
  marked = each(
    "*viz ⟨Žák* 2019⟩",
    "⟨Žák *2019⟩, s. 5*",
    "⟨Žák (*1950)⟩",
    "a*⟨Žák 2019⟩*",
    "*⟨Žák 2019⟩*a",
    "⟨Žák 2019⟩’Žák 2018",
    "Pozor!⟨Žák 2019⟩",
    "Pozor!*⟨Žák* 2019⟩",
    "\\⟨Žák 2019⟩",
    "[1]⟨Žák 2019⟩",
    "<i>⟨Žák</i> 2019⟩",
    "⟨Žák\n<!-- a -->\n2019⟩",
  )

  expect bracketed(marked) is none
}
