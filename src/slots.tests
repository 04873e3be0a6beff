import ./alphabet { czech }
import ./helpers { article_of }
import ./inflection { Forms }
import ./wording_parser

// Cuts the only citation in `prose`, which is of Novák 2019, and returns the text after it too.
pub fn cut(prose: Str) -> (Slot, Citation, Text) {
  text = article_of(prose.replace("]#", "](#ref-0)"), ["Novák, Jan (2019)"])
  article = articles.parse(text, czech())
  citation = article.passages[0].citations[0]
  after = article.passages[0].end
  wording = wording_parser.parse(citation.label, article.entries[0].reference, Forms([], text))
  (Slot(citation, wording, after), citation, after)
}

const other = CitedYear {
  text: "2010",
  pages_inside: ": 1",
  pages_outside: ", 2",
  target: "#ref-1",
  key: "1",
}

test "a slot gives up its year and pages, and keeps the rest" {
  (prose, expected) = each(
    ("[Novák 2019]#.", "[Novák 2010: 1], 2."),
    ("[viz Nováka (2019b, s. 5]#–)", "[viz Nováka (2010: 1], 2–)"),
    ("[Novák (2019)]#, s. 5;", "[Novák (2010: 1)], 2;"),
    ("[2019)]# píše", "[2010: 1, 2)] píše"),
    ("[Novák 2019;]#", "[Novák 2010: 1, 2;]"),
    ("[Novák [1925] 2019]#", "[Novák 2010: 1], 2"),
    ("[Novák \\[1925\\] 2019]#", "[Novák 2010: 1], 2"),
    ("*[Novák **2019**, s. 5]#*, s. 7", "*[Novák **2010**: 1]*, 2"),
  )

  (slot, citation, after) = cut(prose)
  expect slot.filled(citation, slot.year) == citation and slot.text_after(after, slot.year) == after

  filled = slot.filled(citation, other)
  expect filled.key == "1" and filled.target == "#ref-1"
  expect "{filled.before}[{filled.label}]{slot.text_after(after, other)}" == expected + "\n\n"
}
