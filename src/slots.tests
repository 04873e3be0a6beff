import ./alphabet { czech }
import ./helpers { article_of }
import ./inflection { Forms }
import ./wording_parser

// Cuts the only citation in `prose`, which is of Novák 2019, and returns the text after it too.
fn cut(prose: Str, is_last: Bool = true) -> (Slot, Citation, Text) {
  text = article_of(prose.replace("]#", "](#ref-0)"), ["Novák, Jan (2019)"])
  article = articles.parse(text, czech())
  citation = article.passages[0].citations[0]
  after = article.passages[0].end
  wording = wording_parser.parse(citation.label, article.entries[0].reference, Forms([], text))
  (Slot(citation, wording, after, is_first: true, is_last: is_last), citation, after)
}

const other = CitedYear {
  text: "2010",
  pages_inside: ": 1",
  pages_outside: ", 2",
  target: "#ref-1",
  key: "1",
}

test "a slot gives up its year and pages, and keeps the rest" {
  (prose, expected) = each(
    ("[Novák 2019]#.", "[Novák 2010: 1], 2."),
    ("[viz Nováka (2019b, s. 5]#–)", "[viz Nováka (2010: 1], 2–)"),
    ("[Novák (2019)]#, s. 5;", "[Novák (2010: 1)], 2;"),
    ("[2019)]# píše", "[2010: 1, 2)] píše"),
    ("[Novák 2019;]#", "[Novák 2010: 1, 2;]"),
    ("[Novák [1925] 2019]#", "[Novák 2010: 1], 2"),
    ("[Novák \\[1925\\] 2019]#", "[Novák 2010: 1], 2"),
    ("*[Novák **2019**, s. 5]#*, s. 7", "*[Novák **2010**: 1]*, 2"),
  )

  (slot, citation, after) = cut(prose)
  expect slot.filled(citation, slot.year) == citation and slot.text_after(after, slot.year) == after

  filled = slot.filled(citation, other)
  expect filled.key == "1" and filled.target == "#ref-1"
  expect "{filled.before}[{filled.label}]{slot.text_after(after, other)}" == expected + "\n\n"
}

test "a slot isn't clear if some of what stays could be its year's" {
  (slot, _, _) = cut(
    each(
      "[Novák (2019), s. 5]#",
      "[2019)]#, s. 5",
      "[Novák 2019, s.]# 5",
      "[Novák 2019]#, s. <!-- 4 --> 5",
      "([Novák 2019]#, s.\n5) píše",
      "> ([Novák 2019]#, s. 5,\n> 7) píše",
      "[Novák 2019]# [1925]",
      "Novák [1925] [2019]#",
      "[Novák 2019]#, s. 5 n. Dále",
      "[Novák b. r.]# Dále",
    )
  )

  expect not slot.is_clear
}

test "what follows in another block or sentence leaves a slot clear" {
  after = each("\n2. Dále", ".[^1]\n\n5.", ",\n\n5.", " | 5 |", ", s. 5 n.) Dále")
  expect cut("1. [Novák 2019]#{after}").0.is_clear
}

expect not cut("| [Novák 2019]# | 5 | ", is_last: false).0.is_clear
expect ["([Novák 2019]#,\n2010) píše", "Novák 2010, [2019]#"].all(it => cut(it).0.has_plain_year)
expect not cut("Malá 2010, [Novák 2019]#, s. 2010").0.has_plain_year
