import ./alphabet { czech }
import ./inflection { Forms }
import ./labels { Person }
import ./wording_parser

// `shape` has an n for each bare surname, an i for each with initials, and then a + for "et al.".
fn reword(label: Str, shape: Str, suffix: Str = "") -> Text {
  reference = references.parse("NOVÁK, Jan Petr; MALÁ-BÍLÁ, Eva; DIJK, Teun van (2019)", czech())
  people = shape.trim_suffix("+").bytes
    .map(b => Person { surname: "", initials: if b == 'i' { "shown" } else { "" } })

  shown = Byline { people, et_al: shape.ends_with("+") }
  wording_parser.parse(label, reference, Forms([], "")).reworded(reference, shown, suffix).text()
}

test "initials come and go, and endings and pages stay" {
  expect reword("dle Nováka a kol. (2019c, s. 5)", "i+") == "dle J. P. Nováka a kol. (2019, s. 5)"
  expect reword("J. P. Novákem et al. 2019: 5", "n+", "b") == "Novákem et al. 2019b: 5"
  expect reword("Novák – Malá-Bílá – van Dijk 2019", "nni")
    == "Novák – Malá-Bílá – T. van Dijk 2019"
}

test "right initials keep their spacing, and wrong ones are replaced" {
  expect reword("J.P.\u{a0}Novák et al. 2019", "i+") == "J.P.\u{a0}Novák et al. 2019"
  expect reword("K. Novák et al. 2019", "i+") == "J. P. Novák et al. 2019"
}

test "a first name that's spelled out is kept" {
  expect reword("Jana Nováka et al. (2019)", "i+") == "Jana P. Nováka et al. (2019)"
  expect reword("Jana P. Nováka et al. (2019)", "n+") == "Jana P. Nováka et al. (2019)"
}

test "coauthors come and go" {
  expect reword("Novák 2019", "nn+") == "Novák, Malá-Bílá et al. 2019"
  expect reword("NOVÁK et al. 2019", "nnn") == "NOVÁK, MALÁ-BÍLÁ a DIJK 2019"
  expect reword("Nováka, Malé-Bílé a Dijka (2019)", "nn+") == "Nováka, Malé-Bílé et al. (2019)"
}

expect reword("Novák et al. (v tisku-a, s. 3)", "n+") == "Novák et al. (2019, s. 3)"
expect reword("Novák et al.2019", "n") == "Novák 2019"

expect reword("Novák, Malá-Bílá et al. 2019", "nn") == "Novák a Malá-Bílá 2019"

test "a year that's right keeps its spelling" {
  (written, name) = each(("b.\u{a0}r.", "b. r."), ("1990/91", "1990–91"))
  reference = references.parse("Novák ({name})", czech())
  wording = wording_parser.parse("Novák {written}", reference, Forms([], ""))
  expect wording.reworded(reference, reference.work().byline, "").text() == "Novák {written}"
}
