import ./alphabet { czech }

const team = "Novák, Jan Petr; Malá, Eva; Dijk, Teun van (2019)"

// Returns the parts of the label, with a bar between them and each name in brackets.
fn parts(label: Str, entry: Str = team) -> Text {
  wording = parse(label, references.parse(entry, czech()), Forms([], ""))
  names = wording.names.map(name => {
    "{name.separator}[{name.first_names.join("")}|{name.initials}|{name.surname}]"
  })

  after = [wording.et_al, wording.middle, wording.year, wording.suffix, wording.pages].join("|")
  "{wording.lead}{names.join("")}{after}"
}

expect parts("viz Novákova a kol. studie (2019b, s. 15)")
  == "viz [||Novákova] a kol.| studie (|2019|b|, s. 15)"

expect parts("Jana P. Nováka, E.&nbsp;Malé a van Dijka 2019")
  == "[Jana |P. |Nováka], [|E.&nbsp;|Malé] a [||van Dijka]| |2019||"

expect parts("Novák–Malá *et al.*, 2019") == "[||Novák]–[||Malá] *et al.*|, |2019||"
expect parts("Pavla (2019)", "Pavel, Pavel (2019)") == "[||Pavla]| (|2019||)"
expect parts("Butlerové\n> (b. r.)", "Butler, Judith (b. r.)") == "[||Butlerové]|\n> (|b. r.||)"
expect parts("2019a, tab. II") == "||2019|a|, tab. II"

test "a page or a title isn't taken for the year" {
  expect parts("Novák 2019: 2019") == "[||Novák]| |2019||: 2019"
  expect parts("Novák 2018: 2019") == "[||Novák]| |2018||: 2019"
  expect parts("Novákův 1968 (2019)") == "[||Novákův]| 1968 (|2019||)"
  expect parts("Novák o roce 1968 v roce 2019") == "[||Novák]| o roce 1968 v roce |2019||"
  expect parts(each("Novák, s. 1234", "Novák 2019/15", "Novák", "")) fails Problem.no_year
}

test "a number after a mark of pages is never the year, even if the entry has that year" {
  start = each("Novák", "Novák 2017–18", "Novákův rok 1968", "")
  mark =
    each(", s. ", " (s.", " s ", ", str.&nbsp;", " pp.\u{a0}", ",\n> s.\n> ", " na straně ", ", § ")
  earlier = each("", "5, ", "xii a ", "998–", "3 n., ")
  label = start + mark + earlier + each("2019", "1234", "2019a")
  expect parts(label) fails Problem.no_year
}

test "a mark of pages that's joined to the year isn't taken for its suffix" {
  expect parts(each("Novák 2019s. 5", "Novák 2019str.xii")) fails Problem.joined_pages
  expect parts("Novák 2019s, s. 5") == "[||Novák]| |2019|s|, s. 5"
}

test "a colon leads to a page, or right after the names to the entry's own year" {
  expect parts("Novák: 2019: 1234") == "[||Novák]|: |2019||: 1234"
  expect parts("Novák: Města (2019)") == "[||Novák]|: Města (|2019||)"
  expect parts(each("Novák: 1234", "Novák: 5, 2019", "Novák 2017–18: 2019")) fails Problem.no_year
}

test "names that aren't the entry's are refused" {
  label = each(
    "Černý 2019",
    "Černý a Novák 2019",
    "Novák a Černý 2019",
    "Karel Novák 2019",
    "Malá 2019",
    "Novák spolu s Malou (2019)",
    "*Novák* et al. 2019",
    "et al. 2019",
  )

  expect parts(label) fails :wrong_names
}

test "a first name may be cut short, and a wrong initial is still an initial" {
  initials = each("Fr. ", "J.-Chr. ", "K. ", "Ch. ")
  expect parts("{initials}Novák 2019", "Novák, František Jean-Christophe (2019)")
    == "[|{initials}|Novák]| |2019||"
}
