import server/scenarios
import ./alphabet { czech }
import ./main { expect_refused }

fn summary(text: Str) -> Text {
  reference = parse(markdown.Source(text).visible, czech())
  names = reference.authors.map(author => {
    (author.given.map(given => given.initial) + [author.surname]).join(" ")
  })

  "{names.join("|")}{if reference.et_al { "|+" } else { "" }} {reference.year.name}"
}

test "reads the usual ways to begin an entry" {
  text = each(
    "Novák, Jan; Malá, Eva (2019b). Rok 1968.",
    "Novák, Jan – Malá, Eva 2019: Města.",
    "**Novák**, J.;\n  **Malá**,&nbsp;E., 2019. Města.",
    "<b>Novák</b>, J[an]; \\[Malá, Eva\\] (2019)",
    "Novák, J.; a Malá, E. (2019)",
    "Novák, Jan (ed.); Mala\u{301}, Eva, ed. 2019. Města.",
  )

  expect summary(text) == "J. Novák|E. Malá 2019"
}

expect summary("Masaryk, T.G.; Sartre, Jean-Paul (1938)") == "T. G. Masaryk|J.-P. Sartre 1938"
expect summary("Dijk, Christian van; Sartre, J.-P. (b.r.)") == "Ch. Dijk|J.-P. Sartre b. r."
expect summary("Ban, Ki-moon (2019)") == "K. Ban 2019"
expect summary("Forum 2000. 2019. Zpráva.") == "Forum 2000 2019"

expect summary("Novák, Jan; ČSÚ 2019{each("", ".", ": Města. Praha, 2020.")}")
  == "J. Novák|ČSÚ 2019"

expect summary("Novák, Jan a kol. 2019.") == "J. Novák|+ 2019"
expect summary("Novák, J., et al. (2019)") == "J. Novák|+ 2019"

test "case and hyphens don't make another author" {
  expect parse("SARTRE, Jean-Paul (1938)", czech()).work()
    == parse("Sartre, J. P. (1938a)", czech()).work()
  expect parse("Malý, CHRUDOŠ (1938)", czech()).work() == parse("Malý, Ch. (1938)", czech()).work()
}

test "refuses what it would misread" {
  expect summary("Novák, Jan. Města.") fails :no_year
  text = each(
    "(2019) Města.",
    "Novák, Jan; O`Neill, Eva (2019)",
    "Novák(, Jan; Malá, Eva (2019)",
    "Novák, Jan;; Malá, Eva (2019)",
    "Novák, Jan a Eva Malá (2019)",
    "Novák, J., Malá, E. (2019)",
    "Novák, Jan. *Města*. Praha, 2019.",
    "Novák, J. Dějiny měst. 2019.",
  )

  expect summary(text) fails :bad_author
}

// Each is how an author is written, and then how they should be read.
const authors: List<(Text, Text)> = [
  ("Novák, Jan", "J. Novák"),
  ("Novák, Ed", "E. Novák"),
  ("Novák, Ed, Ed.", "E. Novák"),
  ("Novák, J., ml.", "J. Novák"),
  ("Novák (ed.)", "Novák"),
  ("Forum 2000", "Forum 2000"),
  ("Rok 1968 v obrazech", "Rok 1968 v obrazech"),
]

const ways_to_date: List<Text> = [
  " (2019)",
  " [2019]",
  ". 2019",
  " (2019 [1925])",
  " ([1925] 2019)",
  " (\\[1925\\] 2019b)",
  " (2019, 12. května)",
]

test "any authors and any way to write the year read back" {
  (first, separator, second) = (each(authors), each("; ", " – "), each(authors))
  for year in ways_to_date {
    expect summary("{first.0}{year}. Rok 1848.") == "{first.1} 2019"
    expect summary("{first.0}{separator}{second.0}{year}.") == "{first.1}|{second.1} 2019"
  }
}

// Each has ^ for one of an entry's authors.
const places: List<Text> = [
  "^ (2019)",
  "^ 2019.",
  "^, 2019",
  "^: 2019",
  "**^** (2019)",
  "\\[^\\] (2019)",
  "^ (ed.) (2019)",
  "^, ed. 2019",
  "^ et al. (2019)",
  "^ a kol. 2019",
  "^; Malá, Eva (2019)",
  "^ – Malá, Eva (2019)",
  "Malá, Eva; ^ (2019)",
  "Malá, Eva; a ^ (2019)",
]

test "initials after a surname are read as a person's with a comma, and refused without one" {
  surname = each("Novák", "NOVÁK", "van Dijk", "Malá-Bílá")
  initials = each("P.", "Š.", "S\u{30c}.", "Ch.", "J. P.", "J.P.", "J.-P.")
  for place in places {
    for space in [" "[..], "&nbsp;"] {
      expect summary(place.replace("^", surname + space + initials)) fails :no_comma
    }

    expect summary(place.replace("^", "{surname}, {initials}")).contains(". {surname}")
  }
}

test "a list in which commas only part the authors is refused for that" {
  list = each("Novák P., Malá E.", "Novák P., Malá E., Bílý I.", "Novák P. a Malá E.")
  expect summary("{list} (2019)") fails :no_comma
}

test "an author without a comma is refused" with scenarios {
  text = """
    Viz [Novák 2019](#ref-hrady).

    - <a id="ref-hrady"></a>Novák, Jan (2019). Hrady.
    - <a id="ref-pole"></a>Novák P. (2019). Pole.
    """

  expect_refused(text, "comma")
}

test "a name that doesn't end with a surname and its initial is an institution's" {
  name =
    each("Deník N", "Karel IV.", "Škoda a.s.", "Forum 2000", "ČSÚ.", "Gen-Z.", "N. N.", "U.S.A.")
  for place in places.filter(place => place != "^ 2019.") {
    expect summary(place.replace("^", name)).contains(name.trim_suffix("."))
  }
}

test "an entry of Týž is refused at its line" with scenarios {
  text = """
    O polích (Novák 2010) a o vsích (Svoboda 2015).

    ## Literatura

    - Novák, Jan (2010). Pole.
    - Týž (2019). Hrady.
    - Svoboda, Petr (2015). Vsi.
    """

  expect_refused(
    text,
    "a.md:6: error: this entry can't get a key: write the author's name",
    "--link ",
  )
}

test "a name that only begins like \"Týž\" or \"Idem\" is read" {
  name = each("Idem, Jan", "Idem Press", "Idema", "Taz")
  expect summary("{name} (2019)").contains(name.cut(',').0)
}
