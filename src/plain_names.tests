import server/scenarios { CommandResult, run_command }
import ./alphabet { czech }
import ./articles
import ./helpers { article_of }
import ./main { with_article }

// Returns the text from where the names begin, and then the keys of the entries that they fit.
fn read_back(text: Str, authors: [Str]) -> Text {
  dated = authors.map(names => "{names} (2019)")
  source = article_of("<!-- forms of Kůň: Koně -->", dated.map(entry => entry[..]))
  entries = articles.parse(source, czech()).entries
  bibliography = Bibliography(entries, czech())
  forms = Forms(entries.flat_map(entry => entry.reference.authors.map(it => it.surname)), source)
  var reader = NameReader(bibliography, forms)
  names = reader.names(prose.tokens(text), "2019") else return "no names"
  fitting = entries.filter(entry => {
    names.fit(bibliography, bibliography.find(entry.key) else panic("it's an entry's key"))
  })

  "{text[names.people[0].start..]}:{fitting.map(entry => " {entry.key}").join("")}"
}

const teams: List<Text> = [
  "Novák, Jan",
  "Novák, Jan; Malá, Eva",
  "Novák, Jan; Malá, Eva; Bílý, Ivo",
  "Malá, Eva",
]

test "names fit the entries that have those authors" {
  (names, keys) = each(
    ("Nováka", " 0"),
    ("NOVÁKOVA", " 0"),
    ("Novákem a Evou Malou", " 1"),
    ("Novák et al.", " 2"),
    ("Novák, et al", " 2"),
    ("Nováka, Malé a kol.", " 2"),
    ("J. Novák, E. Malá, and I. Bílý", " 2"),
    ("Malá a Novák", ""),
    ("Malá aj.", ""),
    ("Novák a Bílý", ""),
    ("K. Svoboda", ""),
  )

  expect read_back("{each("", "Podle ", "Praha. ", "a ", "2018, ", "ten ")}{names}", teams)
    == "{names}:{keys}"
}

test "names reach back over every joined word" {
  joiner = each(", ", " a ", " and ", " & ", " &amp; ", " – ", "–", "--", " - ", "/", ", a ")
  first_name = each("", "E. ", "Eva ", "Jana ", "Fr. ", "Anna-Marie ")
  for (before, keys) in [("Novák", " 1"), ("Svoboda", ""), ("Novák, J.", "")] {
    names = "{before}{joiner}{first_name}Malá"
    expect read_back(names, teams) == "{names}:{keys}"
  }
}

test "a slash, two hyphens or a semicolon joins names, and \"i\" doesn't" with scenarios {
  text = """
    Viz (Novák / Malá 2019).

    Viz (Novák -- Malá 2019).

    Viz (Novák; Malá 2019).

    Viz (Novák i Malá 2019).

    - <a id="ref-hrady"></a>Novák, Jan; Malá, Eva (2019). Hrady.
    """

  stdout = """
    a.md:1: [Novák / Malá 2019] (hrady): is linked
    a.md:3: [Novák -- Malá 2019] (hrady): is linked
    a.md:5: [Novák; Malá 2019] (hrady): is linked
    a.md:7: warning: "Malá 2019" isn't linked, and fits no entry

    """

  with_article(text, () => {
    expect run_command("--link a.md") == CommandResult { stdout }
  })
}

expect read_back("Novák-Malá", teams) == "Novák-Malá: 1"
expect read_back("Bílý a {each("Žák", "USA", "ČR")}. Malá", teams) == "Malá: 3"
expect read_back("Novák; Malá", teams) == "Novák; Malá: 1"
expect read_back("{each("Bílý;", "Novák i", "Novák:")} Malá", teams) == "Malá: 3"
expect read_back(each("", "nového", "Novák.", "Novákova studie", "et al."), teams) == "no names"

const namesakes: List<Text> = [
  "Novák, Jan",
  "Novák, Josef",
  "Novák, Jan Petr",
  "Novák, Petr",
  "Novák, J.",
  "Novák",
  "Novák, Chrudoš",
  "Novák, Jean-Paul",
]

test "initials and namesakes' first names have to agree" {
  (names, keys) = each(
    ("Novák", "0 1 2 3 4 5 6 7"),
    ("J. Novák", "0 1 4 5"),
    ("J.P. Novák", "2 5 7"),
    ("J.-P. Novák", "2 5 7"),
    ("Jean-Paula Nováka", "5 7"),
    ("Janem Novákem", "0 2 4 5"),
    ("Jan P. Novák", "2 5"),
    ("Petr Novák", "2 3 5"),
    ("Jos. Novák", "1 4 5"),
    ("Ch. Novák", "5 6"),
    ("C. Novák", "5"),
  )

  expect read_back("{each("", "Karel ", "přišel Jan. ")}{names}", namesakes) == "{names}: {keys}"
}

test "a surname may be several words, or have a form of its own" {
  authors = [
    "Ministerstvo práce a věcí",
    "Karel IV.",
    "Dijk, Teun van",
    "van Dijk, Eva",
    "Malá-Bílá, Eva",
    "Bílá, Eva",
    "O’Neill, Eva",
    "Neill, Eva",
    "Kůň, Jan",
    "Vaněk, Jan",
    "Vaňka, Karel",
    "Novák, Jan",
    "Nováková, Eva",
    "iDNES",
  ]

  (names, keys) = each(
    ("Ministerstva práce a věcí", " 0"),
    ("Karla IV.", " 1"),
    ("van Dijka", " 2 3"),
    ("T. van Dijk", " 2"),
    ("Svoboda a van Dijk", ""),
    ("Malé-Bílé", " 4"),
    ("O'Neilla", " 6"),
    ("Koněm", " 8"),
    ("Vaňka", " 9 10"),
    ("Jana Vaňka", " 9"),
    ("Novákovou", " 12"),
    ("iDNES", " 13"),
  )

  expect read_back("Podle {names}", authors) == "{names}:{keys}"
}
