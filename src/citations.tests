import ./alphabet { czech }
import ./helpers { article_of }
import ./repairs { Refusal, repair }

fn repaired(prose: Str) -> Text {
  entries = [
    "Novák, Jan (2018). A",
    "Novák, Jan (2018). B",
    "Novák, Jan (2019)",
    "Novák, Petr (2019)",
  ]
  repair(article_of(prose, entries), czech()).text.cut('\n').0
}

test "the first citation of a series has the initials that a later year needs" {
  expect repaired("[Novák 2018](#ref-0), s. 5; [2019](#ref-2), s. 7")
    == "[J. Novák 2018a](#ref-0), s. 5; [2019](#ref-2), s. 7"
  expect repaired("[J. Novák 2018](#ref-0) a [2018](#ref-1)")
    == "[Novák 2018a](#ref-0) a [2018b](#ref-1)"
}

test "names may be outside the link while nothing has to be added to them" {
  expect repaired("dle Nováka ([2018: 3](#ref-1))") == "dle Nováka ([2018b: 3](#ref-1))"
}

test "a year that a reader could give to the wrong author is refused" {
  prose = each(
    "dle Nováka ([2019](#ref-3))",
    "[Novák 2018](#ref-0), [2019](#ref-3)",
    "Novák ([2018](#ref-0), [2019](#ref-3))",
    "([Novák 2019](#ref-3)). Novák ([2019](#ref-3))",
  )

  message = "[2019] (3): the year alone is unclear here, so put the names inside the link"
  expect repaired(prose) fails Refusal { problems: [Remark { line: 1, message }] }
}

fn with_teams(prose: Str) -> Text {
  entries = [
    "Novák, Jan; Malá, Eva (2018)",
    "Novák, Jan; Malá, Eva (2019)",
    "Novák, Jan (2019)",
    "Novák, Jan; Bílý, Ivo (2019)",
    "Novák, Jan; Malá, Eva; Bílý, Ivo (2019)",
    "Novák, Jan et al. (2020)",
  ]
  repair(article_of(prose, entries), czech()).text.cut('\n').0
}

test "a series goes on only with the same coauthors" {
  series = "[Novák a Malá 2018](#ref-0), [2019](#ref-1)"
  expect with_teams(series) == series

  key = each(2..=5)
  year = if key == 5 { 2020 } else { 2019 }
  message = "[{year}] ({key}): the year alone is unclear here, so put the names inside the link"
  expect with_teams("[Novák a Malá 2018](#ref-0), [{year}](#ref-{key})") fails Refusal {
    problems: [Remark { line: 1, message }],
  }
}

test "a series goes on over pages, a conjunction and a line break" {
  gap = each(", ", " a ", " i ", ": 5–7; ", ", s.&nbsp;5 n., ", ",\n", ",\r\n", ",\n> ")
  expect repaired("[Novák 2018](#ref-0){gap}[2019](#ref-2)").starts_with("[J. Novák 2018a]")
}

test "a series ends with its paragraph, its parentheses or other words" {
  gap = each("\n\n", "\r\n\r\n", ",\n \n", "\n>\n> ", ") a (", ", ale též ", "; Malá ")
  message = "[2019] (2): the year alone is unclear here, so put the names inside the link"
  expect repaired("[Novák 2018](#ref-0){gap}[2019](#ref-2)") fails Refusal {
    problems: [Remark { line: 1 + gap.count("\n"), message }],
  }
}

test "a link around a page number isn't a year of the series" {
  (gap, label) = each((", s. ", "2018"), (", s", ". 2018"))
  message = "[{label}] (1): this is a page number, so put the link around the year"
  expect repaired("[Novák 2018](#ref-0){gap}[{label}](#ref-1)") fails Refusal {
    problems: [Remark { line: 1, message }],
  }
}

fn after_jan(entry: Str) -> Text {
  entries = ["Novák, Jan (2018)", entry]
  repair(article_of("[Jana Nováka 2018](#ref-0), [2019](#ref-1)", entries), czech()).text
    .cut('\n').0
}

test "a series that spells out a first name goes on with the works that could be his" {
  expect after_jan("{each("Novák, Jan", "NOVÁK, JAN", "Novák, J.", "Novák")} (2019)")
    == "[Jana Nováka 2018](#ref-0), [2019](#ref-1)"
}

test "a series that spells out a first name can't go on with a namesake's work" {
  message = "[2019] (1): the year alone is unclear here, so put the names inside the link"
  expect after_jan("Novák, {each("Petr", "Josef", "P.")} (2019)") fails Refusal {
    problems: [Remark { line: 1, message }],
  }
}

// Repairs a label of the first entry.
fn relabeled_as(label: Str, entries: [Str]) -> Text {
  repair(article_of("[{label}](#ref-0)", entries), czech()).text[1..].cut_text("](#ref-0)").0
}

test "a preposition isn't the first name of an author who has only an initial" {
  expect relabeled_as("v Novákově studii (2019)", ["Novák, V. (2019)", "Novák, P. (2019)"])
    == "v V. Novákově studii (2019)"
}

test "an adjective isn't a surname" {
  expect relabeled_as("z nového vydání Nového (2019)", ["Nový, Jan (2019)", "Nový, Petr (2019)"])
    == "z nového vydání J. Nového (2019)"
}

test "an abbreviation isn't removed as a spare initial" {
  expect relabeled_as("Srv. Novák 2019", ["Novák, Jan (2019)"]) fails Refusal { .. }
}

const short_words =
  "a i k o s u v z do ke ku na po se ve za ze cf. cit. srv. viz. nového nové víru".words().map(Text)

test "a word before the names stays, and changes nothing else" {
  first_name = each("D.", "K.", "N.", "P.", "S.", "V.", "Z.", "Víra")
  initial = first_name[..1]
  entries = ["Nový, {first_name} (2019)", "Nový, Jan (2019)"]
  for word in short_words {
    expect relabeled_as("{word} Nového (2019)", entries) == "{word} {initial}. Nového (2019)"

    // With a capital it could be someone's name, so the label is refused unless it's this author's.
    capitalized = word[..1].upper_ascii() + word[1..]
    is_his_name = word.starts_with("nov") or (word == "víru" and first_name == "Víra")
    if not is_his_name {
      expect relabeled_as("{capitalized} Nového (2019)", entries) fails Refusal { .. }
    }
  }
}

const teams: List<Text> = [
  "Novák, Jan (2019)",
  "Novák, Jan; Malá, Eva (2019)",
  "Novák, Jan; Černá, Eva; Bílý, Ivo (2019)",
]

test "a label that names a coauthor isn't accepted for a work of one author" {
  expect relabeled_as("Novák s Malou (2019)", teams) fails Refusal { .. }
}

test "et al. isn't added to a label that has it without its period" {
  expect relabeled_as("Novák et al 2019", teams.reversed()) fails Refusal { .. }
}

const ways_to_go_on = """
  a Malá|s Malou|se Svobodou|spolu s Malou|společně se Svobodou|s E. Malou|und Müller|*s Malou*
  et al.|et al|et. al.|et alii|*et al*|etal.|a kol.|a kol|aj.|aj|ad.|a spol.|a kolektiv|a další
  a jiní|s kolegy|se spolupracovníky|se svými kolegy|a jeho tým|a spoluautoři|P.|Petr|Svobodová
  """

test "whatever a label says of its authors, it's refused or ends up saying just who they are" {
  key = each(0..3)
  entries = [teams[key]] + teams.filter(team => team != teams[key])
  names = ["Novák", "Novák a Malá", "Novák et al."][key]
  for way in ways_to_go_on.split_in(ascii_set("|\n")) {
    label = relabeled_as("Novák {way} (2019)", entries) catch _ { continue }
    is_et_al = way is "a kol." | "aj." | "etal."  // These keep their spelling.
    expect label == "{if is_et_al { names.replace("et al.", way) } else { names }} (2019)"
  }
}

test "words that name nobody may come between the names and the year" {
  label = each(
    "Novák se domnívá (2019)",
    "Novák s tím nesouhlasí (2019)",
    "Novák a jeho studie (2019)",
    "Novák dalším pokusem (2019)",
    "Novák (ed.) 2019",
    "Novák v Praze (2019)",
    "Novák *Města* (2019)",
    "Novákova Města (2019)",
  )

  expect relabeled_as(label, teams) == label
}

test "names outside the link that lead to another entry are refused" {
  (names, key) = each(("Novák", 1), ("Novák a Malá", 0))
  message = "[2019] ({key}): the year alone is unclear here, so put the names inside the link"
  expect repair(article_of("{names} ([2019](#ref-{key}))", teams), czech()) fails Refusal {
    problems: [Remark { line: 1, message }],
  }
}

test "a right year isn't replaced by another number of its entry" {
  (label, entry) = each(
    ("Novák 2019", "Novák, Jan ([1925] 2019)"),
    ("Novák et al. 2019", "Novák, Jan; Malá, Eva; Forum 2000 (2019)"),
  )

  expect relabeled_as(label, [entry]) == label
}

test "a full date isn't a range of years" {
  expect relabeled_as("Novák 2019", ["Novák, Jan (2019-05-12)"]) fails Refusal { .. }
}

test "the year of a first edition isn't overwritten" {
  expect relabeled_as("Novák [1925] {each(2018, 2019)}", ["Novák, Jan (2019)"])
    == "Novák [1925] 2019"
}

test "Ed is a first name" {
  expect relabeled_as("Novák 2019", ["Novák, Ed (2019)", "Novák, Jan (2019)"]) == "E. Novák 2019"
}

test "an institution that's added to a label keeps its capitals" {
  expect relabeled_as("Novák 2019", ["NOVÁK, Jan; ČSÚ (2019)"]) == "Novák a ČSÚ 2019"
}

test "an added name is spelled the same whether or not the bibliography is in capitals" {
  (in_capitals, ordinary) = each(
    ("MALÁ-BÍLÁ, Eva", "Malá-Bílá, Eva"),
    ("O’NEILL, Eva", "O’Neill, Eva"),
    ("McDONALD, Eva", "McDonald, Eva"),
    ("van DIJK, Teun", "van Dijk, Teun"),
    ("ČSÚ", "ČSÚ"),
    ("Akademie věd ČR", "Akademie věd ČR"),
  )

  expect relabeled_as("Novák 2019", ["NOVÁK, Jan; {in_capitals} (2019)"])
    == relabeled_as("Novák 2019", ["Novák, Jan; {ordinary} (2019)"])
}
