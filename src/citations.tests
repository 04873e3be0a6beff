import ./helpers { repaired_label, repaired_prose }
import ./repairs { Refusal }

const namesakes: List<Text> = [
  "Novák, Jan (2018). A",
  "Novák, Jan (2018). B",
  "Novák, Jan (2019)",
  "Novák, Petr (2019)",
]

test "the first citation of a series has the initials that a later year needs" {
  expect repaired_prose("[Novák 2018](#ref-0), s. 5; [2019](#ref-2), s. 7", namesakes)
    == "[J. Novák 2018a](#ref-0), s. 5; [2019](#ref-2), s. 7"
  expect repaired_prose("[J. Novák 2018](#ref-0) a [2018](#ref-1)", namesakes)
    == "[Novák 2018a](#ref-0) a [2018b](#ref-1)"
}

test "names may be outside the link while nothing has to be added to them" {
  expect repaired_prose("dle Nováka ([2018: 3](#ref-1))", namesakes)
    == "dle Nováka ([2018b: 3](#ref-1))"
}

test "a year that a reader could give to the wrong author is refused" {
  prose = each(
    "dle Nováka ([2019](#ref-3))",
    "[Novák 2018](#ref-0), [2019](#ref-3)",
    "Novák ([2018](#ref-0), [2019](#ref-3))",
    "([Novák 2019](#ref-3)). Novák ([2019](#ref-3))",
  )

  message = "[2019] (3): the year alone is unclear here, so put the names inside the link"
  expect repaired_prose(prose, namesakes) fails Refusal { problems: [Remark { line: 1, message }] }
}

test "a series goes on only with the same coauthors" {
  entries = [
    "Novák, Jan; Malá, Eva (2018)",
    "Novák, Jan; Malá, Eva (2019)",
    "Novák, Jan (2019)",
    "Novák, Jan; Bílý, Ivo (2019)",
    "Novák, Jan; Malá, Eva; Bílý, Ivo (2019)",
    "Novák, Jan et al. (2020)",
  ]

  series = "[Novák a Malá 2018](#ref-0), [2019](#ref-1)"
  expect repaired_prose(series, entries) == series

  key = each(2..=5)
  year = if key == 5 { 2020 } else { 2019 }
  message = "[{year}] ({key}): the year alone is unclear here, so put the names inside the link"
  expect repaired_prose(
    "[Novák a Malá 2018](#ref-0), [{year}](#ref-{key})",
    entries,
  ) fails Refusal { problems: [Remark { line: 1, message }] }
}

test "a series goes on over pages, a conjunction and a line break" {
  gap = each(", ", " a ", " i ", ": 5–7; ", " & ", ", s.&nbsp;5 n., ", ",\n", ",\r\n", ",\n> ")
  expect repaired_prose("[Novák 2018](#ref-0){gap}[2019](#ref-2)", namesakes)
    .starts_with("[J. Novák 2018a]")
}

test "a series ends with its paragraph, its parentheses or other words" {
  gap = each(
    "\n\n",
    "\r\n\r\n",
    ",\n \n",
    "\n>\n> ",
    ") a (",
    ", ale též ",
    "; Malá ",
    " &amp; ",
    ", S. 5; ",
    ", s. 5 nn.; ",
  )
  message = "[2019] (2): the year alone is unclear here, so put the names inside the link"
  expect repaired_prose("[Novák 2018](#ref-0){gap}[2019](#ref-2)", namesakes) fails Refusal {
    problems: [Remark { line: 1 + gap.count("\n"), message }],
  }
}

test "a link around a page number isn't a year of the series" {
  (gap, label) = each((", s. ", "2018"), (", s", ". 2018"))
  message = "[{label}] (1): this is a page number, so put the link around the year"
  expect repaired_prose("[Novák 2018](#ref-0){gap}[{label}](#ref-1)", namesakes) fails Refusal {
    problems: [Remark { line: 1, message }],
  }
}

const series_of_jan = "[Jana Nováka 2018](#ref-0), [2019](#ref-1)"

test "a series that spells out a first name goes on with the works that could be his" {
  author = each("Novák, Jan", "NOVÁK, JAN", "Novák, J.", "Novák")
  expect repaired_prose(series_of_jan, ["Novák, Jan (2018)", "{author} (2019)"]) == series_of_jan
}

test "a series that spells out a first name can't go on with a namesake's work" {
  message = "[2019] (1): the year alone is unclear here, so put the names inside the link"
  entries = ["Novák, Jan (2018)", "Novák, {each("Petr", "Josef", "P.")} (2019)"]
  expect repaired_prose(series_of_jan, entries) fails Refusal {
    problems: [Remark { line: 1, message }],
  }
}

test "a preposition isn't the first name of an author who has only an initial" {
  expect repaired_label("v Novákově studii (2019)", ["Novák, V. (2019)", "Novák, P. (2019)"])
    == "v V. Novákově studii (2019)"
}

test "an adjective isn't a surname" {
  expect repaired_label("z nového vydání Nového (2019)", ["Nový, Jan (2019)", "Nový, Petr (2019)"])
    == "z nového vydání J. Nového (2019)"
}

test "an abbreviation isn't removed as a spare initial" {
  expect repaired_label("Srv. Novák 2019", ["Novák, Jan (2019)"]) fails Refusal { .. }
}

const short_words =
  "a i k o s u v z do ke ku na po se ve za ze cf. cit. srv. viz. nového nové víru".words().map(Text)

test "a word before the names stays, and changes nothing else" {
  first_name = each("D.", "K.", "N.", "P.", "S.", "V.", "Z.", "Víra")
  initial = first_name[..1]
  entries = ["Nový, {first_name} (2019)", "Nový, Jan (2019)"]
  for word in short_words {
    expect repaired_label("{word} Nového (2019)", entries) == "{word} {initial}. Nového (2019)"

    // With a capital it could be someone's name, so the label is refused unless it's this author's.
    capitalized = word[..1].upper_ascii() + word[1..]
    is_his_name = word.starts_with("nov") or (word == "víru" and first_name == "Víra")
    if not is_his_name {
      expect repaired_label("{capitalized} Nového (2019)", entries) fails Refusal { .. }
    }
  }
}

const teams: List<Text> = [
  "Novák, Jan (2019)",
  "Novák, Jan; Malá, Eva (2019)",
  "Novák, Jan; Černá, Eva; Bílý, Ivo (2019)",
]

test "a label that names a coauthor isn't accepted for a work of one author" {
  expect repaired_label("Novák s Malou (2019)", teams) fails Refusal { .. }
}

test "et al. isn't added to a label that has it without its period" {
  expect repaired_label("Novák et al 2019", teams.reversed()) fails Refusal { .. }
}

const ways_to_go_on = """
  a Malá|s Malou|se Svobodou|spolu s Malou|společně se Svobodou|s E. Malou|und Müller|*s Malou*
  et al.|et al|et. al.|et alii|*et al*|etal.|a kol.|a kol|aj.|aj|ad.|a spol.|a kolektiv|a další
  a jiní|s kolegy|se spolupracovníky|se svými kolegy|a jeho tým|a spoluautoři|P.|Petr|Svobodová
  """

test "whatever a label says of its authors, it's refused or ends up saying just who they are" {
  key = each(0..3)
  entries = [teams[key]] + teams.filter(team => team != teams[key])
  names = ["Novák", "Novák a Malá", "Novák et al."][key]
  for way in ways_to_go_on.split_in(ascii_set("|\n")) {
    label = repaired_label("Novák {way} (2019)", entries) catch _ { continue }
    is_et_al = way is "a kol." | "aj." | "etal."  // These keep their spelling.
    expect label == "{if is_et_al { names.replace("et al.", way) } else { names }} (2019)"
  }
}

test "words that name nobody may come between the names and the year" {
  label = each(
    "Novák se domnívá (2019)",
    "Novák s tím nesouhlasí (2019)",
    "Novák a jeho studie (2019)",
    "Novák dalším pokusem (2019)",
    "Novák (ed.) 2019",
    "Novák v Praze (2019)",
    "Novák *Města* (2019)",
    "Novákova Města (2019)",
  )

  expect repaired_label(label, teams) == label
}

test "names outside the link that lead to another entry are refused" {
  (names, key) = each(("Novák", 1), ("Novák a Malá", 0))
  message = "[2019] ({key}): the year alone is unclear here, so put the names inside the link"
  expect repaired_prose("{names} ([2019](#ref-{key}))", teams) fails Refusal {
    problems: [Remark { line: 1, message }],
  }
}

test "a right year isn't replaced by another number of its entry" {
  (label, entry) = each(
    ("Novák 2019", "Novák, Jan ([1925] 2019)"),
    ("Novák et al. 2019", "Novák, Jan; Malá, Eva; Forum 2000 (2019)"),
  )

  expect repaired_label(label, [entry]) == label
}

test "a full date isn't a range of years" {
  expect repaired_label("Novák 2019", ["Novák, Jan (2019-05-12)"]) fails Refusal { .. }
}

test "the year of a first edition isn't overwritten" {
  expect repaired_label("Novák [1925] {each(2018, 2019)}", ["Novák, Jan (2019)"])
    == "Novák [1925] 2019"
}

test "Ed is a first name" {
  expect repaired_label("Novák 2019", ["Novák, Ed (2019)", "Novák, Jan (2019)"]) == "E. Novák 2019"
}

test "an institution that's added to a label keeps its capitals" {
  expect repaired_label("Novák 2019", ["NOVÁK, Jan; ČSÚ (2019)"]) == "Novák a ČSÚ 2019"
}

test "an added name is spelled the same whether or not the bibliography is in capitals" {
  (in_capitals, ordinary) = each(
    ("MALÁ-BÍLÁ, Eva", "Malá-Bílá, Eva"),
    ("O’NEILL, Eva", "O’Neill, Eva"),
    ("McDONALD, Eva", "McDonald, Eva"),
    ("van DIJK, Teun", "van Dijk, Teun"),
    ("ČSÚ", "ČSÚ"),
    ("Akademie věd ČR", "Akademie věd ČR"),
  )

  expect repaired_label("Novák 2019", ["NOVÁK, Jan; {in_capitals} (2019)"])
    == repaired_label("Novák 2019", ["Novák, Jan; {ordinary} (2019)"])
}
