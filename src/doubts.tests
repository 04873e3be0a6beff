import server/scenarios { CommandResult, run_command }
import ./alphabet { czech }
import ./helpers { article_of }
import ./main { with_article }
import ./repairs { repair }

fn doubts_in(prose: Str) -> List<Text> {
  entries = [
    "Vaněk, Jan Petr (2019)",
    "Vaněk, Karel (2019)",
    "Vaňka, Karel (2019)",
    "Žák, Jan; Malá, Eva; Bílý, Ivo (2019)",
    "Žák, Jan; Černá, Eva; Bílý, Ivo (2019)",
  ]

  warnings = repair(article_of(prose, entries), czech()).warnings
  warnings
    .filter(warning => warning.line == 1)
    .map(warning => Text(warning.message.split_text("): ")[1]))
}

test "a label that disagrees with its key" {
  expect doubts_in("[Vaněk 2018](#ref-0)")
    == ["the entry's year is 2019, so check that the key is right"]
  expect doubts_in("[K. Vaněk 2019](#ref-0)")
    == ["the entry's Vaněk has other initials, so check that the key is right"]
  expect doubts_in("[J.&nbsp;Vaněk 2019c](#ref-0)") == []
}

test "a coauthor who's added to a sentence" {
  expect doubts_in("podle [Žáka a kol. (2019)](#ref-3)")
    == ["added Malá in the nominative, so check the grammar"]
  expect doubts_in("podle [Žáka, Malé a kol. (2019)](#ref-3) ([Žák et al. 2019](#ref-4))") == []
}

test "a coauthor who's added after a declared form is warned of" with scenarios {
  text = """
    Souhlasím s [Koněm et al. (2019, s. 5)](#ref-hrady).

    <!-- forms of Kůň: Koně, Koněm -->

    - <a id="ref-vsi"></a>Kůň, Jan; Černá, Eva; Bílý, Ivo (2019). Vsi.
    - <a id="ref-hrady"></a>Kůň, Jan; Malá, Eva; Bílý, Ivo (2019). Hrady.
    """

  stdout = """
    a.md:1: [Koněm et al. (2019, s. 5)] (hrady): becomes [Koněm, Malá et al. (2019, s. 5)]
    a.md:1: warning: [Koněm et al. (2019, s. 5)] (hrady): added Malá in the nominative, so check the grammar
    a.md:5: warning: entry vsi: never cited

    """

  with_article(text, () => { expect run_command("a.md") == CommandResult { stdout } })
}

test "a first name that's outside the link" {
  word = each("Janem", "J.")
  expect doubts_in("s {word} [Vaňkem (2019)](#ref-0)")
    == ["\"{word}\" is repeated by the initials, so move it inside the link"]
  expect doubts_in("s [{word} Vaňkem (2019)](#ref-0)") == []
}

test "a year whose author isn't named" {
  expect doubts_in("podle Žáka ([2019](#ref-2))")
    == ["the text before it doesn't name Vaňka, so check that it's clear whose work this is"]
  expect doubts_in("podle Vaňky ([2019](#ref-2))") == []
}

test "an inflected surname that's someone else's" {
  expect doubts_in("podle [Vaňka (2019)](#ref-1)")
    == ["Vaňka is also another author of 2019, so check that the sentence is clear"]
  expect doubts_in("podle [Vaňka (2019)](#ref-0)") == []
}

test "a coauthor's other initials" {
  expect doubts_in("[Žák, K. Malá et al. 2019](#ref-3)")
    == ["the entry's Malá has other initials, so check that the key is right"]
}

test "a sentence is known by its ending or by its parentheses" {
  expect doubts_in("[{each("Žák a kol. (2019)", "Žáka a kol. 2019")}](#ref-3)")
    == ["added Malá in the nominative, so check the grammar"]
}

test "an inflected surname that's only someone else's in another year" {
  text = article_of("[Vaňka (2019)](#ref-0) [Vaňka 2018](#ref-1)", ["Vaněk (2019)", "Vaňka (2018)"])
  expect repair(text, czech()).warnings == []
}

expect doubts_in("podle Vaňky ([2019: 5](#ref-2), [2019: 7](#ref-2))") == []

test "a preposition before the link doesn't repeat an initial" {
  text = article_of("Po [Novákovi (2019)](#ref-0) i [Novák 2019](#ref-1)", [
    "Novák, P. (2019)", "Novák, V. (2019)",
  ])
  expect repair(text, czech()).warnings == []
}

test "a year whose coauthors aren't the entry's, or that follows someone else's name" {
  advice = "so check that it's clear whose work this is"
  expect doubts_in("{each("Vaňka a Malá", "Vaňka a kol.")} ([2019](#ref-2))")
    == ["the text before it doesn't give Vaňka the entry's coauthors, {advice}"]
  expect doubts_in("{each("Žák a Vaňka", "Vaňku opravil Žák")} ([2019](#ref-2))")
    == ["the text before it names Žák too, {advice}"]
}

test "names outside the link have to suit each year of their series" {
  entries = ["Žák; Malá; Bílý (2018)", "Žák; Černá; Bílý (2019)"]
  text =
    article_of("Žák, Malá a Bílý ([2018](#ref-0),\n[2019](#ref-1), [2019: 5](#ref-1))", entries)
  expect repair(text, czech()).warnings.map(warning => warning.line) == [2]
}

test "an inflected coauthor who's someone else" {
  entries = ["Žák; Vaněk (2019)", "Žák; Vaňka (2019)"]
  warnings = repair(article_of("[Žáka a Vaňka (2019)](#ref-0)", entries), czech()).warnings
  expect warnings[0].message.contains("Vaňka is also another author of 2019")
}

test "each ending that two surnames share is warned of, wherever it's in the label" {
  (surname, other, form, is_shared) = each(
    ("Vaněk", "Vaňka", "Vaňka", true),
    ("Vaněk", "Vaňka", "Vaňkovi", true),
    ("Vaňka", "Vaněk", "Vaňkovi", true),
    ("Vaněk", "Vaňka", "Vaněk", false),
    ("Vaňka", "Vaněk", "Vaňka", false),
    ("Nováková", "Novák", "Novákovou", false),
    ("Novák", "Nováková", "Novákovou", true),
    ("Novák", "Nováček", "Nováka", false),
  )

  for (authors, label) in [("^", "^"), ("^; Žák", "^ a Žáka"), ("Žák; ^", "Žáka a ^")] {
    entries = [surname, other].map(name => authors.replace("^", name) + " (2019)")
    text = article_of("[{label.replace("^", form)} (2019)](#ref-0)", entries)
    warnings = repair(text, czech()).warnings.filter(warning => warning.line == 1)
    expect warnings.size == if is_shared { 1 } else { 0 }
    expect warnings.all(warning => warning.message.contains("{form} is also another author"))
  }
}
