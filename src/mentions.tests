// Tries each way of naming authors outside a link, with a key that's right and with each that
// isn't.
import server/scenarios { CommandResult, read_file, run_command }
import ./alphabet { czech }
import ./helpers { article_of, repair_twice }
import ./main { with_article }
import ./repairs { Refusal, Repair, repair }

table Team   | entry: Str {
  alone      | "Novák, Jan (2019)"
  pair       | "Novák, Jan; Malá, Eva (2019)"
  couple     | "Novák, Jan; Nováková, Eva (2019)"
  brothers   | "Novák, Jan; Novák, Petr (2019)"
  group      | "Novák, Jan; Černá, Eva; Bílý, Ivo (2019)"
  other_pair | "Malá, Eva; Novák, Jan (2019)"
  stranger   | "Svoboda, Jan (2019)"
}

table ways_to_name(team: Team) -> Str {
  :alone      => "Novák|Novák se domnívá|Novákova Města|Novák a Malá chybují, kdežto Novák"
  :pair       => "Novák a Malá|s Janem Novákem a E. Malou|*Novák* – <b>Malá</b>"
  :couple     => "Novák a Nováková|podle Nováka\n> a Novákové"
  :brothers   => "Novák a Novák"
  :group      => "Novák et al.|Novák s kolegy|Novák, Černá a Bílý"
  :other_pair => "Malá a Novák"
  :stranger   => "Svoboda|na Nováka navazuje Svoboda"
}

// Returns true if a year of the first team's is neither refused nor warned of.
fn passes_in_silence(prose: Str, teams: [Team]) -> Bool {
  text = article_of("{prose} ([2019](#ref-0))", teams.map(team => team.entry))
  repaired = repair(text, czech()) catch Refusal(_) { return false }
  repaired.warnings.all(warning => warning.message.ends_with("never cited"))
}

test "a lone year passes in silence exactly when the prose names its authors" {
  (named, cited) = (each(Team.all), each(Team.all))
  teams = [cited] + Team.all.filter(team => team != cited)
  for prose in ways_to_name(named).split('|') {
    expect passes_in_silence(prose, teams) == (named == cited)
  }
}

// Returns the warnings about the prose, which a second run has to repeat.
fn doubts_in(prose: Str, entries: [Str]) -> List<Text> {
  (once, twice) = repair_twice(article_of(prose, entries))
  expect doubts_of(twice) == doubts_of(once)
  doubts_of(once)
}

fn doubts_of(repaired: Repair) -> List<Text> {
  repaired.warnings.filter_map(warning => warning.message.cut_text("): ").1.map(Text))
}

// These differ in where the link begins. A reader sees much the same in each.
const ways_to_cite: List<Text> = [
  "Novák ([2019](#ref-0))",
  "[Novák (2019)](#ref-0)",
  "[Nováka 2019, s. 5](#ref-0), [2019, s. 7](#ref-0)",
  "*[Novák 2019](#ref-0)*",
  "[*Novák* 2019](#ref-0)",
]

fn names_too(name: Str) -> Text {
  "the text before it names {name} too, so check that it's clear whose work this is"
}

test "a joined name is warned of exactly when it begins another entry of that year" {
  entries = ["Novák, Jan Petr (2019)", "Malá, Eva; Bílý, Ivo (2019)", "Černá, Eva (2018)"]
  (joiner, citation) = (each("a", "and", "&", "&amp;", "–"), each(ways_to_cite))
  for name in ["Malá", "Malé", "Bílý", "Černá", "Svoboda", "malá"] {
    expected: List<Text> = if name is "Malá" | "Malé" { [names_too(name)] } else { [] }
    for before in ["{name} {joiner} ", "(*{name}*\n> {joiner}&nbsp;", "{name} {joiner} Jan P. "] {
      expect doubts_in(before + citation, entries) == expected
    }
  }
}

test "a link that's joined to another work's author is warned of" with scenarios {
  text = """
    O hradech (Malá a [Novák 2019](#ref-hrady)).

    Malá & Novák ([2019](#ref-hrady)) píší o hradech.

    Viz [Malá a Novák 2019](#ref-vsi) a [Novák 2019](#ref-hrady).

    Píše o tom Svoboda a [Novák (2019)](#ref-hrady).

    - <a id="ref-vsi"></a>Malá, Eva; Novák, Jan (2019). Vsi.
    - <a id="ref-hrady"></a>Novák, Jan (2019). Hrady.
    """

  doubt = "the text before it names Malá too, so check that it's clear whose work this is"
  stdout = "a.md:1: warning: [Novák 2019] (hrady): {doubt}\n"
    + "a.md:3: warning: [2019] (hrady): {doubt}\n"
  with_article(text, () => {
    expect run_command("a.md") == CommandResult { stdout }
    expect read_file("a.md") == text
  })
}

test "a name that isn't joined to the authors isn't warned of" {
  before = each("Malá, ", "Malá; ", "Malá i ", "Malá a také ", "`Malá` a ", "<!-- Malá --> a ")
  expect doubts_in(before + each(ways_to_cite), ["Novák, Jan (2019)", "Malá, Eva (2019)"]) == []
}

test "words inside the link may join its names to another, or keep them apart" {
  entries = ["Novák, Jan (2019)", "Malá, Eva (2019)"]
  expect doubts_in("Malá [a Novák 2019](#ref-0)", entries) == [names_too("Malá")]
  expect doubts_in("Malá a [také Novák 2019](#ref-0)", entries) == []
}

fn belongs_to_another(word: Str) -> Text {
  "\"{word}\" belongs to another Novák, so check that the key is right"
}

// `in_entry` are the first names of a Novák. `known_as` are the words that show them, and `may_be`
// are the others of this table that they could stand for.
table Namesake | in_entry: Str | known_as: Str                        | may_be: Str {
  jan          | "Jan"         | "Jan Janem J."                       | ""
  josef        | "Josef"       | "Josef JOSEFA J."                    | ""
  petr         | "Petr"        | "Petr Petra Petrovi P."              | ""
  petra        | "Petra"       | "Petra Petrovi Petře P."             | ""
  jan_petr     | "Jan Petr"    | "Jan Janem J. Petr Petra Petrovi P." | ""
  jean_paul    | "Jean-Paul"   | "Jean-Paula J.-P. J. P."             | ""
  chrudos      | "Chrudoš"     | "Chrudoše Ch. CH."                   | ""
  stepan       | "Štěpán"      | "Štěpána Š. S\u{30c}."               | ""
  only_j       | "J."          | "J."                                 | "Jan Janem Josef JOSEFA"
  only_c       | "C."          | "C."                                 | ""
}

test "a first name is warned of exactly when it's a namesake's, and can't be the cited author's" {
  (cited, other) = (each(Namesake.all), each(Namesake.all))
  entries = ["Novák, {cited.in_entry} (2019)", "Novák, {other.in_entry} (2001)"]
  for word in Set.of(Namesake.all.flat_map(each => each.known_as.words().list())) {
    could_be_cited = "{cited.known_as} {cited.may_be}".words().has(word)
    is_wrong = other.known_as.words().has(word) and not could_be_cited
    expected: List<Text> = if is_wrong { [belongs_to_another(word)] } else { [] }
    for citation in ways_to_cite[..2] { expect doubts_in("{word} {citation}", entries) == expected }
  }
}

test "a namesake's first name before a citation is warned of" with scenarios {
  text = """
    Petr [Novák (2019)](#ref-hrady) píše o hradech.

    Podle Petra Nováka ([2018](#ref-pole)) ubylo polí.

    Jan Novák ([2018](#ref-pole)) píše i o vsích ([P. Novák 2019](#ref-vsi)).

    - <a id="ref-pole"></a>Novák, Jan (2018). Pole.
    - <a id="ref-hrady"></a>Novák, Jan (2019). Hrady.
    - <a id="ref-vsi"></a>Novák, Petr (2019). Vsi.
    """

  doubt = "belongs to another Novák, so check that the key is right"
  stdout = "a.md:1: [Novák (2019)] (hrady): becomes [J. Novák (2019)]\n"
    + "a.md:1: warning: [Novák (2019)] (hrady): \"Petr\" {doubt}\n"
    + "a.md:3: warning: [2018] (pole): \"Petra\" {doubt}\n"
  with_article(text, () => {
    expect run_command("a.md") == CommandResult { stdout }
    expect read_file("a.md") == text.replace("[Novák (", "[J. Novák (")
  })
}

const jan_and_petr: List<Text> = ["Novák, Jan (2019)", "Žák, Ivo; NOVÁK, Petr (2001)"]

test "a namesake's first name is found however it's set before the surname" {
  (before, word) = each(
    ("Petr ", "Petr"),
    ("(Petra&nbsp;", "Petra"),
    ("„Petrem\u{a0}", "Petrem"),
    ("> Petr\r\n> ", "Petr"),
    ("**Petr** <!-- sic --> ", "Petr"),
    ("<i>P.</i>", "P."),
    ("dr.P. ", "P."),
  )

  expect doubts_in(before + each(ways_to_cite), jan_and_petr) == [belongs_to_another(word)]
}

test "a first name that isn't right before the surname isn't warned of" {
  before = each(
    "Petr. ",
    "Petr, ",
    "Petr a ",
    "Petr (",
    "# Petr\n\n",
    "> Petr\n>\n> ",
    "`Petr` ",
    "P ",
    "p. ",
    "Ivo ",
  )
  expect doubts_in(before + each(ways_to_cite), jan_and_petr) == []
}

test "an author without a first name could have any" {
  expect doubts_in("Petr {each(ways_to_cite)}", ["Novák (2019)", "Novák, Petr (2001)"]) == []
}

test "only the surname that a year belongs to counts" {
  expect doubts_in("Petr Novák chybuje, kdežto Novák ([2019](#ref-0))", jan_and_petr) == []
  expect doubts_in("Jan Novák chybuje, kdežto Petr Novák píše ([2019](#ref-0))", jan_and_petr)
    == [belongs_to_another("Petr")]
}

test "a first name has to suit each year of its series" {
  prose = each("Petr Novák ([2018](#ref-1), ", "Petr [Novák 2018](#ref-1), ") + "[2019](#ref-0)"
  expect doubts_in(prose, ["Novák, Jan (2019)", "Novák, Petr (2018)"])
    == [belongs_to_another("Petr")]
}

test "the warning outlasts the initials that are added, and comes beside others" {
  entries = ["Novák, Jan (2019)", "Novák, Petr (2019)", "Novák, Jan (2018)"]
  expect doubts_in("Petr [Novák (2019)](#ref-0)", entries) == [belongs_to_another("Petr")]
  expect doubts_in("Petr Novák a kol. ([2018](#ref-2))", entries).size == 2
}

test "the prose before a citation has the same comments as the whole article" {
  start = each("a ", "[Novák 2019](#ref-0) ", "<!-- a --> ")
  prose = "{start}<!-- b\n\nPetr Novák {each("<!-- c -->", "-->")} ([2019](#ref-0))"
  expect doubts_in(prose, jan_and_petr) == [belongs_to_another("Petr")]
  expect doubts_in("<!-- b\n\nPetr --> {each(ways_to_cite)}", jan_and_petr) == []
}
