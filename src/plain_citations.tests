import random
import server/scenarios { CommandResult, read_file, run_command }
import ./alphabet { czech }
import ./helpers {
  article_of, pick, prose_of, repair_twice, swapped_entries, swapped_manuscript_entries,
}
import ./main { expect_refused, with_article }
import ./repairs { Refusal, repair }

// These are in order, so a repair changes nothing.
const shelf: List<Text> = [
  "Forum 2000 (2019)",
  "Malá, Eva (v tisku)",
  "Novák, Jan (2018)",
  "Novák, Jan (2019a). Hrady",
  "Novák, Jan (2019b). Vsi",
  "Novák, Jan; Bílý, Ivo (2020)",
  "Novák, Petr (2019)",
]

// Returns each plain citation that's warned of, and what it fits.
fn plain_in(prose: Str) -> Text {
  repaired = repair(article_of(prose, shelf), czech())
  messages = repaired.warnings.map(warning => warning.message).filter(it => it.starts_with("\""))
  messages.map(it => it[1..].replace("\" isn't linked, and fits", " =")).join(" | ")
}

test "a citation fits the entries of its names, its year and any suffix" {
  (prose, keys) = each(
    ("Novák 2019", "3, 4, 6"),
    ("J. Novák, 2019", "3, 4"),
    ("Novák 2019b", "4"),
    ("Novák 2018a", "no entry"),
    ("Novák 2020", "no entry"),
    ("P. Novák 2019a", "no entry"),
    ("Novák a Bílý\n2020", "5"),
    ("Novák [1925] 2018", "2"),
    ("Malé (v tisku)", "1"),
    ("Forum 2000 (2019)", "0"),
  )

  expect plain_in(each("%", "Podle % i jinde.", "(Viz %, s. 2018.)").replace("%", prose))
    == "{prose} = {keys}"
}

test "parentheses are quoted whole if they hold one year and its pages" {
  for pages in ["", ", s. 15", ": 7–9", ", s. xii, 2020 n.", ", s.\n15; 20", " [1925]", ", 15"] {
    expect plain_in("Novák (2018{pages}) píše") == "Novák (2018{pages}) = 2"
  }

  for rest in [", zejména s. 5)", " až 2020)", "; viz níže)", "", "\n\n)"] {
    expect plain_in("Novák (2018{rest}") == "Novák (2018 = 2"
  }
}

test "what fits no entry is warned of if it names an author, or is in parentheses" {
  expect plain_in("Bílý (2017)") == "Bílý (2017) = no entry"
  expect plain_in("Žák a Bílý 2017") == "Žák a Bílý 2017 = no entry"
  expect plain_in("(Viz Karel Žák 2017)") == "Žák 2017 = no entry"
  expect plain_in("(jak (asi) píše K. Žák (2017))") == "K. Žák (2017) = no entry"
  expect plain_in(each("Babička (1855)", "Žák (2017a)", "(a) Žák 2017 (b)", ":-( Žák 2017")) == ""
}

test "a suffixed year without an author fits each entry with that year and suffix" {
  before = each("ve své studii ", "Novákova studie ", "v knize Hrady ", "Novák\n\n")
  expect plain_in("{before}(2019b, s. 5)") == "2019b = 4"
  expect plain_in("{before}(2019)") == ""
}

expect plain_in("viz: 2019a, ve studii (2019c) in the 1990s") == "2019a = 3 | 2019c = no entry"

test "a page is never a year" {
  prose = each(
    "Novák, s. 2019",
    "(Novák, S. 2019)",
    "viz s. 2019b",
    "(viz § 2019a)",
    "(viz s. XII, 2019)",
    "[Novák 2018](#ref-2): 2019b",
    "[Novák 2018, s. 1234](#ref-2), 2019b",
  )

  expect plain_in(prose) == ""
}

test "names aren't looked for in another block, a link or code" {
  before = each("# Novák\n", "| Novák | ", "[Novák](#top) ", "`Novák` ", "Novák_", "Novák. ")
  expect plain_in("{before}2018") == ""
}

expect plain_in("[Novák 2018, s. XII](#ref-2), Malá v tisku") == "Malá v tisku = 1"

// Each ends with a citation of Jan Novák's 2018, in an open parenthesis.
const first_years: List<Text> = [
  "(Jan Novák 2018",
  "J. Novák (2018",
  "([J. Novák 2018](#ref-2)",
  "Podle Jana [Nováka (2018](#ref-2)",
  "Žák a [J. Novákova studie (2018](#ref-2)",
  "Jan Novák ([2018](#ref-2)",
  "(Jan Novák 2018, [2018](#ref-2)",
]

// Returns what the last plain citation fits, with the labels as they're typed.
fn last_in(prose: Str) -> Text {
  text = article_of(prose, shelf)
  entries = articles.parse(text, czech()).entries
  found = find(text, entries, Bibliography(entries, czech()), Forms([], text))
  last = found.filter(citation => not citation.label.contains("2018")).last() else return ""
  "{last.label} = {listed(last.meaning.candidates)}"
}

test "a further year has the names of its series, linked or not" {
  first = each(first_years)
  for gap in [
    ", ", "; ", " a ", ", s. 5; ", ", s. 2020; ", ": xii n.;\n", " [1925], ", ", 2017, ",
  ] {
    expect last_in("{first}{gap}2019, s. 7)") == "2019 = 3, 4"
    expect last_in("{first}{gap}2019b)") == "2019b = 4"
    expect last_in("{first}{gap}v tisku)") == "v tisku = no entry"
  }
}

test "a number isn't a further year if it's a page, or the series has ended" {
  first = each(first_years)
  for gap in [
    ", s. ", ": ", ", s. 5, ", ", s. 2020 a ", "), ", ". ", " ", ", ale ", ",\n\n", " | , ",
  ] {
    expect last_in("{first}{gap}2019") == ""
  }
}

test "after a short page, a suffix or pages of its own show that a number is a year" {
  expect last_in("Novák 2018, s. 5, 2019b") == "2019b = 4"
  expect last_in("J. Novák 2018: 5, 2019{each(": 7", ", s. 7")}") == "2019 = 3, 4"
}

expect last_in("[Novák (2018)](#ref-2), 2019") == ""
expect last_in("[Novák 2018, s. 1234](#ref-2); 2019") == "2019 = 3, 4, 6"
expect last_in("Novákova Pole ([2018](#ref-2), 2019)") == "2019 = 3, 4, 6"
expect last_in("van [Novák 2018](#ref-2); 2019") == "2019 = 3, 4, 6"
expect last_in("[Novák etal. 2020](#ref-5); 2020") == "2020 = 5"
expect last_in("(Novák 2018; Li, 2019)") == "Li, 2019 = no entry"
expect plain_in("Novák (2018, s. 5; 2019b)") == "Novák (2018 = 2 | 2019b = 4"
expect plain_in("Žák (2016, 2017) (Žák 2016, 2017)") == "Žák 2016 = no entry | 2017 = no entry"

test "a label's new or lost initials can't change what a further year fits" {
  (label, entry) = each(("Žák", "Žák, Petr (2018)"), ("J. Žák", "Malá (2018)"))
  entries = ["Žák, Jan (2018)", "Žák, Jan (2019)", "Žák, Petr (2019)", entry]
  expect repair(article_of("[{label} 2018](#ref-0),\n2019", entries), czech()) fails Refusal {
    problems: [Remark { line: 2, .. }],
  }
}

test "a plain citation is warned of on its line, and cites nothing" {
  repaired = repair(article_of("a\nb Žák\n2019", ["Žák (2019). In Žák 2019"]), czech())
  expect repaired.changes == []
    and repaired.warnings == [
      Remark { line: 2, message: "\"Žák\n2019\" isn't linked, and fits 0" },
      Remark { line: 5, message: "entry 0: never cited" },
    ]
}

test "a plain citation is warned of without --link too" with scenarios {
  text = """
    Viz [Novák 2019a](#ref-hrady).

    Viz Novák 2019b, s. 5.

    Píše o tom i ve své studii (2019b).

    - <a id="ref-hrady"></a>Novák, Jan (2019a). Hrady.
    - <a id="ref-vsi"></a>Novák, Jan (2019b). Vsi.
    """

  stdout = """
    a.md:3: warning: "Novák 2019b" isn't linked, and fits vsi
    a.md:5: warning: "2019b" isn't linked, and fits vsi
    a.md:8: warning: entry vsi: never cited

    """

  with_article(text, () => {
    expect run_command("--check a.md") == CommandResult { stdout }
  })
}

test "keys are listed in the repaired order" {
  warnings = repair(article_of("Žák 2019", ["Žák (2019). B", "Žák (2019). A"]), czech()).warnings
  expect warnings[0].message.ends_with("fits 1, 0")
}

test "an article is refused if a plain citation would come to fit other entries" {
  (entries, change) = each(
    (["Žák (2019a). B", "Žák (2019b). A"], "0 in place of 1"),
    (["Žák (2019). A", "Žák (2019). B"], "1 in place of no entry"),
    (["Malá (2001)", "Žák (2019b)"], "no entry in place of 1"),
    (["Žák (2019b). A", "Žák (2019b). B"], "1 in place of 0, 1"),
  )

  (prose, label) = each(
    ("Žák (2019b)", "Žák (2019b)"),
    ("ve studii 2019b", "2019b"),
    ("v knize Hrady (2019b)", "2019b"),
    ("u Prahy, Žák (2019b)", "Prahy, Žák (2019b)"),
    ("(Malá 2019b)", "Malá 2019b"),
  )

  message =
    "\"{label}\" isn't linked, and the repair would make it fit {change}, so link it or reword it"
  expect repair(article_of("\n{prose}", entries), czech()) fails Refusal {
    problems: [Remark { line: 2, message }],
  }
}

test "a plain citation never comes to mean another work" with scenarios {
  prose = "O vsích píše [Novák (2019a)](#ref-vsi), a také o hradech (Novák 2019b, s. 5)."
  expect_refused("{prose}\n\n{swapped_entries}", "linked")
}

test "a citation that fits no entry is refused if its suffix would go stale" with scenarios {
  prose = each("U Prahy, Novák (2019a) vsi pomíjí.", "O vsích (Novak 2019a).")
  expect_refused("{prose}\n\n{swapped_manuscript_entries}", "linked", "--link ")
}

test "a repair goes ahead around a plain citation whose meaning stays" {
  prose = each("Žák 2019", "Žák 2019a", "Žák 2019d", "(Malá 2019a)", "(Malá 2019)")
  entries = ["Žák (2019a). A", "Žák (2019b). C", "Žák (2019c). B"]
  expect repair(article_of(prose, entries), czech()).text.contains("(2019b). B")
}

// Returns the prose after --link. A second run has to leave it alone, and warn of as much.
fn with_links(prose: Str, entries: [Str] = shelf) -> Text {
  (once, twice) = repair_twice(article_of(prose, entries), link: true)
  expect twice.warnings.size == once.warnings.size
  prose_of(once.text)
}

test "a link runs from the names to the year, or to the end of its parentheses" {
  expected = each(
    "Viz [Novák 2018](#ref-2), s. 5.",
    "Podle [Jana Nováka (2018: 5)](#ref-2) a [J. Nováka, 2019b](#ref-4)",
    "Karel [Novák (2018](#ref-2), zejména s. 5)",
    "> ([Novák\n> a Bílý 2020](#ref-5); [Malá v tisku](#ref-1))",
    "[J. Novák (2018](#ref-2): 5; [2019a](#ref-3))",
    "[viz [**Novák** 2018](#ref-2)]",
    "| [Forum 2000 (2019)](#ref-0) | *[Petr Novák 2019](#ref-6)* |",
  )

  var prose = Text(expected)
  for key in 0..shelf.size { prose = prose.replace("](#ref-{key})", "") }
  prose = prose.replace("[viz", "⟨").replace("[", "").replace("⟨", "[viz")
  expect with_links(prose) == expected
}

test "a manuscript is linked and repaired once and for all" with scenarios {
  text = """
    Podle Nováka (2019b, s. 15) rostla města podél řek.
    Hrady stály jinde (Novák 2019a: 7; Chalupa a Malá 2020).

    ## Literatura

    - Novák, Jan (2019a). *Vsi*.
    - Novák, Jan (2019b). *Města*.
    - Chalupa, Ivo; Malá, Eva (2020). *Trhy*.
    """

  stdout = """
    a.md:1: [Nováka (2019b, s. 15)] (novak2019-2): is linked
    a.md:2: [Novák 2019a] (novak2019): is linked
    a.md:2: [Chalupa a Malá 2020] (chalupa2020): is linked
    a.md:6: entry novak2019: gets its key
    a.md:7: entry novak2019-2: gets its key
    a.md:8: entry chalupa2020: gets its key
    a.md:1: [Nováka (2019b, s. 15)] (novak2019-2): becomes [Nováka (2019a, s. 15)]
    a.md:2: [Novák 2019a] (novak2019): becomes [Novák 2019b]
    a.md:6: the bibliography is put in order
    a.md:6: entry novak2019: 2019a becomes 2019b
    a.md:7: entry novak2019-2: 2019b becomes 2019a

    """

  after = """
    Podle [Nováka (2019a, s. 15)](#ref-novak2019-2) rostla města podél řek.
    Hrady stály jinde ([Novák 2019b](#ref-novak2019): 7; [Chalupa a Malá 2020](#ref-chalupa2020)).

    ## Literatura

    - <a id="ref-chalupa2020"></a>Chalupa, Ivo; Malá, Eva (2020). *Trhy*.
    - <a id="ref-novak2019-2"></a>Novák, Jan (2019a). *Města*.
    - <a id="ref-novak2019"></a>Novák, Jan (2019b). *Vsi*.
    """

  with_article(text, () => {
    expect run_command("--link a.md") == CommandResult { stdout }
    expect read_file("a.md") == after
    expect run_command("--check --link a.md") == CommandResult {}
  })
}

test "only a citation that fits one entry is linked" with scenarios {
  text = """
    [Novák (2019)](#ref-novak2019) píše o hradech.

    Petr Novák (2019) píše o vsích.

    Jiní váhají (Novák 2019).

    Jinak soudí Svoboda a Novák (2019).

    Román Babička (1855) zmiňují i další (Bílý 2017).

    Mlčí o tom K. Novák (2019).

    - Novák, Petr (2019). Vsi.
    - <a id="ref-novak2019"></a>Novák, Jan (2019). Hrady.
    """

  stdout = """
    a.md:3: [Petr Novák (2019)] (novak2019-2): is linked
    a.md:13: entry novak2019-2: gets its key
    a.md:1: [Novák (2019)] (novak2019): becomes [J. Novák (2019)]
    a.md:13: the bibliography is put in order
    a.md:5: warning: "Novák 2019" isn't linked, and fits novak2019, novak2019-2
    a.md:7: warning: "Svoboda a Novák (2019)" isn't linked, and fits no entry
    a.md:9: warning: "Bílý 2017" isn't linked, and fits no entry
    a.md:11: warning: "K. Novák (2019)" isn't linked, and fits no entry

    """

  with_article(text, () => {
    expect run_command("--link a.md") == CommandResult { stdout }
  })
}

test "series are linked, and pages, code, links and entries aren't" with scenarios {
  text = """
    Viz ([Novák 2017](#ref-pole), s. 2018; 2019).

    Podle Čapka et al. (2018, v tisku) tomu tak není.

    Zápis `Novák 2018` a [web Novák 2018](https://example.org) <!-- Novák 2018 --> zůstanou.

    - Čapek, Josef; Malá, Eva; Bílý, Karel (2018). Cesty.
    - Čapek, Josef; Malá, Eva; Bílý, Karel (v tisku). Mosty.
    - <a id="ref-pole"></a>Novák, Jan (2017). Pole.
    - Novák, Jan (2018). Vsi.
    - Novák, Jan (2019). Hrady. Navazuje na Novák 2018.
    """

  stdout = """
    a.md:1: [2019] (novak2019): is linked
    a.md:3: [Čapka et al. (2018] (capek2018): is linked
    a.md:3: [v tisku] (capekvtisku): is linked
    a.md:7: entry capek2018: gets its key
    a.md:8: entry capekvtisku: gets its key
    a.md:10: entry novak2018: gets its key
    a.md:11: entry novak2019: gets its key
    a.md:10: warning: entry novak2018: never cited

    """

  with_article(text, () => {
    expect run_command("--check --link a.md") == CommandResult { exit_code: 1, stdout }
    expect read_file("a.md") == text
  })
}

test "a first name that a label can't hold stays before the link" {
  entries = ["Novák, J. (2019)", "Novák, Jan (2018)"]
  expect with_links("Jan Novák (2019)", entries) == "Jan [Novák (2019)](#ref-0)"
}

test "a citation that can't be made a link stays plain, with its warning" {
  prose = each(
    "Novák a Karel Bílý 2020",
    "Pozor!Novák 2018",
    "*viz Novák* 2018",
    "<td>Novák 2018</td>",
    "Novák <!-- 2017 --> 2018",
    "ve studii (2019b)",
  )

  expect with_links(prose) == prose and plain_in(prose) != ""
}

test "a new link is refused where a typed one would be" {
  (prose, word) = each(("Novák (2019a, b)", "suffix"), ("P. Novák 2018, 2019", "unclear"))
  outcome = with_links(prose) catch Refusal(refusal) { refusal.problems[0].message }
  expect outcome.contains(word)
}

test "links and keys are reported in the article's order" {
  text = "Žák 2019\n# Literatura\n- Žák (2019)\n# Dodatek\nŽák (2019)"
  expect repair(text, czech(), link: true).changes.map(change => change.line) == [1, 3, 5]
}

// These are right, misspelled, unknown, incomplete or missing.
const typed_names =
  "Žák|Zak|J. Žák|Žák et al.|Prahy, Žák|Malá|Bílý|Žákova studie|".split('|').map(Text)

// Returns the keys of the entries in which a reader finds this year, with its suffix.
fn keys_with(year: Str, text: Str) -> List<Text> {
  lines = text.lines().filter(line => line.starts_with("- ") and line.contains("({year})"))
  lines.map(line => Text(line.split_text("ref-")[1].cut('"').0)).sorted()
}

test "a suffix that's left plain keeps its works, whatever names come before it" (
  seed: u64,
  link: Bool,
) {
  var rng = random.new(seed)
  for _ in 0..30 {
    suffixes = ["", "a", "b", "c"]
    entries = List.filled_by(1 + rng.below(3), _ => {
      "Žák, Jan Petr (2019{pick(suffixes, edit rng)}). Díl {rng.below(9)}"
    })

    year = "2019{pick(suffixes[1..], edit rng)}"
    frame = pick(["Viz # (%).", "(# %, s. 5)", "(# 2018; %)"], edit rng)
    prose = frame.replace("#", pick(typed_names, edit rng)).replace("%", year)
    text = article_of(prose, entries.map(entry => entry[..]))
    repaired = repair(text, czech(), link) catch _ { continue }
    if repaired.text.starts_with(prose) {
      expect keys_with(year, repaired.text) == keys_with(year, text)
    }
  }
}

const joint_shelf: List<Text> = [
  "Forum 2000; Malá, Eva (2019)",
  "Malá, Eva (2018)",
  "Malá, Eva (2019)",
  "Malá, Eva; Žák, Ivo (2019)",
  "Svoboda, Petr; Malá, Jana (2019)",
]

test "a coauthor's name just before a citation keeps it plain" {
  (prose, keys) = each(
    ("Žáka s Malou (2019)", "2, 3"),
    ("Svobodou, Žákem s Malou (2019)", "2, 3, 4"),
    ("Forum 2000 s Malou (2019)", "0, 2"),
    ("Mlčí i Žák. Zato Malá (2019)", "2, 3"),
    ("Žák s [Malou (2018](#ref-1), 2019)", "2, 3"),
  )

  repaired = repair(article_of(prose, joint_shelf), czech(), link: true)
  expect with_links(prose, joint_shelf) == prose
  expect repaired.warnings[0].message.ends_with("isn't linked, and fits {keys}")
}

test "a joint work isn't linked to one author's own" with scenarios {
  text = """
    Svoboda s Malou (2019) píší o hradech.

    Souhlasím s Malou (2019).

    Viz (Svoboda a Malá 2019; Malá 2019).

    O hradech (Svoboda und Malá 2019).

    ## Literatura

    - Malá, Eva (2019). Trhy.
    - Svoboda, Petr; Malá, Eva (2019). Hrady.
    """

  changes = """
    a.md:3: [Malou (2019)] (mala2019): is linked
    a.md:5: [Svoboda a Malá 2019] (svoboda2019): is linked
    a.md:5: [Malá 2019] (mala2019): is linked
    a.md:11: entry mala2019: gets its key
    a.md:12: entry svoboda2019: gets its key

    """

  warnings = """
    a.md:1: warning: "Malou (2019)" isn't linked, and fits mala2019, svoboda2019
    a.md:7: warning: "Malá 2019" isn't linked, and fits mala2019, svoboda2019

    """

  with_article(text, () => {
    expect run_command("--link a.md") == CommandResult { stdout: changes + warnings }
    expect run_command("--check {each("", "--link ")}a.md") == CommandResult { stdout: warnings }
  })
}

test "a coauthor's name counts three words before a citation, and not four" with scenarios {
  text = """
    Svoboda se pře s Malou (2019).

    Svoboda spolu s Malou (2019) píše o hradech.

    - <a id="ref-trhy"></a>Malá, Eva (2019). Trhy.
    - <a id="ref-hrady"></a>Svoboda, Petr; Malá, Eva (2019). Hrady.
    """

  stdout = """
    a.md:1: [Malou (2019)] (trhy): is linked
    a.md:3: warning: "Malou (2019)" isn't linked, and fits trhy, hrady
    a.md:6: warning: entry hrady: never cited

    """

  with_article(text, () => {
    expect run_command("--link a.md") == CommandResult { stdout }
  })
}

test "no other word before a citation keeps it plain" {
  prose = each(
    "Žák s Malou (2018)",
    "Svoboda s Evou Malou (2019)",
    "Malá, tedy Malá (2019)",
    "žák s Malou (2019)",
    "Žák\n\ns Malou (2019)",
    "[Malá a Žák 2019](#ref-3), Malá (2019)",
  )

  expect with_links(prose, joint_shelf).count("#ref-") == prose.count("#ref-") + 1
}

test "a joint work's suffix can't go stale in a citation that's left plain" {
  own = ["Malá, Eva (2019a). A", "Malá, Eva (2019b). B"]
  namesake = each(0, 2)
  others = ["Malá, Jana (2019a). A", "Malá, Jana (2019b). B"][..namesake]
  joint = ["Žák, Ivo; Malá, Eva (2019a). Vsi", "Žák, Ivo; Malá, Eva (2019b). Hrady"]
  entries = own[..] + joint + others
  link = each(false, true)
  expect repair(article_of("Žák s Malou (2019a)", entries), czech(), link) fails Refusal { .. }
  expect repair(article_of("Žák s Malou (2019)", entries), czech(), link) succeeds
  expect repair(article_of("Spolu s Malou (2019a)", entries), czech(), link) succeeds
}
