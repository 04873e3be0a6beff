// These tests run the real main on a simulated machine, for its options, its exit codes and saving.
// A run that shows one rule is among the other tests of that rule.
import server/scenarios {
  CommandResult, check_all_or_nothing, check_concurrent, read_file, run_command, write_file,
}
import ./helpers { article_of, entry_line, swapped_entries, swapped_manuscript_entries }

const draft = article_of("[Novák 2019: 5](#ref-0)", ["Novák, Jan (2019)", "Novák, Petr (2019)"])
const repaired = draft.replace("[Novák", "[J. Novák")
const change = "a.md:1: [Novák 2019: 5] (0): becomes [J. Novák 2019: 5]\n"
const warning = "a.md:4: warning: entry 1: never cited\n"

pub fn with_article(text: Str, scene: fn()) {
  scenarios.run(main, autostart: false, files: [("a.md", text)], scene)
}

fn refusal(message: Str) -> CommandResult {
  CommandResult { exit_code: 2, stderr: "{message}\ncitefix: nothing was changed\n" }
}

// `word` has to be in the error, and the article has to stay as it was.
pub fn expect_refused(text: Str, word: Str, options: Str = "") {
  with_article(text, () => {
    result = run_command("{options}a.md")
    expect result.exit_code == 2 and result.stdout == "" and result.stderr.contains(word)
    expect read_file("a.md") == text
  })
}

test "repairs the article in place" with scenarios {
  byte_order_mark = each("", "\u{feff}")
  with_article(byte_order_mark + draft, () => {
    expect run_command("a.md") == CommandResult { stdout: change + warning }
    expect read_file("a.md") == byte_order_mark + repaired
    expect run_command("a.md --check") == CommandResult { stdout: warning }
  })
}

test "--check only reports" with scenarios {
  with_article(draft, () => {
    expect run_command("--check a.md") == CommandResult { exit_code: 1, stdout: change + warning }
    expect read_file("a.md") == draft
  })
}

test "--check fails for any change, and says what a repair would" with scenarios {
  text = each(
    article_of("[Adam 2019](#ref-1)", ["Žák (2019)", "Adam (2019)"]),
    article_of("", ["Žák (2019a)"]),
    article_of("[Žák 2019](#ref-0)", ["Žák (2019). B", "Žák (2019). A"]),
  )

  with_article(text, () => {
    checked = run_command("--check a.md")
    expect read_file("a.md") == text
    expect checked == CommandResult { ..run_command("a.md"), exit_code: 1 }
  })
}

test "a label can't send control characters to the terminal" with scenarios {
  with_article(draft.replace(": 5", ": 5\u{1b}[2J]"), () => {
    printed = run_command("a.md").stdout
    expect printed.contains("becomes") and not printed.contains("\u{1b}")
  })
}

test "one bad citation leaves the whole article as it was" with scenarios {
  text = "[Žák\n2019](#ref-x) {draft}"
  with_article(text, () => {
    expect run_command("a.md") == refusal("a.md:1: error: [Žák 2019] (x): no entry has this key")
    expect read_file("a.md") == text
  })
}

test "sorts by a supplied alphabet" with scenarios {
  with_article(
    article_of("[Ha 2019](#ref-0) [Cha 2019](#ref-1)", ["Ha (2019)", "Cha (2019)"]),
    () => {
      expect run_command("a.md") == CommandResult {}
      write_file("latin", "a\nc\nh\n")
      expect run_command("--check --alphabet latin a.md").exit_code == 1
      expect run_command("--alphabet latin a.md")
        == CommandResult { stdout: "a.md:3: the bibliography is put in order\n" }
      write_file("bad", "a\nb\na\n")
      expect run_command("--alphabet bad a.md")
        == refusal("bad:3: error: \"a\" is in the alphabet twice")
    },
  )
}

test "a file that can't be read" with scenarios {
  mode = each("", "--check ")
  with_article(draft, () => {
    expect run_command("{mode}x")
      == CommandResult { exit_code: 2, stderr: "citefix: \"x\": no such file or folder\n" }
    expect read_file("x") is none
    write_file("old", [0xe1])
    expect run_command("{mode}old")
      == CommandResult { exit_code: 2, stderr: "citefix: \"old\": it isn't UTF-8 text\n" }
  })
}

test "two runs at once act as if one ran after the other" with scenarios {
  second = each("a.md", "--check a.md")
  with_article(draft, () => check_concurrent("a.md", second))
}

test "whatever fails, the article is the old one or the repaired one" with scenarios {
  with_article(draft, () => check_all_or_nothing("a.md"))
}

test "a plain citation is warned of without --link too" with scenarios {
  text = """
    Viz [Novák 2019a](#ref-hrady).

    Viz Novák 2019b, s. 5.

    Píše o tom i ve své studii (2019b).

    - <a id="ref-hrady"></a>Novák, Jan (2019a). Hrady.
    - <a id="ref-vsi"></a>Novák, Jan (2019b). Vsi.
    """

  stdout = """
    a.md:3: warning: "Novák 2019b" isn't linked, and fits vsi
    a.md:5: warning: "2019b" isn't linked, and fits vsi
    a.md:8: warning: entry vsi: never cited

    """

  with_article(text, () => {
    expect run_command("--check a.md") == CommandResult { stdout }
  })
}

test "a plain citation never comes to mean another work" with scenarios {
  prose = "O vsích píše [Novák (2019a)](#ref-vsi), a také o hradech (Novák 2019b, s. 5)."
  expect_refused("{prose}\n\n{swapped_entries}", "linked")
}

test "an article that's refused gets no keys" with scenarios {
  text = """
    O hradech (Novák 2019b).

    ## LITERATURA

    - Novák, Jan (2019). Hrady.
    - Novák, Jan (2019). Vsi.
    """

  expect_refused(text, "linked", "--link ")
}

test "a manuscript is linked and repaired once and for all" with scenarios {
  text = """
    Podle Nováka (2019b, s. 15) rostla města podél řek.
    Hrady stály jinde (Novák 2019a: 7; Chalupa a Malá 2020).

    ## Literatura

    - Novák, Jan (2019a). *Vsi*.
    - Novák, Jan (2019b). *Města*.
    - Chalupa, Ivo; Malá, Eva (2020). *Trhy*.
    """

  stdout = """
    a.md:1: [Nováka (2019b, s. 15)] (novak2019-2): is linked
    a.md:2: [Novák 2019a] (novak2019): is linked
    a.md:2: [Chalupa a Malá 2020] (chalupa2020): is linked
    a.md:6: entry novak2019: gets its key
    a.md:7: entry novak2019-2: gets its key
    a.md:8: entry chalupa2020: gets its key
    a.md:1: [Nováka (2019b, s. 15)] (novak2019-2): becomes [Nováka (2019a, s. 15)]
    a.md:2: [Novák 2019a] (novak2019): becomes [Novák 2019b]
    a.md:6: the bibliography is put in order
    a.md:6: entry novak2019: 2019a becomes 2019b
    a.md:7: entry novak2019-2: 2019b becomes 2019a

    """

  after = """
    Podle [Nováka (2019a, s. 15)](#ref-novak2019-2) rostla města podél řek.
    Hrady stály jinde ([Novák 2019b](#ref-novak2019): 7; [Chalupa a Malá 2020](#ref-chalupa2020)).

    ## Literatura

    - <a id="ref-chalupa2020"></a>Chalupa, Ivo; Malá, Eva (2020). *Trhy*.
    - <a id="ref-novak2019-2"></a>Novák, Jan (2019a). *Města*.
    - <a id="ref-novak2019"></a>Novák, Jan (2019b). *Vsi*.
    """

  with_article(text, () => {
    expect run_command("--link a.md") == CommandResult { stdout }
    expect read_file("a.md") == after
    expect run_command("--check --link a.md") == CommandResult {}
  })
}

test "only a citation that fits one entry is linked" with scenarios {
  text = """
    [Novák (2019)](#ref-novak2019) píše o hradech.

    Petr Novák (2019) píše o vsích.

    Jiní váhají (Novák 2019).

    Jinak soudí Svoboda a Novák (2019).

    Román Babička (1855) zmiňují i další (Bílý 2017).

    Mlčí o tom K. Novák (2019).

    - Novák, Petr (2019). Vsi.
    - <a id="ref-novak2019"></a>Novák, Jan (2019). Hrady.
    """

  stdout = """
    a.md:3: [Petr Novák (2019)] (novak2019-2): is linked
    a.md:13: entry novak2019-2: gets its key
    a.md:1: [Novák (2019)] (novak2019): becomes [J. Novák (2019)]
    a.md:13: the bibliography is put in order
    a.md:5: warning: "Novák 2019" isn't linked, and fits novak2019, novak2019-2
    a.md:7: warning: "Svoboda a Novák (2019)" isn't linked, and fits no entry
    a.md:9: warning: "Bílý 2017" isn't linked, and fits no entry
    a.md:11: warning: "K. Novák (2019)" isn't linked, and fits no entry

    """

  with_article(text, () => {
    expect run_command("--link a.md") == CommandResult { stdout }
  })
}

test "series are linked, and pages, code, links and entries aren't" with scenarios {
  text = """
    Viz ([Novák 2017](#ref-pole), s. 2018; 2019).

    Podle Čapka et al. (2018, v tisku) tomu tak není.

    Zápis `Novák 2018` a [web Novák 2018](https://example.org) <!-- Novák 2018 --> zůstanou.

    - Čapek, Josef; Malá, Eva; Bílý, Karel (2018). Cesty.
    - Čapek, Josef; Malá, Eva; Bílý, Karel (v tisku). Mosty.
    - <a id="ref-pole"></a>Novák, Jan (2017). Pole.
    - Novák, Jan (2018). Vsi.
    - Novák, Jan (2019). Hrady. Navazuje na Novák 2018.
    """

  stdout = """
    a.md:1: [2019] (novak2019): is linked
    a.md:3: [Čapka et al. (2018] (capek2018): is linked
    a.md:3: [v tisku] (capekvtisku): is linked
    a.md:7: entry capek2018: gets its key
    a.md:8: entry capekvtisku: gets its key
    a.md:10: entry novak2018: gets its key
    a.md:11: entry novak2019: gets its key
    a.md:10: warning: entry novak2018: never cited

    """

  with_article(text, () => {
    expect run_command("--check --link a.md") == CommandResult { exit_code: 1, stdout }
    expect read_file("a.md") == text
  })
}

const manuscript = "Viz Žák 2019.\n\n# Literatura\n- Žák (2019)\n- Adam (2019)\n"

test "two runs at once don't link an article twice" with scenarios {
  second = each("--link a.md", "a.md")
  with_article(manuscript, () => check_concurrent("--link a.md", second))
}

test "whatever fails, a manuscript gets all its keys and links or none" with scenarios {
  with_article(manuscript, () => check_all_or_nothing("--link a.md"))
}

test "a series whose suffixes swap is put in order" with scenarios {
  text = """
    S tím nesouhlasí Durdík (1999a, 1999b).

    ## Literatura

    - Durdík, Tomáš (1999a). Ilustrovaná encyklopedie.
    - Durdík, Tomáš (1999b). Hrady kastelového typu.
    """

  stdout = """
    a.md:1: [Durdík (1999a] (durdik1999): is linked
    a.md:1: [1999b] (durdik1999-2): is linked
    a.md:5: entry durdik1999: gets its key
    a.md:6: entry durdik1999-2: gets its key
    a.md:1: [Durdík (1999a] (durdik1999): becomes [Durdík (1999b]
    a.md:1: [1999b] (durdik1999-2): becomes [1999a]
    a.md:1: the series is put in order: 1999a, 1999b
    a.md:5: the bibliography is put in order
    a.md:5: entry durdik1999: 1999a becomes 1999b
    a.md:6: entry durdik1999-2: 1999b becomes 1999a

    """

  with_article(text, () => {
    expect run_command("--link a.md") == CommandResult { stdout }
    expect read_file("a.md")?.cut('\n').0
      == "S tím nesouhlasí [Durdík (1999a](#ref-durdik1999-2), [1999b](#ref-durdik1999))."
    expect run_command("--check --link a.md") == CommandResult {}
  })
}

const three_years = entry_line("pole", "Novák, Jan (2010). Pole.")
  + entry_line("vsi", "Novák, Jan (2015). Vsi.")
  + entry_line("hrady", "Novák, Jan (2019). Hrady.")

test "a series that's out of order counts as a change" with scenarios {
  text = "Viz [Novák 2019](#ref-hrady); [2010](#ref-pole) a [2015](#ref-vsi).\n\n{three_years}"
  stdout = "a.md:1: the series is put in order: 2010, 2015, 2019\n"
  with_article(text, () => {
    expect run_command("--check a.md") == CommandResult { exit_code: 1, stdout }
    expect run_command("a.md") == CommandResult { stdout }
    expect read_file("a.md")
      == "Viz [Novák 2010](#ref-pole); [2015](#ref-vsi) a [2019](#ref-hrady).\n\n{three_years}"
  })
}

test "a reordered series is reported after the other changes of its first line" with scenarios {
  text = """
    Viz ([Novák v tisku](#ref-mosty), [2019](#ref-hrady), [b. r.](#ref-lesy)) a ([Novák 2019](#ref-trhy)).

    Novák ([2015](#ref-vsi),
    [2010](#ref-pole)) píše o krajině.

    - <a id="ref-lesy"></a>Novák, Jan (b. r.). Lesy.
    {three_years}- <a id="ref-mosty"></a>Novák, Jan (v tisku). Mosty.
    - <a id="ref-trhy"></a>Novák, Petr (2019). Trhy.
    """

  stdout = """
    a.md:1: [Novák v tisku] (mosty): becomes [J. Novák v tisku]
    a.md:1: [Novák 2019] (trhy): becomes [P. Novák 2019]
    a.md:1: the series is put in order: b. r., 2019, v tisku
    a.md:3: the series is put in order: 2010, 2015

    """

  with_article(text, () => {
    expect run_command("a.md") == CommandResult { stdout }
    expect run_command("--check a.md") == CommandResult {}
  })
}

test "citations with names of their own never change places" with scenarios {
  text = """
    Viz ([Novák 2019](#ref-hrady); [Novák 2010](#ref-pole); [Malá 2001](#ref-trhy)).

    Novák ([2019](#ref-hrady)) soudí jinak než Novák ([2010](#ref-pole), [2015](#ref-vsi)).

    - <a id="ref-trhy"></a>Malá, Eva (2001). Trhy.
    {three_years}
    """

  with_article(text, () => { expect run_command("--check a.md") == CommandResult {} })
}

test "a series with a plain year keeps its order until that's linked" with scenarios {
  text = "Viz ([Novák 2019](#ref-hrady), [2015](#ref-vsi), 2010).\n\n{three_years}"
  warnings = "a.md:1: warning: \"2010\" isn't linked, and fits pole\n"
    + "a.md:3: warning: entry pole: never cited\n"
  changes =
    "a.md:1: [2010] (pole): is linked\n" + "a.md:1: the series is put in order: 2010, 2015, 2019\n"
  with_article(text, () => {
    expect run_command("a.md") == CommandResult { stdout: warnings }
    expect read_file("a.md") == text
    expect run_command("--link a.md") == CommandResult { stdout: changes }
  })
}

test "a series is put in order only if it plainly ends" with scenarios {
  text = """
    Viz ([Novák 2019](#ref-hrady); [2010](#ref-pole), díl I, s. 35).

    Viz ([Novák 2019](#ref-hrady); [2010](#ref-pole), Abb. 3).

    Viz ([Novák 2019](#ref-hrady); [2010](#ref-pole), 123 pozn. 4).

    Viz ([Novák 2019](#ref-hrady); [2010](#ref-pole): e1234).

    Viz ([Novák 2019](#ref-hrady); [2010](#ref-pole), s. 12, Obr. 3).

    Viz ([Novák 2019](#ref-hrady); [2010](#ref-pole), 2. Aufl.).

    Viz ([Novák 2019](#ref-hrady); [2010](#ref-pole) a jinde).

    Viz [Novák 2019](#ref-hrady), s. 5n.; [2010](#ref-pole).

    Viz ([Novák 2019](#ref-hrady); [2010](#ref-pole), s. 35).

    Viz ([Novák 2019](#ref-hrady); [2010](#ref-pole); [Malá 2001](#ref-trhy)).

    Viz [Novák 2019](#ref-hrady), [2010](#ref-pole) a [Malá 2001](#ref-trhy).

    Viz [Novák 2019](#ref-hrady); [2010](#ref-pole), s. 5. Jinde nic.

    [Novák (2019](#ref-hrady), [2010)](#ref-pole) píše o krajině.

    - <a id="ref-trhy"></a>Malá, Eva (2001). Trhy.
    - <a id="ref-pole"></a>Novák, Jan (2010). Pole.
    - <a id="ref-hrady"></a>Novák, Jan (2019). Hrady.
    """

  stdout = [17, 19, 21, 23, 25].map(line => "a.md:{line}: the series is put in order: 2010, 2019\n")
  with_article(text, () => {
    expect run_command("--check a.md") == CommandResult { exit_code: 1, stdout: stdout.join("") }
  })
}

test "a citation that fits no entry is refused if its suffix would go stale" with scenarios {
  prose = each("U Prahy, Novák (2019a) vsi pomíjí.", "O vsích (Novak 2019a).")
  expect_refused("{prose}\n\n{swapped_manuscript_entries}", "linked", "--link ")
}

test "a joint work isn't linked to one author's own" with scenarios {
  text = """
    Svoboda s Malou (2019) píší o hradech.

    Souhlasím s Malou (2019).

    Viz (Svoboda a Malá 2019; Malá 2019).

    O hradech (Svoboda und Malá 2019).

    ## Literatura

    - Malá, Eva (2019). Trhy.
    - Svoboda, Petr; Malá, Eva (2019). Hrady.
    """

  changes = """
    a.md:3: [Malou (2019)] (mala2019): is linked
    a.md:5: [Svoboda a Malá 2019] (svoboda2019): is linked
    a.md:5: [Malá 2019] (mala2019): is linked
    a.md:11: entry mala2019: gets its key
    a.md:12: entry svoboda2019: gets its key

    """

  warnings = """
    a.md:1: warning: "Malou (2019)" isn't linked, and fits mala2019, svoboda2019
    a.md:7: warning: "Malá 2019" isn't linked, and fits mala2019, svoboda2019

    """

  with_article(text, () => {
    expect run_command("--link a.md") == CommandResult { stdout: changes + warnings }
    expect run_command("--check {each("", "--link ")}a.md") == CommandResult { stdout: warnings }
  })
}
