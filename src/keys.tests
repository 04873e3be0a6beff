import server/scenarios { CommandResult, read_file, run_command }
import ./alphabet { czech }
import ./helpers { entry_line }
import ./main { expect_refused, with_article }
import ./repairs { Refusal, repair }

fn keyed(text: Str) -> Text {
  var changes = List<Remark>()
  add(text, czech(), edit changes)
}

fn new_keys(text: Str) -> List<Text> {
  var changes = List<Remark>()
  _ = add(text, czech(), edit changes)
  changes.map(change => Text(change.message.trim_prefix("entry ").trim_suffix(": gets its key")))
}

test "a key is the first surname and the year, in plain small letters" {
  (entry, key) = each(
    ("Novák, Jan (2019b). Města.", "novak2019"),
    ("**ŘEZÁČ**, Jan; Malá, Eva 2019: Města.", "rezac2019"),
    ("Mala\u{301}-Bílá, Eva (v tisku-a)", "malabilavtisku"),
    ("O&rsquo;Neill, Eva (b. r.)", "oneillbr"),
    ("van Dijk, Teun (1990–91)", "vandijk199091"),
    ("Wałęsa, Lech ([1987] 2019)", "walesa2019"),
    ("Karel IV. (1350)", "kareliv1350"),
    ("Лотман, Юрий (1970)", "лотман1970"),
  )

  expect keyed("# Literatura\n- {entry}\n") == "# Literatura\n" + entry_line(key, entry)
}

test "a key that's used anywhere is followed by the first free number" {
  use = each(
    entry_line("zak2019-2", "Malá (2001)"),
    "\n[Žák 2019](#ref-zak2019-2)",
    "\n[Žák 2019](#ref-zak2019-2 \"title\")",
    "\n<!-- [Žák 2019](#ref-zak2019-2) -->",
  )

  expect new_keys("# Literatura\n- Žák, P. (2019)\n- Zak, A. (2019)\n- Žák, J. (2019)\n{use}")
    == ["zak2019", "zak2019-3", "zak2019-4"]
}

test "a new key never gives an entry to a link that had none" with scenarios {
  text = """
    O hradech ([Novák 2019](#ref-novak2019)).

    ## Bibliografie

    - Novák, Petr (2019). Vsi.
    """

  expect_refused(text, "novak2019", "--link ")
}

test "a longer key, or one of another document, leaves a key free" {
  prose = each("[a](#ref-zak2019a)", "[a](#ref-zak2019-2)", "[a](https://a.org/#ref-zak2019)")
  expect new_keys("{prose}\n# Literatura\n- Žák (2019)") == ["zak2019"]
}

test "a list is a bibliography under one of its headings" {
  above = each(
    "# Literatura",
    "\u{feff}### SEZNAM LITERATURY ###\r",
    "## Použitá\u{a0}literatura <!-- 2 -->\n\nÚvodní věta.\n",
    "## POUZ\u{30c}ITÁ LITERATURA",
    "Text.\n\n**Bibliografie**\n---",
    "# Úvod\nreferences\n===\n",
    "# Literatura\n\n---\n",
    "# Literatura\n```\n# Kód\n```\n<!--\n# Poznámka\n-->",
  )

  expect new_keys("{above}\n- Žák (2019)") == ["zak2019"]
}

test "a list under any other heading isn't" {
  above = each(
    "",
    "Literatura\n",
    "#Literatura",
    "    # Literatura\n",
    "# Česká literatura",
    "# Literatura:",
    "# Literatura\n## Prameny",
    "# Literatura\nPřílohy\n---",
    "Česká\nliteratura\n---",
    "```\n# Literatura\n```",
    "<!--\n# Literatura\n-->",
  )

  expect new_keys("{above}\n- Žák (2019)\n\n# Literatura") == []
}

test "a list with one key gets the rest, and nothing else changes" {
  text =
    "- úkol\n\nText.\n\n*   <!-- a --> Žák (2019)\r\n  - část\r\n{entry_line("x", "Malá (2001)")}"
  expect keyed(text) == text.replace("Žák", "<a id=\"ref-zak2019\"></a>Žák")
}

test "new keys are reported first, and count as changes" with scenarios {
  text = "# Literatura\n- Žák (2019)\n- Adam (2019)\n"
  stdout = """
    a.md:2: entry zak2019: gets its key
    a.md:3: entry adam2019: gets its key
    a.md:2: the bibliography is put in order
    a.md:2: warning: entry zak2019: never cited
    a.md:3: warning: entry adam2019: never cited

    """

  with_article(text, () => {
    expect run_command("--check --link a.md") == CommandResult { exit_code: 1, stdout }
    expect run_command("--link a.md") == CommandResult { stdout }
    expect read_file("a.md")
      == "# Literatura\n{entry_line("adam2019", "Adam (2019)")}{entry_line("zak2019", "Žák (2019)")}"
  })
}

test "an item that isn't an entry, or has a misplaced anchor, is refused" {
  item = each("Viz též web.", "Žák P. (2019)", "*<a id=\"ref-x\"></a>Žák* (2019)")
  expect repair("# Literatura\n- Malá (2001)\n- {item}", czech(), link: true) fails Refusal {
    problems: [Remark { line: 3, .. }],
  }
}

test "without --link, a heading makes no bibliography" {
  text = "{entry_line("x", "Malá (2001)")}# Literatura\n- Žák (2019)\n- Adam (2019)"
  expect repair(text, czech()).text == text
}
