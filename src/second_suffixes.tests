import random
import server/scenarios { CommandResult, read_file, run_command }
import ./alphabet { czech }
import ./helpers { article_of, pick, repair_twice, swapped_entries, swapped_manuscript_entries }
import ./main { expect_refused, with_article }
import ./repairs { repair }

test "each search has its own joiners and markup" {
  (text, in_label, at_end, after_suffix) = each(
    (", *b*)", true, true, true),
    (", a)", true, true, false),
    (" b)", true, false, false),
    ("; b)", true, false, true),
    (",, b)", true, false, true),
    (", &#98;)", false, true, true),
    (", <i>b</i>)", false, false, true),
    ("—b)", false, false, true),
    (", b píše", false, false, true),
    (", b. r.", false, false, false),
  )

  expect Start.all.map(start => has_letter(start, text)) == [in_label, at_end, after_suffix]
}

// Returns the problems with an article that cites one of two works of Novák's in `year`.
fn problems_in(prose: Str, year: Str = "2019", title: Str = "B") -> List<Text> {
  problems_with(article_of(prose, ["Novák, Jan ({year}). {title}", "Novák, Jan ({year}). A"]))
}

fn problems_with(text: Str) -> List<Text> {
  _ = repair_twice(text) catch refusal { return refusal.problems.map(problem => problem.message) }
  []
}

fn is_refused_for_suffix(problems: [Text]) -> Bool {
  problems is [problem] and problem.contains("suffix")
}

// Each has ^ for the year and its suffix, with which a reader sees the link end.
const links: List<Text> = [
  "[Novák ^](#ref-0)",
  "Novák ([^](#ref-0)",
  "[Novák ^](#ref-1), [^](#ref-0 \"title\")",
  "[*Novák ^*](#ref-0)",
  "**[Novák ^](#ref-0)**",
]

// What follows a link, and is read as a suffix.
const suffixes: List<Text> = [
  "b", "b)", "ab.", "B", "č", "*b*", "&#98;", ", b", ",b", ", a)", ", h;", ", b: 5", ", b, c",
  ", b.", ", b.)", ", b., s. 5", ", *b*)", ",&nbsp;b", ",\nb",
]

const pages_and_words: List<Text> = [
  "",
  ")",
  ".",
  " b",
  " a jinde",
  ", s. 5",
  ", f. 12",
  ", b. r.",
  ", c. d.",
  ", a to",
  ", a\nto",
  ", a (jinak)",
  ", a `kód`",
  ", ab)",
  ", i)",
  ", B)",
  ", 5b)",
  "; i)",
  " a b. r.",
  "; f.&nbsp;*12*",
  ", d. II",
  " a č. 5",
  ", e-mail",
  " a d’Arc",
  "–a",
  "-5",
  "[^a]",
  "<br>a",
  ", a [Novák 2019](#ref-1)",
  ", a\n[Novák 2019](#ref-1)",
  ", a\n<!-- b -->\nto",
]

test "text after a year is refused exactly when it reads as a suffix" {
  (year, typed) =
    each(("2019", ""), ("2019", "a"), ("1990–91", ""), ("v tisku", "-a"), ("b. r.", ""))
  link = each(links).replace("^", year + typed)
  for text in suffixes { expect is_refused_for_suffix(problems_in(link + text, year)) }
  for text in pages_and_words { expect problems_in(link + text, year) == [] }
}

test "a suffix outside its link is refused" with scenarios {
  prose = each(
    "Hrady stály na kopcích ([Novák 2019](#ref-hrady)b), vsi u řek ([Novák 2019a](#ref-vsi)).",
    "Viz [Novák 2019a](#ref-vsi), b.\n\nO hradech [Novák 2019b](#ref-hrady).",
  )

  expect_refused("{prose}\n\n{swapped_entries}", "suffix")
}

test "pages and words may follow a link, and a name may end with a capital" with scenarios {
  text = """
    Viz [Novák 2019](#ref-hrady), s. 5, a [Karel IV. 1350](#ref-zivot), f. 12.

    Píše o tom [Deník N 2019](#ref-denik), a to podrobně.

    - <a id="ref-denik"></a>Deník N (2019). Zprávy.
    - <a id="ref-zivot"></a>Karel IV. (1350). Život.
    - <a id="ref-hrady"></a>Novák, Jan (2019). Hrady.
    """

  with_article(text, () => {
    expect run_command("a.md") == CommandResult {}
    expect read_file("a.md") == text
  })
}

test "after a suffix, as typed or as repaired, more ways lead to a second one" {
  text =
    each("–b", " — c", "--h", "/b-c", "; b)", " a b ", ", b. Dále", ", b. V Praze", "–<i>b</i>")
  (typed, entry) = (each("", "a"), each("Novák, Jan (2019). A", "Žák, Jan (2019)"))
  prose = each(links[..2] + links[3..]).replace("^", "2019{typed}") + text
  problems = problems_with(article_of(prose, ["Novák, Jan (2019). B", entry]))
  has_suffix = typed != "" or entry.starts_with("Novák")
  expect if has_suffix { is_refused_for_suffix(problems) } else { problems == [] }
}

test "a second suffix is refused, however it's joined on" with scenarios {
  rest = each("–b).", "/b).", "; b).", " a b).", ", b. Další věta)")
  message = "the letter after this link reads as a suffix, so put it in a link or reword the text"
  expect_refused("O obojím (Novák 2019a{rest}\n\n{swapped_manuscript_entries}", message, "--link ")
}

test "a second suffix is refused after a link that was typed" with scenarios {
  prose = "Viz [Novák 2019a](#ref-vsi) a b. Další věta cituje [Nováka 2019b](#ref-hrady)."
  expect_refused("{prose}\n\n{swapped_entries}", "suffix")
}

test "other letters may follow a link, and a suffix that stays is only warned of" with scenarios {
  text = """
    Viz [Novák 2019a](#ref-hrady), f. 12.

    Píše o tom [Novák 2019b](#ref-vsi), a to podrobně.

    Jsou dva zdroje: a) [Malá 2001](#ref-trhy); b) archiv.

    O hradech (Novak 2019a).

    - <a id="ref-trhy"></a>Malá, Eva (2001). Trhy.
    - <a id="ref-hrady"></a>Novák, Jan (2019a). Hrady.
    - <a id="ref-vsi"></a>Novák, Jan (2019b). Vsi.
    """

  stdout = "a.md:7: warning: \"Novak 2019a\" isn't linked, and fits no entry\n"
  with_article(text, () => { expect run_command("a.md") == CommandResult { stdout } })
}

test "a letter after a link may begin an item, a word or an abbreviation" with scenarios {
  text = """
    Jsou dva zdroje: a) [Malá 2001](#ref-trhy) a b) archiv.

    Viz ([Novák 2019a](#ref-hrady), e-mail autorovi).

    Viz ([Novák 2019b](#ref-vsi), d. II).

    Jsou dva výklady ([Novák 2019b](#ref-vsi); a) starší, b) novější).

    - <a id="ref-trhy"></a>Malá, Eva (2001). Trhy.
    - <a id="ref-hrady"></a>Novák, Jan (2019a). Hrady.
    - <a id="ref-vsi"></a>Novák, Jan (2019b). Vsi.
    """

  with_article(text, () => { expect run_command("--check a.md") == CommandResult {} })
}

test "an a is a second suffix after a comma" with scenarios {
  text = """
    O obojím ([Novák 2019b](#ref-vsi), a).

    - <a id="ref-trhy"></a>Malá, Eva (2001). Trhy.
    - <a id="ref-hrady"></a>Novák, Jan (2019a). Hrady.
    - <a id="ref-vsi"></a>Novák, Jan (2019b). Vsi.
    """

  expect_refused(text, "suffix")
}

test "a hyphen joins a suffix if the label's year is a word, or is going to be" {
  (typed, year) = (each("2019", "v tisku", "b. r.-a"), each("2019", "v tisku", "nedatováno"))
  problems = problems_in("[Novák {typed}](#ref-0){each("-", "\u{2011}")}a", year)
  is_number = typed == "2019" and year == "2019"
  expect if is_number { problems == [] } else { is_refused_for_suffix(problems) }
}

test "a letter is no suffix after a link that doesn't end with its year" {
  label = each("Novák (2019)", "Novák 2019, s. 5", "Novák 2019, obr. 3a")
  expect problems_in("[{label}](#ref-0){each("b", ", b)")}") == []
}

test "a lone letter is a suffix wherever its paragraph ends, and a word where that goes on" {
  (block, is_end) = each(
    ("%\n\nto", true),
    ("% \r\n\t\r\nto", true),
    ("% <!-- to -->\n\nto", true),
    ("> %\n>\n> to", true),
    ("%\n> to", true),
    ("1. %\n2. to", true),
    ("[^1]: %\n[^2]: to", true),
    ("# %\nto", true),
    ("%\n# to", true),
    ("%\n===\nto", true),
    ("%\n```\nto\n```", true),
    ("| % | to |", true),
    ("%\r\nto", false),
    ("%\n`to`", false),
    ("> %\n> to", false),
    ("1. %\n   to", false),
    ("[^1]: %\n    to", false),
  )

  citation = "[Novák 2019](#ref-0), a{each("", ".")}"
  problems = problems_in(block.replace("%", citation))
  expect if is_end { is_refused_for_suffix(problems) } else { problems == [] }
}

test "the end of an entry ends its paragraph" {
  expect is_refused_for_suffix(problems_in("", title: "In [Novák 2019](#ref-1), b{each("", ".")}"))
}

test "a second suffix is refused wherever its link ends" {
  text = "Novák (2019a, b{each("", ".")}{each(")", ", s. 5)", ": 5)", "; jinde)")}"
  for end in [text.size, text.cut(',').0.size, text.cut('b').0.size + 1] {
    expect problems_in("[{text[..end]}](#ref-0){text[end..]}").size == 1
  }
}

test "a second suffix is refused with its period too" with scenarios {
  expect_refused("Viz [Novák 2019a, b.](#ref-vsi)\n\n{swapped_entries}", "second")
}

const suffix_joiners = "–|—|-|--|\u{2011}|&ndash;| – |/|, |,\n|; | a |, a ".split('|').map(Text)
const after_suffixes = "|)|.|. Další věta|, s. 5| píše|: 7| (s. 5)".split('|').map(Text)

// Returns the titles that a reader finds for the two suffixes in an article's first citation.
fn titles_cited(text: Str, joiner: Str) -> List<Text> {
  shown = markdown.without_link_targets(text).split_in(ascii_set("[]*")).join("")
  letters = shown.split_text("Novák 2019")[1].replace("2019", "")
  [letters[..1], letters[1 + joiner.size..][..1]]
    .map(letter => { Text(text.split_text("(2019{letter}). ")[1].cut('\n').0) })
    .sorted()
}

test "two suffixes of one year are refused, or cite the same two works afterward" (seed: u64) {
  var rng = random.new(seed)
  for _ in 0..30 {
    var titles = ["Hrady", "Pole", "Trhy", "Vsi"]
    rng.shuffle(edit titles)
    entries = List.filled_by(4, at => "Novák, Jan (2019{"abcd"[at..at + 1]}). {titles[at]}")
    joiner = pick(suffix_joiners, edit rng)
    second = pick(["b", "c", "d", "*b*"], edit rng)
    rest = pick(after_suffixes, edit rng)
    ways = [
      "Novák 2019a{joiner}{second}{rest}",
      "[Novák 2019a](#ref-0){joiner}{second}{rest}",
      "[Novák 2019a{joiner}](#ref-0){second}{rest}",
      "[Novák 2019a{joiner}{second}{rest}](#ref-0)",
      "[Novák 2019a](#ref-0){joiner}[2019b](#ref-1)",  // Pages would move between the two.
    ]

    text = article_of(pick(ways, edit rng), entries.map(entry => entry[..]))
    repaired = repair(text, czech(), link: true) catch refusal {
      expect refusal.problems is [problem]
        and ["reads as a suffix", "a second work"].any(reason => problem.message.contains(reason))
      continue
    }

    expect titles_cited(repaired.text, joiner) == titles_cited(text, joiner)
  }
}
