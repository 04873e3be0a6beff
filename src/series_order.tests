import random
import server/scenarios { CommandResult, read_file, run_command }
import ./alphabet { czech }
import ./helpers { article_of, entry_line, pick, prose_of, repair_twice, repaired_prose }
import ./main { with_article }
import ./repairs { repair }
import ./markdown

// These are in order, and the keys are their positions.
const shelf: List<Text> = [
  "Novák, Jan (b. r.)",
  "Novák, Jan (2010)",
  "Novák, Jan (2015)",
  "Novák, Jan (2019a). A",
  "Novák, Jan (2019b). B",
  "Novák, Jan (v tisku)",
]

// In these tests, "]#1" is short for "](#ref-1)".
fn with_targets(prose: Str) -> Text {
  var text = Text(prose)
  for key in 0..10 { text = text.replace("]#{key}", "](#ref-{key})") }
  text
}

// A second run has to leave the result alone.
fn expect_order(before: Str, after: Str, entries: [Str] = shelf) {
  (once, _) = repair_twice(article_of(with_targets(before), entries))
  expect prose_of(once.text) == with_targets(after)
}

test "pages go with their year, and the rest stays where it is" {
  (before, after) = each(
    ("[Novák 2015, s. xii]#2; [2010]#1.", "[Novák 2010]#1; [2015, s. xii]#2."),
    ("([Novák 2015]#2, s. 5; [2010]#1: 7–9)", "([Novák 2010]#1: 7–9; [2015]#2, s. 5)"),
    ("[Novák (2015]#2, s. 5; [2010: 7)]#1", "[Novák (2010: 7]#1; [2015, s. 5)]#2"),
    ("[Nováka (2015, s. 5)]#2 a [(2010)]#1", "[Nováka (2010)]#1 a [(2015, s. 5)]#2"),
    ("Novák ([2015]#2 a [též 2010]#1, s. 5 n.)", "Novák ([2010]#1, s. 5 n. a [též 2015]#2)"),
    ("[*Novák [1925] 2015*]#2, [2010]#1", "[*Novák 2010*]#1, [[1925] 2015]#2"),
    ("[Novák 2015]#2, [2010]#1, s. 5, 2019", "[Novák 2010]#1, s. 5, 2019, [2015]#2"),
    ("[Novák 2015--><!--]#2; [2010]#1", "[Novák 2010--><!--]#1; [2015]#2"),
    ("[Novák (2015]#2, [2010)]#1, 2019.", "[Novák (2010]#1, [2015)]#2, 2019."),
    ("[Novák 2010]#1, [b. r.]#0, [2015]#2; s. xii", "[Novák b. r.]#0, [2010]#1, [2015]#2; s. xii"),
    ("[Novák 2015]#2; [2010]#1, s. 5n.; viz", "[Novák 2010]#1, s. 5n.; [2015]#2; viz"),
    (
      "[Novák 2015: 1]#2, [2010](#ref-1 \"Pole\"), [2015: 0]#2",
      "[Novák 2010](#ref-1 \"Pole\"), [2015: 1]#2, [2015: 0]#2",
    ),
  )

  expect_order(before, after)
}

test "a series whose suffixes swap is put in order" with scenarios {
  text = """
    S tím nesouhlasí Durdík (1999a, 1999b).

    ## Literatura

    - Durdík, Tomáš (1999a). Ilustrovaná encyklopedie.
    - Durdík, Tomáš (1999b). Hrady kastelového typu.
    """

  stdout = """
    a.md:1: [Durdík (1999a] (durdik1999): is linked
    a.md:1: [1999b] (durdik1999-2): is linked
    a.md:5: entry durdik1999: gets its key
    a.md:6: entry durdik1999-2: gets its key
    a.md:1: [Durdík (1999a] (durdik1999): becomes [Durdík (1999b]
    a.md:1: [1999b] (durdik1999-2): becomes [1999a]
    a.md:1: the series is put in order: 1999a, 1999b
    a.md:5: the bibliography is put in order
    a.md:5: entry durdik1999: 1999a becomes 1999b
    a.md:6: entry durdik1999-2: 1999b becomes 1999a

    """

  with_article(text, () => {
    expect run_command("--link a.md") == CommandResult { stdout }
    expect read_file("a.md")?.cut('\n').0
      == "S tím nesouhlasí [Durdík (1999a](#ref-durdik1999-2), [1999b](#ref-durdik1999))."
    expect run_command("--check --link a.md") == CommandResult {}
  })
}

const three_years = entry_line("pole", "Novák, Jan (2010). Pole.")
  + entry_line("vsi", "Novák, Jan (2015). Vsi.")
  + entry_line("hrady", "Novák, Jan (2019). Hrady.")

test "a series that's out of order counts as a change" with scenarios {
  text = "Viz [Novák 2019](#ref-hrady); [2010](#ref-pole) a [2015](#ref-vsi).\n\n{three_years}"
  stdout = "a.md:1: the series is put in order: 2010, 2015, 2019\n"
  with_article(text, () => {
    expect run_command("--check a.md") == CommandResult { exit_code: 1, stdout }
    expect run_command("a.md") == CommandResult { stdout }
    expect read_file("a.md")
      == "Viz [Novák 2010](#ref-pole); [2015](#ref-vsi) a [2019](#ref-hrady).\n\n{three_years}"
  })
}

test "a reordered series is reported after the other changes of its first line" with scenarios {
  text = """
    Viz ([Novák v tisku](#ref-mosty), [2019](#ref-hrady), [b. r.](#ref-lesy)) a ([Novák 2019](#ref-trhy)).

    Novák ([2015](#ref-vsi),
    [2010](#ref-pole)) píše o krajině.

    - <a id="ref-lesy"></a>Novák, Jan (b. r.). Lesy.
    {three_years}- <a id="ref-mosty"></a>Novák, Jan (v tisku). Mosty.
    - <a id="ref-trhy"></a>Novák, Petr (2019). Trhy.
    """

  stdout = """
    a.md:1: [Novák v tisku] (mosty): becomes [J. Novák v tisku]
    a.md:1: [Novák 2019] (trhy): becomes [P. Novák 2019]
    a.md:1: the series is put in order: b. r., 2019, v tisku
    a.md:3: the series is put in order: 2010, 2015

    """

  with_article(text, () => {
    expect run_command("a.md") == CommandResult { stdout }
    expect run_command("--check a.md") == CommandResult {}
  })
}

test "citations with names of their own never change places" with scenarios {
  text = """
    Viz ([Novák 2019](#ref-hrady); [Novák 2010](#ref-pole); [Malá 2001](#ref-trhy)).

    Novák ([2019](#ref-hrady)) soudí jinak než Novák ([2010](#ref-pole), [2015](#ref-vsi)).

    - <a id="ref-trhy"></a>Malá, Eva (2001). Trhy.
    {three_years}
    """

  with_article(text, () => { expect run_command("--check a.md") == CommandResult {} })
}

test "a series goes on over some conjunctions and marks of pages, and not others" with scenarios {
  text = """
    Viz ([Novák 2019](#ref-hrady) & [2010](#ref-pole)).

    Viz ([Novák 2019](#ref-hrady), pp. 5–7 and [2010](#ref-pole)).

    Viz ([Novák 2019](#ref-hrady), § 5 i [2010](#ref-pole)).

    Viz ([Novák 2019](#ref-hrady); [2010](#ref-pole), fol. 3).

    Viz ([Novák 2019](#ref-hrady); [2010, fol. 3](#ref-pole)).

    Viz ([Novák 2019](#ref-hrady) nebo [2010](#ref-pole)).

    - <a id="ref-pole"></a>Novák, Jan (2010). Pole.
    - <a id="ref-hrady"></a>Novák, Jan (2019). Hrady.
    """

  stdout = """
    a.md:1: the series is put in order: 2010, 2019
    a.md:3: the series is put in order: 2010, 2019
    a.md:5: the series is put in order: 2010, 2019
    a.md:9: the series is put in order: 2010, 2019
    a.md:11: warning: [2010] (pole): the text before it doesn't name Novák, so check that it's clear whose work this is

    """

  with_article(text, () => {
    expect run_command("--check a.md") == CommandResult { exit_code: 1, stdout }
  })
}

test "a series keeps its order if a page might end up with another year" {
  prose = each(
    "[Novák 2015]#2, [2010]#1, s. xii",
    "[Novák 2015]#2, [2010]#1, s. 5, pozn. 3",
    "[Novák 2015]#2, [2010]#1, s. 5 násl.",
    "Novák ([2015]#2, [2010]#1), s. 5",
    "[Novák 2015]#2, s. 5; [2010]#1 a 7 dalších",
    "[Novák 2015]#2, [1925] [2010]#1",
    "| [Novák 2015]#2 | 5 | [2010]#1 |",
    "[Novák 2015]#2, [2010]#1 a 5 dalších",
    "[Novák 2010]#1, [b. r.]#0, [2015]#2, s. xii",
    "[Novák 2015]#2; [2010, <i>Úvod</i>, s. 5]#1",
    "[Novák 2015, díl <i>II</i>]#2; [2010]#1",
    "[Novák (2015]#2; [2010, s. 5.)]#1",
    "[Novák (2015]#2; [2010), díl I]#1",
    "[Novák 2019a]#3, s. 900; [b. r.)b]#0, s. 901",
  )

  expect_order(prose, prose)
}

// Each frame has % for a series.
fn expect_order_in(frame: Str, is_ordered: Bool) {
  pages = each("", ", s. 5")
  typed = "[Novák 2015]#2; [2010]#1{pages}"
  ordered = "[Novák 2010]#1{pages}; [2015]#2"
  expect_order(
    frame.replace("%", typed),
    frame.replace("%", if is_ordered { ordered } else { typed }),
  )
}

test "a series that plainly ends is put in order" {
  frame = each(
    "(%) píše",
    "(*%*)",
    "(<em>%</em>&nbsp;)",
    "%; jinde",
    "% <!-- díl I -->\n\ndíl I",
    "# %\ndíl I",
    "| % | díl I |",
    "%, [Novák 2015]#2",
    "(% &amp;\n*[Novák 2015]#2*)",
    "% i [Novák 2015]#2",
    "%.[^1] Dále",
    "%.<sup>a</sup> Dále",
    "„%!“ praví",
    "a) (viz [Novák 2015]#2) %? Ne",
    "%… Dále",
    ":-(\n\n%.",
    "1. :-(\n2. `(` %.",
  )

  expect_order_in(frame, is_ordered: true)
}

test "any other series keeps its order" {
  frame = each(
    "% píše",
    "%,",
    "%: Úvod",
    "% (Úvod)",
    "%\ndíl I",
    "%[^1].",
    "[viz %]",
    "%, [Úvod](#uvod)",
    "%, viz [Novák 2015]#2",
    "%,\n\n[Novák 2015]#2",
    "% a Novák ([2015]#2)",
    "(%.)",
    "(%. Úvod",
    "(viz (též) [Novák 2015]#2;\n%. Úvod)",
    "%. díl I",
    "%. 2. díl",
    "%, 2. Aufl.",
  )

  expect_order_in(frame, is_ordered: false)
}

test "a series is put in order only if it plainly ends" with scenarios {
  text = """
    Viz ([Novák 2019](#ref-hrady); [2010](#ref-pole), díl I, s. 35).

    Viz ([Novák 2019](#ref-hrady); [2010](#ref-pole), Abb. 3).

    Viz ([Novák 2019](#ref-hrady); [2010](#ref-pole), 123 pozn. 4).

    Viz ([Novák 2019](#ref-hrady); [2010](#ref-pole): e1234).

    Viz ([Novák 2019](#ref-hrady); [2010](#ref-pole), s. 12, Obr. 3).

    Viz ([Novák 2019](#ref-hrady); [2010](#ref-pole), 2. Aufl.).

    Viz ([Novák 2019](#ref-hrady); [2010](#ref-pole) a jinde).

    Viz [Novák 2019](#ref-hrady), s. 5n.; [2010](#ref-pole).

    Viz ([Novák 2019](#ref-hrady); [2010](#ref-pole), s. 35).

    Viz ([Novák 2019](#ref-hrady); [2010](#ref-pole); [Malá 2001](#ref-trhy)).

    Viz [Novák 2019](#ref-hrady), [2010](#ref-pole) a [Malá 2001](#ref-trhy).

    Viz [Novák 2019](#ref-hrady); [2010](#ref-pole), s. 5. Jinde nic.

    [Novák (2019](#ref-hrady), [2010)](#ref-pole) píše o krajině.

    - <a id="ref-trhy"></a>Malá, Eva (2001). Trhy.
    - <a id="ref-pole"></a>Novák, Jan (2010). Pole.
    - <a id="ref-hrady"></a>Novák, Jan (2019). Hrady.
    """

  stdout = [17, 19, 21, 23, 25].map(line => "a.md:{line}: the series is put in order: 2010, 2019\n")
  with_article(text, () => {
    expect run_command("--check a.md") == CommandResult { exit_code: 1, stdout: stdout.join("") }
  })
}

test "a series keeps its order if two periods would meet" {
  prose = each(
    "[Novák 2015]#2, s. 5n.; [2010]#1.",
    "[Novák 2015, s. 5 a násl.]#2; [2010.]#1",
    "[Novák 2015]#2, *s. 5 n.*; [2010]#1. Dále",
    "*[Novák 2015, s. 5 n.]#2; [2010]#1*.",
    "[Novák 2010]#1. [b. r.]#0",
    "[Novák 2015, s. 5 n.]#2, [2010, s. 7 n.]#1.",
  )

  expect_order(prose, prose)
}

test "a series keeps its order if a year of it is plain" {
  prose = each(
    "Novák 2019b, [2015]#2, [2010]#1",
    "[Novák 2015]#2, 2019, [2010]#1",
    "[Novák 2015]#2, s. 5, 2019a; [2010]#1",
    "[Novák 2015]#2, [2010]#1, [2019a]#3, s. xii; 1968",
    "[Novák 2015]#2, [2010]#1 a v tisku",
    "([Novák 2015]#2, [2010]#1,\n2019) píše",
  )

  expect_order(prose, prose)
}

test "a series with a plain year keeps its order until that's linked" with scenarios {
  text = "Viz ([Novák 2019](#ref-hrady), [2015](#ref-vsi), 2010).\n\n{three_years}"
  warnings = "a.md:1: warning: \"2010\" isn't linked, and fits pole\n"
    + "a.md:3: warning: entry pole: never cited\n"
  changes =
    "a.md:1: [2010] (pole): is linked\n" + "a.md:1: the series is put in order: 2010, 2015, 2019\n"
  with_article(text, () => {
    expect run_command("a.md") == CommandResult { stdout: warnings }
    expect read_file("a.md") == text
    expect run_command("--link a.md") == CommandResult { stdout: changes }
  })
}

test "a series keeps its order if a second run would refuse it, or find another series" {
  prose = each(
    "[Jan Novák 2015]#2, [2010]#1",
    "[Novák 2015]#2, [2010, s. 5]#1, b)",
    "[Novák 2015]#2, [2010]#1, s.\n5,\n[b. r.]#0",
  )

  expect_order(prose, prose, ["Novák, J. (b. r.)", "Novák, J. (2010)", "Novák, Jan (2015)"])
}

test "a series keeps its order if a suffix would come before a lone letter" {
  prose = "a) [Novák 2019a]#3, [2010]#1; b) archiv"
  expect_order(prose, prose)
}

test "a line break moves only within its paragraph" {
  quoted = "> a [Novák 2010]#1 b [Novák "
  expect_order("{quoted}2015]#2, [2010, s.\n> 5]#1", "{quoted}2010, s.\n> 5]#1, [2015]#2")

  prose = each(
    "# [Novák 2015]#2,\n[2010, s.\n5]#1",
    "[Novák 2015]#2, s.\n1; [2010]#1. Dále",
    "[Novák 2015]#2, s.\n4; [2010]#1. | [Novák\n2010]#1",
    "1. Viz\n   [Novák 2015]#2, s.\n4; [2010]#1) dále",
    "[Novák 2019b\n> ]#4, [2010]#1",
    "[Novák 2015]#2, [2010\n# ]#1",
  )

  expect_order(prose, prose)
}

test "years run as in one bibliography, whichever list they're in" {
  text = with_targets("[Žák in press]#0, [1990–91]#1, [n. d.]#2, [1990]#3, [b. r.]#4\n\n")
    + entry_line("0", "Žák (in press)")
    + "# B\n{entry_line("1", "Žák (1990–91)")}"
    + "# C\n{entry_line("2", "Žák (n. d.)")}{entry_line("3", "Žák (1990)")}"
    + "# D\n{entry_line("4", "Žák (b. r.)")}"
  expect repair(text, czech()).changes.map(change => change.message)
    == ["the series is put in order: b. r., n. d., 1990, 1990–91, in press"]
}

test "the suffix aa follows z" {
  entries = List.filled_by(27, at => "Žák (2019). Díl {at}")
  text = article_of("[Žák 2019](#ref-26), [2019](#ref-25)", entries)
  expect repair(text, czech()).text.starts_with("[Žák 2019z](#ref-25), [2019aa](#ref-26)")
}

test "a series inside an entry is put in order, unless a year of it is plain" {
  (end, is_ordered) = each((".", true), (", 2019.", false))
  text = article_of("", shelf + [with_targets("Žák (2020). In [Novák 2015]#2, [2010]#1{end}")])
  expect repair(text, czech()).changes
    == [Remark { line: 9, message: "the series is put in order: 2010, 2015" }].filter(
      _ => is_ordered
    )
}

// The rest of this file is a model, which builds a series from its parts in either order.
const year_texts: List<Text> = ["b. r.", "2010", "2015", "2019a", "2019b", "v tisku"]
const separators: List<Text> = [", ", "; ", " a ", " i ", ";\n"]
const page_forms: List<Text> = ["", "", ", s. #", ": #", ", str. #–9, 12", ", s. # n.", ", § #"]

// A series keeps its order before this.
const open_end = " a jinde."

// Each has the text before a series, the start of its first label, and the text after it.
const frames: List<(Text, Text, Text)> = [
  ("Viz ", "Novák ", open_end),
  ("Viz ", "Novák ", "; jinde ne."),
  ("(", "viz Novák, ", "). Pak 3."),
  ("Podle ", "Nováka (", ") ne."),
  ("Novák (", "", ")"),
  ("(", "Novák ", "; Malá 2001, s. 7)"),
]

data Cited { key: Int, inside: Text, outside: Text }

fn series_text(series: [Cited], gaps: [Text], frame: Int) -> Text {
  (before, head, after) = frames[frame]
  var text = Text(before)
  for at, cited in series {
    text.add(if at == 0 { "[{head}" } else { "{gaps[at]}[" })
    text.add("{year_texts[cited.key]}{cited.inside}](#ref-{cited.key}){cited.outside}")
  }

  text + after
}

test "a series comes out as if it had been typed in order" (seed: u64) {
  var rng = random.new(seed)
  for _ in 0..20 {
    series = List.filled_by(1 + rng.below(5), at => {
      pages = pick(page_forms, edit rng).replace("#", "{at + 1}")
      key = rng.below(shelf.size)
      if rng.below(2) == 0 {
        Cited { key, inside: pages, outside: "" }
      } else {
        Cited { key, inside: "", outside: pages }
      }
    })

    gaps = series.map(_ => pick(separators, edit rng))
    frame = rng.below(frames.size)
    sorted = if frames[frame].2 == open_end { series } else { series.sorted_by(cited => cited.key) }
    repaired = repair(article_of(series_text(series, gaps, frame), shelf), czech())
    expect repaired.text == article_of(series_text(sorted, gaps, frame), shelf)

    message = "the series is put in order: {sorted.map(cited => year_texts[cited.key]).join(", ")}"
    expect repaired.changes == [Remark { line: 1, message }].filter(_ => sorted != series)
  }
}

const scraps = """
  , |, |; | a |.| |(|)|*|_|-|b|, b|s. |, s. 5|: 7|, xii| n.|, obr. 3| 2015|, 2019b|[1925] |[^1]
  <i>|</i>|<!-- 1 -->|`a`| píše| Malá
  """.split_in(ascii_set("|\n"))
    .map(Text)
  + ["\n", "\n> ", "\n# ", "\n1. ", " | "].map(Text)

fn garbage(edit rng: random.Rng) -> Text {
  if rng.below(4) > 0 { return "" }
  List.filled_by(1 + rng.below(2), _ => pick(scraps, edit rng)).join("")
}

// Returns the key of the link that holds `page`, or else of the last one before it.
fn key_with(page: Str, text: Str) -> Text {
  citations = articles.parse(text, czech()).passages[0].citations
  at = citations.find_where(it => it.before.contains(page) or it.label.contains(page))
    else return citations[citations.size - 1].key
  citations[if citations[at].label.contains(page) { at } else { at - 1 }].key
}

test "a garbled series is refused, or ordered for good with each page at its work" (
  seed: u64,
  link: Bool,
) {
  var rng = random.new(seed)
  for _ in 0..30 {
    var prose = garbage(edit rng), pages = List<Text>()
    for at in 0..2 + rng.below(2) {
      key = rng.below(shelf.size)
      page = ", s. 90{at}"
      (inside, outside) = pick([(page[..], ""), ("", page[..]), ("", "")], edit rng)
      if inside != outside { pages.push(page) }
      prose.add(if at == 0 { "[Novák " } else { pick(separators, edit rng) + "[" })
      prose.add("{garbage(edit rng)}{year_texts[key]}{inside}{garbage(edit rng)}](#ref-{key})")
      prose.add(outside + garbage(edit rng))
    }

    text = article_of(prose, shelf)
    (once, _) = repair_twice(text, link) catch _ { continue }
    for page in pages {
      expect once.text.count(page) == 1 and key_with(page, once.text) == key_with(page, text)
    }
  }
}

// A place in a work is made of these, whether or not the program knows them for pages.
const place_leads: List<Text> = [", ", ", ", ": ", " "]

const place_words =
  "|||s. |Abb. |tab. |díl |zejm. kap. |Úvod, s. |<i>Úvod</i> ".split('|').map(Text)

const place_numbers = "3|12–15|I|xii|e1234|S12|*7*".split('|').map(Text)
const place_ends = "||||n.| a d.| vlevo| pozn. 4|. Aufl.| <i>passim</i>".split('|').map(Text)

fn any_place(edit rng: random.Rng) -> Text {
  parts = [place_leads, place_words, place_numbers, place_ends]
  parts.map(choices => pick(choices, edit rng)).join("")
}

// Returns each year with all that a reader sees after it, apart from periods.
fn years_with_places(series: Str) -> List<Text> {
  shown = markdown.without_link_targets(series).split_in(ascii_set("[].")).join("")
  shown.trim_prefix("Novák ").split_text("; ").map(Text).sorted()
}

test "whatever names a place in a work stays with its year, and no period is doubled" (seed: u64) {
  var rng = random.new(seed)
  for _ in 0..50 {
    var keys: List<Int> = [1, 2, 5]
    rng.shuffle(edit keys)
    links = keys.first_items(2 + rng.below(2)).map(key => {
      place = List.filled_by(rng.below(3), _ => any_place(edit rng)).join("")
      (inside, outside) = if rng.below(2) == 0 { (place[..], "") } else { ("", place[..]) }
      "[{year_texts[key]}{inside}](#ref-{key}){outside}"
    })

    series = "[Novák {links.join("; ")[1..]}"
    (before, after) = pick([("(", ") ne"), ("Viz ", ". Dále"), ("| ", " | 5 |")], edit rng)
    prose = repaired_prose("{before}{series}{after}", shelf) catch _ { continue }
    expect years_with_places(prose[before.size..prose.size - after.size])
      == years_with_places(series)
    expect doubled_periods(prose) <= doubled_periods(series + after)
  }
}

fn doubled_periods(prose: Str) -> Int {
  markdown.without_link_targets(prose).replace("]", "").count("..")
}
