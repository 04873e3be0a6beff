import random
import unicode
import ./alphabet { czech }
import ./helpers { article_of, entry_line, pick, repair_twice }

fn lines_of(remarks: [Remark]) -> List<Text> { remarks.map(each => "{each.line} {each.message}") }

test "a late reference takes its place, and old citations keep their works and pages" {
  before = """
    Podle [Nováka (2019, s. 15)](#ref-mesta) i jinde ([Novák 2019: 7–9](#ref-hrady)).

    - <a id="ref-mesta"></a>Novák, Jan (2019). Města.
      Praha.
    - <a id="ref-hrady"></a>Novák, Jan (2019). Hrady.
    - <a id="ref-ves"></a>Chalupa, Ivo (2001a). Ves. In [Novák 2019](#ref-mesta).
    """
  after = """
    Podle [Nováka (2019b, s. 15)](#ref-mesta) i jinde ([Novák 2019a: 7–9](#ref-hrady)).

    - <a id="ref-ves"></a>Chalupa, Ivo (2001). Ves. In [Novák 2019b](#ref-mesta).
    - <a id="ref-hrady"></a>Novák, Jan (2019a). Hrady.
    - <a id="ref-mesta"></a>Novák, Jan (2019b). Města.
      Praha.
    """

  line_break = each("\n", "\r\n")
  (repaired, _) = repair_twice(before.replace("\n", line_break))
  expect repaired.text == after.replace("\n", line_break)
  expect lines_of(repaired.warnings) == ["6 entry ves: never cited"]
  expect lines_of(repaired.changes) == [
    "1 [Nováka (2019, s. 15)] (mesta): becomes [Nováka (2019b, s. 15)]",
    "1 [Novák 2019: 7–9] (hrady): becomes [Novák 2019a: 7–9]",
    "3 the bibliography is put in order",
    "3 entry mesta: 2019 becomes 2019b",
    "5 entry hrady: 2019 becomes 2019a",
    "6 entry ves: 2001a becomes 2001",
    "6 [Novák 2019] (mesta): becomes [Novák 2019b]",
  ]
}

test "an entry that ends with et al. isn't a work of its named authors alone" {
  entries = ["Novák, Jan (2019)", "Novák, Jan {each("et al.", "a kol.", "aj.")} (2019)"]
  expect repair(article_of("[Novák 2019](#ref-0) [Novák 2019](#ref-1)", entries), czech()).text
    == article_of("[Novák 2019](#ref-0) [Novák et al. 2019](#ref-1)", entries)
}

test "a work that only another entry cites is cited, and one in code or a comment isn't" {
  entries = ["Adam (2019). In [Bílý 2019](#ref-1)", "Bílý (2019)", "Cibulka (2019)", "Dub (2019)"]
  text = article_of("`[Cibulka 2019](#ref-2)` <!-- [Dub 2019](#ref-3) -->", entries)
  repaired = repair(text, czech())
  expect repaired.text == text
  expect lines_of(repaired.warnings)
    == ["3 entry 0: never cited", "5 entry 2: never cited", "6 entry 3: never cited"]
}

test "a woman's surname isn't taken for her namesake's, if she has an entry" {
  prose = "[Nováková 2019](#ref-0)"
  expect repair(article_of(prose, ["Novák, J. (2019)"]), czech()).changes == []
  expect repair(
    article_of(prose, ["Novák, J. (2019)", "Žák; Nováková, E. (2001)"]),
    czech(),
  ) fails Refusal { .. }
}

test "a form that the article declares keeps its ending" {
  entries = ["Kůň, Jan (2019)", "Kůň, Petr (2019)"]
  declaration = "<!-- forms of Kůň: Koněm -->"
  expect repair(article_of("s [Koněm (2019)](#ref-0) {declaration}", entries), czech()).text
    == article_of("s [J. Koněm (2019)](#ref-0) {declaration}", entries)
}

test "each list that's sorted is reported, and warnings are in the order of their lines" {
  sources = article_of("[Adam 2018](#ref-1)", ["Žák (2019)", "Adam (2019)"])
  repaired = repair(
    "{sources}# Literature\n{entry_line("z", "Zeman (2019)")}{entry_line("b", "Bílý (2019)")}",
    czech(),
  )
  expect lines_of(repaired.changes)[1..]
    == ["3 the bibliography is put in order", "6 the bibliography is put in order"]
  expect repaired.warnings.map(warning => warning.line) == [1, 3, 6, 7]
}

test "every citation that can't be repaired is reported" {
  text = article_of("[Žák 2019](#ref-7)\n[Malá 2019](#ref-0)\n[Žák](#ref-0)", ["Žák, Jan (2019)"])
  expect repair(text, czech()) fails Refusal {
    problems: [
      Remark { line: 1, message: "[Žák 2019] (7): no entry has this key" },
      Remark { line: 2, message: "[Malá 2019] (0): the names don't match the entry's authors" },
      Remark { line: 3, message: "[Žák] (0): the entry's year has to be inside the link" },
    ],
  }
}

const example: Str = embed "../examples/article.md"

const scraps: List<Text> = "[|]|(|)|`|<!--|-->|\n|\n\n|\r\n|\n  |- |*| |\u{a0}|&nbsp;|,|;|.|-|a| a |ž|\u{301}|J. |Jan |van |Novák| et al.|2019|b. r.|#ref-|".split(
  '|'
).map(Text)

data Damage { position: u32, removed: u8, scrap: u8 }

// Everything in an article but its labels, its suffixes and the order of its entries.
fn untouchable(text: Str, is_reordered: Bool) -> List<Text> {
  article = articles.parse(text, czech())
  entries = article.entries.map(entry => entry.head + without_labels(entry.rest, is_reordered))
  article.passages.map(passage => without_labels(passage, is_reordered)) + entries.sorted()
}

const page_chars = ascii_set("0123456789 ,.:;-*_as")

// Where a series is reordered, its targets may change places, and so may the pages after them.
fn without_labels(passage: articles.Passage, is_reordered: Bool) -> Text {
  texts = passage.citations.map(citation => citation.before) + [passage.end]
  targets = passage.citations.map(citation => citation.target)
  if not is_reordered { return "{texts} {targets}" }

  fixed = texts.map(text => text.trim_start_chars(page_chars))
  "{texts[0]} {fixed} {texts.join("").char_list().sorted()} {targets.sorted()}"
}

fn Repair.has_reordered_series(self) -> Bool {
  @changes.any(change => change.message.starts_with("the series"))
}

fn expect_refused_or_settled(text: Str) {
  (repaired, _) = repair_twice(text) catch _ { return }
  is_reordered = repaired.has_reordered_series()
  expect untouchable(repaired.text, is_reordered) == untouchable(text, is_reordered)
  expect repaired.changes.is_empty() == (repaired.text == text)
}

test "a damaged article is refused, or repaired once and for all" (damages: [Damage; 3]) {
  var text = Text(example)
  for damage in damages {
    before = text.first_chars(Int(damage.position) % text.char_count())
    rest = text[before.size..]
    after = rest[rest.first_chars(damage.removed % 4).size..]
    text = "{before}{scraps[Int(damage.scrap) % scraps.size]}{after}"
  }

  expect_refused_or_settled(text)
}

const label_starts =
  "Novák|Nováka|Jan Novák|J. Novák|Novák et al.|Novák a Malá|".split('|').map(Text)

const label_scraps = " | (|)|, |: |; |.|-|*| a |b|[1925]|2018| 2019|2019a| b. r.|5| s. |S.| Malá| et al.| Města| s Malou|&#8239;|&#8217;".split(
  '|'
).map(Text)

const page = ", s. 2019,"

test "a garbled label is refused, or repaired once and for all with its page" (seed: u64) {
  entries = [
    "Novák, Jan (2019). B",
    "Novák, Jan (2019). A",
    "Novák, Petr (2019)",
    "Novák, Jan; Malá, Eva; Bílý, Ivo (2019)",
    "Novák, Jan; Černá, Eva; Bílý, Ivo (2019)",
    "Novák, Jan; Malá, Eva (b. r.)",
    "Novák, Jan (2018)",
  ]

  var rng = random.new(seed)
  for _ in 0..50 {
    var scraps_used = List.filled_by(1 + rng.below(5), _ => pick(label_scraps, edit rng))
    scraps_used.insert(rng.below(scraps_used.size + 1), page)
    label = pick(label_starts, edit rng) + scraps_used.join("")
    text = article_of("[{label}](#ref-{rng.below(entries.size)})", entries)
    expect_refused_or_settled(text)

    repaired = repair(text, czech()) catch _ { continue }
    expect repaired.text.count(page) == 1
  }
}

test "a late entry clashes with its author's other work, whichever apostrophe it's typed with" {
  prose = "[O’Neill 2019](#ref-0)"
  text = article_of(prose, ["O’Neill, Jan (2019). A", "O'Neill, Jan (2019). B"])
  expect repair(text, czech()).text.starts_with("[O’Neill 2019a]")
}

// Each line has ways to type one surname, which look the same in print, or nearly.
const typings = """
  O’Neill|O'Neill|O‘Neill|O´Neill|O&rsquo;Neill|O’NEILL
  Malá-Bílá|Malá\u{2010}Bílá|Malá\u{2011}Bílá|Malá–Bílá|Mala\u{301}-Bílá
  Novák|No\u{ad}vák|Nova\u{301}k|No&shy;vák|Nov&aacute;k
  Ernst & Young|Ernst &amp; Young|Ernst\u{a0}&\u{a0}Young|Ernst&nbsp;& Young
  """

test "how a surname is typed, in an entry or a label, changes neither its place nor its suffix" {
  ways = typings.lines()[each(0..4)].split('|').list()
  for first in ways {
    for second in ways {
      entries = ["{first} (2019). B", "{second} (2019). A"]
      expect repair(article_of("[{second} 2019](#ref-0)", entries), czech()).text
        == "[{second} 2019b](#ref-0)\n\n"
          + entry_line("1", "{second} (2019a). A")
          + entry_line("0", "{first} (2019b). B")
    }
  }
}

test "a label with a title settles after a coauthor is added" {
  expect_refused_or_settled(article_of("[Novákova Města (2019)](#ref-0)", ["Novák; Malá (2019)"]))
}

test "the number in a character reference isn't the year" {
  prose = "[Novák&#8239;2019](#ref-0) [Novák&#8239;2018](#ref-0)"
  repaired = repair(article_of(prose, ["Novák (2019)"]), czech())
  expect repaired.text == article_of(prose.replace("2018", "2019"), ["Novák (2019)"])
}

test "an entry is sorted by what a reader sees after a stray <!--" {
  entries = ["Novák (2019). A <!-- B\n\n  --> D", "Novák (2019). A C"]
  expect repair(article_of("", entries), czech()).text.contains("(2019a). A <!-- B")
}

test "sorting never makes a comment of a stray <!--" {
  (gap, first) = (each("\n", "\n\n"), each("Adam", "Žák"))
  entries = entry_line("a", "{first} (2019)") + "\n" + entry_line("b", "Malá (2019) <!-- c -->")
  text = "[Malá 2019](#ref-b) <!-- d{gap}{entries}"
  if gap == "\n" and first == "Žák" {
    expect repair(text, czech()) fails Refusal { problems: [Remark { line: 4, .. }] }
  } else {
    expect repair_twice(text) succeeds
  }
}

const comment_scraps: List<Text> = [" <!-- a", "\n  <!-- a", " -->", " <!-- a -->", "\n", "\n  a"]

fn comments(edit rng: random.Rng) -> Text {
  List.filled_by(rng.below(3), _ => pick(comment_scraps, edit rng)).join("")
}

test "an article with comments anywhere is refused, or repaired once and for all" (seed: u64) {
  var rng = random.new(seed)
  for _ in 0..50 {
    var text = "Viz{comments(edit rng)} [Novák 2019](#ref-a){comments(edit rng)}\n"
    for key in ["c", "b", "a"] {
      text.add(entry_line(key, "Novák (2019). {key}{comments(edit rng)}"))
    }

    expect_refused_or_settled(text)
  }
}

const prose_scraps: List<Text> = [
  "Malá a ",
  "Petr ",
  "J. ",
  "Novák ",
  "(",
  ")",
  ", ",
  ".",
  "-",
  "b",
  "*",
  " ",
  "\n",
  "\n\n",
  "\n> ",
  "<!--",
  "-->",
  "[Novák 2018](#ref-0)",
  "[2019](#ref-1)",
  "[Novák (2019)](#ref-1)",
  "[Novák 2019](#ref-3)",
]

// Leaves out the labels, and the warnings that a repair may settle. A series is warned of once, so
// after it's reordered the warning may come with another key.
fn doubts_about_prose(repaired: Repair, is_reordered: Bool) -> List<Text> {
  repaired.warnings
    .filter(
      warning => warning.message.contains("text before it")
        or warning.message.contains("belongs to")
    )
    .map(warning => Text(warning.message.split_text(if is_reordered { "): " } else { "] (" })[1]))
}

test "garbled text beside links is refused, or repaired for good and warned of on each run" (
  seed: u64,
) {
  entries = [
    "Novák, Jan (2018)",
    "Novák, Jan (2019)",
    "Novák, Petr (2019)",
    "Novák, Jan (v tisku)",
    "Malá, Eva (2019)",
  ]

  var rng = random.new(seed)
  for _ in 0..50 {
    prose = List.filled_by(2 + rng.below(6), _ => pick(prose_scraps, edit rng))
    text = article_of(prose.join(""), entries)
    expect_refused_or_settled(text)

    (once, twice) = repair_twice(text) catch _ { continue }
    is_reordered = once.has_reordered_series()
    expect doubts_about_prose(twice, is_reordered) == doubts_about_prose(once, is_reordered)
  }
}

const manuscript_scraps = """
  Novák|Novák |Nováka (|Malá |Jan |J. |Petr |Svoboda a |van |Forum 2000 |et al. |2018|2019|2019b
  v tisku|, 2019|; 2018|, s. 5|: |[1925] |(|)|[|]|, |.|-| a | | |*|_|!|\\|`|<i>|<!--|-->|&nbsp;
  Novák 2018|Novák (2018)|Malá 2019|[Novák 2018](#ref-0)|[2019](#ref-1)|](a)|www.|’
  """.split_in(ascii_set("|\n"))
    .map(Text)
  + ["\n", "\n\n", "\n> ", "\n- ", "\n# ", " | "].map(Text)

// Returns the prose with only the labels of its citations.
fn without_link_marks(text: Str) -> Text {
  article = articles.parse(text, czech())
  article.passages
    .map(passage => {
      passage.citations.map(citation => citation.before + citation.label).join("") + passage.end
    })
    .join("")
}

fn plain_warnings(repaired: Repair) -> List<Remark> {
  repaired.warnings.filter(warning => warning.message.contains("isn't linked"))
}

test "a garbled manuscript is refused, or linked and repaired once and for all" (seed: u64) {
  entries = [
    "Novák, Jan (2018)",
    "Novák, Jan (2019a). B",
    "Novák, Jan (2019b). A",
    "Novák, Petr (2019)",
    "Novák, Jan; Malá, Eva (v tisku)",
    "Malá, E. (2019)",
    "Forum 2000 (2018)",
  ]

  var rng = random.new(seed)
  for _ in 0..50 {
    prose = List.filled_by(2 + rng.below(9), _ => pick(manuscript_scraps, edit rng))
    text = article_of(prose.join(""), entries)
    expect_refused_or_settled(text)

    (once, twice) = repair_twice(text, link: true) catch _ { continue }
    expect plain_warnings(twice).size == plain_warnings(once).size

    var added = List<Remark>()
    keyed = keys.add(text, czech(), edit added)
    plain = Draft(keyed, czech()).plain_citations().filter(citation => citation.can_be_linked)
    linked = plain_citations.linked(keyed, plain, edit added)
    expect without_link_marks(linked) == without_link_marks(keyed)
  }
}

const same_author = "Týž Táž Tíž Titíž Tentýž Tatáž Idem Eadem".words().map(Text)

// Each has ^ for a word that stands for the author of the entry above.
const ways_to_repeat: List<Text> = [
  "^ (2019)",
  "^, 2019",
  "^ 2019",
  "^. 2019",
  "*^* (2019)",
  "\\[^\\] (2019)",
  "^ (ed.) (2019)",
  "^, (ed.) (2019)",
  "^ (vyd.) (2019)",
  "^ a kol. (2019)",
  "^ – Malá, Eva (2019)",
  "^ a Malá, Eva (2019)",
  "^ — Malá, Eva (2019)",
  "Malá, Eva; ^ (2019)",
  "Malý, Jan (2019)",  // This one has its name, and may move.
]

// Returns the entry in which a reader finds the name of this title's author.
fn entry_naming(title: Str, text: Str) -> Text {
  above = text.split_text(title)[0].lines()
  Text(above.last_where(line => line.contains(", Jan")) else "")
}

test "no work comes to stand under another author" (seed: u64, link: Bool) {
  var rng = random.new(seed)
  for _ in 0..20 {
    word = pick(same_author, edit rng)
    typed = pick([word, unicode.upper(word), unicode.lower(word), unicode.nfd(word)], edit rng)
    var entries = ["Adam", "Novák", "Svoboda", "Žák"].map(name => "{name}, Jan (2010)")
    rng.shuffle(edit entries)
    at = 1 + rng.below(entries.size)
    entries.insert(at, pick(ways_to_repeat, edit rng).replace("^", typed) + ". Hrady")

    text = article_of("", entries.map(entry => entry[..]))
    repaired = repair(text, czech(), link) catch Refusal(refusal) {
      expect refusal.problems is [problem] and problem.line == 3 + at
      expect refusal.problems[0].message.contains("the author's name")
      continue
    }

    expect entry_naming("Hrady", repaired.text) == entry_naming("Hrady", text)
  }
}
