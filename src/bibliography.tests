import server/scenarios { CommandResult, run_command }
import ./alphabet { czech }
import ./articles
import ./helpers { entry_line }
import ./main { with_article }

fn sorted_keys(text: Str) -> List<Text> {
  sorted(articles.parse(text, czech()).entries, czech()).map(entry => entry.key)
}

// Checks that entries that are given backward are put in this order.
fn expect_order(texts: [Str]) {
  keys = List.filled_by(texts.size, at => "{at}")
  lines = List.filled_by(texts.size, at => entry_line(keys[at], texts[at]))
  expect sorted_keys(lines.reversed().join("")) == keys
}

test "by surname, first names and then coauthors" {
  expect_order([
    "Hynek, Petr (2020)",
    "Chalupa, Adam (2019)",
    "Novák, Hugo (2018)",
    "Novák, Chrudoš (2017)",
    "Novák, Chrudoš; Cibulka, Jan (2016)",
    "Novák, Chrudoš; Čapek, Jan (2015)",
    "Nováková, Alena (2014)",
  ])
}

test "an entry that ends with et al. follows all the works of its named authors alone" {
  expect_order([
    "Novák, Jan (2020)",
    "Novák, Jan et al. (2018)",
    "Novák, Jan; Adam, Ivo (2017)",
    "Novák, Jan; Adam, Ivo a kol. (2016)",
  ])
}

test "then by year, with undated works first and forthcoming ones last" {
  expect_order(["Žák (b. r.)", "Žák (1999)", "Žák (2019)", "Žák (v tisku)"])
  expect_order(["Žák (n. d.)", "Žák (1999–2001)", "Žák (2000)", "Žák (in press)"])
}

test "then by title, whatever the markup and the old suffixes" {
  expect_order([
    "Žák (2019d) „Hrady“.",
    "Žák (2019c). *Chrámy*. Praha.",
    "Žák, 2019b: Chrámy a kaple.",
    "Žák (2019a). Města.",
    "Žák (2019). <em>Zámky</em>.",
  ])
}

test "a citation inside an entry doesn't count, since a repair may reword it" {
  expect_order(["Žák (2019). In [Zeman 2019](#ref-x). A", "Žák (2019). In [Adam 2019](#ref-y). B"])
}

test "each list is sorted by itself, and ties stay in their order" {
  sources = entry_line("b", "Žák (2019b)") + entry_line("a", "Žák (2019a)")
  expect sorted_keys("{sources}# Literature\n{entry_line("c", "Adam (2019)")}") == ["b", "a", "c"]
}

test "suffixes run through all the lists" {
  text = entry_line("z", "Žák (2019). Z")
    + "# Literature\n"
    + entry_line("b", "Žák (2019a). B")
    + entry_line("a", "Žák (2019). A")
    + entry_line("adam", "Adam (2019c)")

  bibliography = Bibliography(articles.parse(text, czech()).entries, czech())
  expect bibliography.entries.map(entry => "{entry.key} {entry.suffix}")
    == ["z a", "adam ", "a b", "b c"]
}

test "the suffixes of a forthcoming work reach other lists, and citations in entries"
    with scenarios {
  text = """
    Viz [Chalupa v tisku](#ref-vsi) a [Hynek 2001](#ref-recenze).

    ## Prameny

    - <a id="ref-vsi"></a>Chalupa, Ivo (v tisku). Vsi.

    ## Literatura

    - <a id="ref-hrady"></a>Chalupa, Ivo (v tisku). Hrady.
    - <a id="ref-recenze"></a>Hynek, Jan (2001). Recenze: [Chalupa v tisku](#ref-hrady).
    """

  stdout = """
    a.md:1: [Chalupa v tisku] (vsi): becomes [Chalupa v tisku-a]
    a.md:5: entry vsi: v tisku becomes v tisku-a
    a.md:9: the bibliography is put in order
    a.md:9: entry hrady: v tisku becomes v tisku-b
    a.md:10: [Chalupa v tisku] (hrady): becomes [Chalupa v tisku-b]

    """

  with_article(text, () => { expect run_command("a.md") == CommandResult { stdout } })
}

test "a link's address isn't part of the title" {
  expect_order(["Žák (2019). [Města](https://example.org).", "Žák (2019). Města a lidé."])
}

// Each has a ^ where the title goes.
const markups: List<Text> = [
  "^",
  "*^*",
  "<cite>^</cite>",
  "&bdquo;^&ldquo;",
  "[^](https://example.org/z_(1)_z \"Z\")",
  "[^][z]",
  "<a href=\"https://example.org\">^</a>",
  "<!-- z > y -->^",
]

test "markup never changes the order of titles" {
  (first, second) = (each(markups), each(markups))
  for (earlier, later) in [("Města", "Města a lidé"), ("A < B", "A < C > A"), ("Hrady", "Města")] {
    expect_order([
      "Žák (2019). {first.replace("^", earlier)}. Praha.",
      "Žák (2019). {second.replace("^", later)}. Brno.",
    ])
  }
}
