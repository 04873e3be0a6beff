import ./helpers { entry_line }

// Has a line for each paragraph, with a space between its tokens and one ` for what's hidden.
fn seen(text: Str) -> Text {
  lines = paragraphs(Source(text)).map(paragraph => {
    var line = tokens(paragraph.shown).map(token => token.text).join(" ")
    while line.contains("` `") { line = line.replace("` `", "`") }
    line
  })

  lines.filter(line => not line.is_empty()).join("\n")
}

expect seen("_O&rsquo;Neill_&#160;a *Žák*\\ (a_b, <i>5</i>)") == "O’Neill a Žák ( a_b , 5 )"
expect seen("a [1925] \\[1925\\] [2019b] <!-- c -->") == "a [ 2019b ]"

test "code, links and tags are hidden" {
  markup = each(
    "`Žák 2019`",
    "[Žák 2019](https://a.org/b_(c) \"Žák 2019\")",
    "[viz [1] Žák\n`kód` 2019](#top)",
    "[Žák 2019][web]",
    "[Žák 2019][]",
    "[ŽÁK 2018]",
    "[^Žák,2019]",
    "<a href=\"b\">Žák 2019</a>",
    "<img alt=\"Žák 2019\">",
    "<https://a.org/Žák,2019>",
    "www.a.org/Žák(2019)",
  )

  expect seen("(a {markup}) b\n\n[Žák 2018]: a.org \"Žák 2019\"") == "( a ` ) b\n`"
}

test "brackets that make no link hide nothing" {
  text =
    each("[Žák 2019]", "[Žák 2019][^1]", "[^1](Žák 2019)", "[^1]: Žák 2019", "[1]: viz Žák 2019")
  expect seen(text).contains("Žák 2019")
}

expect seen("a < b, <Žák 2019> (https://a.org/Žák,2019)") == "a < b , < Žák 2019 > ( https ` )"

test "a linked citation's label stays in view" {
  [found] = paragraphs(Source("a [Žák [1925] 2019](#ref-x \"y\"), 5")) else panic("it's one line")
  expect found.shown.words().list() == ["a", "Žák", "2019", ",", "5"]
  expect found.links == [Link { label: Span { start: 3, end: 20 }, key: "x" }]
}

test "a paragraph ends with its block" {
  text = each("a\n\nb", "# a\nb", "a\n- b", "> a\n>\n> b", "a\n1. b", "9) a\n10) b", "| a\n| b")
  expect seen(text).lines().size >= 2
}

test "a wrapped line may begin with a year or a page" {
  text = each("(a\n2019) b", "a (s.\r\n15) b", "> a\n> 2019. b", "1. (a\n   2019) b")
  expect seen(text).lines().size == 1
}

test "entries are left out, with or without their keys" {
  text = "a\n{entry_line("x", "Žák (2019)")}\n  b\n# Literatura\n- c\n# d\n- e"
  expect seen(text) == "a\n# Literatura\n# d\n- e"
}

test "front matter and blocks of HTML aren't Markdown" {
  text = "---\ntitle: a\n---\n\n<td>b</td>\n\n<i>c</i>"
  found = paragraphs(Source(text)).filter(each => ["a", "b", "c"].any(c => each.shown.contains(c)))
  expect found.map(each => each.is_markdown) == [false, false, true]
}

const scraps =
  "[|]|(|)|](#ref-|<a href>|</a>|<i|>|://|\\[|1925|ž|\n|:|_|'|&|^| ".split('|').map(Text)

test "offsets in a paragraph are offsets in the article" (picks: List<u8>) {
  text = picks.map(pick => scraps[Int(pick) % scraps.size]).join("")
  for paragraph in paragraphs(Source(text)) {
    for token in tokens(paragraph.shown) {
      if token.text == "`" { continue }  // Each hidden byte is a token.
      expect token.text == html.unescape(text[paragraph.start..][token.start..token.end])
    }
  }
}
