import server/scenarios { CommandResult, run_command }
import ./main { with_article }

expect Source("č `ř` ``a`b`` \\[ ~a <b>").visible == "č ```` ``````` \\\\ ~a <b>"
expect Source("a<!-- `\n-->b <!-- c").visible == "a          b <!-- c"
expect Source("a ` b\n\nc ` d").visible == "a ` b\n\nc ` d"
expect Source("- O`Neill\n- O`Hara").visible == "- O`Neill\n- O`Hara"
expect Source("~~~~\n~~~\n\n~~~~\r\na").visible == "~~~~~~~~~~~~~~\r\na"
expect Source("```a``` b\nc").visible == "``````` b\nc"
expect Source("a\n> ```\n> b").visible == "a\n> ```````"

table Token     | text: Str {
  tick          | "`"
  fence         | "```"
  tildes        | "~~~"
  open_comment  | "<!--"
  close_comment | "-->"
  backslash     | "\\"
  newline       | "\n"
  crlf          | "\r\n"
  bullet        | "- "
  space         | " "
  letter        | "ž"
}

test "offsets in the visible text are offsets in the whole" (tokens: List<Token>) {
  text = tokens.map(token => token.text).join("")
  source = Source(text)
  expect source.visible.size == text.size
  for at, byte in source.visible.bytes { expect byte == text[at] or byte is '`' | '~' | '\\' | ' ' }
  for item in items_of(text).join([]) { expect item.starts_with("-") }
}

fn items_of(text: Str) -> List<List<Text>> {
  Source(text).lists().map(items => items.map(item => Text(text[item.start..item.end])))
}

test "an item has its indented lines, and other text ends the list" {
  expect items_of("\u{feff}- a\r\n  b\r\n\r\n  c\r\n\r\n* d\n\ntext\n- e\n# f\n- g\n\n* * *")
    == [["- a\r\n  b\r\n\r\n  c", "* d"], ["- e"], ["- g"]]
}

test "a comment doesn't end a list, and is never cut in two" {
  expect items_of("- a <!--\n- b\n-->\n<!-- c -->\n- d\n  <!-- e -->")
    == [["- a <!--\n- b\n-->", "- d\n  <!-- e -->"]]
}

expect Source("- a\nb\nc").lists() == [[Item { start: 0, end: 7, unindented: 4 }]]

expect Source("[^1]: O`Neill [a](#ref-a)\n[^2]: O`Hara").visible.contains("#ref-a")
expect Source("1. ~~~\n   ~~~\n\n[a](#ref-a)").visible.contains("#ref-a")

// `opening` begins a block, and `indent` begins each of its further lines. A block that holds only
// one line has none.
table Block     | opening: Str | indent: Str? {
  paragraph     | "\n"         | ""
  heading       | "# "         | none
  bullet        | "- "         | "  "
  nested        | "  * "       | "    "
  numbered      | "1. "        | "   "
  long_list     | "12) "       | "    "
  quotation     | "> \n> "     | "> "
  quoted_bullet | "> - "       | ">   "
  footnote      | "[^1]: "     | "    "
  table_row     | "| "         | none
}

fn shows_link(text: Str) -> Bool { Source(text).visible.contains("#ref-") }

test "a backtick never hides a link by reaching into another block" {
  (first, second) = (each(Block.all), each(Block.all))
  expect shows_link("{first.opening}O`Neill [a](#ref-a)\n{second.opening}O`Hara")
  if first.indent is none {
    expect shows_link("{first.opening}O`Neill\n[a](#ref-a) O`Hara")
  }
}

test "code hides the links in its own block, and none after it" {
  (block, fence) = (each(Block.all), each("`", "```", "~~~"))
  indent = block.indent else return
  code = "{block.opening}{fence}\n{indent}[a](#ref-a)\n{indent}{fence}"
  expect not shows_link(code)
  expect shows_link("{code}\n\n[a](#ref-a)")
}

test "a fence ends with its quotation, and a quotation inside one doesn't end it" {
  expect shows_link("> ```\n> code\n\n[a](#ref-a)")
  expect not shows_link("```\n> ```\n\n[a](#ref-a)\n```")
}

test "a comment reaches past a blank line exactly when it begins its line" {
  (block, before) = (each(Block.all), each("", "  ", "a ", "`a`", "<!-- a --> "))
  (indent, newline) = (block.indent else return, each("\n", "\r\n"))
  opening = "{block.opening}{before}<!-- b{newline}{indent}"
  expect not shows_link("{opening}[a](#ref-a) -->")
  for ending in ["-->", "<!-- c -->"] {
    expect shows_link("{opening}{newline}{indent}[a](#ref-a) {ending}") == not before.is_blank()
  }
}

test "a stray <!-- doesn't hide the next paragraph" with scenarios {
  text = """
    Šipka <!-- míří vlevo.

    O hradech ([Novák 2019](#ref-hrady)).

    <!-- vyřazeno:

    ([Novák 2019](#ref-neni)) -->

    O vsích ([Novák 2019b](#ref-vsi)).

    - <a id="ref-hrady"></a>Novák, Jan (2019a). Hrady.
    - <a id="ref-vsi"></a>Novák, Jan (2019b). Vsi.
    """

  with_article(text, () => {
    stdout = "a.md:3: [Novák 2019] (hrady): becomes [Novák 2019a]\n"
    expect run_command("--check a.md") == CommandResult { exit_code: 1, stdout }
  })
}

expect not shows_link("\u{feff}<!--\n\n[a](#ref-a) -->")
expect Source("a <!-- b\n\nc <!-- d --> e").visible == "a <!-- b\n\nc            e"

expect without_markup("*<b>Žák</b>* &amp; _a < b_") == "Žák & a < b"
