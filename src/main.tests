// These tests run the real main on a simulated machine, for its options, its exit codes and saving.
// A run that shows one rule is among the other tests of that rule.
import server/scenarios {
  CommandResult, check_all_or_nothing, check_concurrent, read_file, run_command, write_file,
}
import ./helpers { article_of }

const draft = article_of("[Novák 2019: 5](#ref-0)", ["Novák, Jan (2019)", "Novák, Petr (2019)"])
const repaired = draft.replace("[Novák", "[J. Novák")
const change = "a.md:1: [Novák 2019: 5] (0): becomes [J. Novák 2019: 5]\n"
const warning = "a.md:4: warning: entry 1: never cited\n"

const manuscript = "Viz Žák 2019.\n\n# Literatura\n- Žák (2019)\n- Adam (2019)\n"

pub fn with_article(text: Str, scene: fn()) {
  scenarios.run(main, autostart: false, files: [("a.md", text)], scene)
}

fn refusal(message: Str) -> CommandResult {
  CommandResult { exit_code: 2, stderr: "{message}\ncitefix: nothing was changed\n" }
}

// `word` has to be in the error, and the article has to stay as it was.
pub fn expect_refused(text: Str, word: Str, options: Str = "") {
  with_article(text, () => {
    result = run_command("{options}a.md")
    expect result.exit_code == 2 and result.stdout == "" and result.stderr.contains(word)
    expect read_file("a.md") == text
  })
}

test "repairs the article in place" with scenarios {
  byte_order_mark = each("", "\u{feff}")
  with_article(byte_order_mark + draft, () => {
    expect run_command("a.md") == CommandResult { stdout: change + warning }
    expect read_file("a.md") == byte_order_mark + repaired
    expect run_command("a.md --check") == CommandResult { stdout: warning }
  })
}

test "--check only reports" with scenarios {
  with_article(draft, () => {
    expect run_command("--check a.md") == CommandResult { exit_code: 1, stdout: change + warning }
    expect read_file("a.md") == draft
  })
}

test "--check fails for any change, and says what a repair would" with scenarios {
  text = each(
    article_of("[Adam 2019](#ref-1)", ["Žák (2019)", "Adam (2019)"]),
    article_of("", ["Žák (2019a)"]),
    article_of("[Žák 2019](#ref-0)", ["Žák (2019). B", "Žák (2019). A"]),
  )

  with_article(text, () => {
    checked = run_command("--check a.md")
    expect read_file("a.md") == text
    expect checked == CommandResult { ..run_command("a.md"), exit_code: 1 }
  })
}

test "a label can't send control characters to the terminal" with scenarios {
  with_article(draft.replace(": 5", ": 5\u{1b}[2J]"), () => {
    printed = run_command("a.md").stdout
    expect printed.contains("becomes") and not printed.contains("\u{1b}")
  })
}

test "one bad citation leaves the whole article as it was" with scenarios {
  text = "[Žák\n2019](#ref-x) {draft}"
  with_article(text, () => {
    expect run_command("a.md") == refusal("a.md:1: error: [Žák 2019] (x): no entry has this key")
    expect read_file("a.md") == text
  })
}

test "an article that's refused gets no keys" with scenarios {
  text = """
    O hradech (Novák 2019b).

    ## LITERATURA

    - Novák, Jan (2019). Hrady.
    - Novák, Jan (2019). Vsi.
    """

  expect_refused(text, "linked", "--link ")
}

test "sorts by a supplied alphabet" with scenarios {
  with_article(
    article_of("[Ha 2019](#ref-0) [Cha 2019](#ref-1)", ["Ha (2019)", "Cha (2019)"]),
    () => {
      expect run_command("a.md") == CommandResult {}
      write_file("latin", "a\nc\nh\n")
      expect run_command("--check --alphabet latin a.md").exit_code == 1
      expect run_command("--alphabet latin a.md")
        == CommandResult { stdout: "a.md:3: the bibliography is put in order\n" }
      write_file("bad", "a\nb\na\n")
      expect run_command("--alphabet bad a.md")
        == refusal("bad:3: error: \"a\" is in the alphabet twice")
    },
  )
}

test "ch is two letters in an alphabet that lacks it" with scenarios {
  text = """
    Viz [Hynek 2001](#ref-pole) a [Chalupa 2019](#ref-vsi).

    - <a id="ref-pole"></a>Hynek, Jan (2001). Pole.
    - <a id="ref-vsi"></a>Chalupa, Ivo (2019). Vsi.
    """

  stdout = "a.md:3: the bibliography is put in order\n"
  with_article(text, () => {
    write_file("latin.txt", "abcdefghijklmnopqrstuvwxyz".char_list().map(c => "{c}\n").join(""))
    expect run_command("--check --alphabet latin.txt a.md")
      == CommandResult { exit_code: 1, stdout }
  })
}

test "a file that can't be read" with scenarios {
  mode = each("", "--check ")
  with_article(draft, () => {
    expect run_command("{mode}x")
      == CommandResult { exit_code: 2, stderr: "citefix: \"x\": no such file or folder\n" }
    expect read_file("x") is none
    write_file("old", [0xe1])
    expect run_command("{mode}old")
      == CommandResult { exit_code: 2, stderr: "citefix: \"old\": it isn't UTF-8 text\n" }
  })
}

test "two runs at once act as if one ran after the other" with scenarios {
  second = each("a.md", "--check a.md")
  with_article(draft, () => check_concurrent("a.md", second))
}

test "two runs at once don't link an article twice" with scenarios {
  second = each("--link a.md", "a.md")
  with_article(manuscript, () => check_concurrent("--link a.md", second))
}

test "whatever fails, the article is the old one or the repaired one" with scenarios {
  with_article(draft, () => check_all_or_nothing("a.md"))
}

test "whatever fails, a manuscript gets all its keys and links or none" with scenarios {
  with_article(manuscript, () => check_all_or_nothing("--link a.md"))
}
