import ./alphabet { czech }
import ./helpers { article_of }

fn lines_of(remarks: [Remark]) -> List<Text> { remarks.map(each => "{each.line} {each.message}") }

test "a late reference takes its place, and old citations keep their works and pages" {
  before = """
    Podle [Nováka (2019, s. 15)](#ref-mesta) i jinde ([Novák 2019: 7–9](#ref-hrady)).

    - <a id="ref-mesta"></a>Novák, Jan (2019). Města.
      Praha.
    - <a id="ref-hrady"></a>Novák, Jan (2019). Hrady.
    - <a id="ref-ves"></a>Chalupa, Ivo (2001a). Ves. In [Novák 2019](#ref-mesta).
    """
  after = """
    Podle [Nováka (2019b, s. 15)](#ref-mesta) i jinde ([Novák 2019a: 7–9](#ref-hrady)).

    - <a id="ref-ves"></a>Chalupa, Ivo (2001). Ves. In [Novák 2019b](#ref-mesta).
    - <a id="ref-hrady"></a>Novák, Jan (2019a). Hrady.
    - <a id="ref-mesta"></a>Novák, Jan (2019b). Města.
      Praha.
    """

  line_break = each("\n", "\r\n")
  repaired = repair(before.replace("\n", line_break), czech())
  expect repaired.text == after.replace("\n", line_break)
  expect lines_of(repaired.warnings) == ["6 entry ves: never cited"]
  expect lines_of(repaired.changes) == [
    "1 [Nováka (2019, s. 15)] (mesta): becomes [Nováka (2019b, s. 15)]",
    "1 [Novák 2019: 7–9] (hrady): becomes [Novák 2019a: 7–9]",
    "3 the bibliography is put in order",
    "3 entry mesta: 2019 becomes 2019b",
    "5 entry hrady: 2019 becomes 2019a",
    "6 entry ves: 2001a becomes 2001",
    "6 [Novák 2019] (mesta): becomes [Novák 2019b]",
  ]

  expect repair(repaired.text, czech()).changes == []
}

test "every citation that can't be repaired is reported" {
  text = article_of("[Žák 2019](#ref-7)\n[Malá 2019](#ref-0)\n[Žák](#ref-0)", ["Žák, Jan (2019)"])
  expect repair(text, czech()) fails Refusal {
    problems: [
      Remark { line: 1, message: "[Žák 2019] (7): no entry has this key" },
      Remark { line: 2, message: "[Malá 2019] (0): the names don't match the entry's authors" },
      Remark { line: 3, message: "[Žák] (0): the entry's year has to be inside the link" },
    ],
  }
}
