import ./helpers { repaired_label }
import ./remarks { Remark }
import ./repairs { Refusal }

// The labels below are of the first of these, which is Novák 2019b.
const shelf: List<Text> = [
  "Novák, Jan (2019). B",
  "Novák, Jan (2019). A",
  "Novák, Jan (2018)",
  "Novák, Petr; Malá, Eva (v tisku)",
  "Malá, Eva (1968)",
]

test "a label that names a second work is refused" {
  label = each(
    "Novák 2018, 2019",
    "Novák 2019, 2018",
    "Novák 2019a, 2019b",
    "Novák 2019, s. 5; 2018",
    "Novák 2019: 5, 2018: 7",
    "Novák 2019, s. 1234; 2018, s. 7",
    "Novák 2019 a v tisku",
    "Novák (2018) a (2019)",
    "2018 i Novák 2019",
    "2019, 2018",
    "Novák 2019; Malá 1968",
    "Novák 2019, s. 5, cit. podle Černého a kol. (2001)",
    "Novák 2019a, b",
    "Novák (2019a,b)",
    "Novák 2019a a b, s. 5",
    "Novák 2019a–c: 5",
    "Novák 2019 b",
    "Novák 2019*b*",
  )

  message = "[{label}] (0): this may name a second work, so move that part out of the link"
  expect repaired_label(label, shelf) fails Refusal { problems: [Remark { line: 1, message }] }
}

test "pages that look like another work stay as they are" {
  kept = each(
    ", s. 2018",
    ": 2018",
    ", S. 2018",
    ", s. 2018, 2019 a 2020",
    ", s. 2018–2019",
    ", s. 5, pozn. 2018",
    ", s. XII, 1234",
    ", 1968",
    " [2018]",
    ", obr. 3a, b",
    ", f. 5",
    ", x",
    " a jinde",
  )

  expect repaired_label("Novák 2019{kept}", shelf) == "Novák 2019b{kept}"
}

expect repaired_label("Novákův rok 1968 (2019)", shelf) == "Novákův rok 1968 (2019b)"
