// Reads "j.novák svoboda +" as J. Novák, Svoboda et al.
fn byline(text: Str) -> Byline {
  people = text.trim_suffix("+").words().map(word => match word.cut_last('.') {
    (initials, some(surname)) => Person { surname, initials }
    (surname, none) => Person { surname }
  })

  Byline { people, et_al: text.ends_with("+") }
}

fn of_2019(bylines: [Str]) -> List<Work> {
  bylines.map(text => Work { byline: byline(text), year: "2019" })
}

fn expect_labels(works: [Work], names: [Str], numbers: [Int]) {
  expect works.map(work => names_to_show(work.byline, [work.year], works)) == names.map(byline)
  expect suffixes(works) == numbers
}

test "one author, two authors and et al. don't clash" {
  works = of_2019(["j.novák", "p.novák k.malý", "r.novák k.malý e.bílá"])
  expect_labels(works, ["novák", "novák malý", "novák +"], [0, 0, 0])
}

test "works of different years don't clash" {
  works = of_2019(["j.novák"]) + [Work { byline: byline("p.novák"), year: "2020" }]
  expect_labels(works, ["novák", "novák"], [0, 0])
}

test "only the namesakes get initials" {
  expect_labels(of_2019(["j.novák", "p.novák"]), ["j.novák", "p.novák"], [0, 0])
  works = of_2019(["j.novák k.malý", "j.novák l.malý"])
  expect_labels(works, ["novák k.malý", "novák l.malý"], [0, 0])
}

test "initials are tried before coauthors" {
  works = of_2019(["j.novák k.malý e.bílá", "p.novák l.černý e.bílá"])
  expect_labels(works, ["j.novák +", "p.novák +"], [0, 0])
}

test "each work gets just the coauthors that it needs" {
  expect_labels(
    of_2019(["j.a j.b j.c", "j.a j.b j.c j.d", "j.a j.x j.c j.d"]),
    ["a b c", "a b c +", "a x +"],
    [0, 0, 0],
  )
}

test "suffixes go to those that names can't tell apart" {
  names = ["j.novák", "p.novák", "j.novák", "j.novák"]
  expect_labels(of_2019(names), names, [1, 0, 2, 3])
}

test "an author without a first name could be any namesake" {
  expect_labels(of_2019(["novák", "j.novák"]), ["novák", "novák"], [1, 2])
}

test "an entry that ends with et al. could be any longer list" {
  works = of_2019(["j.novák +", "j.novák k.malý", "j.novák k.malý e.bílá"])
  expect_labels(works, ["novák +", "novák malý", "novák +"], [1, 0, 2])
}
