fn found_in(text: Str) -> List<Text> {
  find_all(text).map(year => "{year.name}|{text[year.suffix_start..year.end]}")
}

expect found_in("Žák (2019b, s. 1234)") == ["2019|b", "1234|"]
expect found_in("12345 A2019 2019A 201 2019ž") == []
expect found_in("1990/91a, 1990--1995, 2019/3") == ["1990–91|a", "1990–1995|", "2019|"]
expect found_in("b.r.-a, v\u{a0}tisku, v tiskárně") == ["b. r.|-a", "v tisku|"]
expect [0, 1, 26, 27, 703].map(number => suffix("2019", number)) == ["", "a", "z", "aa", "aaa"]

test "a suffix reads back" (number: u16) {
  year = each("2019", "1990–91", "b. r.", "v tisku")
  letters = suffix(year, number)
  expect found_in("({year}{letters})") == ["{year}|{letters}"]
}

test "suffixes rise with their numbers" {
  for number in 0..20_000 {
    (letters, next) = (suffix("2019", number), suffix("2019", number + 1))
    expect (letters.size, letters) < (next.size, next)
  }
}
