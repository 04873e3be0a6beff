fn is_rising(letters: Alphabet, texts: [Str]) -> Bool {
  keys = texts.map(text => letters.sort_key(text))
  every i in 1..keys.size { keys[i - 1] < keys[i] }
}

test "ch is one letter, between h and i" {
  expect is_rising(czech(), ["Cibulka", "Czech", "Čapek", "Hynek", "Chalupa", "CHYTIL", "Ilek"])
  expect is_rising(czech(), ["Macek", "Mahler", "Mácha", "Majer"])
  expect is_rising(czech(), ["Mac Hale", "Macek"])
}

test "č, ř, š and ž are letters of their own" {
  expect is_rising(czech(), ["Rys", "Řezáč", "Sýkora", "Šafařík", "Zvěřina", "Žák"])
}

test "other accents only break ties" {
  expect is_rising(czech(), ["Ďurych", "Dvořák", "Novak", "Novák", "Novakova", "Nováková"])
  expect is_rising(czech(), ["Kura", "Kúra", "Kůra", "Küra", "Kurb"])
}

test "names are compared word by word" {
  expect is_rising(czech(), ["", "Nová", "Nová-Malá", "Nová Zelená", "Nováček"])
}

test "other scripts follow the alphabet, and numbers come last, by value" {
  expect is_rising(czech(), ["Łuk", "Žák", "Бахтин", "Лотман", "2 díly", "010 dílů", "11 dílů"])
}

test "case, punctuation and the encoding of accents don't count" {
  letters = czech()
  expect letters.sort_key("*„ČAS“* – a O'Neill.") == letters.sort_key("c\u{30c}as a oneill")
}

test "another alphabet gives another order" {
  expect is_rising(parse("\u{feff}C\r\nd # a comment\r\nDŽ\r\nh\r\n"), ["ch", "dh", "džc", "h"])
}

expect czech().first_letter("Christian") == "Ch"
expect czech().first_letter("Cyril") == "C"
expect parse("a\nb A") fails Remark { line: 2, message: "\"A\" is in the alphabet twice" }
expect parse("a, á\nb") fails Remark { line: 1, message: "\"a,\" isn't a letter" }
expect parse("a b c") fails Remark { line: 1, .. }
expect parse("") fails Remark { line: 1, .. }

test "any text sorts before itself with another word added" (text: Text) {
  expect is_rising(czech(), [text, "{text} a"])
}
