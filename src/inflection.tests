fn is_recognized(text: Str, name: Str, article: Str = "") -> Bool {
  Forms(["Novák", "Nováková"], article).skip("{text} (2019)", name) == " (2019)"
}

const declensions = """
  Novák: NOVÁK, Nova\u{301}ka, Novákovi, Novákem, Novákův, Novákova, Novákově, Novákových
  Nováková: Novákové, Novákovou
  Svoboda: Svobody, Svobodovi, Svobodu, Svobodou, Svobodův
  Černý: Černého, Černému, Černém, Černým
  Krejčí: Krejčího, Krejčímu, Krejčím
  Beneš: Beneše, Benešem
  Havlíček: Havlíčka, Havlíčkovy
  Němec: Němce, Němcem
  Havel: Havla, Havlův
  Vaněk: Vaňka, Vaňkovi
  Baťa: Bati, Baťou
  Purkyně: Purkyněho, Purkyněm, Purkyňův
  Goethe: Goetha, Goetheho
  Eco: Eca, Ekem
  Kennedy: Kennedyho, Kennedym
  Aristotelés: Aristotela
  Tolstoj: Tolstého
  Butler: Butlerová, Butlerové, Butlerovou
  O'Neill: O’Neilla
  Lévi-Strauss: Léviho-Strausse
  van Dijk: Van\u{a0}Dijka
  Česká národní banka: České národní bance, Českou národní bankou
  """

test "recognizes cases and possessives" {
  for line in declensions.lines() {
    (name, some(forms)) = line.cut(':') else panic("each line has a colon")
    for form in forms.split(',') { expect is_recognized(form.trim(), name) }
  }
}

test "another surname isn't a form" {
  expect not is_recognized(each("Nováková", "Novákové", "Nováček", "Novak", "Nová", ""), "Novák")
  expect not is_recognized("Černá", "Černý") and not is_recognized("Černého", "Černá")
  expect not is_recognized("Lévi", "Lévi-Strauss")
}

test "an article can declare irregular forms" {
  article = "<!-- forms of Kůň: Koně, Koněm -->"
  expect not is_recognized("Koněm", "Kůň")
  expect is_recognized("Koněm", "Kůň", article)
  expect not is_recognized("Koněm", "Novák", article)
}

test "a declared form may stand for several words" {
  expect is_recognized("ČNB", "Česká národní banka", "<!-- forms of Česká národní banka: ČNB, -->")
}
