test "a plain year goes on from a link, unless it's a page or the series has ended" {
  (own_pages, after, is_year) = each(
    ("", ", 2010).", true),
    ("", " a v tisku", true),
    ("", "</i>, [1925] 2010", true),
    ("", ", s. xii, 2020; 2010", true),
    (", s. 5", "; 2010", true),
    (", s. 5", ", 2010b", true),
    (", s. 5", ", 2010: 7", true),
    (", s. 5", ", 2010", false),
    (", 1968", "", false),
    ("", ": 2010", false),
    ("", "), 2010", false),
    ("", ". 2010 byl rok", false),
    ("", "; Malá 2010", false),
  )

  expect has_year_after(own_pages, after) == is_year
}

expect ["Novák 2019, ", "Novák (b. r., s. 1234; ", "*Novák 2019* a "].all(has_year_before)
expect not ["Novák, ", "Forum 2000 (", "Malá 2001; Novák, ", "(2019), "].any(has_year_before)
