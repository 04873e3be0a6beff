// Each case has its pages between ⟨ and ⟩.
fn unmarked(case: Str) -> Text { case.replace("⟨", "").replace("⟩", "") }

fn marked(text: Str, span: Span) -> Text {
  "{text[..span.start]}⟨{text[span.start..span.end]}⟩{text[span.end..]}"
}

test "a label's pages leave out its separator, and what it closes" {
  case = each(
    "⟨⟩",
    "⟨⟩)",
    "⟨⟩, a",
    "⟨⟩], s. 5",
    "⟨, s. xii, obr. 3⟩",
    "⟨ [1925]: 5 (tab. 2)⟩)",
    "⟨, s. 5⟩).",
    "⟨, s. 5⟩.",
    "⟨, s. 5 n.⟩;",
    "⟨, s. 5⟩ (pozn. 3",
    "⟨, passim⟩ a",
    "⟨, *s. 5*⟩**",
    "⟨, s. 5⟩</i>",
    "⟨: 3⟩--><!--",
    "*</b>⟨, s. 5⟩",
    "⟨⟩, s. 5*, 7",
  )

  expect marked(unmarked(case), in_label(unmarked(case))) == case
}

test "the pages after a link are a list of numbers" {
  case = each(
    "⟨⟩; [",
    "⟨, s. 5⟩, [",
    "⟨: 5–7⟩ a [",
    "⟨, 15⟩).",
    "⟨ str.&nbsp;5, 7 a 9; 20⟩. Pak 3",
    "⟨, s.\n> 5--7 n.⟩, [",
    "⟨, s. 5n.⟩)",
    "⟨, s. 5 a násl.⟩)",
    "⟨, s. 5 ff⟩)",
    "⟨, § 12⟩ praví",
    "⟨, s. 5–7⟩ a jinde",
    "⟨, s. 5⟩, i když",
    "*⟨, _s. 5_⟩; [",
    "⟨⟩, s. 5, 12 let poté",
    "⟨⟩, 2. vydání",
    "⟨⟩, 15 % hradů",
    "⟨⟩ a 5 dalších",
    "⟨⟩ s 5 hrady",
    "⟨⟩. 5)",
    "⟨⟩), s. 5",
  )

  expect marked(unmarked(case), after_link(unmarked(case))) == case
}

fn leaves_pages(text: Str) -> Bool {
  span = after_link(text)
  may_be_left(text[..span.end], text[span.end..])
}

test "pages that aren't found whole are noticed" {
  expect leaves_pages(
    each(
      ", s. xii píše",
      ", s. 5, xii)",
      ", s. 5, pozn. 3",
      ", s. 5, 12 let poté",
      ", s. 3.2",
      ", S. 5",
      ", obr. 3)",
      ", díl II.",
      ", passim",
      ", a to zejména na s. 5",
      ": 5 hradů",
      " (s. 5)",
      "), s. 5",
      " [1925]",
      " \\\\1925\\\\ píše",
      "[^1], s. 5",
      ", <i>s. 5</i>",
    )
  )
}

test "other numbers aren't taken for pages that are left" {
  expect not leaves_pages(
    each(
      "",
      ").[^12]",
      ") píše na s. 5",
      "). 12 hradů zaniklo",
      ", s. 5). V roce 1348",
      ", s. 5. V Praze",
      ", s. 5, i když",
      ", s. 5 a Malá 2001, s. 7",
      ", V. Malá 2001",
      " a 5 dalších",
      " pracuje s 5 hrady",
      " uvádí tyto počty: 5",
      " píše o roce 1348.",
      " v roce 1348.",
      "), 2015.",
    )
  )
}

expect may_be_left(" s. 5", ", 1234") and not may_be_left("s. 5", ", 1234")
