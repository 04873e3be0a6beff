// These try each reason by itself. series_order.tests has whole series that keep their order.
import ./slots { cut }

// Asks about the only citation in `prose`, as the first of its series.
fn holds(question: fn(Site) -> Bool, prose: Str, is_last: Bool = true) -> Bool {
  (slot, citation, after) = cut(prose)
  clause = if is_last { last_clause(citation.visible_after, after) } else { after }
  question(Site { slot, citation, after, clause, is_first: true, is_last })
}

test "a slot isn't clear if some of what stays could be its year's" {
  prose = each(
    "[Novák (2019), s. 5]#",
    "[2019)]#, s. 5",
    "[Novák 2019, s.]# 5",
    "[Novák 2019]#, s. <!-- 4 --> 5",
    "([Novák 2019]#, s.\n5) píše",
    "> ([Novák 2019]#, s. 5,\n> 7) píše",
    "[Novák 2019]# [1925]",
    "Novák [1925] [2019]#",
    "[Novák 2019]#, s. 5 n. Dále",
    "[Novák b. r.]# Dále",
  )

  expect not holds(Site.is_clear, prose)
}

test "what follows in another block or sentence leaves a slot clear" {
  after = each("\n2. Dále", ".[^1]\n\n5.", ",\n\n5.", " | 5 |", ", s. 5 n.) Dále")
  expect holds(Site.is_clear, "1. [Novák 2019]#{after}")
}

test "pages may be left beyond a plain end, even past a bracket or a wrapped line" {
  prose = "([Novák 2019]#" + each("), s. 5", "; s. xii", ")[^1], s. 5", "), s.\n15) píše")
  expect holds(Site.ends_plainly, prose) and holds(Site.leaves_pages, prose)
}

test "a plain year is found on either side of a link, even beyond a plain end" {
  prose = each("([Novák 2019]#,\n2010) píše", "([Novák 2019]#;\n2010) píše", "Novák 2010, [2019]#")
  expect holds(Site.has_plain_year, prose)
}

expect not holds(Site.has_plain_year, "Malá 2010, [Novák 2019]#, s. 2010")
expect not holds(Site.is_clear, "| [Novák 2019]# | 5 | ", is_last: false)
expect holds(Site.leaves_number_between_links, "[Novák 2019]#[^1], ", is_last: false)
expect holds(Site.leaves_word_in_link, "[Novák 2019, díl <i>II</i>]#")
expect holds(Site.leaves_first_edition, "Novák [1925] [2019]#")
expect holds(Site.takes_period_of_sentence, "[Novák 2019]#, s. 5 n. Dále")
expect holds(Site.has_two_periods, "[Novák 2019]#, *s. 5 n.*.")
