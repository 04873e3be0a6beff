// What joins the years of a series, or the pages of a list. `name_joiners` has those for names.

// Only these join pages.
pub const spelled = "a i and".words().map(Text)

pub const all = spelled + ["&"]
