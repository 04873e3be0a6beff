// What joins the names of a work's authors, in each place where names are read. Labels and plain
// citations take the first joiner that matches, so the order counts there: "--" is before "-".

// The "i" that joins the years of a series isn't here, since "Novák i Malá" means a work of each.
pub const conjunctions = "a and &".words().map(Text)

// These join names even in the sentence before a link, where a comma may only end a clause.
pub const before_link = conjunctions + ["–"]

const usual = before_link + [",", "-", "/"]
const after_comma = conjunctions.map(conjunction => ", {conjunction}")

// A label is read as it's typed, so its "&amp;" isn't decoded. Its key says which name comes next,
// so a semicolon is safe there.
pub const in_label = after_comma + ["&amp;", "--"] + usual + [";"]

// These are decoded already, and have a space between their tokens. A semicolon joins only the
// authors of an entry, which `NameReader.names` sees to. Labels lack the two typographic hyphens.
pub const in_plain_citation = after_comma + ["- -"] + usual + ["\u{2010}", "\u{2011}"]

// These show that a list of names goes on, one token at a time. They have words such as "s" too,
// since the names after them are only noticed, and never rewritten.
pub const before_more_authors = usual + "&amp; ; und s se spolu společně".words().map(Text)

// These may follow "Týž" in an entry, once that's been cut at each semicolon and " – ".
pub const after_same_author = conjunctions + ["-", "—", "/"]
