# Notes

## Open questions about the spec
- **What format is an article in?** The spec doesn't say. We take Markdown, where a link's target is a key that readers don't see.
- **Who supplies the alphabet?** A Czech one comes with the program, and `--alphabet` takes a journal's own.
- **Which is right when a label names one author and its key another?** Either could be the slip, so the article is refused and a person decides.
- **How are Jan Novák and Josef Novák told apart?** By year suffixes. The spec lists initials, coauthors and suffixes, and a full first name would have to be inflected.
- **Is the 2018 of "Novák 2019, 2018" a page or a second work?** If a Novák has an entry of that year, it could be either, so the article is refused. Otherwise it's kept as a page.
- **Should a link that holds only part of its citation be refused?** We take the link at its word. So the Malá of "Malá a [Novák 2019]", the b of "[Novák 2019]b" or "[Novák 2019a], b", and the Petr of "Petr Novák ([2019])" aren't checked, and can mislead a reader with no warning. Refusing them would also refuse some ordinary sentences.
- **Is a wrong year in a label corrected or refused?** It's corrected, with a warning. But the number may have been a page with no year before it, as in "Novák, 1234", and then only the report still has it.
- **May two works share a suffix?** They may if initials or coauthors tell them apart. A Novák with no first name, Jan Novák and Petr Novák get 2019a, 2019b and 2019b. The alternative is a, b and c.
- **Should an entry such as "Novák P. (2019)", with no comma, be refused?** It's read as an institution, like "Deník N", so it doesn't clash with other Nováks. A citation "Novák 2019" of it is refused.
- **Which Markdown is it?** A comment runs to the next `-->`, even over paragraphs, so a stray `<!--` hides the citations up to there. Indented text and `<code>` count as prose, so their citations are repaired.

## Rules that must always hold
1. Every citation identifies exactly one bibliography entry, the same one as before.
2. A citation has no initials or coauthors that it could do without.
3. Year suffixes appear only where names can't tell works apart, and follow the bibliography's order.
4. The bibliography is in the alphabet's order, and no entry is lost. Uncited works are reported.
5. A surname keeps the ending that the author gave it.
6. Page numbers stay with their citations, and the rest of the article isn't touched.
7. An article is repaired completely or left as it was, and a second run changes nothing.

## Other rules that a user would notice
- Labels are "Novák", "Novák a Malá" and, from three authors, "Novák et al.". A label that already has "a kol." keeps it, and keeps its separators while its list of names is unchanged.
- A label is refused if it goes on with coauthors in another way, as in "Novák s Malou", "Novák s kolegy" or "Novák et al" without its period. So is "Novák P.", or another capitalized word right after a surname that has no ending.
- Only works of the same year clash. Initials are tried first, then coauthors, then suffixes. Uncited entries count, since a reader can find them.
- A person gets all their initials or none, and Chrudoš's is "Ch.". An ordinary space follows new initials. A first name that's spelled out in the link stays, in place of its initial.
- Surnames are the same whatever their case, their kind of apostrophe or hyphen, or their soft hyphens.
- A name in a citation needs its capital letter, so "nového" isn't Nový. A capitalized word before the names, such as "Viz" or "Srv.", has to be outside the link.
- Where the bibliography's surnames are in capitals and a label's aren't, an added coauthor's are lowered, unless the entry gives no first name, as for ČSÚ.
- An entry that gives no first name, or ends with "et al.", could be any of its namesakes, so they get suffixes.
- Suffixes run a to z, then aa. There's no suffix ch. After a word they take a hyphen: "v tisku-a".
- A label's year or initials are corrected from its entry, with a warning.
- In "[1925] 2019" and "2019 [1925]", the year in brackets is a first edition's, and the other one counts. An entry with a date such as 2019-05-12 is refused.
- A number after "s.", "str.", "§" or the like is a page, and so is the rest of its list, so "Novák, s. 2019" is refused for having no year, and "Novák 2019s. 5" for its missing space. A number after a colon is a page too, unless it's the entry's year right after the names.
- A link holds one work. It's refused if it also has another year in which its first author's surname has an entry, a name and a year after its own year, or a second suffix, as in "2019a, b". A number right after "s." or a colon doesn't count, and nor does a year in square brackets.
- In "Novák 2018, 2019", the first citation shows whatever either year needs. If the names are outside the link and would need additions, the article is refused. So it is if the names don't identify the later work, or spell out a first name that isn't its author's. A series ends at a blank line, a closing parenthesis or any word but a conjunction or a mark of pages.
- A lone year belongs to the last names before it that begin with its first author. If those are exactly the authors of another entry of that year, the article is refused. There's a warning if they differ in another way, if there are none, or if another first author of that year is joined to them or stands right before the link.
- A warning also says when an inflected surname is another author's (Vaněk and Vaňka), and when new initials repeat a first name before the link.
- Entries sort by each author's surname and first names, then by year, then by title. Undated works come first and forthcoming ones last. Ties keep their order.
- Case, punctuation, markup and the addresses of links don't count in sorting. A letter that the alphabet lacks sorts with its base letter, or else after the alphabet. Numbers come last, by value.
- Each list of entries, such as sources and literature, is sorted by itself. Suffixes run through all of them.
- Blank lines and unindented comments between entries stay where they are, and indented ones move with their entry.
- A citation inside an entry is repaired too, and counts as citing its work.
- An unknown or repeated key, an item of the bibliography without a key, or a link to `#ref-` of another form stops the whole repair.
- Files are UTF-8. The report's line numbers are those from before the repair.
