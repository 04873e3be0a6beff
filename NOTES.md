# Notes

## Open questions about the spec
None.

## Rules that must always hold
The exceptions are bugs that haven't been mended. The limits in README.md show each one.

1. Every citation identifies exactly one bibliography entry, the same one as before. The known exceptions are a surname with a particle, a suffix that's written another way, and an entry or a citation that isn't seen.
2. A citation has no initials or coauthors that it could do without.
3. Year suffixes appear only where names can't tell works apart, and follow the bibliography's order.
4. The bibliography is in the alphabet's order, and no entry is lost. Uncited works are reported. The known exceptions are an entry after a stray space, and an alphabet that lists ß.
5. A surname keeps the ending that the author gave it.
6. Pages, figures and volumes stay with their work, and the rest of the article isn't touched. The known exceptions are what a reordered series leaves behind, a series across a table's cells, a page that's taken for the year, and text that a stray space joins to an entry.
7. An article is repaired completely or left as it was, without new keys, and a second run with the same options neither changes nor refuses a repaired one. The known exception is a series inside an entry, whose new order can make a second run move that entry.
8. A warning about the text before a citation never changes what's written, and comes on every run until that text is corrected.
9. A plain citation is linked only to the one entry that it fitted as typed. One that's left plain never comes to mean another work. The known exceptions are a plain citation that isn't seen, and a name that's taken for someone else's.
10. Linking adds only anchors and link marks. It changes no existing key, and no text that a reader sees. The known exception is a link that's written where Markdown doesn't read one.
11. A series that's put in order cites the same works as before, each as many times. The known exception is a link whose title has a parenthesis.

## Other rules that a user would notice

### The article
- Files are UTF-8. The report's line numbers are those from before the repair.
- Indented text and `<code>` count as prose, so their citations are repaired.
- A `<!--` that follows other text on its line opens a comment only if `-->` comes before the next blank line. One that begins its line runs on to the next `-->`. Indentation and the marks of a quotation, an item or a footnote aren't text, and a line with only `>` is blank.
- An entry is refused if it has a `<!--` with no `-->` after it. So is an article in which sorting would let a stray `<!--` above a list hide an entry.
- An unknown or repeated key, or a link to `#ref-` of another form, stops the whole repair. So does an item without a key in a list that has some, unless `--link` gives it one. Only `--link` takes a list without any keys for a bibliography, even under "Literatura".
- A citation inside an entry is repaired too, and counts as citing its work.

### Entries and their order
- An institution may be called "Deník N" or "Karel IV.", but may not end with an initial and its period, so "Karel V." has to go without its period. A name of initials alone, such as "N. N.", passes.
- In "[1925] 2019" and "2019 [1925]", the year in brackets is a first edition's, and the other one counts. An entry with a date such as 2019-05-12 is refused.
- Entries sort by each author's surname and first names, then by year, then by title. Undated works come first and forthcoming ones last. Ties keep their order.
- Case, punctuation, markup and the addresses of links don't count in sorting. The known exception is a period in a title, even that of an initial. A letter that the alphabet lacks sorts with its base letter, or else after the alphabet. Numbers come last, by value.
- Each list of entries, such as sources and literature, is sorted by itself. Suffixes run through all of them.
- Blank lines and unindented comments between entries stay where they are, and indented ones move with their entry.

### Telling works apart
- Only works of the same year clash. Initials are tried first, then coauthors, then suffixes. A first name is never added, so Jan Novák and Josef Novák get suffixes. Uncited entries count, since a reader can find them.
- Surnames are the same whatever their case, their kind of apostrophe or hyphen, or their soft hyphens.
- An entry that gives no first name, or ends with "et al.", could be any of its namesakes, so they get suffixes.
- Works may share a suffix if initials or coauthors tell them apart. A Novák with no first name, Jan Novák and Petr Novák get 2019a, 2019b and 2019b.
- Suffixes run a to z, then aa. There's no suffix ch. After a word they take a hyphen: "v tisku-a".

### Labels
- Labels are "Novák", "Novák a Malá" and, from three authors, "Novák et al.". A label that already has "a kol." keeps it, and keeps its separators while its list of names is unchanged.
- A label is refused if it goes on with coauthors in another way, as in "Novák s Malou", "Novák s kolegy" or "Novák et al" without its period. So is "Novák P.", or another capitalized word right after a surname that has no ending.
- A person gets all their initials or none, and Chrudoš's is "Ch.". An ordinary space follows new initials. A first name that's spelled out in the link stays, in place of its initial.
- Where the bibliography's surnames are in capitals and a label's aren't, an added coauthor's are lowered, unless the entry gives no first name, as for ČSÚ.
- A label's year or initials are corrected from its entry, with a warning. But if it names one author and its key another, the article is refused, since either could be the slip.
- A name in a citation needs its capital letter, so "nového" isn't Nový. A capitalized word before the names, such as "Viz" or "Srv.", has to be outside the link.
- A number after "s.", "str.", "§" or the like is a page, and so is the rest of its list, so "Novák, s. 2019" is refused for having no year, and "Novák 2019s. 5" for its missing space. A number after a colon is a page too, unless it's the entry's year right after the names.
- A link holds one work. It's refused if it also has another year in which its first author's surname has an entry, or a name and a year after its own year. A number right after "s." or a colon doesn't count, and nor does a year in square brackets. So the 2018 of "Novák 2019, 2018" is kept as a page, unless a Novák has an entry of that year.
- A letter that reads as a second suffix is refused. Emphasis makes no difference, and a lone letter is one that's followed, with or without a period, by `,` `;` `:` `)` or the end of the label, the paragraph or the table's cell. The letter may be:
  - right after a link that ends with its year or suffix, or after a hyphen there if the label's or the entry's year is one such as "v tisku";
  - a lone one from a to h that follows the year inside the link, as in "2019a, b" or "2019a, b.", or follows such a link after a comma;
  - any from b to h after a suffix, as typed or as repaired, wherever the link ends. One or more dashes, hyphens, slashes, commas, semicolons or "a" have to come between, as in "2019a, a b". It doesn't count if it begins a word, as in "e-mail" or "d’Arc", or comes before a period and then a number or a small letter, as in "f. 12", "d. II" or "b. r.". The V of "b. V Praze" is no number.

### The text before a link
- A lone year belongs to the last names before it that begin with its first author. If those are exactly the authors of another entry of that year, the article is refused. There's a warning if they differ in another way, if there are none, or if another first author of that year is joined to them or stands right before the link.
- A link with names is warned of too if the first author of another entry of that year is joined to them. Names are joined by "a", "and", "&" or "–", and the cited author's first names may come between.
- There's a warning if the word right before a link with names, or before the first surname that a lone year belongs to, is the initial or first name of a namesake anywhere in the bibliography, and can't be the cited author's. An author without a first name could have any. This warning and the one about joined names come once for a series.
- A warning also says when an inflected surname is another author's (Vaněk and Vaňka), and when new initials repeat a first name before the link.

### Series
- In "Novák 2018, 2019", the first citation shows whatever either year needs. If the names are outside the link and would need additions, the article is refused. So it is if the names don't identify the later work, or spell out a first name that isn't its author's. A series ends at a blank line, a closing parenthesis or any word but a conjunction or a mark of pages. Those marks are "s.", "str.", "p.", "pp." and "n.", and a "&" that's typed as `&amp;` ends it too.
- A series is put in order inside an entry too, and after `--link` has linked it. Its years run as in the bibliography whichever list or author they're from, and ties keep their order.
- A year also takes along a first edition's year, while emphasis and other words before it stay. The pages that move are the rest of its label, and a list of numbers right after its link that begins with a comma, a colon, "s.", "str.", "p.", "pp." or "§".
- A series keeps its order in each of these cases:
  - It doesn't plainly end. Right after its last year and any pages that can move, emphasis aside, must come a closing parenthesis, a semicolon, the end of the paragraph or cell, one comma or one of "a", "i", "and" and "&" and then another linked citation, or, outside parentheses, the end of a sentence. That's ".", "!", "?" or "…", but not a period before a number, a small letter or a word such as "Aufl." or "Bd.". A parenthesis that isn't closed lasts to the end of its paragraph.
  - A year of it is left plain, before its links, between them or after them.
  - A year would leave or come to a place where other text could be its pages. That's "s. xii", "obr. 3", "passim" or "[1925]" outside the link, pages after the series' parentheses, the 12 of "s. 5, 12 let", a word in a link that can't move with its pages, as in `, <i>Úvod</i>`, or any other number between two links, even a footnote's.
  - Two periods would meet, as in "s. 5n..", or the period of "b. r." or "n." would move from right before a capital.
  - A line break would move to another block, or begin one.
  - A second run would refuse the new order, reword it or find another series in it. For instance, "Jan Novák" wouldn't do for a new first year whose entry has only "Novák, J.".
- A reordered series gets one line, with its entries' years and suffixes, after the other changes of the line where its first link begins. The rest is reported as though nothing had moved.

### Keys and plain citations
- A bibliography's heading may be underlined or emphasized. An item that can't be read as an entry stops `--link`, and so does one with a misplaced anchor.
- A key counts as used even in a comment or in code. In a new key, ł, đ and ø lose their strokes.
- Links of any kind, addresses and HTML tags aren't searched for plain citations.
- A plain citation's year follows its names after a space, a comma or an opening parenthesis, in the same paragraph or cell. A year in square brackets is skipped, as a first edition's.
- Its names are joined by a comma, "a", "and", "&", "–", "-", "--" or "/", and by ";" if that gives the authors of an entry of that year. They reach back past a first name that nobody has, so "Svoboda a Karel Novák 2019" isn't Novák's alone.
- Its initials have to be all of the author's, so "J. Novák" doesn't fit Jan Petr Novák. A first name may be any of his. One that a label couldn't hold stays before the link.
- "Vaňka" fits both Vaněk and Vaňka, but beside a Nováková, "Novákovou" doesn't fit Novák.
- A plain year goes on with a series after a comma, a semicolon or a conjunction, with only pages between. After "s. 5, " it's a page, unless it has a suffix or pages of its own. After a linked lone year with no author right before it, it has that entry's surnames.
- The title in "v knize Hrady (2019b)" is no author's name, so that's a suffixed year without names. Such a year that fits no entry is warned of only in parentheses.
- A citation that fits one entry stays plain, with its warning, and doesn't stop the repair, if a label couldn't hold its names, as for "Svoboda a Jan Novák" where the entry has only "Novák, J.". So it does if a link there would change what a reader sees: right after `!`, `^`, `]` or a backslash, inside a word, across the edge of an emphasis or a tag, in a block of HTML or in front matter. The known exceptions are front matter after a list's dash or a blank line, and HTML after a blank line.
- For a joint work, the three words before a citation are counted from its first name, within its paragraph, and those of a further year from the names of its series. Punctuation is no word, a number is one, and so is "česko-německý". A name of several words counts by its last.
- The first author there is anyone whom the citation could name, so "Svoboda s Malou" could mean a work of Svoboda and any Malá, and "Svoboda s Evou Malou" only one with Eva. A joint work counts whatever its suffix, and is listed only beside a single entry that fits. If the citation has a suffix, the article is refused where the repair changes which of the joint works have it.
