# citefix

citefix is a command for those who edit or typeset Czech articles in Markdown. When an author adds a reference late, "Novák 2019" may suddenly mean two works. citefix sorts the bibliography in Czech alphabetical order, and rewrites each citation so that it means one work again. It adds just enough initials, coauthors or year suffixes to tell works apart, and removes those that are no longer needed.

## Repairing an article
A **citation** is a link to `#ref-KEY`, and its visible text is its **label**. An **entry** of the bibliography is a list item that begins with an anchor for that key, and goes on with its authors and its year. Readers never see the keys, but they tell citefix which work each citation means. This is [examples/late_reference.md](examples/late_reference.md), in which three works are "Novák 2019":

    Podle [Nováka (2019, s. 15)](#ref-mesta) i jinde ([Novák 2019: 7](#ref-hrady)).

    - <a id="ref-mesta"></a>Novák, Jan (2019). *Města*.
    - <a id="ref-vsi"></a>Novák, Petr (2019). *Vsi*.
    - <a id="ref-hrady"></a>Novák, Jan (2019). *Hrady*.

Build the program, and run it on a copy, since it changes the file in place:

    stet release -o out/citefix
    cp examples/late_reference.md out/article.md
    out/citefix out/article.md

It prints each change, and then its warnings:

    out/article.md:1: [Nováka (2019, s. 15)] (mesta): becomes [J. Nováka (2019b, s. 15)]
    out/article.md:1: [Novák 2019: 7] (hrady): becomes [J. Novák 2019a: 7]
    out/article.md:3: the bibliography is put in order
    out/article.md:3: entry mesta: 2019 becomes 2019b
    out/article.md:5: entry hrady: 2019 becomes 2019a
    out/article.md:4: warning: entry vsi: never cited

The file now reads as follows. The name has kept its ending, each page is still with its work, and the uncited work is still there.

    Podle [J. Nováka (2019b, s. 15)](#ref-mesta) i jinde ([J. Novák 2019a: 7](#ref-hrady)).

    - <a id="ref-hrady"></a>Novák, Jan (2019a). *Hrady*.
    - <a id="ref-mesta"></a>Novák, Jan (2019b). *Města*.
    - <a id="ref-vsi"></a>Novák, Petr (2019). *Vsi*.

[examples/article.md](examples/article.md) is a longer one to try. There are three options:
- `--check` only lists what would change, and saves nothing.
- `--link` first adds the keys and links to an article that has none, as the next section shows.
- `--alphabet FILE` sorts by a journal's own alphabet. The file has the form of [src/czech.txt](src/czech.txt), which is built in.

The command exits with 0 on success, with 1 if `--check` finds something to change, and with 2 if a file can't be read, understood or saved. If it can't be sure of a repair, it **refuses** the article: it says which lines to correct, and changes nothing.

## Starting from a manuscript
A manuscript has no keys or links, so its citations are **plain**. `--link` adds them, and then repairs or refuses the article as if they had been typed. This is [examples/manuscript.md](examples/manuscript.md):

    Podle Nováka (2019b, s. 15) rostla města podél řek.
    Hrady stály jinde (Novák 2019: 7).

    ## Literatura

    - Novák, Jan (2019a). *Vsi*.
    - Novák, Jan (2019b). *Města*.

1. Put the bibliography in a bulleted list under the heading Literatura, Seznam literatury, Použitá literatura, Bibliografie or References. A list in which one item has a key needs no heading.
2. Run the command with `--link`. Add `--check` if you first want to see what would change.

       cp examples/manuscript.md out/a.md
       out/citefix --link out/a.md

   Each entry gets a key, and each citation that fits exactly one entry, as it was typed, gets a link:

       Podle [Nováka (2019a, s. 15)](#ref-novak2019-2) rostla města podél řek.
       Hrady stály jinde (Novák 2019: 7).

       ## Literatura

       - <a id="ref-novak2019-2"></a>Novák, Jan (2019a). *Města*.
       - <a id="ref-novak2019"></a>Novák, Jan (2019b). *Vsi*.

3. Read the warnings. A citation that stays plain gets one on every run, with or without `--link`. It's never rewritten, and doesn't count as citing a work.

       out/a.md:2: warning: "Novák 2019" isn't linked, and fits novak2019-2, novak2019
       out/a.md:6: warning: entry novak2019: never cited

4. Link each of those by hand, as `[Novák 2019](#ref-novak2019)`, or correct it so that it fits one entry. Then run the command again.

## Writing entries and citations
**Entries** list their authors as `Novák, Jan; Malá, Eva`, or with ` – ` between them, and may end the list with `et al.` or `a kol.` An institution has no comma, and `Novák P.` is refused for lacking one. The year may be a range, `b. r.` or `v tisku`. Indent an entry's further lines. Write each author's name, since one who's just Týž, Táž, Tíž, Titíž, Tentýž, Tatáž, Idem or Eadem, in any case of letters, is refused.

**Citations** have the names, the year and its suffix inside the link, and the pages inside it or after it. The names may instead all come before the link, as in `Novák a Malá ([2019](#ref-b))`, but there they're only checked, and never repaired. Each work needs a link of its own, so "2019a–b" is refused. Nothing in a comment, or in code in backticks or a fence, is a citation.

**Endings** are kept, and never made up. A coauthor who's added to a sentence arrives in the nominative, with a warning. Correct the ending once, and it stays. If an irregular form isn't recognized, declare it anywhere in the article: `<!-- forms of Kůň: Koně, Koněm -->`.

**A series** is a citation and the lone years that go on from it. Every run puts its years in the bibliography's order, and then in that of their suffixes. So `[Novák 2019](#ref-b), s. 5; [2010](#ref-a)` becomes `[Novák 2010](#ref-a); [2019](#ref-b), s. 5`. Each year takes its suffix, its key and its pages along, while the names, separators and parentheses stay where they are. Where moving a year isn't clearly safe, the series keeps its order.

**A plain citation** is names and then a year, as in `Novák a Malá 2019a`, `Novák et al., 2019` or `Nováka (2019, s. 15)`, or a further year, as in `Novák 2018, s. 5; 2019`.
- One that fits no entry is warned of only if it names an author of the bibliography, or is in parentheses with its names. A suffixed year without names, as in `ve své studii (2019b)`, is warned of and never linked.
- One that fits a single entry stays plain if a **joint work** could be meant. That's when one of the three words before it, with no year between, names a coauthor of its first author in another entry of that year. So "Svoboda s Malou (2019)" isn't linked to Malá's own work if they have a joint one, and its warning lists both.
- If the repair would change which entries one fits, the article is refused and gets no keys. One that has a suffix and fits no entry, such as `(Novak 2019a)`, is judged by its year and suffix alone, so the article is refused if the repair would change which entries have those. Correct or reword that citation, or type its entry's anchor and its link yourself.

[NOTES.md](NOTES.md) has the finer rules, such as which letters count as a second suffix, and when a series keeps its order.

## Limits
Where one of these gives a wrong result, there's no warning unless it says so.

### Entries and sorting
- A line that's indented by even one space is taken for part of the entry above it. So ` - Novák, Jan (2019)` isn't seen as an entry, and ` ## Summary` below the list moves with the last entry.
- `--link` leaves out a list without keys under another heading, such as "Prameny". So Novák's 2019b under "Literatura" loses its suffix though his 2019a is there, and that entry is only warned of as a citation that fits no entry.
- The first number that looks like a year may be taken for it. "Usnesení vlády č. 1234 (2019)" can become "č. 1234a (2019)". For "Weber, Max (1904/1998)" or "Čapek, Karel, 1890-1938 (2019)", the range replaces a label's year, with a warning.
- The words for "the same author" are a fixed list. Any other, such as "Id." or "Ders.", is sorted as an institution's name.
- A title is sorted sentence by sentence, and any period ends one. So "K. H. Mácha a hrady" comes before "K dějinám hradů".
- An alphabet that lists ß, as in the line `s ß`, also misplaces names with "ss", so Hesse comes before Hesoun.

### Names
- A particle such as "van" can get past the checks. "Gennep, Arnold van" and "van Gennep, Arnold" count as two authors, so both their works of one year can keep the label "van Gennep 1909". `[Novák a van Dijk 2019]` is accepted for a work without van Dijk, and Malá's name may even be added to it. For "Goff, Jacques Le", initials give "J. L. Le Goff".
- A second surname after an inflected one isn't recognized, so "Malé Bílé" is read as a name and a title.
- The words for coauthors, such as "s kolegy", are a fixed list.
- Beside a link, the program looks for a suffix after the year, a name that's joined to the authors, a namesake's first name, and the names that a lone year belongs to. Other text there isn't checked. So `Vaňka ([2019](#ref-vanek))` passes beside Vaňka's own work of that year, though it's warned of with the name inside the link.

### Years and suffixes
- A suffix that's written another way is doubled or lost. `2019<i>a</i>` in a label, and `2019*a*` or `2019 a` in an entry, get another letter before it. `[Novák 2019ab]` is left with one letter, and cites one work.
- A second suffix isn't seen after another word, as in "2019a až c" or "2019a i b", beyond h, or where the next sentence begins with a number or a small letter. An a is seen only after a comma, as in "(2019b, a)". A letter that's no suffix may be refused, as in "Novák 2019a; b) archiv", so reword that.
- The number in `[Novák, 1234]` is taken for an outdated year and overwritten, with a warning. If it was a page, only the report still has it.

### Series
- A series that keeps its order gets no warning, and passes `--check`. It keeps it even before harmless text, as in "Novák 2019; 2010 píše". Pages after a link can move only if they're numbers, as in `, s. 5–7, 9 n.` or `: 5`. To have `s. xii`, `obr. 3` or a first edition's `[1925]` move, put it inside its link.
- A series goes on across a table's cells and rows, and past the end of a sentence, if no word comes between. So the years of `| [Novák 2019](#ref-b) | [2010](#ref-a) |` change places, and the table then says something else. Put the names in each link there.
- Text beyond the parenthesis, semicolon or period that ends a series stays where it is, and is only checked for pages. So in "Novák (2019; 2010), díl I", "2010; Abb. 3" or "2010. Úvod", it ends up after another year. Outside parentheses, "2010, 2. Lieferung" is read as a page and a new sentence.
- The new order can make a year look like a page: "Novák 2019, 2010, s. 5" becomes "Novák 2010, s. 5, 2019".
- The period of "b. r." or "s. 5 n." moves with it, even if it was the last of its paragraph. That of another abbreviation at the end of a link stays behind, so `([Novák 2019, 2. vyd.](#ref-b); [2010](#ref-a))` becomes `([Novák 2010.](#ref-a); [2019, 2. vyd](#ref-b))`.
- A link is taken to end at the first closing parenthesis of its title. That mostly keeps its series from being ordered. But `[2010](#ref-a "Pole (2. vydání). Praha")` is cut in two, and the other citation disappears into the title.
- Ordering a series inside an entry can change how that entry sorts. Then a second run moves the entry, and may swap suffixes.

### Plain citations and `--link`
- A plain citation's year has to come right after its names. Forms such as "Novákova studie (2019)", "Novák (ed.) 2019" and "Novák [2019]" aren't seen, unless the year has a suffix. Nor is the b of "2019a, b" while that stays plain, or any plain citation inside an entry. What isn't seen may come to mean another work when the suffixes change.
- A suffixed citation that fits no entry stops the repair even if the suffixes that change are another author's. One without a suffix only gets its warning.
- A first name that no namesake has isn't checked, so "Karel Novák (2019)" is linked to Jan Novák's work if the bibliography has no Karel Novák. An entry that gives only initials has no first name to check. Since Czech calls Judith Butler "Butlerová", "Eva Horáková 2019" is linked to Jan Horák's work if the bibliography has no Horáková.
- Names reach back over any capitalized word that's joined to them, so "v Praze, Novák (2019)" fits no entry. They don't reach over "s", "und" or a long dash, so "Novák s Malou (2019)" is read as Malá's, and never linked to their joint work.
- "Novák s Malou (2019)" is still linked to her own work if the coauthor's name is further than three words away, is misspelled or is in a link to something else, or if the joint work has no entry of that year. It stays plain even if the name is near by chance, as in "Mlčí i Novák. Zato Malá (2019)".
- A year of the sentence can be linked as part of a series, as is the 2010 of "Jak ukazuje Novák 2019, 2010 byl suchý rok".

### Markdown
- A picture's caption and a link with a mistyped target, such as `(#v)`, `(ref-v)` or `(a.md#ref-v)`, aren't searched. A citation there goes stale when the suffixes change.
- Text that only resembles markup can hide a citation in the same way. That happens to a plain one in `n<k (Novák 2019a), n>k`. It happens to a linked one too, between two stray backticks in neighboring rows of a table without its outer bars, or in a paragraph and the quotation right below it.
- `--link` can write a link where Markdown doesn't read one: in front matter after a list's dash or a blank line, in `<pre>` after a blank line, in indented code, and in Pandoc's formulas and attributes.

### Running
- Output that can't be written may end a run with 101, after the article is saved.
- A lone year whose names don't match its entry is slow to check after long prose without a citation, if its first author has many works of that year. With 500 kB of prose and hundreds of works, that can take a minute.

## What's proved, and what's tested
What's proved holds for every input, while a test tries only some. `stet prove --thorough` checks the proofs, and `stet test --thorough --scripts` runs the tests.

The proofs are about single steps, and about the calls that return. It's only tested that each step's answer reaches the saved article, that a sound article isn't refused, and that the program never panics.

### Choosing labels
These are proved for every bibliography, over all its lists together:
- A key has one entry, and finds that entry.
- The names that are chosen for a citation, with its entry's year and suffix, fit that entry and no other. Where there's no suffix, the names and the year are enough.
- In a series such as "Novák 2018, 2019", the names that are chosen for the first citation do that for every year, or else a problem is found. They never serve for a year beyond a blank line.
- Nobody's initials could be left out of the chosen names, and fewer authors wouldn't do for the years that they're chosen for. That those are just the years that are cited is only tested.
- A work gets a suffix exactly when names can't tell it from another of its year. Among works that could be taken for each other, suffixes rise in the bibliography's order, and skip none.

Those rely on `fits` in src/labels.stet, which says what names a reader could take for which authors. That definition is only tested, and so are reading each entry's authors, initials and year, which spellings count as the same surname, and which citations make up a series. Nothing is proved of names that stand before a link, as in `Novák ([2019](#ref-b))`.

### Writing labels
These are proved, in the prose and inside entries:
- Only labels change in this step, so a citation keeps its key and its place. A key without an entry is found as a problem.
- A new label has the chosen number of names, and its entry's suffix. It has initials just where they were chosen, unless a first name was read from it.
- It keeps the spelling of each surname that stays in it, and ends with the pages that were read from it.
- A number that's recognized as a page, by `may_come_after` in src/pages.stet, is never read as the year.

It isn't proved that a finished label reads as the names that were chosen. These are only tested: which of its words are names, initials or marks of pages; the spelling of what's added; and finding a second work or more coauthors in it. An inflected surname that could be someone else's gets only a warning. The checks of the text beside a link are only tested too.

### Ordering a series
These are proved:
- A reordered series has the same keys as before, each as many times.
- If ordering changes any text, the report gets a line.
- A year that's written into another link takes along its key, and the pages that were found inside its old link.

It isn't proved that pages stay with their work, since finding them is only tested. A page that's missed stays where it is, and so can end up with another year. Every run reads a reordered series again, and checks that each year has the pages that were found for it, and that the labels need no further repair. If not, the series keeps its order.

These are only tested too: the order itself; finding where a series ends, and any plain year in it; and that the text around it stays. Generated series are compared with a model. Garbled ones have to keep each page with its work, and so do those with generated volumes, figures and notes.

### Linking
These are proved:
- A plain citation is chosen for a link only if it has names, and exactly one entry fits the names, the year and the suffix that were read from it.
- It isn't chosen if another entry of that year is recognized as a joint work of its first author and someone who's named just before it. Finding those names, and recognizing such a work, are only tested.
- An entry fits only if it has that year, any suffix that was read, and the surnames that were recognized, in their order. Without "et al.", it has no other authors.
- The step that inserts anchors and link marks keeps the rest of the text, byte for byte.
- A new key is none of those that were found in the article or given before it.

It isn't proved that a link goes to the work that the author meant. The limits above show some ways in which it can go to another.

Every run checks that a citation which stays plain fits the same entries after the repair. If it has a suffix and fits none, the same entries have to have its year and suffix. That covers only the citations and suffixes that were found. These are only tested: finding plain citations, headings and the keys in use; reading names, and whether first names agree; telling pages from years; that the chosen links are the ones written; and that their brackets don't change what a reader sees. Generated manuscripts are compared with a model of their own, and garbled ones have to be refused or linked for good.

### The rest
These are proved:
- Cutting an article or a label into its parts, and joining them again, gives the same text.
- Sorting neither loses nor repeats an entry, and changes nothing in one but its suffix.
- The works that are found to be uncited are exactly those that no citation in the prose or in an entry has the key of.
- `--check` writes no file.

It's only tested that `repair` in src/repairs.stet puts those steps together, and refuses the article if there's a problem. The same goes for finding the entries, citations and comments in Markdown, recognizing inflected names, the alphabetical order, and the warnings and exit codes. That a second run changes nothing is only tested too, and a series inside an entry is the known exception.

Whole repairs of generated articles are compared with two separate models. The second has missing and double initials, "et al.", every kind of year, several lists, series and citations inside entries. Damaged articles, garbled labels, garbled text beside links and stray comments have to be refused or repaired for good. Saving is tested under simulated crashes, power cuts and simultaneous runs.
