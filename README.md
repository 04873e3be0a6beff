# citefix

Sorts a Markdown article's bibliography in Czech alphabetical order, and repairs its author-year citations in place. It adds just enough initials, coauthors or year suffixes to tell works apart, and removes those that are no longer needed. It also puts the years of each series in order.

    stet release -o out/citefix
    cp examples/article.md out/article.md
    out/citefix --check out/article.md    # only lists what would change
    out/citefix out/article.md
    out/citefix --alphabet src/czech.txt out/article.md

It prints each change, and then warnings, such as works that are never cited. It exits with 0 on success, with 1 if `--check` finds something to change, and with 2 if a file can't be read, understood or saved.

## From a manuscript to a repaired article
A manuscript has no keys or links. `--link` adds them, and then repairs or refuses the article as if they had been typed. This is [examples/manuscript.md](examples/manuscript.md):

    Podle Nováka (2019b, s. 15) rostla města podél řek.
    Hrady stály jinde (Novák 2019: 7).

    ## Literatura

    - Novák, Jan (2019a). *Vsi*.
    - Novák, Jan (2019b). *Města*.

1. Put the bibliography in a bulleted list under the heading Literatura, Seznam literatury, Použitá literatura, Bibliografie or References. A list in which one item has a key needs no heading.
2. Copy the file to `out/a.md`, and run `out/citefix --check --link out/a.md` to see what would change. Then run it without `--check`. Each entry gets a key, and each citation that fits exactly one entry, as it was typed, gets a link:

       Podle [Nováka (2019a, s. 15)](#ref-novak2019-2) rostla města podél řek.
       Hrady stály jinde (Novák 2019: 7).

       ## Literatura

       - <a id="ref-novak2019-2"></a>Novák, Jan (2019a). *Města*.
       - <a id="ref-novak2019"></a>Novák, Jan (2019b). *Vsi*.

3. Read the warnings. What stays plain gets one on every run, with or without `--link`, and doesn't count as citing a work:

       out/a.md:2: warning: "Novák 2019" isn't linked, and fits novak2019-2, novak2019

4. Link each of those by hand, as `[Novák 2019](#ref-novak2019)`, or correct it so that it fits one entry. Then run the command again.

If the repair would change which entries a plain citation fits, the article is refused and gets no keys. One that has a suffix and fits no entry, such as `(Novak 2019a)`, is judged by its year and suffix alone, so the article is refused if the repair would change which entries have those. Correct or reword that citation, or type its entry's anchor and its link yourself.

A plain citation is names and then a year, as in `Novák a Malá 2019a`, `Novák et al., 2019` or `Nováka (2019, s. 15)`, or a further year, as in `Novák 2018, s. 5; 2019`. One that fits no entry is warned of only if it names an author of the bibliography, or is in parentheses with its names. A suffixed year without names, as in `ve své studii (2019b)`, is warned of and never linked.

A citation that fits one entry stays plain if one of the three words before it, with no year between, names a coauthor of its first author in another entry of that year. So "Svoboda s Malou (2019)" isn't linked to Malá's own work if they have a joint one, and its warning lists both.

## The article
A citation is a link to `#ref-KEY`. An entry is a list item that begins with that anchor, its authors and its year. Readers see neither key. So this:

    Podle [Nováka (2019, s. 15)](#ref-mesta) i jinde ([Novák 2019: 7](#ref-hrady)).

    - <a id="ref-mesta"></a>Novák, Jan (2019). *Města*.
    - <a id="ref-vsi"></a>Novák, Petr (2019). *Vsi*.
    - <a id="ref-hrady"></a>Novák, Jan (2019). *Hrady*.

becomes this, with a warning that `vsi` is never cited:

    Podle [J. Nováka (2019b, s. 15)](#ref-mesta) i jinde ([J. Novák 2019a: 7](#ref-hrady)).

    - <a id="ref-hrady"></a>Novák, Jan (2019a). *Hrady*.
    - <a id="ref-mesta"></a>Novák, Jan (2019b). *Města*.
    - <a id="ref-vsi"></a>Novák, Petr (2019). *Vsi*.

- **Entries** list their authors as `Novák, Jan; Malá, Eva`, or with ` – ` between them, and may end the list with `et al.` or `a kol.` An institution has no comma, and `Novák P.` is refused for lacking one. An author who's just Týž, Táž, Tíž, Titíž, Tentýž, Tatáž, Idem or Eadem, in any case of letters, is refused too, so write the name. The year may be a range, `b. r.` or `v tisku`. Indent an entry's further lines.
- **Citations** have the names, the year and its suffix inside the link, and the pages inside it or after it. Each work needs a link of its own, and a year alone may follow another citation, as in `[Novák 2018](#ref-a), [2019](#ref-b)`. The names may instead all come before the link, as in `Novák a Malá ([2019](#ref-b))`, but there they're only checked, and never repaired. A citation without a link is never rewritten. Nothing in a comment, or in code in backticks or a fence, is a citation.
- **A second suffix** needs a link of its own too, so "2019a–b" is refused. That's any link that ends with a suffix, as typed or as repaired, if a dash, hyphen, slash, comma, semicolon or "a" follows it, and then a lone letter from b to h. A letter doesn't count before a period and then a number or a small letter, as in "f. 12" and "b. r.".
- **A series** is a citation and the lone years that go on from it. Its years are put in the bibliography's order, and then in that of their suffixes. So `[Novák 2019](#ref-b), s. 5; [2010](#ref-a)` becomes `[Novák 2010](#ref-a); [2019](#ref-b), s. 5`. Each year takes its suffix, its key and its pages along, while the names, separators and parentheses stay where they are. A series with a year that's left plain keeps its order, and `--link` links first.
- **A series has to end plainly,** or it keeps its order, without a warning. Right after its last year and any pages that can move, emphasis aside, must come a closing parenthesis, a semicolon, the end of the paragraph or cell, a comma or a conjunction and then another linked citation, or, outside parentheses, the mark that ends a sentence. It also keeps its order if the new one would put two periods together, as in "s. 5n..".
- **Endings** are kept, and never made up. A coauthor who's added to a sentence arrives in the nominative, with a warning. Correct the ending once, and it stays. If an irregular form isn't recognized, declare it anywhere in the article: `<!-- forms of Kůň: Koně, Koněm -->`.
- **The alphabet** is [src/czech.txt](src/czech.txt), which is built in. `--alphabet` takes another file of that form.

## Limits
- A plain citation's year has to come right after its names. Forms such as "Novákova studie (2019)", "Novák (ed.) 2019" and "Novák [2019]" aren't seen, unless the year has a suffix. Nor is the b of "2019a, b" while that stays plain, or any plain citation inside an entry.
- A suffixed citation that fits no entry stops the repair even if the suffixes that change are another author's. One without a suffix only gets its warning.
- A first name that no namesake has isn't checked, so "Karel Novák (2019)" is linked to Jan Novák's work if the bibliography has no Karel Novák. An entry that gives only initials has no first name to check.
- Names reach back over any capitalized word that's joined to them, so "v Praze, Novák (2019)" fits no entry. They don't reach over "s", so "Novák s Malou (2019)" is read as Malá's, and never linked to their joint work.
- "Novák s Malou (2019)" is still linked to her own work if the coauthor's name is further than three words away, is misspelled or is in a link to something else, or if the joint work has no entry of that year. It stays plain even if the name is near by chance, as in "Mlčí i Novák. Zato Malá (2019)".
- A citation stays plain, with its warning, where a link would break the markup, or where a label couldn't hold its names. Indented code counts as prose, and does get links.
- A second suffix isn't seen after another word, as in "2019a až c" or "2019a i b", beyond h, or where the next sentence begins with a number or a small letter. An a is seen only after a comma, as in "(2019b, a)". A letter that's no suffix may be refused, as in "Novák 2019a; b) archiv", so reword that.
- Beside a link, the program looks for a suffix after the year, a name that's joined to the authors, a namesake's first name, and the names that a lone year belongs to. Other text beside a link isn't checked.
- A series keeps its order, without a warning, if a page might end up with another year. Pages after a link can move only if they're numbers, as in `, s. 5–7, 9 n.` or `: 5`. To have `s. xii`, `obr. 3` or a first edition's `[1925]` move, put it inside its link.
- A series that doesn't plainly end keeps its order even if what follows is harmless, as in "Novák 2019; 2010 píše". What comes after a plain end stays where it is, and is only checked for pages. So in "Novák (2019; 2010), díl I", "2010; Abb. 3" or "2010. Úvod", it ends up after another year. Outside parentheses, "2010, 2. Lieferung" is read as a page and a new sentence.
- A series also keeps its order if its names wouldn't do for the new first year, as "Jan Novák" doesn't for an entry of "Novák, J.".
- The period of "b. r." or "s. 5 n." moves with it, even if it was the last of its paragraph.
- The words for "the same author" are a fixed list. Any other, such as "Id." or "Ders.", is sorted as an institution's name.
- The words for coauthors, such as "s kolegy", are a fixed list.
- A second surname after an inflected one isn't recognized, so "Malé Bílé" is read as a name and a title.
- Output that can't be written may end a run with 101, after the article is saved.

## What's proved, and what's tested
The proofs are about single steps, and about the calls that return. It's only tested that each step's answer reaches the saved article, that a sound article isn't refused, and that the program never panics.

**Choosing labels.** Proved, for every bibliography, over all its lists together:
- A key has one entry, and finds that entry.
- The names that are chosen for a citation, with its entry's year and suffix, fit that entry and no other. Where there's no suffix, the names and the year are enough.
- In a series such as "Novák 2018, 2019", the names that are chosen for the first citation do that for every year, or else a problem is found. They never serve for a year beyond a blank line.
- Nobody's initials could be left out of the chosen names, and fewer authors wouldn't do for the years that they're chosen for. That those are just the years that are cited is only tested.
- A work gets a suffix exactly when names can't tell it from another of its year. Among works that could be taken for each other, suffixes rise in the bibliography's order, and skip none.

Those rely on `fits` in src/labels.stet, which says what names a reader could take for which authors. That definition is only tested, and so are reading each entry's authors, initials and year, which spellings count as the same surname, and which citations make up a series. Nothing is proved of names that stand before a link, as in `Novák ([2019](#ref-b))`.

**Writing them.** Proved, in the prose and inside entries:
- Only labels change in this step, so a citation keeps its key and its place. A key without an entry is found as a problem.
- A new label has the chosen number of names, and its entry's suffix. It has initials just where they were chosen, unless a first name was read from it.
- It keeps the spelling of each surname that stays in it, and ends with the pages that were read from it.
- A number that's recognized as a page, by `may_come_after` in src/pages.stet, is never read as the year.

It isn't proved that a finished label reads as the names that were chosen. These are only tested: which of its words are names, initials or marks of pages; the spelling of what's added; and finding a second work or more coauthors in it. An inflected surname that could be someone else's gets only a warning. The checks of the text beside a link are only tested too.

**Ordering a series.** Proved:
- A reordered series has the same keys as before, each as many times.
- If ordering changes any text, the report gets a line.
- A year that's written into another link takes along its key, and the pages that were found inside its old link.

It isn't proved that pages stay with their work, since finding them is only tested. A page that's missed stays where it is, and so can end up with another year. Every run reads a reordered series again, and checks that each year has the pages that were found for it, and that the labels need no further repair. If not, the series keeps its order.

These are only tested too: the order itself; finding where a series ends, and any plain year in it; and that the text around it stays. Generated series are compared with a model. Garbled ones have to keep each page with its work, and so do those with generated volumes, figures and notes.

**Linking.** Proved:
- A plain citation is chosen for a link only if it has names, and exactly one entry fits the names, the year and the suffix that were read from it.
- It isn't chosen if another entry of that year is recognized as a joint work of its first author and someone who's named just before it. Finding those names, and recognizing such a work, are only tested.
- An entry fits only if it has that year, any suffix that was read, and the surnames that were recognized, in their order. Without "et al.", it has no other authors.
- The step that inserts anchors and link marks keeps the rest of the text, byte for byte.
- A new key is none of those that were found in the article or given before it.

It isn't proved that a link goes to the work that the author meant. "Horáková" is recognized as a form of Horák, unless the bibliography has a Horáková.

Every run checks that a citation which stays plain fits the same entries after the repair. If it has a suffix and fits none, the same entries have to have its year and suffix. That covers only the citations and suffixes that were found. These are only tested: finding plain citations, headings and the keys in use; reading names, and whether first names agree; telling pages from years; that the chosen links are the ones written; and that their brackets don't change what a reader sees. Generated manuscripts are compared with a third model, and garbled ones have to be refused or linked for good.

**Also proved:**
- Cutting an article or a label into its parts, and joining them again, gives the same text.
- Sorting neither loses nor repeats an entry, and changes nothing in one but its suffix.
- The works that are found to be uncited are exactly those that no citation in the prose or in an entry has the key of.
- `--check` writes no file.

**Only tested:** `repair` in src/repairs.stet, which puts those steps together and refuses the article if there's a problem; finding the entries, citations and comments in Markdown; recognizing inflected names; the alphabetical order; the warnings and exit codes; and that a second run changes nothing. Whole repairs of generated articles are compared with two separate models. The second has missing and double initials, "et al.", every kind of year, several lists, series and citations inside entries. Damaged articles, garbled labels, garbled text beside links and stray comments have to be refused or repaired for good. Saving is tested under simulated crashes, power cuts and simultaneous runs.
