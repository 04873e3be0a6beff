# citefix

Sorts a Markdown article's bibliography in Czech alphabetical order, and repairs its author-year citations in place. It adds just enough initials, coauthors or year suffixes to tell works apart, and removes those that are no longer needed.

    stet release -o out/citefix
    cp examples/article.md out/article.md
    out/citefix --check out/article.md    # only lists what would change
    out/citefix out/article.md
    out/citefix --alphabet src/czech.txt out/article.md

It prints each change, and then warnings, such as works that are never cited. It exits with 0 on success, with 1 if `--check` finds something to change, and with 2 if a file can't be read, understood or saved.

## The article
A citation is a link to `#ref-KEY`. An entry is a list item that begins with that anchor, its authors and its year. Readers see neither key. So this:

    Podle [Nováka (2019, s. 15)](#ref-mesta) i jinde ([Novák 2019: 7](#ref-hrady)).

    - <a id="ref-mesta"></a>Novák, Jan (2019). *Města*.
    - <a id="ref-vsi"></a>Novák, Petr (2019). *Vsi*.
    - <a id="ref-hrady"></a>Novák, Jan (2019). *Hrady*.

becomes this, with a warning that `vsi` is never cited:

    Podle [J. Nováka (2019b, s. 15)](#ref-mesta) i jinde ([J. Novák 2019a: 7](#ref-hrady)).

    - <a id="ref-hrady"></a>Novák, Jan (2019a). *Hrady*.
    - <a id="ref-mesta"></a>Novák, Jan (2019b). *Města*.
    - <a id="ref-vsi"></a>Novák, Petr (2019). *Vsi*.

- **Entries** list their authors as `Novák, Jan; Malá, Eva`, or with ` – ` between them, and may end the list with `et al.` or `a kol.` An institution has no comma, and `Novák P.` is refused for lacking one. The year may be a range, `b. r.` or `v tisku`. Indent an entry's further lines.
- **Citations** have the names, the year and its suffix inside the link, and the pages inside it or after it. Each work needs a link of its own, and a year alone may follow another citation, as in `[Novák 2018](#ref-a), [2019](#ref-b)`. The names may instead all come before the link, as in `Novák a Malá ([2019](#ref-b))`, but there they're only checked, and never repaired. Text without a link isn't a citation, and nor is a comment, or code in backticks or a fence.
- **Endings** are kept, and never made up. A coauthor who's added to a sentence arrives in the nominative, with a warning. Correct the ending once, and it stays. If an irregular form isn't recognized, declare it anywhere in the article: `<!-- forms of Kůň: Koně, Koněm -->`.
- **The alphabet** is [src/czech.txt](src/czech.txt), which is built in. `--alphabet` takes another file of that form.

## Limits
- Beside a link, the program looks for a suffix after the year, a name that's joined to the authors, a namesake's first name, and the names that a lone year belongs to. Other text beside a link isn't checked.
- The words for coauthors, such as "s kolegy", are a fixed list.
- A second surname after an inflected one isn't recognized, so "Malé Bílé" is read as a name and a title.
- Output that can't be written may end a run with 101, after the article is saved.

## What's proved, and what's tested
The proofs are about the calls that return. That the program never panics is only tested.

**Choosing labels.** Proved, for every bibliography, over all its lists together:
- A key has one entry, and finds that entry.
- The names that are chosen for a citation, with its entry's year and suffix, fit that entry and no other. Where there's no suffix, the names and the year are enough.
- In a series such as "Novák 2018, 2019", the first citation's names do that for every year, or else a problem is found. A series never crosses a blank line.
- Nobody's initials could be left out of the chosen names, and fewer authors wouldn't do for the years that they're chosen for.
- A work gets a suffix exactly when names can't tell it from another of its year. Among works that could be taken for each other, suffixes rise in the bibliography's order, and skip none.

Those rely on `fits` in src/labels.stet, which says what names a reader could take for which authors. That definition is only tested, and so are reading each entry's authors, initials and year, and which spellings count as the same surname.

**Writing them.** Proved, for each passage of prose and each entry's text:
- Only labels change, so a citation keeps its key and its place. A key without an entry is found as a problem.
- A label has the chosen number of names, and its entry's suffix. It has initials just where they were chosen, unless a first name was read from it.
- It keeps the spelling of each surname that stays in it, and ends with the pages that were read from it.
- A number that's recognized as a page, by `may_come_after` in src/pages.stet, is never read as the year.

So it isn't proved that a finished label reads as the names that were chosen. These are only tested: which of its words are names, initials or marks of pages; the spelling of what's added; and finding a second work or more coauthors in it. An inflected surname that could be someone else's gets only a warning. The checks of the text beside a link are only tested too.

**Also proved:**
- Cutting an article or a label into its parts, and joining them again, gives the same text.
- Sorting neither loses nor repeats an entry, and changes nothing in one but its suffix.
- The works that are found to be uncited are exactly those that no citation in the prose or in an entry has the key of.
- `--check` writes no file.

**Only tested:** `repair` in src/repairs.stet, which puts those steps together and refuses the article if there's a problem; finding the entries, citations and comments in Markdown; recognizing inflected names; the alphabetical order; the warnings and exit codes; and that a second run changes nothing. Whole repairs of generated articles are compared with two separate models. The second has missing and double initials, "et al.", every kind of year, several lists, series and citations inside entries. Damaged articles, garbled labels, garbled text beside links and stray comments have to be refused or repaired for good. Saving is tested under simulated crashes, power cuts and simultaneous runs.
