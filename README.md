# citefix

Sorts a Markdown article's bibliography in Czech alphabetical order, and repairs its author-year citations in place. It adds just enough initials, coauthors or year suffixes to tell works apart, and removes those that are no longer needed.

    stet release -o out/citefix
    cp examples/article.md out/article.md
    out/citefix --check out/article.md    # only lists what would change
    out/citefix out/article.md
    out/citefix --alphabet src/czech.txt out/article.md

It prints each change, and then warnings, such as works that are never cited. It exits with 0 on success, with 1 if `--check` finds something to change, and with 2 if a file can't be read, understood or saved.

## The article
A citation is a link to `#ref-KEY`. An entry is a list item that begins with that anchor, its authors and its year. Readers see neither key. So this:

    Podle [Nováka (2019, s. 15)](#ref-mesta) i jinde ([Novák 2019: 7](#ref-hrady)).

    - <a id="ref-mesta"></a>Novák, Jan (2019). *Města*.
    - <a id="ref-vsi"></a>Novák, Petr (2019). *Vsi*.
    - <a id="ref-hrady"></a>Novák, Jan (2019). *Hrady*.

becomes this, with a warning that `vsi` is never cited:

    Podle [J. Nováka (2019b, s. 15)](#ref-mesta) i jinde ([J. Novák 2019a: 7](#ref-hrady)).

    - <a id="ref-hrady"></a>Novák, Jan (2019a). *Hrady*.
    - <a id="ref-mesta"></a>Novák, Jan (2019b). *Města*.
    - <a id="ref-vsi"></a>Novák, Petr (2019). *Vsi*.

- **Entries** list their authors as `Novák, Jan; Malá, Eva`, or with ` – ` between them, and may end the list with `et al.` or `a kol.` An institution has no comma. The year may be a range, `b. r.` or `v tisku`. Indent an entry's further lines.
- **Citations** have the names and the year inside the link, and the pages inside it or after it. A year alone may follow another citation, as in `[Novák 2018](#ref-a), [2019](#ref-b)`. Text without a link isn't a citation, and nor is code or a comment.
- **Endings** are kept, and never made up. A coauthor who's added to a sentence arrives in the nominative, with a warning. Correct the ending once, and it stays. If an irregular form isn't recognized, declare it anywhere in the article: `<!-- forms of Kůň: Koně, Koněm -->`.
- **The alphabet** is [src/czech.txt](src/czech.txt), which is built in. `--alphabet` takes another file of that form.

## What's proved, and what's tested
Proved, for every list of works:
- No two works are given the same names, year and suffix, and those chosen for a work fit no other.
- Nobody's initials could be left out of those names, and fewer authors wouldn't do.
- A work gets a suffix exactly when names can't tell it from another of its year. Suffixes rise in the bibliography's order, and skip none.

Those rely on `fits` in src/labels.stet, which says what names a reader could take for which authors. That definition is only tested.

Also proved:
- Sorting neither loses nor repeats an entry.
- Rewriting a citation keeps its key, the pages that were read from its label, and the spelling of each surname that stays in it.
- `--check` writes no file.

Only tested: reading the article, its entries and its labels, recognizing inflected names, the alphabetical order, writing the chosen labels out as text, citations that show only a year, the warnings, and that a second run changes nothing. Whole repairs are compared with a separate model on generated articles. Saving is tested under simulated crashes, power cuts and simultaneous runs.
