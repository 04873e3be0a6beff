# Reviews

## 2027-01-08, of fdf96aa
I ran about 200 small articles through the built program, and reran each that it accepted. They tried pages in many styles, series in tables and across sentences, `--link` beside other markup, namesakes, runs of suffixes, citations inside entries, and the order of Czech and foreign names. I also tried CRLF, a symbolic link, a pipe, files that were empty, cut short or doubled, and six runs at once, and found nothing wrong there. A manuscript with 4,000 series took about 2 s, as paragraphs, footnotes, a table or one line. Nothing panicked.

### Bugs
Every run below exits with 0, and gives no warning. Where no bibliography is shown, it's this one:

    - <a id="ref-a"></a>Novák, Jan (2010). *Pole*.
    - <a id="ref-b"></a>Novák, Jan (2019). *Hrady*.

**1. Ordering a series gives one work's pages to another.**

    input:  ([Novák 2019](#ref-b); [2010](#ref-a), díl I, s. 35)
    output: ([Novák 2010](#ref-a); [2019](#ref-b), díl I, s. 35)

Page 35 is of the 2010 work, so it should move with that year, or the series should keep its order. SPEC.md says "Page numbers stay with their citations", and README.md that a series keeps its order "if a page might end up with another year". The same happens with `--link`, to `(Novák 2019; 2010, I, s. 35)`, and with each of these after the last link:
- A volume or a part before the page: `, I, s. 3`, `, sv. I, s. 3`, `, I: 35`, `, Úvod, s. 3`. With `, II, s. 3`, the order is kept.
- A page and then a word: `, 123 pozn. 4`, `, 12 obr. 3`, `, 12 passim`, `, 12 aj.`
- A page with letters: `, s. S12–S15`, `, s. A12`, `: e1234`, `: v–x`.
- A figure, a plate or a chapter: `, Tab. 3`, `, Abb. 3`, `, tab. I: 3`, `, tab. V`, `, obr. 3 vlevo`, `, obr. 1234`, `, zejm. kap. 3`.
- Some are split between the two works: `, s. 12, Obr. 3` gives "Novák 2010, s. 12; 2019, Obr. 3". So are `, 45, tab. I`, `, § 5 písm. a)` and `, s. 5 a d.`

It also happens inside a link: `[Novák 2019](#ref-b); [2010, <i>Úvod</i>, s. 5](#ref-a)` gives `[Novák 2010](#ref-a); [2019, <i>Úvod</i>, s. 5](#ref-b)`.

**2. The second suffix of "2019a–b" comes to mean another work.** Run `--link` on:

    (Novák 2019a–b), jinde (Novák 2019b)

    ## Literatura

    - Novák, J. (2019a). Vsi.
    - Novák, J. (2019b). Hrady.

The suffixes swap, and the first citation becomes `([Novák 2019b](#ref-novak2019)–b)`. It cited both works, and now cites Vsi twice. It should still cite both, or the article should be refused, as it is for `(Novák 2019a, b)` and for `[Novák 2019a–b](#ref-…)`. See SPEC.md's "the same one as before", and rules 1 and 9 in NOTES.md. The same happens to `(Novák 2019a a b)`, `(Novák 2019a; b)`, `(Novák 2019a/b)` and `Viz Novák 2019a, b. Další věta.`, and without `--link` to `([Novák 2019a](#ref-…)–b)`.

**3. Years are swapped between a table's rows or cells, and between sentences.**

    input:  | Studie | Hrady | Pole |          output: | Studie | Hrady | Pole |
            |-|-|-|                                    |-|-|-|
            | [Novák 2019](#ref-b) | + | – |           | [Novák 2010](#ref-a) | + | – |
            | [2010](#ref-a) | – | + |                 | [2019](#ref-b) | – | + |

The table now says the opposite of each work. It should stay as it was. The ticket keeps today's meaning of a series, which takes in these two links, but no owner would want a row's data given to another work. The cells of `| Brno | [Novák 2019](#ref-b) | [2010](#ref-a) |` are swapped too, and so are the years of `Hrady popsal [Novák 2019](#ref-b). [2010](#ref-a) psal o polích.`

**4. `--link` writes links into front matter and blocks of HTML.**

    ---
    title: Hrady
    sources:
      - Novák 2019
    ---

The fourth line becomes `  - [Novák 2019](#ref-b)`, which isn't valid YAML. NOTES.md says that a citation in front matter or in a block of HTML stays plain, with its warning. It's also linked after a blank line in front matter, or in `<pre>`, where a reader then sees the brackets and the key.

**5. A second run can change a repaired article.**

    [Novák 2019a](#ref-r1), [Novák 2019b](#ref-r2)

    - <a id="ref-m10"></a>Malá, Eva (2010). *Pole*.
    - <a id="ref-m15"></a>Malá, Eva (2015). *Vsi*.
    - <a id="ref-r1"></a>Novák, Jan (2019a). Recenze: [Malá 2010](#ref-m10), s. 5.
    - <a id="ref-r2"></a>Novák, Jan (2019b). Recenze: [Malá 2015](#ref-m15), s. 9; [2010](#ref-m10), s. 1.

The first run only orders the series in r2. The second puts r2 before r1, and swaps their suffixes, in the prose too. The ticket and rule 7 say that a second run changes nothing.

### For the owner to decide
These look deliberate, and README.md or NOTES.md names most of them. I saw each one, and each could hurt.
- **A woman's citation is linked to a man's work.** If Horáková's entry is missing, `--link` links `(Eva Horáková 2019)` to "Horák, Jan (2019)", without a warning. The form is accepted for the sake of "Butlerová", but neither page says so. "Karel Novák (2019)" is likewise linked to Jan's work.
- **"Svoboda s Malou (2019)" is linked to Malá's own work** of that year, even where their joint one is in the bibliography. The only sign is "never cited", if nothing else cites the joint one.
- **A plain citation inside an entry goes stale.** When the suffixes swap, "In: Novák 2019a, s. 5" stays, and means the other work. There's no warning. Nor is there for "Novákova studie (2019)", once 2019 has become 2019a and 2019b.
- **A year of the sentence can be taken into a series.** `--link` turns "Jak ukazuje Novák 2019, 2010 byl suchý rok" into "… Novák 2010, 2019 byl suchý rok".
- **A reorder can make a year look like a page.** "Novák 2019, 2010, s. 5" becomes "Novák 2010, s. 5, 2019". The program itself takes that 2019 for a page when it's plain.
- **A note without a number changes works.** "Novák 2019; 2010 a jinde" becomes "Novák 2010; 2019 a jinde", and ", s. 5 dole" leaves its "dole" behind.
- **A series that has to keep its order gets no warning,** so `--check` passes "Jan Novák 2019, 2010" where the entry of 2010 has only "Novák, J.".
- **The page of `[Novák, 1234](#ref-b)` is overwritten** by the year. That does get a warning.
