# Reviews

## 2027-01-08, of fdf96aa
I ran about 200 small articles through the built program, and reran each that it accepted. They tried pages in many styles, series in tables and across sentences, `--link` beside other markup, namesakes, runs of suffixes, citations inside entries, and the order of Czech and foreign names. I also tried CRLF, a symbolic link, a pipe, files that were empty, cut short or doubled, and six runs at once, and found nothing wrong there. A manuscript with 4,000 series took about 2 s, as paragraphs, footnotes, a table or one line. Nothing panicked.

### Bugs
Every run below exits with 0, and gives no warning. Where no bibliography is shown, it's this one:

    - <a id="ref-a"></a>Novák, Jan (2010). *Pole*.
    - <a id="ref-b"></a>Novák, Jan (2019). *Hrady*.

**1. Ordering a series gives one work's pages to another.**

    input:  ([Novák 2019](#ref-b); [2010](#ref-a), díl I, s. 35)
    output: ([Novák 2010](#ref-a); [2019](#ref-b), díl I, s. 35)

Page 35 is of the 2010 work, so it should move with that year, or the series should keep its order. SPEC.md says "Page numbers stay with their citations", and README.md that a series keeps its order "if a page might end up with another year". The same happens with `--link`, to `(Novák 2019; 2010, I, s. 35)`, and with each of these after the last link:
- A volume or a part before the page: `, I, s. 3`, `, sv. I, s. 3`, `, I: 35`, `, Úvod, s. 3`. With `, II, s. 3`, the order is kept.
- A page and then a word: `, 123 pozn. 4`, `, 12 obr. 3`, `, 12 passim`, `, 12 aj.`
- A page with letters: `, s. S12–S15`, `, s. A12`, `: e1234`, `: v–x`.
- A figure, a plate or a chapter: `, Tab. 3`, `, Abb. 3`, `, tab. I: 3`, `, tab. V`, `, obr. 3 vlevo`, `, obr. 1234`, `, zejm. kap. 3`.
- Some are split between the two works: `, s. 12, Obr. 3` gives "Novák 2010, s. 12; 2019, Obr. 3". So are `, 45, tab. I`, `, § 5 písm. a)` and `, s. 5 a d.`

It also happens inside a link: `[Novák 2019](#ref-b); [2010, <i>Úvod</i>, s. 5](#ref-a)` gives `[Novák 2010](#ref-a); [2019, <i>Úvod</i>, s. 5](#ref-b)`.

**2. The second suffix of "2019a–b" comes to mean another work.** Run `--link` on:

    (Novák 2019a–b), jinde (Novák 2019b)

    ## Literatura

    - Novák, J. (2019a). Vsi.
    - Novák, J. (2019b). Hrady.

The suffixes swap, and the first citation becomes `([Novák 2019b](#ref-novak2019)–b)`. It cited both works, and now cites Vsi twice. It should still cite both, or the article should be refused, as it is for `(Novák 2019a, b)` and for `[Novák 2019a–b](#ref-…)`. See SPEC.md's "the same one as before", and rules 1 and 9 in NOTES.md. The same happens to `(Novák 2019a a b)`, `(Novák 2019a; b)`, `(Novák 2019a/b)` and `Viz Novák 2019a, b. Další věta.`, and without `--link` to `([Novák 2019a](#ref-…)–b)`.

**3. Years are swapped between a table's rows or cells, and between sentences.**

    input:  | Studie | Hrady | Pole |          output: | Studie | Hrady | Pole |
            |-|-|-|                                    |-|-|-|
            | [Novák 2019](#ref-b) | + | – |           | [Novák 2010](#ref-a) | + | – |
            | [2010](#ref-a) | – | + |                 | [2019](#ref-b) | – | + |

The table now says the opposite of each work. It should stay as it was. The ticket keeps today's meaning of a series, which takes in these two links, but no owner would want a row's data given to another work. The cells of `| Brno | [Novák 2019](#ref-b) | [2010](#ref-a) |` are swapped too, and so are the years of `Hrady popsal [Novák 2019](#ref-b). [2010](#ref-a) psal o polích.`

**4. `--link` writes links into front matter and blocks of HTML.**

    ---
    title: Hrady
    sources:
      - Novák 2019
    ---

The fourth line becomes `  - [Novák 2019](#ref-b)`, which isn't valid YAML. NOTES.md says that a citation in front matter or in a block of HTML stays plain, with its warning. It's also linked after a blank line in front matter, or in `<pre>`, where a reader then sees the brackets and the key.

**5. A second run can change a repaired article.**

    [Novák 2019a](#ref-r1), [Novák 2019b](#ref-r2)

    - <a id="ref-m10"></a>Malá, Eva (2010). *Pole*.
    - <a id="ref-m15"></a>Malá, Eva (2015). *Vsi*.
    - <a id="ref-r1"></a>Novák, Jan (2019a). Recenze: [Malá 2010](#ref-m10), s. 5.
    - <a id="ref-r2"></a>Novák, Jan (2019b). Recenze: [Malá 2015](#ref-m15), s. 9; [2010](#ref-m10), s. 1.

The first run only orders the series in r2. The second puts r2 before r1, and swaps their suffixes, in the prose too. The ticket and rule 7 say that a second run changes nothing.

### For the owner to decide
These look deliberate, and README.md or NOTES.md names most of them. I saw each one, and each could hurt.
- **A woman's citation is linked to a man's work.** If Horáková's entry is missing, `--link` links `(Eva Horáková 2019)` to "Horák, Jan (2019)", without a warning. The form is accepted for the sake of "Butlerová", but neither page says so. "Karel Novák (2019)" is likewise linked to Jan's work.
- **"Svoboda s Malou (2019)" is linked to Malá's own work** of that year, even where their joint one is in the bibliography. The only sign is "never cited", if nothing else cites the joint one.
- **A plain citation inside an entry goes stale.** When the suffixes swap, "In: Novák 2019a, s. 5" stays, and means the other work. There's no warning. Nor is there for "Novákova studie (2019)", once 2019 has become 2019a and 2019b.
- **A year of the sentence can be taken into a series.** `--link` turns "Jak ukazuje Novák 2019, 2010 byl suchý rok" into "… Novák 2010, 2019 byl suchý rok".
- **A reorder can make a year look like a page.** "Novák 2019, 2010, s. 5" becomes "Novák 2010, s. 5, 2019". The program itself takes that 2019 for a page when it's plain.
- **A note without a number changes works.** "Novák 2019; 2010 a jinde" becomes "Novák 2010; 2019 a jinde", and ", s. 5 dole" leaves its "dole" behind.
- **A series that has to keep its order gets no warning,** so `--check` passes "Jan Novák 2019, 2010" where the entry of 2010 has only "Novák, J.".
- **The page of `[Novák, 1234](#ref-b)` is overwritten** by the year. That does get a warning.

## 2027-01-08, of 973e06e
The code is the same as above, so I looked elsewhere: at other ways to write an entry, a name or a suffix, the edges of a list, plain citations that fit no entry, links with titles, and a journal's own alphabet. That took about 110 small articles. I also ran 6,000 generated ones, where nothing panicked, `--check` agreed with the repair, and a second run changed nothing. A file keeps its mode, and isn't rewritten if it's right already. 5,000 entries, 3,000 authors of one work, 20,000 rows of a table and an embedded picture of 3 MB each took at most 4 s. Only a contrived article was slow: with 800 entries of ČTK 2019, and `ČTK a Novák ([2019](#ref-1))` after 500 kB of prose, I stopped it at a minute.

### Bugs
The numbers go on from the last review. Every run below exits with 0, and gives no warning unless one is named. Where no bibliography is shown, it's this one, whose suffixes have to swap:

    - <a id="ref-v"></a>Novák, Jan (2019a). Vsi.
    - <a id="ref-h"></a>Novák, Jan (2019b). Hrady.

**6. A plain citation that fits no entry comes to mean another work, and the README's steps then link it there.** Run `--link` on:

    Pokud jde o vsi u Prahy, Novák (2019a) je pomíjí.

    ## Literatura

    - Novák, Jan (2019a). Vsi.
    - Novák, Jan (2019b). Hrady.

The suffixes swap and the sentence stays, so it now cites Hrady. It's warned of only as `"Prahy, Novák (2019a)" isn't linked, and fits no entry`, and both works as never cited. Reword it to "Novák (2019a) vsi u Prahy pomíjí.", as step 4 says, and the next run links it to Hrady. The first run should refuse the article, since rule 9 says that a citation which is left plain never comes to mean another work. The same happens without `--link`, and to `(Novak 2019a)`, to `(J. Novák 2019a)` for Jan Petr Novák, and to `(Novák et al. 2019a)` for two authors.

**7. A surname's particle lets two works have the same label.**

    ([van Gennep 1909](#ref-a)) a ([van Gennep 1909](#ref-b))

    - <a id="ref-a"></a>Gennep, Arnold van (1909). Rites.
    - <a id="ref-b"></a>van Gennep, Arnold (1909). Essai.

Nothing changes. The works need suffixes, by rule 1, and the program itself says that a plain "van Gennep 1909" fits both. "Le Goff, Jacques" and "Goff, Jacques le" do the same.

A coauthor with a particle also gets past the check of names. `[Novák a van Dijk 2019](#ref-b)` is accepted where b is by Novák alone, even beside their joint work of 2019 with the same label. So is `Novák a van Dijk ([2019](#ref-b))`. Both should be refused, as they are with "Dijk". For a work of Novák and Malá, `[Novák a de Gaulle 2019]` becomes `[Novák a Malá a de Gaulle 2019]`.

**8. One stray space hides an entry, or moves other text into the bibliography.** In Markdown, a line that's indented by one space isn't part of the item above it.

    ([Novák 2019](#ref-v))

    - <a id="ref-v"></a>Novák, Jan (2019). Vsi.
     - Novák, Jan (2019). Hrady.

`--check` passes this, though "Novák 2019" means two works, which is the very case of SPEC.md. NOTES.md says that an item without a key stops the repair, and without the space it does. In a manuscript, `--link` gives Hrady no key, and links `(Novák 2019)` to Vsi.

Likewise, put a blank line and then ` ## Summary`, with one space, after a list of Novák and Malá. The heading moves with Malá, so Novák's entry ends up under "Summary". So does a paragraph such as ` Článek vznikl s podporou GA ČR.` They should stay below the list, by rule 6.

**9. Sorting gives a work of "Týž" or "Idem" to another author.** Under "Literatura", with `--link` and without the keys that it adds:

    input:  - Novák, Jan (2010). Pole.        output: - Novák, Jan (2010). Pole.
            - Týž (2019). Hrady.                      - Svoboda, Petr (2015). Vsi.
            - Svoboda, Petr (2015). Vsi.              - Týž (2019). Hrady.

Hrady was Novák's, and now reads as Svoboda's. It should stay with Novák, or the article should be refused. The warnings say only that the entry is never cited, and that any "Novák 2019" fits no entry. There are none if it has a key and is cited as `[týž 2019](#ref-b)`.

**10. Ordering a series breaks a link whose title has a parenthesis.** With Pole of 2010 as a, and Hrady of 2019 as b:

    input:  Viz [Novák 2019](#ref-b), [2010](#ref-a "Pole (2. vydání)").
    output: Viz [Novák 2010](#ref-a "Pole (2. vydání), [2019](#ref-b)").

The citation of 2019 is now inside the other's title, so a reader sees only "Novák 2010". The series has to cite the same works as before. A title without a parenthesis moves whole, as this one should.

**11. A suffix that's written another way is doubled or lost.** Each of these should be repaired or refused.
- `[Novák 2019<i>a</i>](#ref-v)` becomes `[Novák 2019b<i>a</i>](#ref-v)`, which reads "2019ba".
- Two entries of `(2019*a*)` and `(2019*b*)` become `(2019a*a*)` and `(2019b*b*)`. In the same way `(2019 a)` becomes `(2019a a)`, and `(v tisku a)` becomes `(v tisku-a a)`.
- `[Novák 2019ab](#ref-v)` becomes `[Novák 2019b](#ref-v)`, and no longer cites Hrady. `[Novák 2019a, b]` is refused.
- Entries of `Usnesení vlády č. 1234 (2019)` and `Usnesení vlády č. 1234 (2020)` need no suffix. They and their labels become "č. 1234a (2019)" and "č. 1234b (2020)".

**12. Text that only resembles markup hides a citation, which then means the other work.** In `Pro n<k to platí (Novák 2019a), pro n>k ne.` there's no tag, but `--link` neither links the citation nor warns of it, and the suffixes swap. A linked one is missed too, between backticks that Markdown doesn't pair. Here, `[Novák 2019a](#ref-v)` should get 2019b, and keeps 2019a:

    a | b
    -|-
    O`Neill | [Novák 2019a](#ref-v)
    d`Arc | [Novák 2019b](#ref-h) [Novák 2019a](#ref-v)

Only the last row is repaired. The same happens between a paragraph and a quotation right below it.

**13. Two small slips in sorting, and one in initials.**
- With `--alphabet`, and czech.txt's line `s` changed to `s ß`, Hesse comes before Hesoun, and Kossak before Kosmas. Names without ß should keep their order.
- Of one author's works of 2019, "K. H. Mácha a hrady" comes before "K dějinám hradů", and gets the a. NOTES.md says that punctuation doesn't count, and d comes before h.
- For "Goff, Jacques Le" beside a Petr Goff of that year, `[Le Goff 2019]` becomes `[J. L. Le Goff 2019]`, and not `[J. Le Goff 2019]`.

### For the owner to decide
These follow from what README.md or NOTES.md says. I saw each one, and each could hurt.
- **A figure's caption goes stale.** `![Plán vsi (podle Nováka 2019a)](ves.png)` stays when the suffixes swap, without a warning, since links aren't searched. So does a citation with a mistyped target, such as `(#v)`, `(ref-v)` or `(a.md#ref-v)`.
- **A joint work is linked to its last author's own,** without a warning, where the names are joined by something that isn't on the list. `(Svoboda — Novák 2019)` with a long dash is linked to Novák's, and so it is with "und", "et" or "Svoboda ml. a Novák".
- **A list under another heading is left out.** With Novák's 2019a under "Prameny" and his 2019b under "Literatura", `--link` takes the suffix off the second, so "Novák 2019" means both. The first list's entry is warned of, but as a citation that "fits no entry".
- **A lookalike before a link gets no warning.** `Vaňka ([2019](#ref-vanek))` passes beside Vaňka's own work of 2019, and `Novákovou ([2019](#ref-novak))` beside Nováková's. With the name inside the link, both are warned of.
- **A range that isn't the work's year replaces it.** For an entry of "Weber, Max (1904/1998)", `[Weber 1998]` becomes `[Weber 1904–1998]`. For "Čapek, Karel, 1890-1938 (2019)", as a library's catalog gives it, `[Čapek 2019]` becomes `[Čapek 1890–1938]`. Both do get a warning.
- **`--link` writes into Pandoc's markup,** as in `$\text{Novák 2019}$` and `{title="Novák 2019"}`.
