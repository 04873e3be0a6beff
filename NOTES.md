# Notes

## Open questions about the spec
- **What format is an article in?** The spec doesn't say. We take Markdown, where a link's target is a key that readers don't see.
- **Who supplies the alphabet?** A Czech one comes with the program, and `--alphabet` takes a journal's own.
- **Which is right when a label names one author and its key another?** Either could be the slip, so the article is refused and a person decides.
- **How are Jan Novák and Josef Novák told apart?** By year suffixes. The spec lists initials, coauthors and suffixes, and a full first name would have to be inflected.

## Rules that must always hold
1. Every citation identifies exactly one bibliography entry, the same one as before.
2. A citation has no initials or coauthors that it could do without.
3. Year suffixes appear only where names can't tell works apart, and follow the bibliography's order.
4. The bibliography is in the alphabet's order, and no entry is lost. Uncited works are reported.
5. A surname keeps the ending that the author gave it.
6. Page numbers stay with their citations, and the rest of the article isn't touched.
7. An article is repaired completely or left as it was, and a second run changes nothing.
