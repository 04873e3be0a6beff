// Repairs a whole article.
import ./alphabet { Alphabet }
import ./articles { Article, Entry, Passage }
import ./bibliography { Bibliography }
import ./citations
import ./inflection { Forms }
import ./keys
import ./plain_citations { PlainCitation }
import ./remarks { Remark, Report }
import ./series_order { Sorter }

// The lines are those of the article as it was given.
pub data Repair { text: Text, changes: List<Remark>, warnings: List<Remark> }

pub data Refusal { problems: List<Remark> }

// With `link`, the missing keys and links are added first, as if they had been typed.
pub fn repair(text: Str, alphabet: Alphabet, link: Bool = false) -> Repair {
  if not link {
    draft = Draft(text, alphabet)
    return repair_draft(draft, draft.plain_citations(), alphabet)
  }

  var added = List<Remark>()
  keyed = keys.add(text, alphabet, edit added) catch problem {
    fail Refusal { problems: [problem] }
  }

  plain = Draft(keyed, alphabet).plain_citations()
  linked =
    plain_citations.linked(keyed, plain.filter(citation => citation.can_be_linked), edit added)
  left = plain.filter(citation => not citation.can_be_linked)
  repaired = repair_draft(Draft(linked, alphabet), left, alphabet)
  Repair { ..repaired, changes: by_line(added) + repaired.changes }
}

// An article that has been read.
type Draft { text: Str, article: Article, bibliography: Bibliography, forms: Forms }

fn Draft.new(text: Str, alphabet: Alphabet) -> Draft {
  article = articles.parse(text, alphabet) catch problem { fail Refusal { problems: [problem] } }
  bibliography = Bibliography(article.entries, alphabet)
  surnames =
    article.entries.flat_map(entry => entry.reference.authors.map(author => author.surname))
  Draft { text, article, bibliography, forms: Forms(surnames, text) }
}

fn Draft.plain_citations(self) -> List<PlainCitation> {
  plain_citations.find(@text, @article.entries, @bibliography, @forms)
}

// `plain` are the citations that stay plain, with the entries that they fitted as typed.
fn repair_draft(draft: Draft, plain: [PlainCitation], alphabet: Alphabet) -> Repair {
  Draft { article, bibliography, forms, .. } = draft
  var report = Report {
    changes: entry_changes(article.entries, bibliography),
    warnings: uncited(article).map(entry => remark(entry, "never cited")),
  }

  var passages =
    article.passages.map(passage => citations.relabeled(passage, bibliography, forms, edit report))
  var entries = bibliography.entries.map(entry => Entry {
    ..entry,
    rest: citations.relabeled(entry.rest, bibliography, forms, edit report),
  })

  if not report.problems.is_empty() { fail Refusal { problems: by_line(report.problems) } }

  sorter = Sorter { bibliography, forms, alphabet }
  for edit passage in passages { sorter.put_in_order(edit passage, edit report.changes) }
  for edit entry in entries { sorter.put_in_order(edit entry.rest, edit report.changes) }

  repaired = Article { passages, entries }
  if repaired.hidden_entry() is some(entry) {
    message = "sorting would move it into a comment, so remove the stray <!-- before its list"
    fail Refusal { problems: [remark(entry, message)] }
  }

  repaired_text = repaired.text()
  if not plain.is_empty() {
    after = plain_citations.find(repaired_text, entries, bibliography, forms)
    problems = plain_citations.changed_meanings(plain, after)
    if not problems.is_empty() { fail Refusal { problems } }
  }

  report.warnings.append(plain.filter_map(citation => citation.warning()))
  Repair {
    text: repaired_text,
    changes: by_line(report.changes),
    warnings: by_line(report.warnings),
  }
}

fn by_line(remarks: [Remark]) -> List<Remark> { remarks.sorted_by(remark => remark.line) }

fn entry_changes(before: [Entry], bibliography: Bibliography) -> List<Remark> {
  var changes = List<Remark>(), sorted_lists = Set<Int>()
  for at, entry in before {
    position = bibliography.find(entry.key) else panic("sorting keeps every entry")
    if position != at and sorted_lists.add(entry.list) {
      changes.push(Remark { line: entry.line, message: "the bibliography is put in order" })
    }

    year = entry.reference.year.name
    suffix = bibliography.entries[position].suffix
    if suffix != entry.suffix {
      changes.push(remark(entry, "{year}{entry.suffix} becomes {year}{suffix}"))
    }
  }

  changes
}

spec fn cites(passage: Passage, key: Str) -> Bool {
  any citation in passage.citations { citation.key == key }
}

spec fn is_cited(article: Article, key: Str) -> Bool {
  (any passage in article.passages { cites(passage, key) })
    or any entry in article.entries { cites(entry.rest, key) }
}

fn uncited(article: Article) -> List<Entry> {
  claim result == article.entries.filter(entry => not is_cited(article, entry.key))

  passages = article.passages + article.entries.map(entry => entry.rest)
  cited = Set.of(passages.flat_map(passage => passage.citations.map(citation => citation.key)))
  prove every entry in article.entries {
    cited.has(entry.key) == any passage in passages { cites(passage, entry.key) }
  }

  prove every entry in article.entries { cited.has(entry.key) == is_cited(article, entry.key) }
  article.entries.filter(entry => not cited.has(entry.key))
}

fn remark(entry: Entry, message: Str) -> Remark {
  Remark { line: entry.line, message: "entry {entry.key}: {message}" }
}
