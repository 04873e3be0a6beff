// Puts a bibliography in order, and gives its entries their suffixes.
import unicode
import ./alphabet { Alphabet, SortKey }
import ./articles { Entry }
import ./labels { Work }
import ./markdown
import ./words
import ./years

pub type Bibliography {
  pub readonly entries: List<Entry>,
  pub readonly works: List<Work>,
  positions: Map<Text, Int>,
}
  // `works[i]` is what a reader can tell of `entries[i]`.
  claim @works.size == @entries.size
  claim every at, entry in @entries { @works[at] == entry.reference.work() }

  // Suffixes run through all the lists.
  claim every at, entry in @entries {
    entry.suffix == years.suffix(@works[at].year, labels.suffixes(@works)[at])
  }

  claim every key, at in @positions { 0 <= at < @entries.size and @entries[at].key == key }
  claim every entry in @entries { @positions.has(entry.key) }

pub fn Bibliography.new(unsorted: [Entry], alphabet: Alphabet) -> Bibliography {
  // Apart from its place, only an entry's suffix changes.
  claim result.entries.size == unsorted.size
  claim every at, entry in result.entries {
    entry == Entry { ..sorted(unsorted, alphabet)[at], suffix: entry.suffix }
  }

  var entries = sorted(unsorted, alphabet), positions = Map<Text, Int>()
  works = entries.map(entry => entry.reference.work())
  for at, number in labels.suffixes(works) {
    entries[at].suffix = years.suffix(works[at].year, number)
    positions[entries[at].key] = at
  }

  Bibliography { entries, works, positions }
}

pub fn Bibliography.find(self, key: Str) -> Int? {
  claim (result is not none) == @entries.any(entry => entry.key == key)
  claim if result is some(at) { 0 <= at < @entries.size and @entries[at].key == key }

  @positions.get(key)
}

// Entries are compared by these fields, from first to last.
type Place {
  list: Int,
  authors: List<(SortKey, SortKey)>,
  et_al: Bool,
  is_forthcoming: Bool,
  year: SortKey,
  // These are apart so that "Města. Praha" precedes "Města a lidé. Brno".
  sentences: List<SortKey>,
}

Place is Ordered

// Entries that tie stay in their order, so that their suffixes don't change from run to run.
fn sorted(entries: [Entry], alphabet: Alphabet) -> List<Entry> {
  claim is_permutation(result, entries)

  entries.sorted_by(entry => place(entry, alphabet))
}

fn place(entry: Entry, alphabet: Alphabet) -> Place {
  reference = entry.reference
  after_year = markdown.without_html(entry.rest.prose())
  (_, description) = unicode.split_prefix_where(after_year, c => not words.is_word_char(c))
  Place {
    list: entry.list,
    authors: reference.authors.map(author => {
      given_names = author.given.map(given => given.name).join(" ")
      (alphabet.sort_key(author.surname), alphabet.sort_key(given_names))
    }),
    et_al: reference.et_al,
    is_forthcoming: reference.year.is_forthcoming(),
    year: alphabet.sort_key(reference.year.name),
    sentences: description.split_in(ascii_set(".:?!")).map(sentence => alphabet.sort_key(sentence)),
  }
}
