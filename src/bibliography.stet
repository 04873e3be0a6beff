// Puts a bibliography in order, and gives its entries their suffixes.
import unicode
import ./alphabet { Alphabet, SortKey }
import ./articles { Entry }
import ./labels { Byline, Work }
import ./markdown
import ./references { GivenName }
import ./words
import ./years { Year }

pub type Bibliography {
  pub readonly entries: List<Entry>,
  pub readonly works: List<Work>,
  positions: Map<Text, Int>,
  first_names: Map<Text, List<GivenName>>,  // This is by the surname's `words.name_key`.
}
  // `works[i]` is what a reader can tell of `entries[i]`.
  claim @works.size == @entries.size
  claim every at, entry in @entries { @works[at] == entry.reference.work() }

  // Suffixes run through all the lists.
  claim every at, entry in @entries {
    entry.suffix == years.suffix(@works[at].year, labels.suffixes(@works)[at])
  }

  claim every key, at in @positions { 0 <= at < @entries.size and @entries[at].key == key }
  claim every entry in @entries { @positions.has(entry.key) }

pub fn Bibliography.new(unsorted: [Entry], alphabet: Alphabet) -> Bibliography {
  // Apart from its place, only an entry's suffix changes.
  claim result.entries.size == unsorted.size
  claim every at, entry in result.entries {
    entry == Entry { ..sorted(unsorted, alphabet)[at], suffix: entry.suffix }
  }

  var entries = sorted(unsorted, alphabet), positions = Map<Text, Int>()
  works = entries.map(entry => entry.reference.work())
  for at, number in labels.suffixes(works) {
    entries[at].suffix = years.suffix(works[at].year, number)
    positions[entries[at].key] = at
  }

  Bibliography { entries, works, positions, first_names: first_names_by_surname(unsorted) }
}

fn first_names_by_surname(entries: [Entry]) -> Map<Text, List<GivenName>> {
  var first_names = Map<Text, List<GivenName>>()
  for entry in entries {
    for author in entry.reference.authors {
      edit known = first_names.get_or_insert(words.name_key(author.surname), [])
      for given in author.given { known.push_unique(given) }
    }
  }

  first_names
}

// Returns the first names of all the authors and coauthors who have this surname.
pub fn Bibliography.first_names_of(self, surname: Str) -> [GivenName] {
  @first_names.get(words.name_key(surname)) else []
}

pub fn Bibliography.find(self, key: Str) -> Int? {
  claim (result is not none) == @entries.any(entry => entry.key == key)
  claim if result is some(at) { 0 <= at < @entries.size and @entries[at].key == key }

  @positions.get(key)
}

// `key` has to be one that's been found before.
pub fn Bibliography.entry(self, key: Str) -> read Entry {
  @entries[@find(key) else panic("an unknown key stops the repair")]
}

// Entries are compared by these fields, from first to last.
type Place {
  list: Int,
  authors: List<(SortKey, SortKey)>,
  et_al: Bool,
  year: YearPlace,
  // These are apart so that "Města. Praha" precedes "Města a lidé. Brno".
  sentences: List<SortKey>,
}

Place is Ordered

// Letters sort before numbers, so undated works come first.
pub type YearPlace { is_forthcoming: Bool, name: SortKey }

pub YearPlace is Ordered

pub fn YearPlace.new(year: Year, alphabet: Alphabet) -> YearPlace {
  YearPlace { is_forthcoming: year.is_forthcoming(), name: alphabet.sort_key(year.name) }
}

// Entries that tie stay in their order, so that their suffixes don't change from run to run.
fn sorted(entries: [Entry], alphabet: Alphabet) -> List<Entry> {
  claim is_permutation(result, entries)

  entries.sorted_by(entry => place(entry, alphabet))
}

fn place(entry: Entry, alphabet: Alphabet) -> Place {
  reference = entry.reference
  shown = markdown.without_html(markdown.without_comments(entry.rest.prose()))
  after_year = markdown.without_link_targets(shown)
  (_, description) = unicode.split_prefix_where(after_year, c => not words.is_word_char(c))
  Place {
    list: entry.list,
    authors: reference.authors.map(author => {
      given_names = author.given.map(given => given.name).join(" ")
      (alphabet.sort_key(author.surname), alphabet.sort_key(given_names))
    }),
    et_al: reference.et_al,
    year: YearPlace(reference.year, alphabet),
    sentences: description.split_in(ascii_set(".:?!")).map(sentence => alphabet.sort_key(sentence)),
  }
}

// True if a reader who looks up `names`, with the year and the suffix of entry `cited`, finds that
// entry and no other. A label without a suffix could mean an entry with any.
pub spec fn Bibliography.identifies(self, names: Byline, cited: Int) -> Bool {
  0 <= cited < @entries.size and every found, entry in @entries {
    has_suffix = @entries[cited].suffix == "" or @entries[cited].suffix == entry.suffix
    has_year = @works[found].year == @works[cited].year
    (found == cited) == (labels.fits(names, @works[found].byline) and has_year and has_suffix)
  }
}

// The names that are chosen for an entry, among others of its authors, identify it.
pub proof fn names_identify(bibliography: Bibliography, years_cited: [Text], cited: Size) {
  require cited < bibliography.entries.size, years_cited.has(bibliography.works[cited].year)

  spec works = bibliography.works
  claim if labels.names_to_show(works[cited].byline, years_cited, works) returns names {
    bibliography.identifies(names, cited)
  }

  numbers = labels.suffixes(works)
  prove every found in 0..works.size {
    (bibliography.entries[found].suffix == years.suffix(works[found].year, numbers[cited]))
      == (numbers[found] == numbers[cited])
  } by {
    years.suffixes_differ(works[found].year, numbers[found], numbers[cited])
  }
}
