// Compares whole repairs with a model of a reader who looks labels up. Like model.tests, it shares
// no code with the program. It also has missing and double initials, entries that end with
// "et al.", years of every kind, several lists, series, and citations inside entries.
import random
import ./alphabet { czech }
import ./helpers { pick }
import ./repairs { repair }

// The rows of these four tables are in the bibliography's order.
table Surname | nominative: Str | genitive: Str {
  cibulka     | "Cibulka"       | "Cibulky"
  capek       | "Čapek"         | "Čapka"
  hynek       | "Hynek"         | "Hynka"
  chalupa     | "Chalupa"       | "Chalupy"
  mala_bila   | "Malá-Bílá"     | "Malé-Bílé"
  van_dijk    | "van Dijk"      | "van Dijka"
}

table FirstName | in_entry: Str | in_label: Str | letters: Str {
  missing       | ""            | ""            | ""
  chrudos       | ", Chrudoš"   | "Ch. "        | "CH"
  jan           | ", Jan"       | "J. "         | "J"
  jan_petr      | ", Jan Petr"  | "J. P. "      | "J P"
  jean_paul     | ", Jean-Paul" | "J.-P. "      | "J P"
  josef         | ", Josef"     | "J. "         | "J"
}

table Year    | text: Str | before_suffix: Str {
  unknown     | "b. r."   | "-"
  range       | "1990–91" | ""
  earlier     | "2019"    | ""
  later       | "2020"    | ""
  forthcoming | "v tisku" | "-"
}

table Title | text: Str {
  rivers    | "Řeky"
  villages  | "Vsi"
}

table Pages | text: Str {
  absent    | ""
  short     | ", s. 15"
  colon     | ": 2019"
  like_year | ", s. 2020"
  several   | ", str. 2019, 2020 n."
}

data Writer { surname: Surname, first_name: FirstName }
data Book { writers: List<Writer>, et_al: Bool, year: Year, title: Title, list: Int }

// What a label shows of a book's writers. Bit i of `mask` shows the initials of writer i.
data Names { book: Book, count: Int, mask: Int }

fn in_full(book: Book) -> Names { Names { book, count: book.writers.size, mask: 15 } }

fn Names.has_et_al(self) -> Bool { @book.et_al or @count < @book.writers.size }

fn Names.first_name(self, at: Int) -> FirstName {
  if ((@mask >> at) & 1) == 1 { @book.writers[at].first_name } else { :missing }
}

// The first `inflected` surnames are in the genitive.
fn Names.text(self, inflected: Int) -> Text {
  var text = ""
  for at, writer in @book.writers[..@count] {
    if at > 0 {
      text.add(if at == @count - 1 and not @has_et_al() { " a " } else { ", " })
    }

    text.add(@first_name(at).in_label)
    text.add(if at < inflected { writer.surname.genitive } else { writer.surname.nominative })
  }

  if @has_et_al() { text + " et al." } else { text }
}

fn Names.could_mean(self, other: Book) -> Bool {
  for at in 0..@count {
    writer = other.writers.get(at) else return false
    initials = [@first_name(at).letters, writer.first_name.letters]
    if writer.surname != @book.writers[at].surname { return false }
    if initials[0] != initials[1] and not initials.has("") { return false }
  }

  has_others = other.et_al or other.writers.size > @count
  is_a_team = other.et_al or other.writers.size > 2
  if @has_et_al() { has_others and is_a_team } else { not has_others }
}

fn are_confusable(a: Book, b: Book) -> Bool { in_full(a).could_mean(b) or in_full(b).could_mean(a) }

fn have_same_writers(a: Book, b: Book) -> Bool {
  a.et_al == b.et_al
    and a.writers.map(writer => (writer.surname, writer.first_name.letters))
      == b.writers.map(writer => (writer.surname, writer.first_name.letters))
}

// Tries every label, from the shortest, until one rules out all the books that names can.
fn shortest_names(book: Book, years: [Year], books: [Book]) -> Names {
  rivals = books.filter(other => years.has(other.year) and not are_confusable(book, other))
  for count in 1..=book.writers.size {
    for mask in 0..16 {
      names = Names { book, count, mask }
      if names.could_mean(book) and not rivals.any(rival => names.could_mean(rival)) {
        return names
      }
    }
  }

  panic("the full names rule out every rival")
}

// A book's key is its position in `books`.
fn sorted_keys(books: [Book]) -> List<Int> {
  List.filled_by(books.size, key => key).sorted_by(key => {
    book = books[key]
    writers = book.writers.map(writer => (Int(writer.surname), Int(writer.first_name)))
    (book.list, writers, book.et_al, Int(book.year), Int(book.title))
  })
}

// Each book takes the first letter after those of the books before it that it could be taken for.
fn suffixes_of(books: [Book]) -> List<Text> {
  order = sorted_keys(books)
  var numbers = List.filled(books.size, 0)
  for key in order {
    book = books[key]
    twins = order.filter(other => {
      other != key and books[other].year == book.year and are_confusable(book, books[other])
    })

    if twins.map(twin => numbers[twin]).max() is some(highest) { numbers[key] = highest + 1 }
  }

  List.filled_by(books.size, key => suffix(books[key].year, numbers[key]))
}

fn suffix(year: Year, number: Int) -> Text {
  if number == 0 { "" } else { year.before_suffix + "abcdefghijkl"[number - 1..number] }
}

// The first of `keys` is cited with names, and the others by their years alone. `before` is what
// the author wrote. `inside` is the key of the entry that holds the series, if one does.
data Series { keys: List<Int>, before: Names, is_inflected: Bool, pages: Pages, inside: Int? }

// `names[i]` are those of `series[i]`, and `suffixes[key]` is that of `books[key]`.
data Article {
  books: List<Book>,
  series: List<Series>,
  names: List<Names>,
  suffixes: List<Text>,
  order: List<Int>,
}

fn Article.series_text(self, at: Int) -> Text {
  series = @series[at]
  var links = List<Text>()
  for key in series.keys {
    var label = "{@books[key].year.text}{@suffixes[key]}{series.pages.text}"
    if links.is_empty() {
      names = @names[at].text(if series.is_inflected { series.before.count } else { 0 })
      label = if series.is_inflected { "{names} ({label})" } else { "{names} {label}" }
    }

    links.push("[{label}](#ref-{key})")
  }

  links.join(", ")
}

fn Article.citations(self, inside: Int?) -> Text {
  places = List.filled_by(@series.size, at => at).filter(at => @series[at].inside == inside)
  places.map(at => @series_text(at)).join("; ")
}

fn Article.text(self) -> Text {
  var text = "Viz {@citations(none)}.\n", list = -1
  for key in @order {
    book = @books[key]
    if book.list != list { text.add("\n## Část {book.list}\n\n") }
    list = book.list
    writers = book.writers.map(writer => writer.surname.nominative + writer.first_name.in_entry)
    text.add(
      "- <a id=\"ref-{key}\"></a>{writers.join("; ")}{if book.et_al { " et al." } else { "" }}"
    )
    text.add(" ({book.year.text}{@suffixes[key]}). {book.title.text}. In {@citations(key)}.\n")
  }

  text
}

fn Article.repaired(self) -> Article {
  names = @series.map(series => @names_for(series.keys))
  Article { ..self, names, suffixes: suffixes_of(@books), order: sorted_keys(@books) }
}

fn Article.names_for(self, keys: [Int]) -> Names {
  cited = keys.map(key => @books[key])
  years = cited.filter(book => have_same_writers(book, cited[0])).map(book => book.year)
  shortest_names(cited[0], years, @books)
}

// A series keeps its order if the new one would call for other names, leave a year unclear, or move
// a period up to the one that ends its sentence.
fn Article.ordered(self) -> Article {
  var ordered = self
  for at, edit series in ordered.series {
    keys = series.keys.sorted_by(key => (Int(@books[key].year), @suffixes[key]))
    has_same_names = @names_for(keys).text(0) == @names_for(series.keys).text(0)
    is_last = @series[at + 1..].all(later => later.inside != series.inside)
    doubles_period =
      is_last and series.pages.text.ends_with(".") and keys.last() != series.keys.last()
    if has_same_names and @is_clear(keys) and not doubles_period { series.keys = keys }
  }

  ordered
}

// Returns the entries that a reader finds for these names, with the year and suffix of `key`.
fn Article.look_up(self, names: Names, key: Int) -> List<Int> {
  @order.filter(other => {
    names.could_mean(@books[other])
      and @books[other].year == @books[key].year
      and (@suffixes[key] == "" or @suffixes[key] == @suffixes[other])
  })
}

// An article draws on only a few of the names and years, so that its books often clash.
fn draft(edit rng: random.Rng) -> Article {
  surnames = List.filled_by(2, _ => pick(Surname.all, edit rng))
  first_names = List.filled_by(3, _ => pick(FirstName.all, edit rng))
  years = List.filled_by(2, _ => pick(Year.all, edit rng))
  most_writers = 1 + rng.below(4)
  books = List.filled_by(1 + rng.below(10), _ => Book {
    writers: List.filled_by(1 + rng.below(most_writers), _ => Writer {
      surname: pick(surnames, edit rng),
      first_name: pick(first_names, edit rng),
    }),
    et_al: rng.below(6) == 0,
    year: pick(years, edit rng),
    title: pick(Title.all, edit rng),
    list: rng.below(3),
  })

  series = List.filled_by(1 + rng.below(8), _ => draft_series(books, edit rng))
  Article {
    books,
    series,
    names: series.map(each => each.before),
    suffixes: books.map(book => suffix(book.year, rng.below(3))),
    order: List.filled_by(books.size, key => key).sorted_by(key => books[key].list),
  }
}

// Now and then, a series goes on with someone else's book.
fn draft_series(books: [Book], edit rng: random.Rng) -> Series {
  first = rng.below(books.size)
  book = books[first]
  is_careless = rng.below(8) == 0
  later = List.filled_by(rng.below(4), _ => rng.below(books.size))
  Series {
    keys: [first] + later.filter(key => is_careless or have_same_writers(book, books[key])),
    before: Names { book, count: 1 + rng.below(book.writers.size), mask: rng.below(16) },
    is_inflected: rng.below(2) == 0,
    pages: pick(Pages.all, edit rng),
    inside: if rng.below(4) == 0 { rng.below(books.size) } else { none },
  }
}

// A series may go on with other writers' books, if they would be cited by the same names.
fn Article.is_clear(self, keys: [Int]) -> Bool {
  names = @names_for(keys)
  keys.all(key => {
    book = @books[key]
    own = shortest_names(book, [book.year], @books).text(0).replace(".-", ". ")
    have_same_writers(book, names.book) or own == names.text(0).replace(".-", ". ")
  })
}

fn Article.has_unclear_year(self) -> Bool { @series.any(series => not @is_clear(series.keys)) }

fn expect_repair(before: Article) {
  after = before.repaired()
  repaired = repair(before.text(), czech()) catch refusal {
    expect after.has_unclear_year()
    expect refusal.problems.all(problem => problem.message.contains("the year alone is unclear"))
    return
  }

  expect not after.has_unclear_year()
  expect repaired.text == after.ordered().text()
  for at, series in after.series {
    for key in series.keys { expect after.look_up(after.names[at], key) == [key] }
  }

  uncited = before.order.filter(key => not before.series.any(series => series.keys.has(key)))
  expect repaired.warnings.map(warning => warning.message).filter(text => text.starts_with("entry"))
    == uncited.map(key => "entry {key}: never cited")
  expect repaired.changes.is_empty() == (repaired.text == before.text())
  expect repair(repaired.text, czech()).changes == []
}

test "each label leads a reader to its own entry, with the least that it takes" (seed: u64) {
  var rng = random.new(seed)
  for _ in 0..20 { expect_repair(draft(edit rng)) }
}
