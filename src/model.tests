// Compares whole repairs with a slow model, which shares no code with the program.
import ./alphabet { czech }
import ./repairs { repair }

// The rows of these tables are in Czech alphabetical order.
table Surname | nominative: Str | genitive: Str {
  hynek       | "Hynek"         | "Hynka"
  chalupa     | "Chalupa"       | "Chalupy"
}

table FirstName | text: Str | initial: Str {
  ctibor        | "Ctibor"  | "C."
  cyril         | "Cyril"   | "C."
  chrudos       | "Chrudoš" | "Ch."
}

table Title | text: Str {
  rivers    | "Řeky"
  villages  | "Vsi"
}

data Writer { surname: Surname, first_name: FirstName }
type Writers = List<Writer> where 1 <= it.size <= 4
type Year = Int where 2019 <= it <= 2020
data Book { writers: Writers, year: Year, title: Title, is_cited: Bool, is_inflected: Bool }
type Books = List<Book> where 1 <= it.size <= 12

// What a reader sees of the first `count` writers. Bit i of `mask` shows the initial of writer i.
fn names(book: Book, count: Int, mask: Int, is_inflected: Bool = false) -> Text {
  var text = ""
  for at, writer in book.writers.first_items(count) {
    if at > 0 {
      text.add(if at == book.writers.size - 1 { " a " } else { ", " })
    }

    if ((mask >> at) & 1) == 1 { text.add("{writer.first_name.initial} ") }
    text.add(if is_inflected { writer.surname.genitive } else { writer.surname.nominative })
  }

  if count >= book.writers.size { return text }
  text + (if book.writers.size == 2 { " and one other" } else { " et al." })
}

fn looks_the_same(a: Book, b: Book, count: Int = 4, mask: Int = 15) -> Bool {
  a.year == b.year and names(a, count, mask) == names(b, count, mask)
}

// Tries every label, from the shortest, until one does as well as the longest.
fn shortest_names(book: Book, books: [Book]) -> Text {
  for count in (if book.writers.size == 2 { 2 } else { 1 })..=4 {
    for mask in 0..16 {
      if books.all(
        other => looks_the_same(book, other, count, mask) == looks_the_same(book, other)
      ) {
        return names(book, count, mask, book.is_inflected)
      }
    }
  }

  panic("the longest label does as well as itself")
}

fn citation(key: Int, book: Book, shown: Str, suffix: Str) -> Text {
  if book.is_cited {
    "Viz [{shown} ({book.year}{suffix}, s. {2015 + key})](#ref-{key}).\n"
  } else {
    ""
  }
}

fn entry(key: Int, book: Book, suffix: Str) -> Text {
  writers = book.writers.map(writer => "{writer.surname.nominative}, {writer.first_name.text}")
  "- <a id=\"ref-{key}\"></a>{writers.join("; ")} ({book.year}{suffix}). {book.title.text}.\n"
}

fn expected_article(books: [Book]) -> Text {
  keys = List.filled_by(books.size, key => key)
  order = keys.sorted_by(key => {
    book = books[key]
    writers = book.writers.map(writer => (Int(writer.surname), Int(writer.first_name)))
    (writers, book.year, Int(book.title))
  })

  suffixes = keys.map(key => {
    twins = order.filter(other => looks_the_same(books[key], books[other]))
    place = twins.find(key) else panic("a book looks like itself")
    Text(if twins.size == 1 { "" } else { "abcdefghijkl"[place..place + 1] })
  })

  prose =
    keys.map(key => citation(key, books[key], shortest_names(books[key], books), suffixes[key]))
  "{prose.join("")}\n{order.map(key => entry(key, books[key], suffixes[key])).join("")}"
}

test "a repair matches the model" (books: Books, has_old_labels: Bool) {
  old_suffix = if has_old_labels { "b" } else { "" }
  var prose = "", entries = ""
  for key, book in books {
    old_names = names(book, 4, if has_old_labels { 15 } else { 0 }, book.is_inflected)
    prose.add(citation(key, book, old_names, old_suffix))
    entries.add(entry(key, book, old_suffix))
  }

  repaired = repair("{prose}\n{entries}", czech())
  expect repaired.text == expected_article(books)

  uncited = List.filled_by(books.size, key => key).filter(key => not books[key].is_cited)
  expect repaired.warnings.map(warning => warning.message)
    == uncited.map(key => "entry {key}: never cited")
  expect repair(repaired.text, czech()).changes == []
}
