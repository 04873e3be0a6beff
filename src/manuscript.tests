// Compares runs on generated manuscripts with a model of a reader, which shares no code with the
// program. How keyed articles are repaired is left to the other two models.
import random
import ./alphabet { czech }
import ./helpers { pick }
import ./repairs { Repair, repair }

table Surname | nominative: Str | genitive: Str | in_key: Str {
  capek       | "Čapek"         | "Čapka"       | "capek"
  mala_bila   | "Malá-Bílá"     | "Malé-Bílé"   | "malabila"
  van_dijk    | "van Dijk"      | "van Dijka"   | "vandijk"
}

table FirstName | text: Str | initial: Str {
  chrudos       | "Chrudoš" | "Ch."
  jan           | "Jan"     | "J."
  josef         | "Josef"   | "J."
}

table Year    | text: Str | in_key: Str | before_suffix: Str {
  numbered    | "2019"    | "2019"      | ""
  forthcoming | "v tisku" | "vtisku"    | "-"
}

data Writer { surname: Surname, first_name: FirstName }
data Book { writers: List<Writer>, year: Year, suffix: Text, title: Int }
type Shown = surname | initial | first_name

// A series has several `dates`. Each is a year and a suffix.
data Mention { names: List<(Writer, Shown)>, et_al: Bool, dates: List<(Year, Text)> }

fn Mention.could_mean(self, date: (Year, Text), book: Book) -> Bool {
  for at, (named, shown) in @names {
    writer = book.writers.get(at) else return false
    agrees = match shown {
      :surname => true
      :initial => named.first_name.initial == writer.first_name.initial
      :first_name => named.first_name == writer.first_name
    }

    if named.surname != writer.surname or not agrees { return false }
  }

  size = book.writers.size
  has_count = if @et_al { size > max(@names.size, 2) } else { size == @names.size }
  has_count and book.year == date.0 and (date.1 == "" or date.1 == book.suffix)
}

fn Mention.names_text(self, is_inflected: Bool) -> Text {
  names = @names.map(((writer, shown)) => {
    surname = if is_inflected { writer.surname.genitive } else { writer.surname.nominative }
    match shown {
      :surname => Text(surname)
      :initial => "{writer.first_name.initial} {surname}"
      :first_name => "{writer.first_name.text} {surname}"
    }
  })

  if @et_al { "{names.join(", ")} et al." } else { names.join(" a ") }
}

fn keys_of(books: [Book]) -> List<Text> {
  usual = books.map(book => "{book.writers[0].surname.in_key}{book.year.in_key}")
  List.filled_by(books.size, at => {
    earlier = usual[..at].count(key => key == usual[at])
    if earlier == 0 { usual[at] } else { "{usual[at]}-{earlier + 1}" }
  })
}

fn any_suffix(year: Year, edit rng: random.Rng) -> Text {
  if rng.below(3) > 0 { "" } else { year.before_suffix + pick(["a", "b"], edit rng) }
}

fn any_book(edit rng: random.Rng) -> Book {
  year = pick(Year.all, edit rng)
  writers = List.filled_by(1 + rng.below(1 + rng.below(3)), _ => Writer {
    surname: pick(Surname.all, edit rng),
    first_name: pick(FirstName.all, edit rng),
  })

  Book { writers, year, suffix: any_suffix(year, edit rng), title: rng.below(9) }
}

// Its first names are ones that the bibliography has.
fn any_mention(books: [Book], edit rng: random.Rng) -> Mention {
  book = pick(books, edit rng)
  writers = book.writers.first_items(1 + rng.below(3))
  further = List.filled_by(rng.below(2), _ => pick(Year.all, edit rng))
  var dates: List<(Year, Text)> = [(book.year, if rng.below(2) == 0 { book.suffix } else { "" })]
  for year in further { dates.push((year, any_suffix(year, edit rng))) }
  Mention {
    names: writers.map(writer => (writer, pick(Shown.all, edit rng))),
    et_al: writers.size < book.writers.size and rng.below(4) > 0,
    dates,
  }
}

// Each mention has a paragraph, and the books come last. Those with a place in `keys` have a key.
fn manuscript(paragraphs: [Text], books: [Book], keys: [Text]) -> Text {
  var text = "{paragraphs.join("\n\n")}\n\n# Literatura\n"
  for at, book in books {
    anchor = if keys.get(at) is some(key) { "<a id=\"ref-{key}\"></a>" } else { "" }
    writers = book.writers.map(writer => "{writer.surname.nominative}, {writer.first_name.text}")
    text.add("- {anchor}{writers.join("; ")} ({book.year.text}{book.suffix}). Díl {book.title}.\n")
  }

  text
}

// Returns the keys that fit, in the alphabet's order.
fn look_up(mention: Mention, date: (Year, Text), books: [Book]) -> List<Text> {
  keys = keys_of(books)
  places = List.filled_by(books.size, at => at).filter(at => mention.could_mean(date, books[at]))
  places.map(at => keys[at]).sorted()
}

// A reader who finds no such names goes by the year and its suffix alone.
fn last_resort(mention: Mention, date: (Year, Text), books: [Book]) -> List<Text> {
  if date.1 == "" or not look_up(mention, date, books).is_empty() { return [] }
  keys = keys_of(books)
  places = List.filled_by(books.size, at => at)
  places.filter(at => (books[at].year, books[at].suffix) == date).map(at => keys[at])
}

// Returns the paragraph as it's typed, or as a typesetter would link it.
fn paragraph(mention: Mention, books: [Book], is_in_sentence: Bool, has_links: Bool) -> Text {
  names = mention.names_text(is_inflected: is_in_sentence)
  is_whole = is_in_sentence and mention.dates.size == 1
  var parts = List<Text>()
  for at, date in mention.dates {
    var label = "{date.0.text}{date.1}"
    if at == 0 {
      label = if is_in_sentence { "{names} ({label}" } else { "{names} {label}" }
    }

    if is_whole { label.add(", s. 2019)") }
    if has_links and look_up(mention, date, books) is [key] { label = "[{label}](#ref-{key})" }
    parts.push(label)
  }

  series = parts.join(", s. 2019; ")
  if is_whole {
    "Podle {series} ne."
  } else if is_in_sentence {
    "Podle {series})"
  } else {
    "({series})"
  }
}

// Returns the books with the suffixes that they have in a repaired article.
fn as_repaired(books: [Book], text: Str) -> List<Book> {
  keys = keys_of(books)
  List.filled_by(books.size, at => {
    entry = text.split_text("id=\"ref-{keys[at]}\"")[1]
    Book { ..books[at], suffix: entry.split_text(books[at].year.text)[1].cut(')').0 }
  })
}

fn keys_warned_of(repaired: Repair) -> List<List<Text>> {
  repaired.warnings.filter_map(warning => {
    keys = try warning.message.cut_text("isn't linked, and fits ").1
    keys.split_text(", ").filter(key => key != "no entry").map(Text).sorted()
  })
}

fn expect_as_if_typed(books: [Book], mentions: [Mention], is_in_sentence: Bool, link: Bool) {
  keys = keys_of(books)
  plain = mentions.map(mention => paragraph(mention, books, is_in_sentence, has_links: false))
  typed = mentions.map(mention => paragraph(mention, books, is_in_sentence, has_links: link))
  by_hand = repair(manuscript(typed, books, keys), czech()) catch _ {
    expect repair(manuscript(plain, books, keys), czech(), link) fails repairs.Refusal { .. }
    return
  }

  repaired = repair(manuscript(plain, books, if link { [] } else { keys }), czech(), link)
  expect repaired.text == by_hand.text and repaired.warnings == by_hand.warnings
  expect repair(repaired.text, czech(), link).changes == []

  var left = List<List<Text>>()
  for mention in mentions {
    for date in mention.dates {
      fits = look_up(mention, date, books)
      if link and fits.size == 1 { continue }
      left.push(fits)

      // A link's names may have been rewritten, and those of plain text never are.
      if not link {
        expect look_up(mention, date, as_repaired(books, repaired.text)) == fits
      }
    }
  }

  expect keys_warned_of(repaired) == left
}

test "a manuscript comes out as if its keys and links had been typed" (seed: u64, link: Bool) {
  var rng = random.new(seed)
  for _ in 0..20 {
    books = List.filled_by(1 + rng.below(6), _ => any_book(edit rng))
    mentions = List.filled_by(1 + rng.below(2), _ => any_mention(books, edit rng))
    expect_as_if_typed(books, mentions, is_in_sentence: rng.below(2) == 0, link: link)
  }
}

test "an article is refused exactly when a plain citation would change its meaning" (seed: u64) {
  var rng = random.new(seed)
  for _ in 0..20 {
    books = List.filled_by(1 + rng.below(6), _ => any_book(edit rng))
    mention = any_mention(books, edit rng)
    after = as_repaired(books, repair(manuscript([], books, keys_of(books)), czech()).text)
    stays = mention.dates.all(date => {
      look_up(mention, date, books) == look_up(mention, date, after)
        and last_resort(mention, date, books) == last_resort(mention, date, after)
    })

    text = manuscript([paragraph(mention, books, false, false)], books, keys_of(books))
    is_refused = {
      _ = repair(text, czech())
      false
    } catch _ {
      true
    }

    expect is_refused == not stays
  }
}

// Each may come between a surname and a citation, and says whether the surname is then one of the
// three words before it, with no year between.
const gaps: List<(Text, Bool)> = [
  (" s ", true),
  (" — ", true),
  (" + ", true),
  (" und\n", true),
  (" ml. a ", true),
  (", *spolu* se ", true),
  (" s česko-německým ", true),
  (" píše spolu s ", false),
  (" 1999 s ", false),
]

// Returns true if the mention's first name and someone else with this surname both wrote the book.
fn Mention.wrote_with(self, surname: Surname, book: Book) -> Bool {
  first = Mention { names: @names[..1], et_al: false, dates: [] }
  for at, writer in book.writers {
    others = book.writers[..at] + book.writers[at + 1..]
    is_named = first.could_mean((book.year, ""), Book { ..book, writers: [writer] })
    if is_named and others.any(other => other.surname == surname) { return true }
  }

  false
}

test "a citation is linked exactly when no name just before it points to a joint work" (seed: u64) {
  var rng = random.new(seed)
  for _ in 0..20 {
    drafted = List.filled_by(2 + rng.below(5), _ => any_book(edit rng))
    keys = keys_of(drafted)
    books = as_repaired(drafted, repair(manuscript([], drafted, keys), czech()).text)
    mention = any_mention(books, edit rng)
    neighbor = pick(Surname.all, edit rng)
    (gap, is_near) = pick(gaps, edit rng)

    var linked = List<Text>(), left = List<List<Text>>()
    if gap.contains("1999") { left.push([]) }
    for date in mention.dates {
      var fits = look_up(mention, date, books)
      is_single = fits.size == 1
      for at, book in books {
        is_joint = book.year == date.0 and mention.wrote_with(neighbor, book)
        if is_single and is_near and is_joint { fits.push_unique(keys[at]) }
      }

      if fits is [key] { linked.push(key) } else { left.push(fits.sorted()) }
    }

    prose = "({neighbor.nominative}{gap}{paragraph(mention, books, false, false)[1..]}"
    once = repair(manuscript([prose], books, keys), czech(), link: true) catch _ { continue }
    expect once.text.split_text("](#ref-")[1..].map(rest => Text(rest.cut(')').0)).sorted()
      == linked.sorted()
    expect keys_warned_of(once) == left

    twice = repair(once.text, czech(), link: true)
    expect twice.changes == [] and keys_warned_of(twice) == left
  }
}
