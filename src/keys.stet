// Gives a key to each item of a bibliography that has none.
import scan { LineIndex }
import unicode
import ./alphabet { Alphabet }
import ./articles
import ./insertions { Insertion }
import ./markdown { Source }
import ./references { Reference }
import ./remarks { Remark }

// Returns the article with the new anchors. It has the same lines.
pub fn add(text: Str, alphabet: Alphabet, edit changes: List<Remark>) -> Text {
  source = Source(text)
  lines = LineIndex(text)
  var used = articles.keys_in(text), anchors = List<Insertion>()
  for item in articles.bibliography_items(source) {
    // A misplaced anchor is refused later, and a second one would only hide it.
    content = source.visible[item.start + 1..item.end].trim_start()
    if content.contains(articles.key_attribute) { continue }

    line = lines.line_at(item.start)
    reference = references.parse(content, alphabet) catch problem {
      fail Remark { line, message: "this entry can't get a key: {problem.message}" }
    }

    key = take_free(usual_key(reference), edit used)
    anchors.push(Insertion { at: item.end - content.size, text: articles.anchor_of(key) })
    changes.push(Remark { line, message: "entry {key}: gets its key" })
  }

  insertions.applied(text, anchors)
}

fn usual_key(reference: Reference) -> Text {
  var key = ""
  for c in unicode.nfd(unicode.lower(reference.authors[0].surname + reference.year.name)).chars {
    if unicode.is_letter(c) or c.is_digit() { key.push_char(without_stroke(c)) }
  }

  unicode.nfc(key)
}

// Unicode doesn't take these letters apart, as it does those with other accents.
table without_stroke(letter: Char) -> Char {
  'ł'  => 'l'
  'đ'  => 'd'
  'ø'  => 'o'
  else => letter
}

fn take_free(usual: Str, edit used: Set<Text>) -> Text {
  claim not (old used).has(result) and used.has(result)
  claim every key in old used { used.has(key) }
  claim if not (old used).has(usual) { result == usual }

  var key = Text(usual), number = 1
  while used.has(key) {
    number += 1
    key = "{usual}-{number}"
  }

  used.add(key)
  key
}
