// Recognizes a name in any of its Czech forms. Forms are never generated, so these rules may accept
// some that no speaker would use.
import unicode
import ./words

// A name that ends with one of `ends` may have one of `endings` in its place. "-" means nothing.
table Paradigm | ends: Str        | endings: Str {
  noun         | "- a e ě o"      | "a e ě i í y u o ou em ěm ovi ů ům"
  possessive   | "- a e ě o"      | "ův ova ovo ovu ovy ově ovou ových ovým ovými"
  adjective    | "ý é y ij yj oj" | "ého ému ém ým ých ými"
  feminine     | "á aja"          | "á é ou"
  pronoun      | "-"              | "ho mu m"
}

const classical_ends = "us um es és os as is".words().map(Text)
const feminine_endings = "ová ové".words().map(Text)

// How a stem may end once an ending follows, as in Vaněk and Vaňka, or Baťa and Bati.
const alternations: List<(Text, Text)> = [
  ("něk", "ňk"),
  ("děk", "ďk"),
  ("těk", "ťk"),
  ("ně", "ň"),
  ("ňa", "n"),
  ("ďa", "d"),
  ("ťa", "t"),
  ("ň", "n"),
  ("ď", "d"),
  ("ť", "t"),
  ("ca", "k"),
  ("co", "k"),
  ("ka", "c"),
  ("ra", "ř"),
  ("ha", "z"),
]

const declaration_start = "<!-- forms of "

// What one article adds to the rules. Surnames are as `words.name_key` gives them.
pub type Forms { surnames: Set<Text>, declared: Map<Text, List<Text>> }

// `surnames` are the bibliography's. The article may declare `<!-- forms of Kůň: Koně, Koněm -->`.
pub fn Forms.new(surnames: [Text], article: Str) -> Forms {
  var declared = Map<Text, List<Text>>()
  for declaration in article.split_text(declaration_start)[1..] {
    (name, some(list)) = declaration.cut_text("-->").0.cut(':') else continue
    forms = list.split(',').filter(form => not form.is_blank()).map(form => Text(form.trim()))
    declared.get_or_insert(words.name_key(name), []).append(forms)
  }

  Forms { surnames: Set.of(surnames.map(words.name_key)), declared }
}

// Returns the name and the forms that are declared for it, each of which may take an ending.
pub fn Forms.spellings(self, name: Str) -> List<Text> {
  [Text(name)] + (@declared.get(words.name_key(name)) else [])
}

// Skips a form of `name` at the start of `text`.
pub fn Forms.skip(self, text: Str, name: Str) -> Str? {
  claim if result is some(left) { text.ends_with(left) }

  if @skip_inflected(text, name) is some(rest) { return rest }
  for form in try @declared.get(words.name_key(name)) {
    if @skip_inflected(text, form) is some(rest) { return rest }
  }

  none
}

// Each of the name's words may be inflected.
fn Forms.skip_inflected(self, text: Str, name: Str) -> Str? {
  claim if result is some(left) { text.ends_with(left) }

  var rest = text, name_left = name
  while not name_left.is_empty() {
    (name_word, after_name_word) = words.next_token(name_left)
    (word, after_word) = words.next_token(rest)
    if not @is_form(words.name_key(word), words.name_key(name_word)) { return none }

    name_left = words.skip_spaces(after_name_word)
    rest = if name_left.is_empty() { after_word } else { words.skip_spaces(after_word) }
  }

  // "nového" is an adjective, and only "Nového" is a name.
  if has_capital(name) and not has_capital(text[..text.size - rest.size]) { return none }
  rest
}

fn has_capital(text: Str) -> Bool { text.char_list().any(unicode.is_upper) }

fn Forms.is_form(self, word: Str, name: Str) -> Bool {
  // No ending changes the first letter. This saves time, since most words are compared in vain.
  if word.first_chars(1) != name.first_chars(1) { return false }
  word == name or stems(name).any(stem => has_ending(word, stem)) or @is_feminine_form(word, name)
}

// Czech prose calls Judith Butler "Butlerová". But beside a Nováková, that isn't a form of Novák.
fn Forms.is_feminine_form(self, word: Str, name: Str) -> Bool {
  feminine_stems(name).any(stem => {
    feminine_endings.any(ending => word == stem + ending) and not @surnames.has("{stem}ová")
  })
}

// Both names are as `words.name_key` gives them.
pub fn is_feminine_of(surname: Str, other: Str) -> Bool {
  surname.strip_suffix("ová") is some(stem) and feminine_stems(other).has(stem)
}

fn feminine_stems(name: Str) -> List<Str> { [name, name.trim_end_chars(ascii_set("aeo"))] }

fn has_ending(word: Str, name: Str) -> Bool {
  for paradigm in Paradigm.all {
    for end in paradigm.ends.words() {
      stem = name.strip_suffix(end.trim_prefix("-")) else continue
      ending = word.strip_prefix(stem) else continue
      if paradigm.endings.words().has(ending) { return true }
    }
  }

  false
}

fn stems(name: Str) -> List<Text> {
  var found: List<Text> = [name]
  for end in classical_ends {
    if name.strip_suffix(end) is some(stem) { found.push(stem) }
  }

  for (end, changed) in alternations {
    if name.strip_suffix(end) is some(stem) { found.push(stem + changed) }
  }

  // The e drops out of Havel, Němec and Čapek.
  var start = name
  if start.next_back() is some(last) and start.next_back() is some('e' | 'ě') {
    found.push("{start}{last}")
  }

  found
}
