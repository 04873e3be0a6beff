// Finds coauthors in the text that follows a list of names, where they couldn't be read as part of
// it.
import ./name_joiners
import ./words

// "Novák s Malou" goes on with a named coauthor, and "Novák s kolegy" with unnamed ones.
pub type More = nobody | named | unnamed

const pronouns = "jeho její svým svou svými".words().map(Text)

const et_al_words = "et etal aj ad".words().map(Text)

// These only stand for coauthors after a joiner.
const team_words = "kol spol jiní jiných jinými".words().map(Text)
const team_stems = "koleg kolektiv spolupracovn spoluauto další tým".words().map(Text)

// `is_inflected` says that the names have endings. Then a title may follow, as in "Novákova
// Města".
pub fn after_names(text: Str, is_inflected: Bool) -> More {
  tokens = words.tokens(text)
  if tokens is [first, ..] and words.is_capitalized(first) {
    is_initial = first.char_count() == 1 and tokens.get(1) == "."
    return if is_initial or not is_inflected { :named } else { :nobody }
  }

  shown = tokens.filter(token => token is not "*" | "_")
  at = shown.find_where(token => not is_joiner(token) and not pronouns.has(token))
    else return :nobody
  word = shown[at]
  if et_al_words.has(word) { return :unnamed }
  if at == 0 { return :nobody }
  if team_words.has(word) or team_stems.any(stem => word.starts_with(stem)) { return :unnamed }
  if words.is_capitalized(word) and is_joiner(shown[at - 1]) { :named } else { :nobody }
}

fn is_joiner(token: Str) -> Bool { name_joiners.before_more_authors.has(token) }
