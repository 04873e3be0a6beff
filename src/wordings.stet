// The visible text of a citation, taken apart.

// One author in a citation. In "Nováka a Jana P. Malého", the second one's fields are " a ",
// ["Jana "], "P. " and "Malého".
pub data Name {
  separator: Text = "",
  first_names: List<Text> = [],
  initials: Text = "",
  surname: Text,
}

// The comments show the parts of "viz Novákova a kol. studie (2019b, s. 15)".
pub data Wording {
  lead: Text,         // "viz "
  names: List<Name>,  // "Novákova". There are none if only the year is shown.
  et_al: Text,        // " a kol."
  middle: Text,       // " studie ("
  year: Text,         // "2019"
  suffix: Text,       // "b"
  pages: Text,        // ", s. 15)"
}

pub fn Wording.text(self) -> Text {
  names =
    @names.map(name => "{name.separator}{name.first_names.join("")}{name.initials}{name.surname}")
  "{@lead}{names.join("")}{@et_al}{@middle}{@year}{@suffix}{@pages}"
}
