// Tries each way of naming authors outside a link, with a key that's right and with each that
// isn't.
import ./alphabet { czech }
import ./helpers { article_of }
import ./repairs { Refusal, repair }

table Team   | entry: Str {
  alone      | "Novák, Jan (2019)"
  pair       | "Novák, Jan; Malá, Eva (2019)"
  couple     | "Novák, Jan; Nováková, Eva (2019)"
  brothers   | "Novák, Jan; Novák, Petr (2019)"
  group      | "Novák, Jan; Černá, Eva; Bílý, Ivo (2019)"
  other_pair | "Malá, Eva; Novák, Jan (2019)"
  stranger   | "Svoboda, Jan (2019)"
}

table ways_to_name(team: Team) -> Str {
  :alone      => "Novák|Novák se domnívá|Novákova Města|Novák a Malá chybují, kdežto Novák"
  :pair       => "Novák a Malá|s Janem Novákem a E. Malou|*Novák* – <b>Malá</b>"
  :couple     => "Novák a Nováková|podle Nováka\n> a Novákové"
  :brothers   => "Novák a Novák"
  :group      => "Novák et al.|Novák s kolegy|Novák, Černá a Bílý"
  :other_pair => "Malá a Novák"
  :stranger   => "Svoboda|na Nováka navazuje Svoboda"
}

// Returns true if a year of the first team's is neither refused nor warned of.
fn passes_in_silence(prose: Str, teams: [Team]) -> Bool {
  text = article_of("{prose} ([2019](#ref-0))", teams.map(team => team.entry))
  repaired = repair(text, czech()) catch Refusal(_) { return false }
  repaired.warnings.all(warning => warning.message.ends_with("never cited"))
}

test "a lone year passes in silence exactly when the prose names its authors" {
  (named, cited) = (each(Team.all), each(Team.all))
  teams = [cited] + Team.all.filter(team => team != cited)
  for prose in ways_to_name(named).split('|') {
    expect passes_in_silence(prose, teams) == (named == cited)
  }
}
