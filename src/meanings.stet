// Works out which entries a reader could take a plain citation for.
import ./articles { Entry }
import ./bibliography { Bibliography }
import ./plain_names { PlainNames }

// Each list has keys, in the repaired order. A repair may not change any of them.
pub data Meaning {
  // These are the entries that it fits, and beside a single one, any joint works that could be
  // meant instead. Its warning lists them, and it can be linked only if there's just one.
  candidates: List<Text> = [],

  // If it fits an entry, these are the joint works that have its suffix.
  joint_with_suffix: List<Text> = [],

  // If it fits none, its names may be a slip, so these are all the entries with its year and
  // suffix.
  others_with_suffix: List<Text> = [],
}

// Returns the first of the lists that differs, as it is here and as it is `after`.
pub fn Meaning.difference(self, after: Meaning) -> (List<Text>, List<Text>)? {
  claim (result is none) == (self == after)

  if @candidates != after.candidates { return (@candidates, after.candidates) }
  if @joint_with_suffix != after.joint_with_suffix {
    return (@joint_with_suffix, after.joint_with_suffix)
  }

  if @others_with_suffix != after.others_with_suffix {
    return (@others_with_suffix, after.others_with_suffix)
  }

  none
}

// `suffixes` are those that the bibliography's entries have in the article.
pub type Matcher { pub readonly bibliography: read Bibliography, suffixes: List<Text> }

// `entries` are the article's, which may not have the bibliography's order and suffixes yet.
pub fn Matcher.new(entries: [Entry], bibliography: Bibliography) -> Matcher {
  typed = Map.of(entries, entry => (entry.key, entry.suffix))
  suffixes = bibliography.entries.map(entry => typed.get(entry.key) else panic("they're the same"))
  Matcher { bibliography, suffixes }
}

// `nearby` are the surnames that the words just before the names could be.
pub fn Matcher.meaning(
  self,
  names: PlainNames?,
  nearby: [Text],
  year: Str,
  suffix: Str,
) -> Meaning {
  // A single candidate is an entry that fits. No other one does, or is a joint work.
  claim if result.candidates.size == 1 {
    any at, entry in @bibliography.entries {
      entry.key == result.candidates[0] and @fits(names, year, suffix, at)
    }
  }

  claim if result.candidates.size == 1 {
    every at, entry in @bibliography.entries {
      if @fits(names, year, suffix, at) or @is_joint(names, nearby, year, at) {
        entry.key == result.candidates[0]
      }
    }
  }

  fits = @fitting(names, year, suffix)
  if fits.is_empty() {
    return Meaning { others_with_suffix: @keys(@with_suffix(year, suffix)) }
  }

  joint = @joint_works(names, nearby, year, fits)
  if joint.is_empty() { return Meaning { candidates: @keys(fits) } }

  // Joint works are candidates only where they're what keeps a citation from being linked.
  Meaning {
    candidates: @keys(if fits.size == 1 { (fits + joint).sorted() } else { fits }),
    joint_with_suffix: @keys(@with_suffix(year, suffix).filter(at => joint.has(at))),
  }
}

// Returns the positions of the entries that have this year and suffix, whoever wrote them.
fn Matcher.with_suffix(self, year: Str, suffix: Str) -> List<Int> {
  if suffix == "" { [] } else { @fitting(none, year, suffix) }
}

// Returns positions in the bibliography.
fn Matcher.fitting(self, names: PlainNames?, year: Str, suffix: Str) -> List<Int> {
  claim every at in result { 0 <= at < @bibliography.entries.size }
  claim every at in 0..@bibliography.entries.size {
    result.has(at) == @fits(names, year, suffix, at)
  }

  // No link goes to a work of another year, or with another suffix than the one that was typed.
  claim every at in result {
    @bibliography.works[at].year == year and (suffix == "" or suffix == @suffixes[at])
  }

  var found = List<Int>()
  for at in 0..@bibliography.works.size {
    invariant every earlier in found {
      0 <= earlier < at
        and @bibliography.works[earlier].year == year
        and (suffix == "" or suffix == @suffixes[earlier])
    }

    if @fits(names, year, suffix, at) { found.push(at) }
  }

  found
}

pub fn Matcher.fits(self, names: PlainNames?, year: Str, suffix: Str, entry: Int) -> Bool {
  if @bibliography.works[entry].year != year { return false }
  if suffix != "" and suffix != @suffixes[entry] { return false }
  if names is some(given) { given.fit(@bibliography, entry) } else { true }
}

// Finds the work of "Svoboda s Malou (2019)", whose names were read as Malá's alone. Returns
// positions in the bibliography, apart from those in `fits`.
fn Matcher.joint_works(
  self,
  names: PlainNames?,
  nearby: [Text],
  year: Str,
  fits: [Int],
) -> List<Int> {
  claim every at in 0..@bibliography.entries.size {
    result.has(at) == (@is_joint(names, nearby, year, at) and not fits.has(at))
  }

  var found = List<Int>()
  if nearby.is_empty() { return found }  // This only saves time.
  for at in 0..@bibliography.works.size {
    if @is_joint(names, nearby, year, at) and not fits.has(at) { found.push(at) }
  }

  found
}

pub fn Matcher.is_joint(self, names: PlainNames?, nearby: [Text], year: Str, entry: Int) -> Bool {
  @bibliography.works[entry].year == year
    and names is some(given)
    and given.wrote_with(nearby, @bibliography, entry)
}

fn Matcher.keys(self, positions: [Int]) -> List<Text> {
  positions.map(at => @bibliography.entries[at].key)
}
