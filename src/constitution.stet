// What an election is for: its seats, and the places that are guaranteed among them.
import error
import json { Json }
import unicode

pub const max_seats = 100
const max_guarantees_of_a_kind = 50

// Names are read out in the account of the count, so each has to be one line. Saved rows have to
// fit this type and `Guarantees`, so the stricter checks below are made only on new input.
pub type Name = Text where is_name(it), "must be one line of 1 to 100 characters"

fn is_name(text: Str) -> Bool {
  text.char_count() <= 100
    and not unicode.trim(text).is_empty()
    and not text.char_list().any(c => c.is_unsafe_to_print())
}

// What a reader makes of a name. Two names with one reading can't be told apart.
pub fn reading(name: Str) -> Text {
  var seen = ""
  for c in close_reading(name).chars {
    seen.push_char(if is_dash(c) { '-' } else if is_apostrophe(c) { '\'' } else { c })
  }

  seen
}

pub fn is_dash(c: Char) -> Bool { c is '-' | '\u{2010}'..='\u{2015}' | '\u{2212}' | '\u{ff0d}' }

fn is_apostrophe(c: Char) -> Bool { c is '\'' | '\u{2018}' | '\u{2019}' | '\u{2bc}' }

// This ignores case, spacing and invisible characters, but keeps each dash and apostrophe as typed.
pub fn close_reading(name: Str) -> Text {
  var seen = ""
  for c in name.chars {
    if unicode.is_default_ignorable(c) { continue }
    seen.push_char(if c == empty_braille_cell { ' ' } else { c })
  }

  unicode.name_key(unicode.words(seen).join(" "))
}

const empty_braille_cell: Char = '\u{2800}'

pub type Seats = Int where 1 <= it <= max_seats
pub type Places = Int where 0 <= it <= max_seats

// A region or a disability group, and the fewest winners who have to belong to it.
pub data Guarantee is Json { name: Name, places: Places }

pub type Guarantees = List<Guarantee>
  where it.size <= max_guarantees_of_a_kind and has_distinct_names(it),
    "must list at most 50, and no name twice"

fn has_distinct_names(guarantees: [Guarantee]) -> Bool {
  Set.of(guarantees.map(guarantee => unicode.name_key(guarantee.name))).size == guarantees.size
}

pub data Constitution is Json {
  title: Name,
  seats: Seats,
  regions: Guarantees = [],
  groups: Guarantees = [],
}

// `saved` is the constitution that this one amends, if any.
pub fn Constitution.check_names(self, saved: Constitution? = none) {
  error.check(reading(@title) != "", "the title has nothing to read")
  check_readings(@regions, saved?.regions else [])
  check_readings(@groups, saved?.groups else [])
}

// Two names may read the same only if they're both already saved.
fn check_readings(guarantees: [Guarantee], saved: [Guarantee]) {
  readings = guarantees.map(guarantee => reading(guarantee.name))
  error.check(not readings.has(""), "a region's or a group's name has nothing to read")
  for i, guarantee in guarantees {
    error.check(
      readings.count(it => it == readings[i]) == 1 or saved.any(it => it.name == guarantee.name),
      "two regions or two groups have the same name",
    )
  }
}
