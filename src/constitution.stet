// What an election is for: its seats, and the places that are guaranteed among them.
import error
import json { Json }
import unicode

pub const max_seats = 100
const max_guarantees_of_a_kind = 50

// Names are read out in the account of the count, so each has to be one line. Saved rows have to
// fit this type and `Guarantees`, so the stricter checks below are made only on new input.
pub type Name = Text where is_name(it), "must be one line of 1 to 100 characters"

fn is_name(text: Str) -> Bool {
  text.char_count() <= 100
    and not unicode.trim(text).is_empty()
    and not text.char_list().any(c => c.is_unsafe_to_print())
}

// What a reader makes of a name, to whom case, spacing and invisible characters are all the same.
// Two names with one reading can't be told apart.
pub fn reading(name: Str) -> Text {
  var seen = ""
  for c in name.chars {
    if unicode.is_default_ignorable(c) { continue }
    seen.push_char(if c == empty_braille_cell { ' ' } else { c })
  }

  unicode.name_key(unicode.words(seen).join(" "))
}

const empty_braille_cell: Char = '\u{2800}'

pub type Seats = Int where 1 <= it <= max_seats
pub type Places = Int where 0 <= it <= max_seats

// A region or a disability group, and the fewest winners who have to belong to it.
pub data Guarantee is Json { name: Name, places: Places }

pub type Guarantees = List<Guarantee>
  where it.size <= max_guarantees_of_a_kind and has_distinct_names(it),
    "must list at most 50, and no name twice"

fn has_distinct_names(guarantees: [Guarantee]) -> Bool {
  Set.of(guarantees.map(guarantee => unicode.name_key(guarantee.name))).size == guarantees.size
}

pub data Constitution is Json {
  title: Name,
  seats: Seats,
  regions: Guarantees = [],
  groups: Guarantees = [],
}

pub fn Constitution.check_names(self) {
  error.check(reading(@title) != "", "the title has nothing to read")
  for guarantees in [@regions, @groups] {
    readings = Set.of(guarantees.map(guarantee => reading(guarantee.name)))
    error.check(not readings.has(""), "a region's or a group's name has nothing to read")
    error.check(readings.size == guarantees.size, "two regions or two groups have the same name")
  }
}
