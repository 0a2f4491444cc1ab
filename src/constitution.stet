// What an election is for: its seats, and the places that are guaranteed among them.
import error
import json { Json }
import ./names { Name, caseless_spelling, reading }

pub const max_seats = 100
const max_guarantees_of_a_kind = 50

pub type Seats = Int where 1 <= it <= max_seats
pub type Places = Int where 0 <= it <= max_seats

// A region or a disability group, and the fewest winners who have to belong to it.
pub data Guarantee is Json { name: Name, places: Places }

pub type Guarantees = List<Guarantee>
  where it.size <= max_guarantees_of_a_kind and has_distinct_names(it),
    "must list at most 50, and no name twice"

fn has_distinct_names(guarantees: [Guarantee]) -> Bool {
  Set.of(guarantees.map(guarantee => caseless_spelling(guarantee.name))).size == guarantees.size
}

pub data Constitution is Json {
  title: Name,
  seats: Seats,
  regions: Guarantees = [],
  groups: Guarantees = [],
}

// `saved` is the constitution that this one amends, if any.
pub fn Constitution.check_names(self, saved: Constitution? = none) {
  error.check(reading(@title) != "", "the title has nothing to read")
  check_readings(@regions, saved?.regions else [])
  check_readings(@groups, saved?.groups else [])
}

// Two names may read the same only if they're both already saved.
fn check_readings(guarantees: [Guarantee], saved: [Guarantee]) {
  readings = guarantees.map(guarantee => reading(guarantee.name))
  error.check(not readings.has(""), "a region's or a group's name has nothing to read")
  for i, guarantee in guarantees {
    error.check(
      readings.count(it => it == readings[i]) == 1 or saved.any(it => it.name == guarantee.name),
      "two regions or two groups have the same name",
    )
  }
}
