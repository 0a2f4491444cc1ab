// A slow, plain version of the rules, for tests to compare with. It's written from SPEC.md's words,
// and calls none of the service's code.
import random
import ./guarantees { Field }

// Up to 7 candidates, each in any of up to 4 guarantees.
pub fn small_field(edit rng: random.Rng) -> Field {
  (size, guarantees) = (1 + rng.below(7), rng.below(5))
  Field {
    seats: 1 + rng.below(size),
    places: List.filled_by(guarantees, _ => u8(rng.below(3))),
    counts_toward: List.filled_by(size, _ => some_of(edit rng, guarantees)),
  }
}

// Each number below `n` has an even chance of being in the list.
pub fn some_of(edit rng: random.Rng, n: Size) -> List<Size> {
  var chosen = List<Size>()
  for i in 0..n {
    if rng.below(2) == 0 { chosen.push(i) }
  }

  chosen
}

// Every set of candidates, of any size, that meets all the guarantees.
pub fn sets_meeting_guarantees(field: Field) -> List<List<Size>> {
  var sets: List<List<Size>> = [[]]
  for candidate in 0..field.counts_toward.size { sets = sets + sets.map(set => set + [candidate]) }

  sets.filter(set => every g, places in field.places {
    set.count(candidate => field.counts_toward[candidate].has(g)) >= places
  })
}

pub fn councils(field: Field) -> List<List<Size>> {
  sets_meeting_guarantees(field).filter(set => set.size == field.seats)
}
