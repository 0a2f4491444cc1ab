import random
import ./model

test "one candidate can fill a region's place and a group's" {
  expect Field { seats: 1, places: [1, 1], counts_toward: [[0], [1], [0, 1]] }.obstacles() == []
}

test "the candidate who fills the most places may be the wrong one to take" {
  field = Field {
    seats: 2,
    places: [1, 1, 1, 1, 1, 1],
    counts_toward: [[0, 1, 3, 4], [0, 1, 2], [3, 4, 5]],
  }

  expect field.smallest_council([false, false, false]) == 2
  expect field.smallest_council([true, false, false]) == 3
}

test "every shortage is reported" {
  field = Field { seats: 3, places: [2, 1, 1], counts_toward: [[0], [1]] }
  expect field.obstacles() == [:too_few_candidates, :short(0), :short(2)]
  expect Field { seats: 1, places: [], counts_toward: [] }.obstacles() == [:too_few_candidates]
}

test "a conflict names only the guarantees that cause it" {
  field = Field { seats: 2, places: [1, 1, 2], counts_toward: [[0, 1], [0, 2], [2]] }
  expect field.obstacles() == [:conflict([1, 2], 3)]
}

test "a field that takes too long to search is reported" {
  field = Field { seats: 2, places: [1, 1], counts_toward: [[0], [1], [0], [1]] }
  expect field.obstacles(limit: 3) == [:too_tangled]
}

test "the search agrees with trying every set of candidates" (seed: u64) {
  var rng = random.new(seed)
  field = model.small_field(edit rng)
  seated = model.some_of(edit rng, field.size())
  sets = model.sets_meeting_guarantees(field).filter(set => seated.all(c => set.has(c)))
  flags = List.filled_by(field.size(), c => seated.has(c))
  expect field.smallest_council(flags) == sets.map(set => Int(set.size)).min()
  expect field.obstacles().is_empty() == not model.councils(field).is_empty()
}

test "a reported conflict is real, and needs every guarantee that it names" (seed: u64) {
  var rng = random.new(seed)
  field = model.small_field(edit rng)
  for obstacle in field.obstacles() {
    :conflict(named, needed) = obstacle else continue
    expect needed > field.seats and fewest_meeting(field, named) == needed
    for dropped in named {
      expect fewest_meeting(field, named.filter(g => g != dropped)) <= field.seats
    }
  }
}

test "each shortage is reported, and so is a conflict among the other guarantees" (seed: u64) {
  var rng = random.new(seed)
  for _ in 0..10 {
    field = model.small_field(edit rng)
    obstacles = field.obstacles()
    var supplied = List<Size>()
    for g, places in field.places {
      is_short = field.counts_toward.count(guarantees => guarantees.has(g)) < places
      expect obstacles.has(:short(g)) == is_short
      if not is_short { supplied.push(g) }
    }

    expect obstacles.any(it => it is :conflict(_, _))
      == (fewest_meeting(field, supplied) > field.seats)
  }
}

fn fewest_meeting(field: Field, guarantees: [Size]) -> Int {
  places =
    List.filled_by(field.places.size, g => if guarantees.has(g) { field.places[g] } else { 0 })
  sets = model.sets_meeting_guarantees(Field { ..field, places })
  sets.map(set => Int(set.size)).min() else panic("no set meets them")
}

test "seating candidates never makes the search larger" (seed: u64) {
  var rng = random.new(seed)
  field = model.small_field(edit rng)
  var limit = 0
  while field.obstacles(limit).has(:too_tangled) { limit += 1 }
  expect field.is_tangled(limit - 1) and not field.is_tangled(limit)
  _ = field.smallest_council(List.filled_by(field.size(), _ => rng.below(2) == 0), limit)
}
