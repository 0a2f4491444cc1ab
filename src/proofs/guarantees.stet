// Why the search is exact. `least` is the search with nothing remembered. One induction shows that
// no council is smaller than that, and another builds a council of just that size.
part of guarantees

spec fn Field.available(self, guarantee: Int, first: Int) -> Int {
  range_list(first, @size()).count(c => @belongs(c, guarantee))
}

spec fn Field.can_supply(self, at: Int, needs: [u8]) -> Bool {
  every g in 0..needs.size { needs[g] <= @available(g, at) }
}

spec fn Field.fills(self, council: [Bool], at: Int, needs: [u8]) -> Bool {
  every g in 0..needs.size { needs[g] <= @holders(council, g, at) }
}

spec fn reduced(needs: [u8], guarantees: [Size]) -> [u8] {
  claim result.size == needs.size
  claim every g in 0..needs.size {
    result[g] == if needs[g] > 0 and guarantees.has(g) { needs[g] - 1 } else { needs[g] }
  }

  range_list(0, needs.size)
    .map(g => if needs[g] > 0 and guarantees.has(g) { u8(needs[g] - 1) } else { needs[g] })
}

spec fn least(field: Field, seated: [Bool], at: Int, needs: [u8]) -> Int {
  decreases field.size() - at

  if not (0 <= at < field.size()) { return 0 }
  taking = 1 + least(field, seated, at + 1, reduced(needs, field.counts_toward[at]))
  if seated.get(at) == true or not field.can_supply(at + 1, needs) { return taking }
  min(taking, least(field, seated, at + 1, needs))
}

spec fn Search.is_set_up(self) -> Bool {
  @seated.size == @field.size()
    and @supplies.size == @field.size() + 1
    and every at in 0..@supplies.size {
      @supplies[at].size == @field.places.size
        and every g in 0..@field.places.size { @supplies[at][g] == @field.available(g, at) }
    }
}

spec fn Search.agrees_with(self, known: Known) -> Bool {
  every state, answer in known { answer == least(@field, @seated, state.0, state.1) }
}

proof fn holders_step(field: Field, council: [Bool], at: Int) {
  require 0 <= at < field.size() and council.size == field.size()
  claim every g in 0..field.places.size {
    field.holders(council, g, at)
      == field.holders(council, g, at + 1)
        + if council[at] and field.belongs(at, g) { 1 } else { 0 }
  }
}

proof fn holders_are_available(field: Field, council: [Bool], at: Int) {
  require 0 <= at <= field.size()
  claim every g in 0..field.places.size { field.holders(council, g, at) <= field.available(g, at) }
}

// Whichever choice a council makes at `at`, the search considers it.
proof fn lower_bound(field: Field, seated: [Bool], council: [Bool], at: Int, needs: [u8]) {
  require 0 <= at <= field.size() and needs.size == field.places.size
  require seated.size == field.size() and includes(council, seated)
  require field.fills(council, at, needs)
  claim least(field, seated, at, needs) <= headcount(council[at..])
  decreases field.size() - at

  if at == field.size() { return }
  if council[at] {
    lower_bound(field, seated, council, at + 1, reduced(needs, field.counts_toward[at]))
  } else {
    // The council gets by without this candidate, so the search doesn't rule out skipping them.
    holders_are_available(field, council, at + 1)
    lower_bound(field, seated, council, at + 1, needs)
  }
}

proof fn no_council_is_smaller(field: Field, seated: [Bool]) {
  require seated.size == field.size()
  claim every council: List<Bool> {
    if includes(council, seated) and field.is_met_by(council) {
      field.can_supply(0, field.places)
        and least(field, seated, 0, field.places) <= headcount(council)
    }
  } by {
    lower_bound(field, seated, council, 0, field.places)
  }
}

// The choices that `least` makes from `at` on. Earlier positions are as in `seated`.
spec fn choices(field: Field, seated: [Bool], at: Int, needs: [u8]) -> [Bool] {
  claim includes(result, seated)
  claim every c in 0..seated.size {
    if c < at { result[c] == seated[c] }
  }

  decreases field.size() - at

  if not (0 <= at < field.size() and at < seated.size) { return seated }
  if skips(field, seated, at, needs) { return choices(field, seated, at + 1, needs) }
  choices(field, seated, at + 1, reduced(needs, field.counts_toward[at])).with_item_at(at, true)
}

spec fn skips(field: Field, seated: [Bool], at: Int, needs: [u8]) -> Bool {
  seated.get(at) != true
    and field.can_supply(at + 1, needs)
    and least(field, seated, at, needs) == least(field, seated, at + 1, needs)
}

proof fn choices_fill(field: Field, seated: [Bool], at: Int, needs: [u8]) {
  require 0 <= at <= field.size() and needs.size == field.places.size
  require seated.size == field.size() and field.can_supply(at, needs)
  claim field.fills(choices(field, seated, at, needs), at, needs)
  claim headcount(choices(field, seated, at, needs)[at..]) == least(field, seated, at, needs)
  decreases field.size() - at

  if at == field.size() { return }
  council = choices(field, seated, at, needs)
  holders_step(field, council, at)
  prove headcount(council[at..]) == headcount(council[at + 1..]) + if council[at] { 1 } else { 0 }
  if skips(field, seated, at, needs) {
    choices_fill(field, seated, at + 1, needs)
  } else {
    rest = reduced(needs, field.counts_toward[at])
    choices_fill(field, seated, at + 1, rest)
  }
}

proof fn some_council_is_that_small(field: Field, seated: [Bool]) {
  require seated.size == field.size()
  claim if field.can_supply(0, field.places) {
    any council: List<Bool> {
      includes(council, seated)
        and field.is_met_by(council)
        and headcount(council) == least(field, seated, 0, field.places)
    }
  }

  if field.can_supply(0, field.places) { choices_fill(field, seated, 0, field.places) }
}
