// Whether the guaranteed places can still be filled.
//
// A candidate may count toward several guarantees at once, so filling them greedily, or adding up
// the places, gives wrong answers. This module does an exact search instead.
part proofs/guarantees, proofs/search_size

// Candidates and guarantees are known here by their positions.
pub data Field {
  seats: Size,
  places: List<u8>,                 // for each guarantee
  counts_toward: List<List<Size>>,  // for each candidate, the guarantees that they belong to
}

pub fn Field.size(self) -> Size { @counts_toward.size }

// A set of candidates, such as a council, is a flag for each position.
pub spec fn headcount(council: [Bool]) -> Int { council.count(is_in => is_in) }

pub spec fn nobody(size: Int) -> [Bool] { range_list(0, size).map(_ => false) }

pub spec fn includes(council: [Bool], others: [Bool]) -> Bool {
  council.size == others.size and every c in 0..others.size {
    if others[c] { council[c] }
  }
}

pub spec fn Field.is_met_by(self, council: [Bool]) -> Bool {
  council.size == @size() and every g in 0..@places.size { @holders(council, g, 0) >= @places[g] }
}

// How many of a council belong to a guarantee, from position `first` on.
pub spec fn Field.holders(self, council: [Bool], guarantee: Int, first: Int) -> Int {
  range_list(first, @size()).count(c => council.get(c) == true and @belongs(c, guarantee))
}

pub spec fn Field.belongs(self, candidate: Int, guarantee: Int) -> Bool {
  0 <= candidate < @size() and @counts_toward[candidate].has(guarantee)
}

// Whether some council has these candidates, meets every guarantee, and fits in the seats.
pub spec fn Field.has_room_for(self, seated: [Bool]) -> Bool {
  any council: List<Bool> {
    includes(council, seated) and @is_met_by(council) and headcount(council) <= @seats
  }
}

// How many candidates belong to a guarantee, from position `first` on.
pub fn Field.supply(self, guarantee: Size, first: Size = 0) -> Size {
  require first <= @size()
  claim result == @available(guarantee, first)

  @counts_toward[first..].count(guarantees => guarantees.has(guarantee))
}

// The search would have had to remember more than `max_states` partial councils.
pub data TooTangled {}

// This bounds a search's time and memory. A field of up to 20 candidates can't reach it.
pub const max_states = 1 << 20

// Whether all the states that a search could reach, whoever is seated, fit in the limit.
pub spec fn Field.is_searchable(self, limit: Int) -> Bool {
  opaque
  any states: Known {
    states.size <= limit and @is_closed(states) and @covers(states, 0, @places)
  }
}

// Returns the size of the smallest council that includes the `seated` candidates and meets every
// guarantee, however many seats that takes. Returns none if the whole field together doesn't.
//
// With nobody seated, the search visits every state that it could visit with anyone seated. So a
// field that isn't too tangled when voting opens can't become so in the count. Stopping early at a
// good enough answer would lose that.
pub fn Field.smallest_council(self, seated: [Bool], limit: Int = max_states) -> Int? {
  require seated.size == @size()
  claim if succeeds { (result is not none) == @can_supply(0, @places) }
  claim if succeeds {
    every council: List<Bool> {
      if includes(council, seated) and @is_met_by(council) {
        result is some(size) and size <= headcount(council)
      }
    }
  } by {
    no_council_is_smaller(self, seated)
  }

  claim if succeeds and result is some(size) {
    any council: List<Bool> {
      includes(council, seated) and @is_met_by(council) and headcount(council) == size
    }
  } by {
    some_council_is_that_small(self, seated)
  }

  claim if succeeds and result is not none and not seated.has(true) and limit >= 0 {
    @is_searchable(limit)
  }

  claim if @is_searchable(limit) { succeeds }

  supplies = List.filled_by(@size() + 1, at => List.filled_by(@places.size, g => @supply(g, at)))
  if not is_enough(supplies[0], @places) { return none }
  var known = Known()
  Search { field: self, seated, supplies, limit }.fewest(edit known, 0, @places)
}

type Search { field: read Field, seated: [Bool], supplies: List<List<Size>>, limit: Int }

// The answers so far, by state. A state is a position and the places that are still to fill.
type Known = Map<(Size, List<u8>), Int>

// The fewest candidates from position `at` on who fill `needs`, counting all who are seated.
//
// A guarantee's need is 0 in every state after its last candidate. So when candidates are grouped
// by region, only one region's need varies at a time, and many regions cost no more than one.
// allow(deep-input): It goes one level deeper for each candidate, and an election has at most 100.
fn Search.fewest(self, edit known: Known, at: Size, needs: List<u8>) -> Int {
  proved require @is_set_up() and @agrees_with(known)
  proved require at <= @field.size() and needs.size == @field.places.size
  claim if succeeds {
    @agrees_with(known) and result == least(@field, @seated, at, needs)
  }

  claim if succeeds {
    is_within(old known, known)
      and @field.covers(known, at, needs)
      and known.size <= max((old known).size, @limit)
      and every state, _ in known { (old known).has(state) or state.0 >= at }
  }

  claim if succeeds and not @seated.has(true) and @field.is_closed(old known) {
    @field.is_closed(known)
  }

  claim every states: Known {
    if states.size <= @limit
        and @field.is_closed(states)
        and @field.covers(states, at, needs)
        and is_within(old known, states) {
      succeeds and is_within(known, states)
    }
  }

  claim terminates
  decreases @field.size() - at

  if at == @field.size() { return 0 }
  if known.get((at, needs)) is some(answer) { return answer }

  var best = 1 + @fewest(edit known, at + 1, needs_after(needs, @field.counts_toward[at]))
  if not @seated[at] and is_enough(@supplies[at + 1], needs) {
    best = min(best, @fewest(edit known, at + 1, needs))
  }

  proof has_room_for_state(known, (at, needs))
  if known.size >= @limit { fail TooTangled {} }
  known[(at, needs)] = best
  best
}

fn is_enough(supplies: [Size], needs: [u8]) -> Bool {
  every g in 0..needs.size { needs[g] <= supplies[g] }
}

// What's still needed once a candidate who counts toward `guarantees` is on the council.
fn needs_after(needs: [u8], guarantees: [Size]) -> List<u8> {
  claim result == reduced(needs, guarantees)

  List.filled_by(needs.size, g => if needs[g] > 0 and guarantees.has(g) {
    needs[g] - 1
  } else {
    needs[g]
  })
}

// Why no council can be formed from a field.
pub type Obstacle =
  | too_few_candidates
  | short(guarantee: Size)                               // too few candidates belong to it
  | conflict(guarantees: List<Size>, seats_needed: Int)  // together they take too many seats
  | too_tangled

pub spec fn Field.is_fit_to_count(self) -> Bool {
  @seats <= @size() and @has_room_for(nobody(@size())) and @is_searchable(max_states)
}

// Returns what stops voting from opening, which is nothing if some council meets every guarantee.
pub fn Field.obstacles(self, limit: Int = max_states) -> List<Obstacle> {
  claim if not result.has(:too_tangled) {
    result.is_empty() == (@seats <= @size() and @has_room_for(nobody(@size())))
  }

  claim if result.is_empty() and limit >= 0 { @is_searchable(limit) }

  var found = List<Obstacle>()
  if @size() < @seats { found.push(:too_few_candidates) }
  for guarantee in 0..@places.size {
    // Nothing is found until the seats or a guarantee lack candidates.
    invariant found.is_empty()
      == (@seats <= @size() and every g in 0..guarantee { @places[g] <= @available(g, 0) })

    if @is_short(guarantee) { found.push(:short(guarantee)) }
  }

  rest = @without_shortages()
  needed = rest.seats_needed(limit) catch TooTangled(_) { return found + [:too_tangled] }
  if needed is some(seats) and seats > @seats { found.push(rest.narrowed_conflict(seats, limit)) }
  found
}

// Whether `obstacles` would report this field as too tangled. It takes only one search.
pub fn Field.is_tangled(self, limit: Int) -> Bool {
  _ = @without_shortages().seats_needed(limit) catch TooTangled(_) { return true }
  false
}

fn Field.is_short(self, guarantee: Size) -> Bool { @supply(guarantee) < @places[guarantee] }

// A guarantee that's short is left out of the search, or it would hide a conflict among the others.
fn Field.without_shortages(self) -> Field {
  places = List.filled_by(@places.size, g => if @is_short(g) { 0 } else { @places[g] })
  Field { ..self, places }
}

fn Field.seats_needed(self, limit: Int) -> Int? {
  @smallest_council(List.filled(@size(), false), limit)
}

// Drops each guarantee that the conflict doesn't depend on, so that the report names only those
// that are worth looking at. One is kept if the search without it is too tangled to tell.
fn Field.narrowed_conflict(self, seats_needed: Int, limit: Int) -> Obstacle {
  claim result is :conflict(_, _)

  var rest = copy self, needed = seats_needed, kept = List<Size>()
  for guarantee, places in @places {
    if places == 0 { continue }
    rest.places[guarantee] = 0
    without = rest.seats_needed(limit) catch TooTangled(_) { none }
    if without is some(seats) and seats > @seats {
      needed = seats
    } else {
      rest.places[guarantee] = places
      kept.push(guarantee)
    }
  }

  :conflict(kept, needed)
}
