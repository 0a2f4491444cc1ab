// Whether the guaranteed places can still be filled.
//
// A candidate may count toward several guarantees at once, so filling them greedily, or adding up
// the places, gives wrong answers. This module does an exact search instead.

// Candidates and guarantees are known here by their positions.
pub data Field {
  seats: Size,
  places: List<u8>,                 // for each guarantee
  counts_toward: List<List<Size>>,  // for each candidate, the guarantees that they belong to
}

pub fn Field.size(self) -> Size { @counts_toward.size }

// How many candidates belong to a guarantee, from position `first` on.
pub fn Field.supply(self, guarantee: Int, first: Size = 0) -> Size {
  require first <= @size()

  @counts_toward[first..].count(guarantees => guarantees.has(guarantee))
}

// The search would have had to remember more than `max_states` partial councils.
pub data TooTangled {}

// This bounds a search's time and memory. A field of up to 20 candidates can't reach it.
pub const max_states = 1 << 20

// Returns the size of the smallest council that includes the `seated` candidates and meets every
// guarantee, however many seats that takes. Returns none if the whole field together doesn't.
//
// With nobody seated, the search visits every state that it could visit with anyone seated. So a
// field that isn't too tangled when voting opens can't become so in the count. Stopping early at a
// good enough answer would lose that.
pub fn Field.smallest_council(self, seated: [Bool], limit: Int = max_states) -> Int? {
  require seated.size == @size()

  supplies = List.filled_by(@size() + 1, at => List.filled_by(@places.size, g => @supply(g, at)))
  if not is_enough(supplies[0], @places) { return none }
  var known = Known()
  Search { field: self, seated, supplies, limit }.fewest(edit known, 0, @places)
}

type Search { field: read Field, seated: [Bool], supplies: List<List<Size>>, limit: Int }

// The answers so far, by state. A state is a position and the places that are still to fill.
type Known = Map<(Size, List<u8>), Int>

// The fewest candidates from position `at` on who fill `needs`, counting all who are seated.
//
// A guarantee's need is 0 in every state after its last candidate. So when candidates are grouped
// by region, only one region's need varies at a time, and many regions cost no more than one.
fn Search.fewest(self, edit known: Known, at: Size, needs: List<u8>) -> Int {
  if at == @field.size() { return 0 }
  if known.get((at, needs)) is some(answer) { return answer }

  var best = 1 + @fewest(edit known, at + 1, needs_after(needs, @field.counts_toward[at]))
  if not @seated[at] and is_enough(@supplies[at + 1], needs) {
    best = min(best, @fewest(edit known, at + 1, needs))
  }

  if known.size >= @limit { fail TooTangled {} }
  known[(at, needs)] = best
  best
}

fn is_enough(supplies: [Size], needs: [u8]) -> Bool {
  every g in 0..needs.size { needs[g] <= supplies[g] }
}

// What's still needed once a candidate who counts toward `guarantees` is on the council.
fn needs_after(needs: [u8], guarantees: [Size]) -> List<u8> {
  List.filled_by(needs.size, g => if needs[g] > 0 and guarantees.has(g) {
    needs[g] - 1
  } else {
    needs[g]
  })
}

// Why no council can be formed from a field.
pub type Obstacle =
  | too_few_candidates
  | short(guarantee: Size)                               // too few candidates belong to it
  | conflict(guarantees: List<Size>, seats_needed: Int)  // together they take too many seats
  | too_tangled

// Returns what stops voting from opening, which is nothing if some council meets every guarantee.
pub fn Field.obstacles(self, limit: Int = max_states) -> List<Obstacle> {
  var found = List<Obstacle>()
  if @size() < @seats { found.push(:too_few_candidates) }
  for guarantee, places in @places {
    if @supply(guarantee) < places { found.push(:short(guarantee)) }
  }

  needed = @seats_needed(limit) catch TooTangled(_) { return found + [:too_tangled] }
  if needed is some(seats) and seats > @seats { found.push(@narrowed_conflict(seats, limit)) }
  found
}

fn Field.seats_needed(self, limit: Int) -> Int? {
  @smallest_council(List.filled(@size(), false), limit)
}

// Drops each guarantee that the conflict doesn't depend on, so that the report names only those
// that are worth looking at. One is kept if the search without it is too tangled to tell.
fn Field.narrowed_conflict(self, seats_needed: Int, limit: Int) -> Obstacle {
  var rest = copy self, needed = seats_needed, kept = List<Size>()
  for guarantee, places in @places {
    if places == 0 { continue }
    rest.places[guarantee] = 0
    without = rest.seats_needed(limit) catch TooTangled(_) { none }
    if without is some(seats) and seats > @seats {
      needed = seats
    } else {
      rest.places[guarantee] = places
      kept.push(guarantee)
    }
  }

  :conflict(kept, needed)
}
