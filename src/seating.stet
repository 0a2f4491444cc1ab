// The council as it fills. A candidate joins it only through `offer`, which keeps the guarantees
// within reach whatever order the candidates come in.
import ./guarantees { Field, headcount, includes, nobody }

pub type Seating {
  pub readonly field: Field,
  pub readonly seated: List<Bool>,
  pub readonly passed_over: List<Bool>,
}
  claim @seated.size == @field.size() and @passed_over.size == @field.size()
  // The guaranteed places can always still be filled.
  claim @field.has_room_for(@seated)
  // No council that meets the guarantees has both those who are seated and someone who's passed
  // over.
  claim every c in 0..@passed_over.size {
    if @passed_over[c] { not @field.has_room_for(@seated.with_item_at(c, true)) }
  }

// The field has to be one that had no obstacles.
pub fn Seating.new(field: Field) -> Seating {
  claim result.field == field and result.seated == nobody(field.size())
  claim result.passed_over == nobody(field.size())
  claim if field.is_fit_to_count() { give_up never called }

  empty = List.filled(field.size(), false)
  if seats_needed(field, empty) > field.seats { give_up("voting opened despite a conflict") }
  Seating { field, seated: empty, passed_over: empty }
}

pub fn Seating.is_full(self) -> Bool {
  claim result == (headcount(@seated) == @field.seats)
  claim if result { @field.is_met_by(@seated) } by { full_council_is_final(@field, @seated) }

  @seated.count(is_seated => is_seated) == @field.seats
}

// Someone who was passed over stays out, since seating others can't make room for them.
pub fn Seating.is_waiting(self, candidate: Size) -> Bool {
  not @seated[candidate] and not @passed_over[candidate]
}

// `seats_needed` is the size that the council would have had to be, to include the candidate.
pub type Answer = seated | passed_over(seats_needed: Int)

// Seats the candidate, unless that would make the guarantees impossible to meet.
pub fn Seating.offer(edit self, candidate: Size) -> Answer {
  require candidate < @seated.size and @is_waiting(candidate)
  spec with_candidate = (old @seated).with_item_at(candidate, true)
  claim (result is :seated) == @field.has_room_for(with_candidate)
  claim @seated == if result is :seated { with_candidate } else { old @seated }
  claim @passed_over == (old @passed_over).with_item_at(candidate, result is not :seated)
  claim @field == old @field

  var proposed = copy @seated
  proposed[candidate] = true
  needed = seats_needed(@field, proposed)
  if needed > @field.seats {
    @passed_over[candidate] = true
    return :passed_over(needed)
  }

  @seated = proposed
  :seated
}

// Whether these candidates could all be seated, and the guarantees still be met.
pub fn could_sit_together(field: Field, candidates: [Size]) -> Bool {
  claim result == field.has_room_for(range_list(0, field.size()).map(c => candidates.has(c)))
  claim if field.is_fit_to_count() { give_up never called }

  seats_needed(field, List.filled_by(field.size(), c => candidates.has(c))) <= field.seats
}

fn seats_needed(field: Field, seated: [Bool]) -> Int {
  require seated.size == field.size()
  claim (result <= field.seats) == field.has_room_for(seated)
  claim if field.is_fit_to_count() { give_up never called }

  smallest = field.smallest_council(seated) catch _ { give_up("voting opened on a tangled field") }
  smallest else give_up("voting opened despite a shortage")
}

// The count stops through here, so that claims can say that it doesn't.
pub fn give_up(reason: Literal) -> never { panic(reason) }

// A council that includes a full one, and is no larger, is that same council.
proof fn full_council_is_final(field: Field, seated: [Bool]) {
  require field.has_room_for(seated)
  claim if headcount(seated) == field.seats { field.is_met_by(seated) }
}

// Either a valid council has someone who isn't seated yet, or the guarantees are met and anyone
// fits.
pub proof fn someone_fits(field: Field, seated: [Bool]) {
  require field.has_room_for(seated)
  claim if headcount(seated) != field.seats and field.seats <= field.size() {
    any c in 0..seated.size {
      not seated[c] and field.has_room_for(seated.with_item_at(c, true))
    }
  }

  if headcount(seated) == field.seats or field.seats > field.size() { return }
  prove every council: List<Bool> {
    if includes(council, seated)
        and field.is_met_by(council)
        and headcount(council) <= field.seats {
      any c in 0..seated.size {
        not seated[c] and field.has_room_for(seated.with_item_at(c, true))
      }
    }
  } by {
    if range_list(0, seated.size).first_where(c => council.get(c) != seated.get(c)) is some(c) {
      // The same council shows that there's room for this member of it.
      prove includes(council, seated.with_item_at(c, true))
    } else if seated.find(false) is some(c) {
      larger = seated.with_item_at(c, true)
      prove field.is_met_by(larger)
        and includes(larger, larger)
        and headcount(larger) <= field.seats
    }
  }
}
