// The council as it fills. A candidate joins it only through `offer`, which keeps the guarantees
// within reach whatever order the candidates come in.
import ./guarantees { Field }

pub type Seating {
  pub readonly field: Field,
  pub readonly seated: List<Bool>,
  pub readonly passed_over: List<Bool>,
}

// The field has to be one that had no obstacles.
pub fn Seating.new(field: Field) -> Seating {
  nobody = List.filled(field.size(), false)
  if seats_needed(field, nobody) > field.seats { panic("voting opened despite a conflict") }
  Seating { field, seated: nobody, passed_over: nobody }
}

pub fn Seating.is_full(self) -> Bool { @seated.count(is_seated => is_seated) == @field.seats }

// Someone who was passed over stays out, since seating others can't make room for them.
pub fn Seating.is_waiting(self, candidate: Size) -> Bool {
  not @seated[candidate] and not @passed_over[candidate]
}

// `seats_needed` is the size that the council would have had to be, to include the candidate.
pub type Answer = seated | passed_over(seats_needed: Int)

// Seats the candidate, unless that would make the guarantees impossible to meet.
pub fn Seating.offer(edit self, candidate: Size) -> Answer {
  require candidate < @seated.size and @is_waiting(candidate)

  var proposed = copy @seated
  proposed[candidate] = true
  needed = seats_needed(@field, proposed)
  if needed > @field.seats {
    @passed_over[candidate] = true
    return :passed_over(needed)
  }

  @seated = proposed
  :seated
}

fn seats_needed(field: Field, seated: [Bool]) -> Int {
  smallest = field.smallest_council(seated) catch _ { panic("voting opened on a tangled field") }
  smallest else panic("voting opened despite a shortage")
}
