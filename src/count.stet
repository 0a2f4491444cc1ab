// The count. Each seat is offered to the candidates in Phragmén's order, until one can take it.
import ./guarantees { Field }
import ./phragmen { Bid, Loads }
import ./seating { Seating }

pub data PassedOver { bid: Bid, seats_needed: Int }

// How one seat was filled. `behind` is the candidate who came just after the winner.
pub data Round { passed_over: List<PassedOver>, winner: Bid, behind: Bid? }

// Each ballot lists the positions of the candidates that it approves. `lots` has every position
// once, in the order in which ties are won. The field has to be one that had no obstacles.
pub fn count(field: Field, ballots: [List<Size>], lots: [Size]) -> List<Round> {
  var seating = Seating.new(field), loads = Loads.new(field.size(), ballots), rounds = List<Round>()
  while not seating.is_full() {
    var line = lots.filter(c => seating.is_waiting(c)).map(c => loads.bid(c))
    line.sort_with((a, b) => a.compare(b) < 0)  // This is stable, so ties stay in the lots' order.
    round = fill_seat(edit seating, line)
    loads.charge(round.winner.candidate)
    rounds.push(round)
  }

  rounds
}

fn fill_seat(edit seating: Seating, line: [Bid]) -> Round {
  var passed_over = List<PassedOver>()
  for place, bid in line {
    match seating.offer(bid.candidate) {
      :seated => return Round { passed_over, winner: bid, behind: line.get(place + 1) }
      :passed_over(seats_needed) => passed_over.push(PassedOver { bid, seats_needed })
    }
  }

  panic("the council can still be completed, so someone who's waiting can take this seat")
}
