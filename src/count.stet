// The count. Each seat is offered to the candidates in Phragmén's order, until one can take it.
import ./guarantees { Field, headcount }
import ./phragmen { Bid, Loads }
import ./seating { Seating }

pub data PassedOver { bid: Bid, seats_needed: Int }

// How one seat was filled. `behind` is the candidate who came just after the winner.
pub data Round { passed_over: List<PassedOver>, winner: Bid, behind: Bid? }

// Who has won in these rounds, as a flag for each candidate.
pub spec fn elected(field: Field, rounds: [Round]) -> [Bool] {
  range_list(0, field.size()).map(c => rounds.any(round => round.winner.candidate == c))
}

// Nobody who's passed over in this round could have joined those who were `seated` before it.
pub spec fn passes_over_fairly(field: Field, seated: [Bool], round: Round) -> Bool {
  every passed in round.passed_over {
    passed.bid.candidate < seated.size
      and not field.has_room_for(seated.with_item_at(passed.bid.candidate, true))
  }
}

// Each ballot lists the positions of the candidates that it approves. `lots` has every position
// once, in the order in which ties are won. The field has to be one that had no obstacles.
pub fn count(field: Field, ballots: [List<Size>], lots: [Size]) -> List<Round> {
  // Every seat has a different winner, and together they meet every guarantee.
  claim result.size == field.seats and headcount(elected(field, result)) == field.seats
  claim field.is_met_by(elected(field, result))
  claim every i in 0..result.size {
    passes_over_fairly(field, elected(field, result[..i]), result[i])
  }

  var seating = Seating.new(field), loads = Loads.new(field.size(), ballots), rounds = List<Round>()
  while not seating.is_full() {
    invariant seating.field == field and seating.seated == elected(field, rounds)
    invariant headcount(seating.seated) == rounds.size

    var line = lots.filter(c => seating.is_waiting(c)).map(c => loads.bid(c))
    line.sort_with((a, b) => a.compare(b) < 0)  // This is stable, so ties stay in the lots' order.
    round = fill_seat(edit seating, line)
    loads.charge(round.winner.candidate)
    rounds.push(round)
  }

  rounds
}

fn fill_seat(edit seating: Seating, line: [Bid]) -> Round {
  spec winner = result.winner.candidate
  claim seating.field == old seating.field
  claim winner < seating.seated.size and not (old seating.seated)[winner]
  claim seating.seated == (old seating.seated).with_item_at(winner, true)
  claim passes_over_fairly(seating.field, old seating.seated, result)

  // Nobody who's ahead of the winner is left out of the record.
  claim (result.passed_over.map(passed => passed.bid) + [result.winner]).is_prefix_of(line)

  var passed_over = List<PassedOver>()
  for place, bid in line {
    match seating.offer(bid.candidate) {
      :seated => return Round { passed_over, winner: bid, behind: line.get(place + 1) }
      :passed_over(seats_needed) => passed_over.push(PassedOver { bid, seats_needed })
    }
  }

  panic("the council can still be completed, so someone who's waiting can take this seat")
}
