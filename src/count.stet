// The count. Each seat is offered to the candidates in Phragmén's order, until one can take it.
import ./guarantees { Field, headcount }
import ./ledger { Ledger }
import ./phragmen { Bid, Loads }
import ./seating { Seating, give_up, someone_fits }

pub data PassedOver { bid: Bid, seats_needed: Int }

// How one seat was filled. `behind` is the candidate who came just after the winner.
pub data Round { passed_over: List<PassedOver>, winner: Bid, behind: Bid? }

// Who has won in these rounds, as a flag for each candidate.
pub spec fn elected(field: Field, rounds: [Round]) -> [Bool] {
  range_list(0, field.size()).map(c => rounds.any(round => round.winner.candidate == c))
}

// Nobody who's passed over in this round could have joined those who were `seated` before it.
pub spec fn passes_over_fairly(field: Field, seated: [Bool], round: Round) -> Bool {
  every passed in round.passed_over {
    passed.bid.candidate < seated.size
      and not field.has_room_for(seated.with_item_at(passed.bid.candidate, true))
  }
}

pub spec fn ledger_after(ballots: [List<Size>], rounds: [Round]) -> Ledger {
  Ledger.after(ballots, rounds.map(round => round.winner.candidate))
}

// The bids of those who were offered this seat, in turn.
pub spec fn Round.offers(self) -> [Bid] { @passed_over.map(passed => passed.bid) + [@winner] }

pub spec fn Round.has_offer_to(self, candidate: Int) -> Bool {
  @winner.candidate == candidate or @passed_over.any(passed => passed.bid.candidate == candidate)
}

// The seat was offered in Phragmén's order, and on the right figures.
pub spec fn Round.is_in_order(self, ledger: Ledger, lots: [Size]) -> Bool {
  every j, bid in @offers() {
    bid.agrees_with(ledger)
      and lots.has(bid.candidate)
      and every i in 0..j { ledger.is_ahead(@offers()[i].candidate, bid.candidate, lots) }
  }
}

// The winner was ahead of everyone else who could have joined those who were `seated`.
pub spec fn Round.is_deserved(
  self,
  field: Field,
  seated: [Bool],
  ledger: Ledger,
  lots: [Size],
) -> Bool {
  every rival in lots {
    if seated.get(rival) == false and field.has_room_for(seated.with_item_at(rival, true)) {
      rival == @winner.candidate or ledger.is_ahead(@winner.candidate, rival, lots)
    }
  }
}

// Each ballot lists the positions of the candidates that it approves. `lots` has every position
// once, in the order in which ties are won. The field has to be one that had no obstacles.
pub fn count(field: Field, ballots: [List<Size>], lots: [Size]) -> List<Round> {
  // Every seat has a different winner, and together they meet every guarantee.
  claim result.size == field.seats and headcount(elected(field, result)) == field.seats
  claim result.all_distinct(round => round.winner.candidate)
  claim field.is_met_by(elected(field, result))
  claim every i in 0..result.size {
    passes_over_fairly(field, elected(field, result[..i]), result[i])
  }

  claim every i in 0..result.size {
    result[i].is_in_order(ledger_after(ballots, result[..i]), lots)
  }

  claim every i in 0..result.size {
    result[i].is_deserved(
      field,
      elected(field, result[..i]),
      ledger_after(ballots, result[..i]),
      lots,
    )
  }

  // Nobody is skipped in silence. A winner is ahead of all who haven't yet been offered a seat.
  claim every i in 0..result.size {
    every rival in lots {
      result[..=i].any(round => round.has_offer_to(rival))
        or ledger_after(ballots, result[..i]).is_ahead(result[i].winner.candidate, rival, lots)
    }
  }

  claim if field.is_fit_to_count() and (every c in 0..field.size() { lots.has(c) }) {
    give_up never called
  }

  var seating = Seating.new(field), loads = Loads.new(field.size(), ballots), rounds = List<Round>()
  while not seating.is_full() {
    invariant seating.field == field and seating.seated == elected(field, rounds)
    invariant headcount(seating.seated) == rounds.size
    invariant loads.ledger() == ledger_after(ballots, rounds)
    invariant every c in 0..field.size() {
      if seating.passed_over[c] { rounds.any(round => round.has_offer_to(c)) }
    }

    line = line_for_seat(seating, loads, lots)
    proof someone_fits(field, seating.seated)
    round = fill_seat(edit seating, line)
    loads.charge(round.winner.candidate)
    rounds.push(round)
  }

  rounds
}

fn line_for_seat(seating: Seating, loads: Loads, lots: [Size]) -> List<Bid> {
  // The line holds every waiting candidate and nobody else, with the right loads, in Phragmén's
  // order.
  claim every c in lots {
    if seating.seated.get(c) != true and seating.passed_over.get(c) != true {
      result.any(bid => bid.candidate == c)
    }
  }

  claim every bid in result {
    lots.has(bid.candidate)
      and seating.is_waiting(bid.candidate)
      and bid.agrees_with(loads.ledger())
  }

  claim every j in 0..result.size {
    every i in 0..j {
      loads.ledger().is_ahead(result[i].candidate, result[j].candidate, lots)
    }
  }

  loads.line_up(lots.filter(c => seating.is_waiting(c)))
}

fn fill_seat(edit seating: Seating, line: [Bid]) -> Round {
  spec winner = result.winner.candidate
  claim seating.field == old seating.field
  claim winner < seating.seated.size and not (old seating.seated)[winner]
  claim seating.seated == (old seating.seated).with_item_at(winner, true)
  claim passes_over_fairly(seating.field, old seating.seated, result)
  claim every c in 0..seating.passed_over.size {
    if seating.passed_over[c] { (old seating.passed_over)[c] or result.has_offer_to(c) }
  }

  // Nobody who's ahead of the winner is left out of the record.
  claim (result.passed_over.map(passed => passed.bid) + [result.winner]).is_prefix_of(line)

  claim if (old seating.field).is_fit_to_count()
      and line.any(
        bid => bid.candidate < (old seating.seated).size
          and (old seating.field).has_room_for(
            (old seating.seated).with_item_at(bid.candidate, true)
          )
      ) {
    give_up never called
  }

  var passed_over = List<PassedOver>()
  for index, bid in line {
    invariant seating.field == old seating.field and seating.seated == old seating.seated

    match seating.offer(bid.candidate) {
      :seated => return Round { passed_over, winner: bid, behind: line.get(index + 1) }
      :passed_over(seats_needed) => passed_over.push(PassedOver { bid, seats_needed })
    }
  }

  give_up("the council can still be completed, so someone who's waiting can take this seat")
}
