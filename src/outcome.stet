// An election's result, in figures and in plain sentences.
part proofs/outcome

import json { Json }
import ./council { has_room_for, is_council }
import ./count { Round, elected }
import ./disclosure
import ./election { Candidate, Election }
import ./explanation
import ./ledger { Ledger, supporters_of }
import ./lineup { Lineup, same_by_name, same_room_by_name, search_for_lineup }
import ./phragmen { Bid }
import ./readiness { has_fit_field }
import ./seating

// `load` is an exact fraction, so that a tie can be checked. It's left out if nobody approved them,
// or to keep ballots private.
pub data Standing is Json { candidate: Candidate, approvals: Int, load: Text? }
pub data Seat is Json { winner: Standing, passed_over: List<Standing> }

// The seats are in the order in which they were filled.
pub data Outcome is Json { members: Int, ballots: Int, seats: List<Seat>, explanation: List<Text> }

pub spec fn Outcome.council(self) -> [Candidate] { @seats.map(seat => seat.winner.candidate) }

// Whether a candidate who has one to four approvals wins any of these seats.
spec fn has_small_winner(seats: [Seat]) -> Bool {
  seats.any(seat => 1 <= seat.winner.approvals <= 4)
}

// Whether this seat has a load just where it should. It's the last of the seats `so_far`.
spec fn Seat.gives_loads_rightly(self, so_far: [Seat]) -> Bool {
  (@winner.load is not none) == (@winner.approvals > 4 and not has_small_winner(so_far))
    and every passed in @passed_over {
      (passed.load is not none) == (passed.approvals > 4 and not has_small_winner(so_far))
    }
}

pub spec fn ledger_after(ballots: [List<Int>], chosen: [Candidate]) -> Ledger {
  Ledger.after(ballots, chosen.map(winner => winner.number))
}

// Whether Phragmén's method puts the winner ahead of everyone else who could join the `chosen`.
pub spec fn comes_next(
  winner: Candidate,
  chosen: [Candidate],
  election: Election,
  ballots: [List<Int>],
) -> Bool {
  every rival in election.candidates {
    if rival != winner and not chosen.has(rival) and has_room_for(chosen + [rival], election) {
      ledger_after(ballots, chosen).is_ahead(winner.number, rival.number, election.lots)
    }
  }
}

// Each ballot lists the numbers of the candidates that it approves. `members` is the roll's size.
pub fn decide(election: Election, members: Size, ballots: [List<Int>]) -> Outcome {
  require election.has_distinct_numbers() and election.has_one_lot_each()
  spec council = result.council()
  claim is_council(council, election)
  claim every i, winner in council { comes_next(winner, council[..i], election, ballots) }

  // Nobody is passed over who could have joined the earlier winners.
  claim every i, seat in result.seats {
    every passed in seat.passed_over {
      election.candidates.has(passed.candidate)
        and not has_room_for(council[..i] + [passed.candidate], election)
    }
  }

  claim result.members == members and result.ballots == ballots.size
  claim every seat in result.seats {
    seat.winner.approvals == supporters_of(seat.winner.candidate.number, ballots).size
  }

  claim every seat in result.seats {
    every passed in seat.passed_over {
      passed.approvals == supporters_of(passed.candidate.number, ballots).size
    }
  }

  claim every i, seat in result.seats { seat.gives_loads_rightly(result.seats[..=i]) }

  claim if has_fit_field(election) { seating.give_up never called }

  lineup = search_for_lineup(election.constitution, election.candidates)
  proof same_room_by_name(lineup, election, [])
  ballots_by_position = ballots.map(approved => lineup.positions(approved))
  lots_by_position = lineup.positions(election.lots)
  prove every c in 0..lineup.field.size() { lots_by_position.has(c) } by {
    prove election.lots.has(lineup.candidates[c].number)
  }

  rounds = count.count(lineup.field, ballots_by_position, lots_by_position)
  outcome = write_up(lineup, members, ballots.size, rounds)

  spec winners = outcome.council()
  proof winners_are_a_council(lineup, election, rounds, winners)
  prove every i, round in rounds {
    every passed in round.passed_over {
      not has_room_for(winners[..i] + [lineup.candidates[passed.bid.candidate]], election)
    }
  } by {
    same_room_for(passed.bid.candidate, lineup, election, rounds[..i], winners[..i])
  }

  spec votes = Votes { ballots, lots: election.lots, ballots_by_position, lots_by_position }
  prove every i, winner in winners { comes_next(winner, winners[..i], election, ballots) } by {
    deserved_by_name(rounds[i], lineup, election, votes, rounds[..i], winners[..i])
  }

  prove every i, round in rounds {
    round.winner.supporters == supporters_of(winners[i].number, ballots).size
  } by {
    prove round.offers()[round.passed_over.size] == round.winner
    same_supporters(round.winner.candidate, lineup, votes)
  }

  prove every i, round in rounds {
    every j, passed in round.passed_over {
      passed.bid.supporters
        == supporters_of(lineup.candidates[passed.bid.candidate].number, ballots).size
    }
  } by {
    prove round.offers()[j] == passed.bid

    // Without this step, the proof takes a long search.
    prove passed.bid.agrees_with(count.ledger_after(ballots_by_position, rounds[..i]))
    same_supporters(passed.bid.candidate, lineup, votes)
  }

  prove every round in rounds { has_all_loads(round) } by {
    prove round.offers()[round.passed_over.size] == round.winner
  }

  outcome
}

fn write_up(lineup: Lineup, members: Size, ballots: Size, rounds: [Round]) -> Outcome {
  claim result.members == members and result.ballots == ballots and result.seats.size == rounds.size
  claim every i, seat in result.seats { seat.shows(rounds[i], lineup) }
  claim every i, seat in result.seats {
    if has_all_loads(rounds[i]) { seat.gives_loads_rightly(result.seats[..=i]) }
  }

  shown = disclosure.withhold_loads(rounds)
  seats = shown.map(round => seat_of(lineup, round))
  prove every i, round in rounds {
    shown[i].winner.supporters == round.winner.supporters
      and seats[i].winner.approvals == round.winner.supporters
  }

  Outcome {
    members,
    ballots,
    seats,
    explanation: explanation.explain(lineup, members, ballots, shown),
  }
}

fn seat_of(lineup: Lineup, round: Round) -> Seat {
  claim result.shows(round, lineup)
  claim (result.winner.load is none) == (round.winner.load is none)
  claim every i, passed in result.passed_over {
    (passed.load is none) == (round.passed_over[i].bid.load is none)
  }

  Seat {
    winner: result_entry(lineup, round.winner),
    passed_over: round.passed_over.map(passed => result_entry(lineup, passed.bid)),
  }
}

fn result_entry(lineup: Lineup, bid: Bid) -> Standing {
  Standing {
    candidate: lineup.candidates[bid.candidate],
    approvals: bid.supporters,
    load: bid.load?.fraction(),
  }
}
