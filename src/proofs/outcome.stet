// Why what's proved of the count's positions is true of the candidates who stand at them.
part of outcome

spec fn Standing.shows(self, bid: Bid, lineup: Lineup) -> Bool {
  lineup.candidates.get(bid.candidate) == @candidate and @approvals == bid.supporters
}

spec fn Seat.shows(self, round: Round, lineup: Lineup) -> Bool {
  @winner.shows(round.winner, lineup)
    and @passed_over.size == round.passed_over.size
    and every i, passed in @passed_over { passed.shows(round.passed_over[i].bid, lineup) }
}

// Whether everyone who was offered this seat has a load, unless nobody approved them.
spec fn has_all_loads(round: Round) -> Bool {
  (round.winner.load is none) == (round.winner.supporters == 0)
    and every passed in round.passed_over {
      (passed.bid.load is none) == (passed.bid.supporters == 0)
    }
}

// Whether `chosen` are the winners of these rounds.
spec fn won(chosen: [Candidate], rounds: [Round], lineup: Lineup) -> Bool {
  chosen.size == rounds.size
    and every i, round in rounds { lineup.candidates.get(round.winner.candidate) == chosen[i] }
}

proof fn winners_are_a_council(
  lineup: Lineup,
  election: Election,
  rounds: [Round],
  chosen: [Candidate],
) {
  require lineup.is_for(election) and won(chosen, rounds, lineup)
  require rounds.size == lineup.field.seats and rounds.all_distinct(round => round.winner.candidate)
  require lineup.field.is_met_by(elected(lineup.field, rounds))
  claim is_council(chosen, election)

  prove lineup.flags(chosen) == elected(lineup.field, rounds)

  same_by_name(lineup, election, chosen)
}

proof fn same_room_for(
  rival: Int,
  lineup: Lineup,
  election: Election,
  rounds: [Round],
  chosen: [Candidate],
) {
  require lineup.is_for(election)
    and won(chosen, rounds, lineup)
    and 0 <= rival < lineup.candidates.size

  spec seated = elected(lineup.field, rounds)
  claim seated[rival] == chosen.has(lineup.candidates[rival])
  claim lineup.field.has_room_for(seated.with_item_at(rival, true))
    == has_room_for(chosen + [lineup.candidates[rival]], election)

  prove lineup.flags(chosen) == seated
  same_room_by_name(lineup, election, chosen + [lineup.candidates[rival]])
}

// The ballots and the lots, both by the candidates' numbers and by their positions.
spec data Votes {
  ballots: List<List<Int>>,
  lots: List<Int>,
  ballots_by_position: List<List<Size>>,
  lots_by_position: List<Size>,
}

spec fn Votes.fit(self, lineup: Lineup) -> Bool {
  lineup.candidates.all_distinct(it => it.number)
    and lineup.are_positions(@lots_by_position, @lots)
    and @ballots_by_position.size == @ballots.size
    and every voter, ballot in @ballots {
      lineup.are_positions(@ballots_by_position[voter], ballot)
    }
}

proof fn same_supporters(c: Int, lineup: Lineup, votes: Votes) {
  require votes.fit(lineup) and 0 <= c < lineup.candidates.size
  claim supporters_of(c, votes.ballots_by_position)
    == supporters_of(lineup.candidates[c].number, votes.ballots)

  prove every voter, ballot in votes.ballots {
    votes.ballots_by_position[voter].has(c) == ballot.has(lineup.candidates[c].number)
  }

  filter_same(
    range_list(0, votes.ballots.size),
    voter => votes.ballots_by_position.get(voter)?.has(c) == true,
    voter => votes.ballots.get(voter)?.has(lineup.candidates[c].number) == true,
  )
}

proof fn same_ledger(lineup: Lineup, votes: Votes, rounds: [Round], chosen: [Candidate]) {
  require votes.fit(lineup) and won(chosen, rounds, lineup)

  spec by_position = count.ledger_after(votes.ballots_by_position, rounds)
  spec by_number = ledger_after(votes.ballots, chosen)
  claim by_position.seat_cost == by_number.seat_cost and by_position.paid == by_number.paid

  decreases rounds.size

  last = rounds.last() else return
  n = rounds.size - 1
  same_ledger(lineup, votes, rounds[..n], chosen[..n])
  same_supporters(last.winner.candidate, lineup, votes)
  prove by_position
    == count.ledger_after(votes.ballots_by_position, rounds[..n]).with_winner(last.winner.candidate)
  prove by_number == ledger_after(votes.ballots, chosen[..n]).with_winner(chosen[n].number)
}

proof fn same_order(
  a: Int,
  b: Int,
  lineup: Lineup,
  votes: Votes,
  rounds: [Round],
  chosen: [Candidate],
) {
  require votes.fit(lineup) and won(chosen, rounds, lineup)
  require 0 <= a < lineup.candidates.size and 0 <= b < lineup.candidates.size
  claim if count.ledger_after(votes.ballots_by_position, rounds)
      .is_ahead(a, b, votes.lots_by_position) {
    ledger_after(votes.ballots, chosen)
      .is_ahead(lineup.candidates[a].number, lineup.candidates[b].number, votes.lots)
  }

  same_ledger(lineup, votes, rounds, chosen)
  same_supporters(a, lineup, votes)
  same_supporters(b, lineup, votes)
}

proof fn deserved_by_name(
  round: Round,
  lineup: Lineup,
  election: Election,
  votes: Votes,
  rounds: [Round],
  chosen: [Candidate],
) {
  require lineup.is_for(election) and votes.fit(lineup) and votes.lots == election.lots
  require won(chosen, rounds, lineup) and round.winner.candidate < lineup.candidates.size
  require election.candidates.all(it => election.lots.has(it.number))
  require round.is_deserved(
    lineup.field,
    elected(lineup.field, rounds),
    count.ledger_after(votes.ballots_by_position, rounds),
    votes.lots_by_position,
  )
  claim comes_next(lineup.candidates[round.winner.candidate], chosen, election, votes.ballots)

  winner = round.winner.candidate
  prove every c, rival in lineup.candidates {
    if c != winner and not chosen.has(rival) and has_room_for(chosen + [rival], election) {
      ledger_after(votes.ballots, chosen)
        .is_ahead(lineup.candidates[winner].number, rival.number, election.lots)
    }
  } by {
    prove votes.lots_by_position.has(c)
    same_room_for(c, lineup, election, rounds, chosen)
    same_order(winner, c, lineup, votes, rounds, chosen)
  }
}
