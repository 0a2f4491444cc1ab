// Why what's proved of the count's positions is true of the candidates who stand at them.
part of outcome

// Whether `chosen` are the winners of these rounds.
spec fn won(chosen: [Candidate], rounds: [Round], lineup: Lineup) -> Bool {
  chosen.size == rounds.size
    and every i, round in rounds { lineup.candidates.get(round.winner.candidate) == chosen[i] }
}

proof fn winners_are_a_council(
  lineup: Lineup,
  election: Election,
  rounds: [Round],
  chosen: [Candidate],
) {
  require lineup.is_for(election) and won(chosen, rounds, lineup)
  require rounds.size == lineup.field.seats and rounds.all_distinct(round => round.winner.candidate)
  require lineup.field.is_met_by(elected(lineup.field, rounds))
  claim is_council(chosen, election)

  prove lineup.flags(chosen) == elected(lineup.field, rounds)

  same_by_name(lineup, election, chosen)
}

proof fn same_room_for(
  rival: Int,
  lineup: Lineup,
  election: Election,
  rounds: [Round],
  chosen: [Candidate],
) {
  require lineup.is_for(election)
    and won(chosen, rounds, lineup)
    and 0 <= rival < lineup.candidates.size

  spec seated = elected(lineup.field, rounds)
  claim seated[rival] == chosen.has(lineup.candidates[rival])
  claim lineup.field.has_room_for(seated.with_item_at(rival, true))
    == has_room_for(chosen + [lineup.candidates[rival]], election)

  prove lineup.flags(chosen) == seated
  prove lineup.flags(chosen + [lineup.candidates[rival]]) == seated.with_item_at(rival, true)
  same_room_by_name(lineup, election, chosen + [lineup.candidates[rival]])
}
