// Why a set of positions meets a field's guarantees just when those candidates meet the
// constitution.
part of lineup

// Counting a council's members comes to the same as counting the positions that they stand at.
proof fn count_by_position(
  members: [Candidate],
  standing: [Candidate],
  counts: fn(Candidate) -> Bool,
) {
  require standing.all_distinct(it => it.number) and are_among(members, standing)
  claim members.count(counts) == range_list(0, standing.size)
    .count(c => standing.get(c) is some(it) and members.has(it) and counts(it))
  decreases members.size

  last = members.last() else return
  rest = members[..members.size - 1]
  count_by_position(rest, standing, counts)
  at = standing.find(last) else return
  count_differs_at(
    range_list(0, standing.size),
    at,
    c => standing.get(c) is some(it) and members.has(it) and counts(it),
    c => standing.get(c) is some(it) and rest.has(it) and counts(it),
  )
}

pub proof fn same_by_name(lineup: Lineup, election: Election, members: [Candidate]) {
  require lineup.is_for(election) and are_among(members, election.candidates)
  claim headcount(lineup.flags(members)) == members.size
  claim lineup.field.is_met_by(lineup.flags(members)) == meets(members, election.constitution)

  (regions, groups, flags) =
    (election.constitution.regions, election.constitution.groups, lineup.flags(members))
  count_by_position(members, lineup.candidates, _ => true)
  prove every i, region in regions {
    lineup.field.holders(flags, i, 0) == members.count(it => it.region == region.name)
  } by {
    count_by_position(members, lineup.candidates, it => it.region == region.name)
  }

  prove every i, group in groups {
    lineup.field.holders(flags, regions.size + i, 0)
      == members.count(it => it.groups.has(group.name))
  } by {
    count_by_position(members, lineup.candidates, it => it.groups.has(group.name))
  }
}

// The candidates who are flagged, among the first `end`.
spec fn flagged(standing: [Candidate], flags: [Bool], end: Int) -> [Candidate] {
  claim every member in result {
    any c in 0..standing.size { c < end and flags.get(c) == true and standing[c] == member }
  }

  claim every c in 0..standing.size {
    if c < end and flags.get(c) == true { result.has(standing[c]) }
  }

  claim if standing.all_distinct(it => it.number) { result.all_distinct(it => it.number) }

  if end <= 0 { return [] }
  earlier = flagged(standing, flags, end - 1)
  if flags.get(end - 1) == true and standing.get(end - 1) is some(last) {
    earlier + [last]
  } else {
    earlier
  }
}

pub proof fn same_room_by_name(lineup: Lineup, election: Election, chosen: [Candidate]) {
  require lineup.is_for(election) and chosen.all(it => election.candidates.has(it))
  claim lineup.field.has_room_for(lineup.flags(chosen)) == has_room_for(chosen, election)

  field = lineup.field
  prove every members: List<Candidate> {
    if members.size <= field.seats
        and are_among(members, election.candidates)
        and meets(members, election.constitution)
        and chosen.all(it => members.has(it)) {
      field.has_room_for(lineup.flags(chosen))
    }
  } by {
    same_by_name(lineup, election, members)
  }

  prove every flags: List<Bool> {
    if includes(flags, lineup.flags(chosen))
        and field.is_met_by(flags)
        and headcount(flags) <= field.seats {
      has_room_for(chosen, election)
    }
  } by {
    members = flagged(lineup.candidates, flags, flags.size)
    prove lineup.flags(members) == flags
    same_by_name(lineup, election, members)
    prove chosen.all(it => members.has(it))
  }
}
