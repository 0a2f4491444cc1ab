// What a constitution asks of a council, as claims state it: by name, and not by position.
import ./constitution { Constitution }
import ./election { Candidate, Election }

// Whether these are different people, all of whom are standing.
pub spec fn are_among(members: [Candidate], standing: [Candidate]) -> Bool {
  members.all_distinct(member => member.number) and members.all(member => standing.has(member))
}

pub spec fn meets(members: [Candidate], constitution: Constitution) -> Bool {
  constitution.regions.all(region => members.count(it => it.region == region.name) >= region.places)
    and constitution.groups.all(
      group => members.count(it => it.groups.has(group.name)) >= group.places
    )
}

pub spec fn is_council(members: [Candidate], election: Election) -> Bool {
  members.size == election.constitution.seats
    and are_among(members, election.candidates)
    and meets(members, election.constitution)
}

// Whether some of the candidates, including the `chosen`, fit in the seats and meet every
// guarantee.
pub spec fn has_room_for(chosen: [Candidate], election: Election) -> Bool {
  has_room_among(chosen, election.candidates, election.constitution)
}

// This takes only what it reads, so that a proof can see that opening or closing doesn't change it.
spec fn has_room_among(
  chosen: [Candidate],
  standing: [Candidate],
  constitution: Constitution,
) -> Bool {
  opaque
  any members: List<Candidate> {
    members.size <= constitution.seats
      and are_among(members, standing)
      and meets(members, constitution)
      and chosen.all(candidate => members.has(candidate))
  }
}

pub spec fn can_be_filled(election: Election) -> Bool {
  election.constitution.seats <= election.candidates.size and has_room_for([], election)
}
