// What a constitution asks of a council, as claims state it: by name, and not by position.
import ./constitution { Constitution }
import ./election { Candidate, Election }

// Whether these are different people, all of whom are standing.
pub spec fn are_among(members: [Candidate], standing: [Candidate]) -> Bool {
  members.all_distinct(member => member.number) and members.all(member => standing.has(member))
}

pub spec fn meets(members: [Candidate], constitution: Constitution) -> Bool {
  constitution.regions.all(region => members.count(it => it.region == region.name) >= region.places)
    and constitution.groups.all(
      group => members.count(it => it.groups.has(group.name)) >= group.places
    )
}

pub spec fn is_council(members: [Candidate], election: Election) -> Bool {
  members.size == election.constitution.seats
    and are_among(members, election.candidates)
    and meets(members, election.constitution)
}

// Whether some of the candidates, including the `chosen`, fit in the seats and meet every
// guarantee.
pub spec fn has_room_for(chosen: [Candidate], election: Election) -> Bool {
  any members: List<Candidate> {
    members.size <= election.constitution.seats
      and are_among(members, election.candidates)
      and meets(members, election.constitution)
      and chosen.all(candidate => members.has(candidate))
  }
}
