// Turns an election's names and numbers into the positions that the search and the count work with.
import ./election { Candidate, Election }
import ./guarantees { Field }

pub type Lineup {
  pub readonly field: Field,
  pub readonly candidates: List<Candidate>,  // by position
  pub readonly guarantees: List<Text>,       // by position, as in "the Coast region"
}

pub fn Lineup.new(election: Election) -> Lineup {
  (regions, groups) = (election.constitution.regions, election.constitution.groups)

  // The search is far smaller when candidates who fill the same places are next to each other.
  candidates =
    election.candidates.sorted_by(candidate => (candidate.region else "", candidate.groups))
  counts_toward = candidates.map(candidate => {
    var positions = List<Size>()
    for i, region in regions {
      if candidate.region == region.name { positions.push(i) }
    }

    for i, group in groups {
      if candidate.groups.has(group.name) { positions.push(regions.size + i) }
    }

    positions
  })

  places = (regions + groups).map(guarantee => u8(guarantee.places))
  Lineup {
    field: Field { seats: election.constitution.seats, places, counts_toward },
    candidates,
    guarantees: regions.map(region => "the {region.name} region")
      + groups.map(group => "the {group.name} group"),
  }
}

// The positions of the candidates who have these numbers, in the same order.
pub fn Lineup.positions(self, numbers: [Int]) -> List<Size> {
  numbers.map(number => {
    @candidates.find_where(candidate => candidate.number == number)
      else panic("ballots and lots name only candidates who are standing")
  })
}

pub fn Lineup.name(self, candidate: Size) -> Text { @candidates[candidate].name }

// The start of a sentence about one guarantee.
pub fn Lineup.promise(self, guarantee: Size) -> Text {
  places = Int(@field.places[guarantee]).with_noun("place", "places")
  "The constitution guarantees {places} for {@guarantees[guarantee]}"
}

// Says how many places each guarantee has, as in "1 for the Coast region and 2 for the Deaf group".
pub fn Lineup.list_places(self, places: [(Size, Int)]) -> Text {
  listed(places.map(((guarantee, count)) => "{count} for {@guarantees[guarantee]}"))
}

// Joins items as a sentence does, as in "a, b and c".
pub fn listed(items: [Text]) -> Text {
  if items.size < 2 { return items.join("") }
  "{items[..items.size - 1].join(", ")} and {items[items.size - 1]}"
}
