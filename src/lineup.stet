// Turns an election's names and numbers into the positions that the search and the count work with.
part proofs/lineup

import ./constitution { Constitution, Guarantee }
import ./council { are_among, has_room_for, meets }
import ./election { Candidate, Election }
import ./guarantees { Field, headcount, includes, max_states }
import ./names { Name }

pub type GuaranteeName = region(Name) | group(Name)

pub type Lineup {
  pub readonly field: Field,
  pub readonly candidates: List<Candidate>,      // by position
  pub readonly guarantees: List<GuaranteeName>,  // by position
}

// Whether this has each of the election's candidates once, and its regions followed by its groups.
pub spec fn Lineup.is_for(self, election: Election) -> Bool {
  Constitution { seats, regions, groups, .. } = election.constitution
  are_among(@candidates, election.candidates)
    and are_among(election.candidates, @candidates)
    and @field.size() == @candidates.size
    and @field.size() == election.candidates.size
    and @field.seats == seats
    and @field.places.size == regions.size + groups.size
    and (every i, region in regions {
      @field.places[i] == region.places and every c, candidate in @candidates {
        @field.belongs(c, i) == (candidate.region == region.name)
      }
    })
    and every i, group in groups {
      @field.places[regions.size + i] == group.places and every c, candidate in @candidates {
        @field.belongs(c, regions.size + i) == candidate.groups.has(group.name)
      }
    }
}

// These candidates, as a flag for each position.
pub spec fn Lineup.flags(self, members: [Candidate]) -> [Bool] {
  range_list(0, @candidates.size).map(c => @candidates.get(c) is some(it) and members.has(it))
}

// The order of the candidates makes no difference to who wins, but the search is far smaller when
// those who fill the same places are next to each other. So each order sorts them by region, and
// then by groups. A region or a group of 0 places may scatter them or bring them together, so there
// are orders with and without those.
//
// Don't remove or change an order. An election doesn't save the one that let it open, so its count
// has to find one again, and some that are already open are too tangled in all the others. Earlier
// versions had only `by_everything`, and test/upgrade.py counts an election that needs it.
table Order            | skips_regions_without_places: Bool | skips_groups_without_places: Bool {
  by_everything        | false                              | false
  without_some_groups  | false                              | true
  without_some_regions | true                               | false
  by_guarantees_alone  | true                               | true
}

// How many states a search may have in each pass over the orders. The limit grows, so that a good
// order is found before much time goes on a bad one.
const trial_limits = [4_096, 65_536, max_states]

// Returns a lineup whose field isn't too tangled, if any order gives one. This can take seconds,
// since it may search the field in each of four orders, under each of three limits.
pub fn search_for_lineup(constitution: Constitution, standing: List<Candidate>) -> Lineup {
  spec election = Election { constitution, candidates: standing }
  claim if election.has_distinct_numbers() { result.is_for(election) }

  var lineups = List<Lineup>()
  for order in Order.all {
    lineups.push_unique(sorted_lineup(constitution, standing, order))
  }

  if lineups.size == 1 { return lineups[0] }

  for limit in trial_limits {
    if lineups.first_where(it => not it.field.is_tangled(limit)) is some(lineup) { return lineup }
  }

  lineups[0]  // The check before voting reports it as too tangled.
}

fn sorted_lineup(constitution: Constitution, standing: List<Candidate>, order: Order) -> Lineup {
  spec election = Election { constitution, candidates: standing }
  claim if election.has_distinct_numbers() { result.is_for(election) }

  (regions, groups) = (constitution.regions, constitution.groups)
  skipped_regions = if order.skips_regions_without_places {
    names_without_places(regions)
  } else {
    []
  }

  skipped_groups = if order.skips_groups_without_places { names_without_places(groups) } else { [] }
  candidates = standing.sorted_by(candidate => sort_key(candidate, skipped_regions, skipped_groups))
  counts_toward = candidates.map(candidate => guarantees_of(candidate, regions, groups))
  places = (regions + groups).map(guarantee => u8(guarantee.places))
  Lineup {
    field: Field { seats: constitution.seats, places, counts_toward },
    candidates,
    guarantees: regions.map(region => GuaranteeName.region(region.name))
      + groups.map(group => GuaranteeName.group(group.name)),
  }
}

fn names_without_places(guarantees: [Guarantee]) -> List<Name> {
  guarantees.filter(guarantee => guarantee.places == 0).map(guarantee => guarantee.name)
}

fn sort_key(
  candidate: Candidate,
  skipped_regions: [Name],
  skipped_groups: [Name],
) -> (Text, List<Name>) {
  groups = candidate.groups.filter(group => not skipped_groups.has(group))
  if candidate.region is some(region) and not skipped_regions.has(region) {
    return (region, groups)
  }

  ("", groups)
}

fn guarantees_of(candidate: Candidate, regions: [Guarantee], groups: [Guarantee]) -> List<Size> {
  claim every i, region in regions { result.has(i) == (candidate.region == region.name) }
  claim every i, group in groups {
    result.has(regions.size + i) == candidate.groups.has(group.name)
  }

  var positions = List<Size>()
  for i, region in regions {
    if candidate.region == region.name { positions.push(i) }
  }

  for i, group in groups {
    invariant every g in positions {
      if g < regions.size {
        candidate.region == regions[g].name
      } else {
        g < regions.size + i and candidate.groups.has(groups[g - regions.size].name)
      }
    }

    if candidate.groups.has(group.name) { positions.push(regions.size + i) }
  }

  positions
}

pub spec fn Lineup.are_positions(self, positions: [Size], numbers: [Int]) -> Bool {
  positions.size == numbers.size
    and every i, c in positions { @candidates.get(c)?.number == numbers[i] }
}

// The positions of the candidates who have these numbers, in the same order.
pub fn Lineup.positions(self, numbers: [Int]) -> List<Size> {
  claim @are_positions(result, numbers)

  numbers.map(number => {
    @candidates.find_where(candidate => candidate.number == number)
      else panic("ballots and lots name only candidates who are standing")
  })
}

pub fn Lineup.name(self, candidate: Size) -> Text { @candidates[candidate].name }
