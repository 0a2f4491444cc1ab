import random
import ./constitution { Constitution, Guarantee }
import ./model
import ./readiness

// The regions are out of order, so that no candidate's position is the one they were nominated in.
const three_seats = Election {
  constitution: Constitution {
    title: "Council",
    seats: 3,
    regions: [Guarantee { name: "Nairobi", places: 0 }, Guarantee { name: "Coast", places: 1 }],
    groups: [Guarantee { name: "Deaf", places: 1 }],
  },
  candidates: [
    Candidate { number: 1, name: "Amina", region: "Nairobi", groups: [] },
    Candidate { number: 2, name: "Baraka", region: "Nairobi", groups: [] },
    Candidate { number: 4, name: "Chebet", region: "Coast", groups: [] },
    Candidate { number: 7, name: "Daudi", region: none, groups: ["Deaf"] },
  ],
  lots: [7, 4, 1, 2],
}

test "the count is explained seat by seat" {
  outcome = decide(three_seats, 9, [[1, 2], [1, 2], [1, 2], [1, 2], [1, 2], [1, 4], []])
  expect outcome.seats.map(seat => seat.winner.candidate.number) == [1, 4, 7]
  expect outcome.seats.map(seat => seat.winner.load) == ["1/6", "7/6", none]
  expect outcome.seats[1].passed_over.map(passed => passed.load) == ["11/30"]
  expect outcome.explanation[0] == "7 of 9 members voted, to fill 3 seats from 4 candidates."
  expect outcome.explanation[2..] == [
    "Seat 1 goes to Amina. Amina was approved by 6 voters, whose load is now about 0.1667. "
      + "Baraka came next, with a load of 0.2.",
    "Baraka is next in line for seat 2, but is passed over. "
      + "Baraka was approved by 5 voters, whose load would have been about 0.3667. "
      + "Electing Baraka would leave only 1 seat, and it would take 2 to fill the guaranteed "
      + "places that remain: 1 for the Coast region and 1 for the Deaf group.",
    "Seat 2 goes to Chebet. Chebet was approved by 1 voter, whose load is now about 1.167. "
      + "Nobody else in line had any approvals. "
      + "Chebet fills a guaranteed place for the Coast region.",
    "Seat 3 goes to Daudi. Nobody approved Daudi, but no approved candidate can take this seat. "
      + "Daudi fills a guaranteed place for the Deaf group.",
    "The council is Amina, Chebet and Daudi.",
    "The constitution guarantees 1 place for the Coast region, and the council has 1.",
    "The constitution guarantees 1 place for the Deaf group, and the council has 1.",
  ]
}

test "a tie is told apart from a lead that rounding hides" {
  expect decide(three_seats, 2, [[1], [2]]).explanation[2]
    .ends_with("Baraka was tied, but came later in the drawing of lots.")

  both: List<Int> = [1, 2]
  close = decide(three_seats, 30_001, List.filled(30_000, both) + [[2]]).explanation[2]
  expect close.starts_with("Seat 1 goes to Baraka.")
    and close.ends_with("Amina came next, with a very slightly heavier load.")
}

test "any election that may open ends in a council that meets its constitution" (seed: u64) {
  var rng = random.new(seed)
  for _ in 0..10 {
    election = model.any_election(edit rng)
    if not readiness.assess(election, 9).is_ready { continue }
    ballots = List.filled_by(rng.below(9), _ => election.lots.filter(_ => rng.below(3) == 0))
    winners = decide(election, 9, ballots).seats.map(seat => seat.winner)

    Constitution { seats, regions, groups, .. } = election.constitution
    expect Set.of(winners.map(winner => winner.candidate.number)).size == seats
    for winner in winners {
      expect winner.approvals == ballots.count(ballot => ballot.has(winner.candidate.number))
    }

    for region in regions {
      expect winners.count(winner => winner.candidate.region == region.name) >= region.places
    }

    for group in groups {
      expect winners.count(winner => winner.candidate.groups.has(group.name)) >= group.places
    }
  }
}

// The store gives ballots in the roll's order, so a result that depended on it could say who voted
// how.
test "the result is the same whatever order the ballots are in" (seed: u64) {
  var rng = random.new(seed)
  for _ in 0..10 {
    election = model.any_election(edit rng)
    if not readiness.assess(election, 9).is_ready { continue }
    var ballots = List.filled_by(rng.below(9), _ => election.lots.filter(_ => rng.below(3) == 0))
    outcome = decide(election, 9, ballots)
    rng.shuffle(edit ballots)
    expect decide(election, 9, ballots) == outcome
  }
}

test "many groups alone don't make a field too tangled" {
  groups = List.filled_by(50, i => Guarantee { name: "Group {i}", places: 1 })
  candidates = List.filled_by(100, i => Candidate {
    number: i,
    name: "Candidate {i}",
    region: none,
    groups: [groups[i % 50].name],
  })

  constitution = Constitution { title: "Council", seats: 50, groups }
  expect readiness.assess(Election { constitution, candidates }, 9).is_ready
}
