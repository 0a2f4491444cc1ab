import random
import ./constitution { Constitution, Guarantee }
import ./model
import ./readiness
import ./names { Name }

// The regions are out of order, so that no candidate's position is the one they were nominated in.
const three_seats = Election {
  constitution: Constitution {
    title: "Council",
    seats: 3,
    regions: [Guarantee { name: "Nairobi", places: 0 }, Guarantee { name: "Coast", places: 1 }],
    groups: [Guarantee { name: "Deaf", places: 1 }],
  },
  candidates: [
    Candidate { number: 1, name: "Amina", region: "Nairobi", groups: [] },
    Candidate { number: 2, name: "Baraka", region: "Nairobi", groups: [] },
    Candidate { number: 4, name: "Chebet", region: "Coast", groups: [] },
    Candidate { number: 7, name: "Daudi", region: none, groups: ["Deaf"] },
  ],
  lots: [7, 4, 1, 2],
}

fn ballots_of(blocs: [(Size, List<Int>)]) -> List<List<Int>> {
  blocs.flat_map(((voters, approved)) => List.filled(voters, approved))
}

test "the count is explained seat by seat" {
  outcome = decide(three_seats, 45, ballots_of([(25, [1, 2]), (5, [1, 4]), (5, [])]))
  expect outcome.seats.map(seat => seat.winner.candidate.number) == [1, 4, 7]
  expect outcome.seats.map(seat => seat.winner.load) == ["1/30", "7/30", none]
  expect outcome.seats[1].passed_over.map(passed => passed.load) == ["11/150"]
  expect outcome.explanation[0] == "35 of 45 members voted, to fill 3 seats from 4 candidates."
  expect outcome.explanation[2..] == [
    "Seat 1 goes to Amina. Amina was approved by 30 voters, whose load is now about 0.03333. "
      + "Baraka came next, with a load of 0.04.",
    "Baraka is next in line for seat 2, but is passed over. "
      + "Baraka was approved by 25 voters, whose load would have been about 0.07333. "
      + "Electing Baraka would leave only 1 seat, and it would take 2 to fill the guaranteed "
      + "places that remain: 1 for the Coast region and 1 for the Deaf group.",
    "Seat 2 goes to Chebet. Chebet was approved by 5 voters, whose load is now about 0.2333. "
      + "Nobody else in line had any approvals. "
      + "Chebet fills a guaranteed place for the Coast region.",
    "Seat 3 goes to Daudi. Nobody approved Daudi, but no approved candidate can take this seat. "
      + "Daudi fills a guaranteed place for the Deaf group.",
    "The council is Amina, Chebet and Daudi.",
    "The constitution guarantees 1 place for the Coast region, and the council has 1.",
    "The constitution guarantees 1 place for the Deaf group, and the council has 1.",
  ]
}

test "a tie is told apart from a lead that rounding hides" {
  expect decide(three_seats, 10, ballots_of([(5, [1]), (5, [2])])).explanation[2]
    .ends_with("Baraka was tied, but came later in the drawing of lots.")

  both: List<Int> = [1, 2]
  close = decide(three_seats, 30_001, List.filled(30_000, both) + [[2]]).explanation[2]
  expect close.starts_with("Seat 1 goes to Baraka.")
    and close.ends_with("Amina came next, with a very slightly heavier load.")
}

// Amina, Baraka and Chebet are numbered 1 to 3, and the first of the `lots` wins a tie.
fn open_seats(seats: Int, lots: List<Int>) -> Election {
  names: List<Name> = ["Amina", "Baraka", "Chebet"]
  candidates = lots.sorted()
    .map(number => Candidate { number, name: names[number - 1], region: none, groups: [] })
  Election { constitution: Constitution { title: "Council", seats }, candidates, lots }
}

fn result_of(election: Election, blocs: [(Size, List<Int>)]) -> Outcome {
  ballots = ballots_of(blocs)
  decide(election, ballots.size, ballots)
}

fn Standing.figures(self) -> Text { "{@candidate.name} {@approvals} {@load else "-"}" }

fn Outcome.winners(self) -> List<Text> { @seats.map(seat => seat.winner.figures()) }

fn Outcome.privacy_notes(self) -> Size { @explanation.count(it => it.contains("ballots private")) }

test "a load is given for five approvals, and withheld for four" {
  five = result_of(open_seats(2, [1, 2]), [(12, [1]), (5, [2])])
  expect five.winners() == ["Amina 12 1/12", "Baraka 5 1/5"]
  expect five.explanation[2..] == [
    "Seat 1 goes to Amina. Amina was approved by 12 voters, whose load is now about 0.08333. "
      + "Baraka came next, with a load of 0.2.",
    "Seat 2 goes to Baraka. Baraka was approved by 5 voters, whose load is now 0.2.",
    "The council is Amina and Baraka.",
  ]

  four = result_of(open_seats(2, [1, 2]), [(12, [1]), (4, [2])])
  expect four.winners() == ["Amina 12 1/12", "Baraka 4 -"]
  expect four.explanation[2..] == [
    "Some loads are left out of this result, to keep ballots private. "
      + "The count used the exact loads, and broke any tie by the lots.",
    "Seat 1 goes to Amina. Amina was approved by 12 voters, whose load is now about 0.08333. "
      + "Baraka came next.",
    "Seat 2 goes to Baraka. Baraka was approved by 4 voters.",
    "The council is Amina and Baraka.",
  ]
}

test "no load is given from the first seat that a candidate with few approvals wins" {
  outcome = result_of(open_seats(3, [1, 2, 3]), [(1, [1]), (5, [1, 3]), (4, [2])])
  expect outcome.winners() == ["Amina 6 1/6", "Baraka 4 -", "Chebet 5 -"]
  expect outcome.privacy_notes() == 1
  expect outcome.explanation[3].ends_with("Chebet came next, with a load of 0.2.")
  expect outcome.explanation[4..6] == [
    "Seat 2 goes to Baraka. Baraka was approved by 4 voters. Chebet came next.",
    "Seat 3 goes to Chebet. Chebet was approved by 5 voters.",
  ]
}

test "a tie with a withheld load is broken by the lots, and isn't mentioned" {
  blocs: List<(Size, List<Int>)> = [(5, [1]), (5, [1, 2]), (1, [2]), (4, [3])]
  baraka_first = result_of(open_seats(2, [1, 2, 3]), blocs)
  expect baraka_first.winners() == ["Amina 10 1/10", "Baraka 6 1/4"]
  expect baraka_first.explanation[4].ends_with("whose load is now 0.25. Chebet came next.")

  chebet_first = result_of(open_seats(2, [1, 3, 2]), blocs)
  expect chebet_first.winners() == ["Amina 10 1/10", "Chebet 4 -"]
  expect chebet_first.explanation[4].ends_with("approved by 4 voters. Baraka came next.")
  for outcome in [baraka_first, chebet_first] {
    expect outcome.privacy_notes() == 1 and not outcome.explanation.any(it => it.contains("tied"))
  }
}

// The paragraph about a seat that's guaranteed to the Deaf group. Amina is first in the lots.
fn deaf_seat(deaf_candidates: Size, approvals_each: Size) -> Text {
  var election = open_seats(1, [1, 2])
  election.constitution.groups = [Guarantee { name: "Deaf", places: 1 }]
  for c in 0..deaf_candidates { election.candidates[c].groups = ["Deaf"] }
  outcome = result_of(election, [(approvals_each, [1]), (approvals_each, [2])])
  expect outcome.seats[0].passed_over == []
  outcome.explanation.filter(it => it.starts_with("Seat 1")).join("")
}

test "the lots aren't blamed for a tie that a guarantee would have decided" {
  tied = "Seat 1 goes to Amina. Amina was approved by 5 voters, whose load is now 0.2. "
    + "Baraka was tied, but came later in the drawing of lots. "
  barred = "But electing Baraka instead would have made the guarantees impossible to meet. "
  fills = "Amina fills a guaranteed place for the Deaf group."
  expect deaf_seat(1, 5) == tied + barred + fills
  expect deaf_seat(2, 5) == tied + fills
  expect deaf_seat(1, 4).ends_with("approved by 4 voters. Baraka came next. {fills}")
  expect deaf_seat(1, 0).ends_with("drawing of lots. {barred}{fills}")
}

test "a tied candidate who can't take the seat is passed over only if they're ahead in the lots" {
  lots: List<Int> = each([1, 2, 3], [1, 3, 2], [2, 1, 3], [2, 3, 1], [3, 1, 2], [3, 2, 1])
  var election = open_seats(2, lots)
  election.constitution.groups = [Guarantee { name: "Deaf", places: 1 }]
  election.candidates[1].groups = ["Deaf"]
  outcome = result_of(election, [(10, [1]), (5, [2]), (5, [3])])
  expect outcome.winners() == ["Amina 10 1/10", "Baraka 5 1/5"]

  passed_over = outcome.seats.map(seat => seat.passed_over.map(passed => passed.figures()))
  if lots.filter(number => number != 1) == [3, 2] {
    expect passed_over == [[], ["Chebet 5 1/5"]]
  } else {
    expect passed_over == [[], []]
    expect outcome.explanation.has(
      "Seat 2 goes to Baraka. Baraka was approved by 5 voters, whose load is now 0.2. "
        + "Chebet was tied, but came later in the drawing of lots. "
        + "But electing Chebet instead would have made the guarantees impossible to meet. "
        + "Baraka fills a guaranteed place for the Deaf group."
    )
  }
}

test "a candidate with few approvals is passed over with a reason, and no load" {
  var election = open_seats(2, [1, 2])
  election.constitution.groups = [Guarantee { name: "Deaf", places: 1 }]
  election.candidates.push(Candidate { number: 3, name: "Daudi", region: none, groups: ["Deaf"] })
  election.lots.push(3)
  outcome = result_of(election, [(12, [1]), (2, [1, 2])])
  expect outcome.winners() == ["Amina 14 1/14", "Daudi 0 -"]
  expect outcome.seats[1].passed_over.map(passed => passed.figures()) == ["Baraka 2 -"]
  expect outcome.explanation[4]
    == "Baraka is next in line for seat 2, but is passed over. Baraka was approved by 2 voters. "
      + "Electing Baraka would leave no seats, and it would take 1 to fill the guaranteed places "
      + "that remain: 1 for the Deaf group."
}

test "privacy is mentioned only if a load would otherwise have been given" {
  chair = open_seats(1, [1, 2, 3])
  expect result_of(chair, [(6, [1]), (1, [3])]).privacy_notes() == 1
  expect result_of(chair, [(6, [1]), (5, [2]), (1, [3])]).privacy_notes() == 0
  expect result_of(chair, [(3, [])]).privacy_notes() == 0
}

test "any election that may open ends in a council that meets its constitution" (seed: u64) {
  var rng = random.new(seed)
  for _ in 0..10 {
    election = model.any_election(edit rng)
    if not readiness.assess(election, 9).is_ready { continue }
    ballots = List.filled_by(rng.below(9), _ => election.lots.filter(_ => rng.below(3) == 0))
    winners = decide(election, 9, ballots).seats.map(seat => seat.winner)

    Constitution { seats, regions, groups, .. } = election.constitution
    expect Set.of(winners.map(winner => winner.candidate.number)).size == seats
    for winner in winners {
      expect winner.approvals == ballots.count(ballot => ballot.has(winner.candidate.number))
    }

    for region in regions {
      expect winners.count(winner => winner.candidate.region == region.name) >= region.places
    }

    for group in groups {
      expect winners.count(winner => winner.candidate.groups.has(group.name)) >= group.places
    }
  }
}

// The store gives ballots in the roll's order, so a result that depended on it could say who voted
// how.
test "the result is the same whatever order the ballots are in" (seed: u64) {
  var rng = random.new(seed)
  for _ in 0..10 {
    election = model.any_election(edit rng)
    if not readiness.assess(election, 9).is_ready { continue }
    var ballots = List.filled_by(rng.below(9), _ => election.lots.filter(_ => rng.below(3) == 0))
    outcome = decide(election, 9, ballots)
    rng.shuffle(edit ballots)
    expect decide(election, 9, ballots) == outcome
  }
}

test "many groups alone don't make a field too tangled" {
  groups = List.filled_by(50, i => Guarantee { name: "Group {i}", places: 1 })
  candidates = List.filled_by(100, i => Candidate {
    number: i,
    name: "Candidate {i}",
    region: none,
    groups: [groups[i % 50].name],
  })

  constitution = Constitution { title: "Council", seats: 50, groups }
  expect readiness.assess(Election { constitution, candidates }, 9).is_ready
}
