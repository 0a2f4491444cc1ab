import random
import ./model

fn in_order(size: Size) -> List<Size> { List.filled_by(size, i => i) }

fn open_field(seats: Size, size: Size) -> Field {
  Field { seats, places: [], counts_toward: List.filled(size, []) }
}

fn ballots_of(blocs: [(Size, List<Size>)]) -> List<List<Size>> {
  blocs.flat_map(((voters, approved)) => List.filled(voters, approved))
}

fn winners(rounds: [Round]) -> List<Size> { rounds.map(round => round.winner.candidate) }

// The candidates A, B, C, P, Q and R are 0 to 5.
test "Phragmén's own example of 1894 elects A, Q and B" {
  ballots = ballots_of([(1034, [0, 1, 2]), (519, [3, 4, 5]), (90, [0, 1, 4]), (47, [0, 3, 4])])
  rounds = count(open_field(3, 6), ballots, in_order(6))
  expect winners(rounds) == [0, 4, 1]
  expect rounds[0].winner.load?.fraction() == "1/1171"
}

test "two thirds of the voters win two thirds of the seats, and no more" {
  ballots = ballots_of([(200, [0, 1, 2]), (100, [3, 4, 5])])
  expect winners(count(open_field(3, 6), ballots, in_order(6))) == [0, 1, 3]
}

test "a guarantee passes nobody over while there's still a seat for it" {
  field = Field { seats: 3, places: [1], counts_toward: [[], [], [], [0]] }
  rounds = count(field, ballots_of([(9, [0, 1, 2]), (1, [3])]), in_order(4))
  expect winners(rounds) == [0, 1, 3]
  expect rounds.map(round => round.passed_over.map(passed => passed.bid.candidate)) == [[], [], [2]]
}

test "the favorite is passed over at the first seat if no valid council has them" {
  field = Field { seats: 1, places: [1, 1], counts_toward: [[0], [0, 1]] }
  expect winners(count(field, [[0], [0]], [0, 1])) == [1]
}

test "ties, and an election with no ballots, go by the lots" {
  expect winners(count(open_field(1, 3), [[0], [1]], [2, 1, 0])) == [1]
  expect winners(count(open_field(2, 3), [], [2, 0, 1])) == [2, 0]
}

test "the count agrees with the model, and passes over only those who don't fit" (seed: u64) {
  var rng = random.new(seed)
  for _ in 0..20 {
    field = model.small_field(edit rng)
    var possible = model.councils(field), lots = in_order(field.size())
    if possible.is_empty() { continue }
    rng.shuffle(edit lots)
    ballots = List.filled_by(rng.below(9), _ => model.some_of(edit rng, field.size()))
    rounds = count(field, ballots, lots)

    expected = model.elect(field, ballots, lots)
    expect winners(rounds) == expected.map(((winner, _)) => winner)
    expect rounds.map(round => round.winner.load?.fraction())
      == expected.map(((_, load)) => load.map(it => "{it.top}/{it.bottom}"))
    for round in rounds {
      for passed in round.passed_over {
        expect not possible.any(council => council.has(passed.bid.candidate))
      }

      possible.retain(council => council.has(round.winner.candidate))
    }

    expect possible == [winners(rounds).sorted()]
  }
}

// This is what proportional means to a voter, and doesn't depend on how the method works.
test "without guarantees, a bloc with a seat's share of the ballots is represented" (seed: u64) {
  var rng = random.new(seed)
  seats = 1 + rng.below(6)
  var ballots = List<List<Size>>()
  for _ in 0..=rng.below(30) { ballots.push([rng.below(8), rng.below(3)]) }
  council = winners(count(open_field(seats, 8), ballots, in_order(8)))
  left_out = ballots.filter(ballot => not ballot.any(c => council.has(c)))
  for candidate in 0..8 {
    expect left_out.count(ballot => ballot.has(candidate)) * seats < ballots.size
  }
}
