fn load(numerator: Int, denominator: Int) -> Load {
  Load { numerator: Integer.from_int(numerator), denominator: Integer.from_int(denominator) }
}

fn Loads.fraction(self, candidate: Size) -> Text? { @bid(candidate).load?.fraction() }

test "supporters share a seat's cost along with what they already carry" {
  var loads = Loads.new(4, [[0, 1], [0, 1], [0], [1, 2], [2]])
  expect [0, 1, 2, 3].map(c => loads.fraction(c)) == ["1/3", "1/3", "1/2", none]
  loads.charge(0)
  expect loads.fraction(1) == "5/9" and loads.fraction(2) == "1/2"
  loads.charge(2)
  expect loads.fraction(1) == "13/18"
}

test "a ballot counts once for a candidate, however often it names them" {
  expect Loads.new(1, [[0, 0], [0]]).bid(0).supporters == 2
}

test "loads that a float can't tell apart aren't tied" {
  expect load(1 << 60, (1 << 60) + 1).compare(load((1 << 60) + 1, (1 << 60) + 2)) < 0
  expect load(2, 6).compare(load(1, 3)) == 0
}

test "a load is worded for people" {
  expect load(1, 4).in_words() == "0.25"
  expect load(5, 12).in_words() == "about 0.4167"
  expect load(100, 1).in_words() == "100"
  expect load(1, 30_000).in_words() == "about 0.00003333"
  expect load(99_999, 100_000).in_words() == "about 1"
}
