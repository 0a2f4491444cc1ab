// A scrutineer recounts drawn elections by hand, from their names and ballots, and writes down what
// the result should say. This shares only the wording with the service.
import random
import ./election { Candidate, Election }
import ./lineup { search_for_lineup }
import ./model { Fraction }
import ./outcome { Seat, Standing }
import ./readiness

const why_withheld = "Some loads are left out of this result, to keep ballots private. "
  + "The count used the exact loads, and broke any tie by the lots."

// A guarantee as the explanation names it. Here a candidate is known by their index in the lots.
data Promise { label: Text, places: Int, holders: List<Size> }

fn Promise.lacks(self, council: [Size]) -> Int { @places - council.count(c => @holders.has(c)) }

type Scrutineer {
  seats: Int,
  candidates: List<Candidate>,
  promises: List<Promise>,
  valid_sets: List<List<Size>>,  // of any size
  ballots: List<List<Size>>,
  loads: List<Fraction>,
  council: List<Size> = [],
  offered: List<Size> = [],
  paragraphs: List<Text> = [],
  working: List<Standing> = [],  // each who was offered a seat or came next, with their exact load
  has_small_winner: Bool = false,
  has_withheld: Bool = false,
}

fn Scrutineer.new(election: Election, ballots: [List<Int>]) -> Scrutineer {
  candidates = election.lots.flat_map(lot => election.candidates.filter(it => it.number == lot))
  everyone: List<Size> = List.filled_by(candidates.size, c => c)
  regions = election.constitution.regions.map(region => Promise {
    label: "the {region.name} region",
    places: region.places,
    holders: everyone.filter(c => candidates[c].region == region.name),
  })

  groups = election.constitution.groups.map(group => Promise {
    label: "the {group.name} group",
    places: group.places,
    holders: everyone.filter(c => candidates[c].groups.has(group.name)),
  })

  promises = regions + groups
  Scrutineer {
    seats: election.constitution.seats,
    candidates,
    promises,
    valid_sets: model.subsets(candidates.size)
      .filter(set => promises.all(it => it.lacks(set) <= 0)),
    ballots: ballots.map(ballot => everyone.filter(c => ballot.has(candidates[c].number))),
    loads: ballots.map(_ => Fraction { top: 0, bottom: 1 }),
  }
}

fn Scrutineer.load(self, c: Size) -> Fraction? { model.load_with(c, @ballots, @loads) }

fn Scrutineer.next_in_line(self) -> Size? {
  waiting = List.filled_by(@candidates.size, c => c).filter(c => not @offered.has(c))
  waiting.first_where(c => not waiting.any(rival => model.is_lighter(@load(rival), @load(c))))
}

fn Scrutineer.standing(self, c: Size) -> Standing {
  Standing {
    candidate: @candidates[c],
    approvals: @ballots.count(ballot => ballot.has(c)),
    load: @load(c).map(load => "{load.top}/{load.bottom}"),
  }
}

fn Scrutineer.is_small(self, c: Size) -> Bool { @standing(c).approvals is 1..=4 }

fn Scrutineer.withholds(self, c: Size) -> Bool {
  @load(c) is not none and (@is_small(c) or @has_small_winner)
}

fn Scrutineer.as_published(self, c: Size) -> Standing {
  if @withholds(c) { Standing { ..@standing(c), load: none } } else { @standing(c) }
}

fn Scrutineer.note(edit self, c: Size) {
  @working.push(@standing(c))
  if @withholds(c) { @has_withheld = true }
}

fn Scrutineer.seats_needed(self, c: Size) -> Int {
  sets = @valid_sets.filter(set => set.has(c) and @council.all(winner => set.has(winner)))
  sets.map(set => set.size).min() else panic("the whole field meets the guarantees")
}

// The winner is found first, since that decides which of this seat's loads are given.
fn Scrutineer.fill_seat(edit self) -> Seat {
  var passed_over = List<(Size, Int)>()
  loop {
    c = @next_in_line() else panic("nobody can take the seat")
    @offered.push(c)
    needed = @seats_needed(c)
    if needed <= @seats { return @write_up(passed_over, c) }
    passed_over.push((c, needed))
  }
}

fn Scrutineer.write_up(edit self, passed_over: [(Size, Int)], winner: Size) -> Seat {
  if @is_small(winner) { @has_small_winner = true }
  for (c, needed) in passed_over {
    @note(c)
    @paragraphs.push(@why_not(c, needed))
  }

  @note(winner)
  if @next_in_line() is some(rival) { @note(rival) }
  seat = Seat {
    winner: @as_published(winner),
    passed_over: passed_over.map(((c, _)) => @as_published(c)),
  }

  @elect(winner)
  seat
}

fn Scrutineer.elect(edit self, c: Size) {
  @paragraphs.push(@why(c))
  @council.push(c)
  load = @load(c) else return
  for voter, ballot in @ballots {
    if ballot.has(c) { @loads[voter] = load }
  }
}

fn Scrutineer.support(self, c: Size, verb: Str) -> Text? {
  voters = @standing(c).approvals.with_noun("voter", "voters")
  if @withholds(c) { return "{@candidates[c].name} was approved by {voters}." }
  "{@candidates[c].name} was approved by {voters}, whose load {verb} {rounded(try @load(c))}."
}

fn Scrutineer.why_not(self, c: Size, needed: Int) -> Text {
  (name, seat, with_them) = (@candidates[c].name, @council.size + 1, @council + [c])
  left = if seat == @seats {
    "no seats"
  } else {
    "only {(@seats - seat).with_noun("seat", "seats")}"
  }

  unfilled = @promises.filter(it => it.lacks(with_them) > 0)
  "{name} is next in line for seat {seat}, but is passed over. "
    + (@support(c, "would have been") else "Nobody approved {name}.")
    + " Electing {name} would leave {left}, and it would take {needed - seat} to fill the guaranteed "
    + "places that remain: {in_prose(unfilled.map(it => "{it.lacks(with_them)} for {it.label}"))}."
}

fn Scrutineer.why(self, c: Size) -> Text {
  name = @candidates[c].name
  var text = "Seat {@council.size + 1} goes to {name}. "
  text += @support(c, "is now")
    else "Nobody approved {name}, but no approved candidate can take this seat."
  if @next_in_line() is some(rival) { text += " {@lead(c, rival)}" }
  filled = @promises.filter(it => it.lacks(@council) > 0 and it.holders.has(c)).map(it => it.label)
  if not filled.is_empty() {
    text += " {name} fills a guaranteed place for {in_prose(filled)}."
  }

  text
}

fn Scrutineer.lead(self, c: Size, rival: Size) -> Text {
  name = @candidates[rival].name
  if @load(rival) is not none and (@withholds(c) or @withholds(rival)) {
    return "{name} came next."
  }

  if @load(c) == @load(rival) {
    tied = "{name} was tied, but came later in the drawing of lots."
    if @seats_needed(rival) <= @seats { return tied }
    return "{tied} But electing {name} instead would have made the guarantees impossible to meet."
  }

  theirs = rounded(@load(rival) else return "Nobody else in line had any approvals.")
  if @load(c).map(load => rounded(load)) == theirs {
    return "{name} came next, with a very slightly heavier load."
  }

  "{name} came next, with a load of {theirs}."
}

// To four significant digits, with a half going to the even one.
fn rounded(load: Fraction) -> Text {
  var scale = 1
  while load.top * scale / load.bottom < 1000 { scale *= 10 }
  digits = load.top.mul_div(scale, load.bottom, :half_even) else panic("these loads are small")
  number = F64(digits) / F64(scale)
  if load.top * scale % load.bottom == 0 { "{number}" } else { "about {number}" }
}

fn in_prose(items: [Text]) -> Text {
  joined = items.join(", ")
  (most, last) = joined.cut_last(',')
  if last is some(item) { "{most} and{item}" } else { joined }
}

// The count's own figures, before a result is made of them.
fn working_of(election: Election, ballots: [List<Int>]) -> List<Standing> {
  lineup = search_for_lineup(election.constitution, election.candidates)
  by_position = ballots.map(ballot => lineup.positions(ballot))
  var bids = List<Bid>()
  for round in count.count(lineup.field, by_position, lineup.positions(election.lots)) {
    bids += round.passed_over.map(passed => passed.bid) + [round.winner]
    if round.behind is some(behind) { bids.push(behind) }
  }

  bids.map(bid => Standing {
    candidate: lineup.candidates[bid.candidate],
    approvals: bid.supporters,
    load: bid.load?.fraction(),
  })
}

// Draws an election, and checks it with each ballot cast by one member, by five, and by a drawn
// number of them. Returns the explanations.
fn check_an_election(edit rng: random.Rng) -> List<Text> {
  election = model.any_election(edit rng)
  ballots = List.filled_by(rng.below(9), _ => election.lots.filter(_ => rng.below(3) == 0))
  fivefold = ballots.flat_map(ballot => List.filled(5, ballot))
  uneven = ballots.flat_map(ballot => List.filled(1 + rng.below(5), ballot))
  [ballots, fivefold, uneven].flat_map(cast => check_result(election, cast))
}

// Compares an election's result with the recount, and returns its explanation.
fn check_result(election: Election, ballots: [List<Int>]) -> List<Text> {
  var recount = Scrutineer(election, ballots)
  may_open = recount.valid_sets.any(set => set.size == recount.seats)
  expect readiness.assess(election, 41).is_ready == may_open
  if not may_open { return [] }

  published = outcome.decide(election, 41, ballots)
  expect published.members == 41 and published.ballots == ballots.size
  expect published.seats == List.filled_by(election.constitution.seats, _ => recount.fill_seat())
  expect working_of(election, ballots) == recount.working

  seats = recount.seats.with_noun("seat", "seats")
  var expected: List<Text> = [
    "{ballots.size} of 41 members voted, to fill {seats} from 8 candidates.",
    method,
  ]
  if recount.has_withheld { expected.push(why_withheld) }
  expected += recount.paragraphs
  expected.push("The council is {in_prose(recount.council.map(c => recount.candidates[c].name))}.")
  for promise in recount.promises.filter(it => it.places > 0) {
    expected.push(
      "The constitution guarantees {promise.places.with_noun("place", "places")} for "
        + "{promise.label}, and the council has {recount.council.count(c => promise.holders.has(c))}."
    )
  }

  expect published.explanation == expected
  published.explanation
}

test "every figure and reason in the result agrees with a recount" (seed: u64) {
  var rng = random.new(seed)
  for _ in 0..10 { _ = check_an_election(edit rng) }
}

// A lead that rounding hides takes a larger election, and is in outcome.tests.
test "the drawn elections call for each kind of reason" {
  var rng = random.new(1), paragraphs = List<Text>()
  for _ in 0..200 { paragraphs += check_an_election(edit rng) }
  for reason in [
    "would have been",
    "is passed over. Nobody approved",
    "would leave no seats",
    "would leave only 1 seat,",
    "would leave only 2 seats",
    "no approved candidate can take this seat",
    "was tied",
    "lots. But electing",
    "Nobody else in line",
    "came next, with a load of about",
    "fills a guaranteed place",
    "came next.",
    "voters. Electing",
    "to keep ballots private",
  ] {
    expect paragraphs.any(paragraph => paragraph.contains(reason))
  }
}

// The candidates whom an explanation names, in order.
fn names_in(explanation: [Text]) -> List<Text> {
  words = explanation.join(" ").words().map(word => Text(word))
  List.filled_by(words.size - 1, i => i).filter(i => words[i] == "Candidate").map(i => words[i + 1])
}

// This doesn't depend on which loads are left out, or how.
test "beyond the order, a result can't show who a candidate's few supporters are" (seed: u64) {
  var rng = random.new(seed)
  for _ in 0..30 {
    election = model.any_election(edit rng)
    if not readiness.assess(election, 41).is_ready { continue }
    (candidate, supporters) = (election.lots[0], 1 + rng.below(4))
    var others =
      List.filled_by(4 + rng.below(30), _ => election.lots[1..].filter(_ => rng.below(3) == 0))
    results = List.filled_by(2, _ => {
      rng.shuffle(edit others)
      ballots = others[..supporters].map(ballot => ballot + [candidate]) + others[supporters..]
      outcome.decide(election, 41, ballots)
    })

    if names_in(results[0].explanation) == names_in(results[1].explanation) {
      expect results[0] == results[1]
    }
  }
}

// This doesn't depend on how the service, or the recount, decides who could take a seat.
test "whoever is said to have lost only by the lots would win with a better lot" (seed: u64) {
  var rng = random.new(seed)
  for _ in 0..30 {
    election = model.any_election(edit rng)
    if not readiness.assess(election, 41).is_ready { continue }
    ballots = List.filled(5, election.lots.filter(_ => rng.below(2) == 0))
    explanation = outcome.decide(election, 41, ballots).explanation
    first = explanation.filter(it => it.starts_with("Seat 1 ")).join("")
    for rival in election.candidates.filter(it => first.contains("{it.name} was tied")) {
      lots = election.lots.sorted_by(lot => lot != rival.number)
      redrawn = outcome.decide(Election { ..election, lots }, 41, ballots)
      expect (redrawn.seats[0].winner.candidate != rival)
        == first.contains("But electing {rival.name}")
    }
  }
}
