// The account of a count, in short paragraphs that can be read aloud.
import ./count { PassedOver, Round }
import ./disclosure
import ./lineup { Lineup }
import ./phragmen { Bid }
import ./seating { could_sit_together }
import ./wording { label, list_places, listed, promise }

const method = "Each seat has a cost of 1, which is shared by the voters who approved its winner. "
  + "What a voter has paid so far is called their load. "
  + "Each seat is offered first to the candidate whose supporters would end up with the lightest "
  + "load, which favors voters who aren't yet represented."

const privacy_note = "Some loads are left out of this result, to keep ballots private. "
  + "The count used the exact loads, and broke any tie by the lots."

// Whether this has no load that could show how one of a few voters voted. `so_far` ends with the
// round that it's in.
spec fn is_discreet(bid: Bid, so_far: [Round]) -> Bool {
  bid.load is none or (bid.supporters > 4 and not so_far.any(it => 1 <= it.winner.supporters <= 4))
}

pub fn explain(lineup: Lineup, members: Size, ballots: Size, rounds: [Round]) -> List<Text> {
  // No sentence can give away a load that this was never told.
  proved require every i, round in rounds {
    is_discreet(round.winner, rounds[..=i])
      and (every passed in round.passed_over { is_discreet(passed.bid, rounds[..=i]) })
      and if round.behind is some(behind) { is_discreet(behind, rounds[..=i]) }
  }

  var paragraphs: List<Text> = [turnout(lineup, members, ballots), method], council = List<Size>()
  if disclosure.has_withheld_load(rounds) { paragraphs.push(privacy_note) }
  for round in rounds {
    for passed in round.passed_over { paragraphs.push(passing_over(lineup, council, passed)) }
    paragraphs.push(winning(lineup, council, round))
    council.push(round.winner.candidate)
  }

  paragraphs.push("The council is {listed(council.map(c => lineup.name(c)))}.")
  for guarantee, places in lineup.field.places {
    if places == 0 { continue }
    paragraphs.push(
      "{promise(lineup, guarantee)}, and the council has {holders(lineup, council, guarantee)}."
    )
  }

  paragraphs
}

fn turnout(lineup: Lineup, members: Size, ballots: Size) -> Text {
  "{ballots.with_commas()} of {members.with_noun("member", "members")} voted, "
    + "to fill {lineup.field.seats.with_noun("seat", "seats")} "
    + "from {lineup.field.size().with_noun("candidate", "candidates")}."
}

// `council` is who was elected before this seat.
fn passing_over(lineup: Lineup, council: [Size], passed: PassedOver) -> Text {
  (name, with_them) = (lineup.name(passed.bid.candidate), council + [passed.bid.candidate])
  seats_left = match lineup.field.seats - with_them.size {
    0 => "no seats"
    1 => "only 1 seat"
    else => "only {lineup.field.seats - with_them.size} seats"
  }

  support = approval(lineup, passed.bid, "would have been") else "Nobody approved {name}."
  "{name} is next in line for seat {with_them.size}, but is passed over. {support} "
    + "Electing {name} would leave {seats_left}, and it would take "
    + "{passed.seats_needed - with_them.size} to fill the guaranteed places that remain: "
    + "{list_places(lineup, unfilled(lineup, with_them))}."
}

fn winning(lineup: Lineup, council: [Size], round: Round) -> Text {
  winner = round.winner
  name = lineup.name(winner.candidate)
  var sentences: List<Text> = ["Seat {council.size + 1} goes to {name}."]
  sentences.push(
    approval(lineup, winner, "is now")
      else "Nobody approved {name}, but no approved candidate can take this seat."
  )

  if round.behind is some(behind) { sentences.push(margin(lineup, council, winner, behind)) }

  filled = unfilled(lineup, council)
    .filter(((guarantee, _)) => lineup.field.counts_toward[winner.candidate].has(guarantee))
    .map(((guarantee, _)) => label(lineup, guarantee))
  if not filled.is_empty() {
    sentences.push("{name} fills a guaranteed place for {listed(filled)}.")
  }

  sentences.join(" ")
}

// A sentence on a candidate's supporters, if they have any. `verb` goes before their load.
fn approval(lineup: Lineup, bid: Bid, verb: Str) -> Text? {
  if bid.supporters == 0 { return none }
  (name, voters) = (lineup.name(bid.candidate), bid.supporters.with_noun("voter", "voters"))
  load = bid.load else return "{name} was approved by {voters}."
  "{name} was approved by {voters}, whose load {verb} {load.in_words()}."
}

// How the winner compares with the candidate who came just after them.
fn margin(lineup: Lineup, council: [Size], winner: Bid, behind: Bid) -> Text {
  name = lineup.name(behind.candidate)

  // If the winner has no supporters, nobody behind them has any either.
  if winner.supporters == 0 { return lost_tie(lineup, council, behind.candidate) }
  if behind.supporters == 0 { return "Nobody else in line had any approvals." }

  // To say that they were tied or close would give a withheld load away.
  (some(leading), some(load)) = (winner.load, behind.load) else return "{name} came next."
  if leading.compare(load) == 0 { return lost_tie(lineup, council, behind.candidate) }
  if load.in_words() == leading.in_words() {
    return "{name} came next, with a very slightly heavier load."
  }

  "{name} came next, with a load of {load.in_words()}."
}

// The count never offered this candidate the seat, so it takes one more search to say if they fit.
fn lost_tie(lineup: Lineup, council: [Size], candidate: Size) -> Text {
  name = lineup.name(candidate)
  tied = "{name} was tied, but came later in the drawing of lots."
  if could_sit_together(lineup.field, council + [candidate]) { return tied }
  "{tied} But electing {name} instead would have made the guarantees impossible to meet."
}

fn holders(lineup: Lineup, council: [Size], guarantee: Size) -> Size {
  council.count(candidate => lineup.field.counts_toward[candidate].has(guarantee))
}

// Each guarantee that this council doesn't meet yet, with how many places it lacks.
fn unfilled(lineup: Lineup, council: [Size]) -> List<(Size, Int)> {
  var lacking = List<(Size, Int)>()
  for guarantee, places in lineup.field.places {
    missing = Int(places) - holders(lineup, council, guarantee)
    if missing > 0 { lacking.push((guarantee, missing)) }
  }

  lacking
}
