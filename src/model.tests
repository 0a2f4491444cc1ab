// A slow, plain version of the rules, for tests to compare with. It's written from SPEC.md's words,
// and calls none of the service's code.
import random
import ./constitution { Constitution, Guarantee }
import ./election { Candidate, Election }
import ./guarantees { Field }
import ./names { Name }

// The characters that count as a hyphen, and those that count as an apostrophe.
pub const dashes = "-\u{2010}\u{2011}\u{2012}\u{2013}\u{2014}\u{2015}\u{2212}\u{ff0d}".char_list()
pub const apostrophes = "'\u{2018}\u{2019}\u{2bc}".char_list()

// Up to 7 candidates, each in any of up to 4 guarantees.
pub fn small_field(edit rng: random.Rng) -> Field {
  (size, guarantees) = (1 + rng.below(7), rng.below(5))
  Field {
    seats: 1 + rng.below(size),
    places: List.filled_by(guarantees, _ => u8(rng.below(3))),
    counts_toward: List.filled_by(size, _ => some_of(edit rng, guarantees)),
  }
}

// Regions and groups share the names "a" to "c", and mustn't be taken for each other.
pub fn any_election(edit rng: random.Rng) -> Election {
  names: List<Name> = ["a", "b", "c"]
  regions = names.map(name => Guarantee { name, places: rng.below(2) })
  groups = names.map(name => Guarantee { name, places: rng.below(3) })
  var candidates = List.filled_by(8, i => Candidate {
    number: 2 * i,
    name: "Candidate {i}",
    region: if rng.below(5) == 0 { none } else { names[rng.below(3)] },
    groups: names.filter(_ => rng.below(2) == 0),
  })

  rng.shuffle(edit candidates)
  constitution = Constitution { title: "Council", seats: 1 + rng.below(5), regions, groups }
  var lots = candidates.map(candidate => candidate.number)
  rng.shuffle(edit lots)
  Election { constitution, candidates, lots }
}

// Each number below `n` has an even chance of being in the list.
pub fn some_of(edit rng: random.Rng, n: Size) -> List<Size> {
  var chosen = List<Size>()
  for i in 0..n {
    if rng.below(2) == 0 { chosen.push(i) }
  }

  chosen
}

// Every set of numbers below `n`.
pub fn subsets(n: Size) -> List<List<Size>> {
  var sets: List<List<Size>> = [[]]
  for i in 0..n { sets = sets + sets.map(set => set + [i]) }
  sets
}

// Every set of candidates, of any size, that meets all the guarantees.
pub fn sets_meeting_guarantees(field: Field) -> List<List<Size>> {
  subsets(field.counts_toward.size).filter(set => every g, places in field.places {
    set.count(candidate => field.counts_toward[candidate].has(g)) >= places
  })
}

pub fn councils(field: Field) -> List<List<Size>> {
  sets_meeting_guarantees(field).filter(set => set.size == field.seats)
}

pub data Fraction { top: Int, bottom: Int }

fn fraction(top: Int, bottom: Int) -> Fraction {
  Fraction { top: top / top.gcd(bottom), bottom: bottom / top.gcd(bottom) }
}

fn Fraction.plus(self, other: Fraction) -> Fraction {
  fraction(@top * other.bottom + other.top * @bottom, @bottom * other.bottom)
}

// The load that each of a candidate's supporters would carry, if there are any.
pub fn load_with(candidate: Size, ballots: [List<Size>], loads: [Fraction]) -> Fraction? {
  var total = fraction(1, 1), supporters = 0
  for voter, ballot in ballots {
    if ballot.has(candidate) {
      total = total.plus(loads[voter])
      supporters += 1
    }
  }

  if supporters == 0 { none } else { fraction(total.top, total.bottom * supporters) }
}

pub fn is_lighter(load: Fraction?, than: Fraction?) -> Bool {
  mine = load else return false
  theirs = than else return true
  mine.top * theirs.bottom < theirs.top * mine.bottom
}

// The winners in order, each with their supporters' load. Each seat goes to the lightest of those
// who are in some valid council together with the winners so far.
pub fn elect(field: Field, ballots: [List<Size>], lots: [Size]) -> List<(Size, Fraction?)> {
  var possible = councils(field), loads = List.filled(ballots.size, fraction(0, 1))
  var winners = List<(Size, Fraction?)>()
  for _ in 0..field.seats {
    var best: (Size, Fraction?)? = none
    for candidate in lots {
      if winners.any(((winner, _)) => winner == candidate) { continue }
      if not possible.any(council => council.has(candidate)) { continue }
      load = load_with(candidate, ballots, loads)
      if best is some((_, best_load)) and not is_lighter(load, best_load) { continue }
      best = (candidate, load)
    }

    (winner, load) = best else panic("there's no valid council")
    for voter, ballot in ballots {
      if ballot.has(winner) and load is some(shared) { loads[voter] = shared }
    }

    possible.retain(council => council.has(winner))
    winners.push((winner, load))
  }

  winners
}
