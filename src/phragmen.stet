// Phragmén's sequential method. Each seat costs 1, which the winner's supporters share so that they
// all end up carrying the same load. The candidate who would leave that load lightest is first in
// line, which favors the voters who carry little so far.
//
// Loads are exact fractions, so rounding never makes or breaks a tie.
part proofs/phragmen

import big { Integer }
import ./ledger { Ledger, supporters_of }

pub type Load { numerator: Integer, denominator: Integer }

pub fn Load.compare(self, other: Load) -> Int {
  @numerator.mul(other.denominator).compare(other.numerator.mul(@denominator))
}

// In lowest terms, as in "5/12".
pub fn Load.fraction(self) -> Text {
  divisor = @numerator.magnitude.gcd(@denominator.magnitude).to_integer()
  "{divided(@numerator, divisor)}/{divided(@denominator, divisor)}"
}

// To four significant digits, as in "0.25" or "about 0.4167".
pub fn Load.in_words(self) -> Text {
  var scaled = copy @numerator, places = 0
  while scaled.compare(@denominator.mul_int(1000)) < 0 {
    scaled = scaled.mul_int(10)
    places += 1
  }

  rounded = divided(scaled, @denominator)
  digits = rounded.decimal().pad_start(places + 1, '0')
  point = digits.size - places
  number = "{digits[..point]}.{digits[point..]}".without_trailing_zeros()
  if rounded.mul(@denominator) == scaled { number } else { "about {number}" }
}

fn divided(dividend: Integer, divisor: Integer) -> Integer {
  dividend.div_rounded(divisor, :half_even) else panic("a load's denominator is positive")
}

// What electing a candidate would do. One whom nobody approves has no load. After the count,
// disclosure.stet takes out the loads that are private, and then bids can't be compared.
pub data Bid { candidate: Size, supporters: Size, load: Load? }

// Whether this bid has the figures that the method gives its candidate.
pub spec fn Bid.agrees_with(self, ledger: Ledger) -> Bool {
  if @supporters != ledger.approvals(@candidate) { return false }
  load = @load else return @supporters == 0
  @supporters > 0
    and load.numerator.value() == ledger.due(@candidate)
    and load.denominator.value() == ledger.seat_cost * @supporters
}

// Negative if this bid is the better one, and 0 if they tie. A bid with no supporters is the worst.
pub fn Bid.compare(self, other: Bid) -> Int {
  claim (result < 0) == @beats(other) and (result > 0) == other.beats(self)

  match (@load, other.load) {
    (some(mine), some(theirs)) => mine.compare(theirs)
    (some(_), none) => -1
    (none, some(_)) => 1
    (none, none) => 0
  }
}

// What every ballot carries so far. That's the load of the last winner whom it approves, so there
// are only as many different loads as winners, and each ballot just says which it has.
pub type Loads {
  supporters: List<List<Size>>,  // for each candidate, the ballots that approve them
  level_of: List<Size>,          // for each ballot, a position in `levels`
  levels: List<Integer>,         // numerators over `denominator`
  denominator: Integer,
  ballots: ProofOnly<List<List<Size>>>,
}
  claim @denominator.value() > 0 and @levels.all(level => level.value() >= 0)
  claim @level_of.size == @ballots.size
  claim every c in 0..@supporters.size { @supporters[c] == supporters_of(c, @ballots) }
  claim every level in @level_of { level < @levels.size }

pub spec fn Loads.ledger(self) -> Ledger {
  claim result.is_sound()

  Ledger {
    ballots: @ballots,
    seat_cost: @denominator.value(),
    paid: @level_of.map(i => @levels.get(i)?.value() else 0),
  }
}

// Each ballot lists the positions of the candidates that it approves.
pub fn Loads.new(candidates: Size, ballots: [List<Size>]) -> Loads {
  claim result.ledger() == Ledger.after(ballots, [])

  var supporters = List.filled(candidates, List<Size>())
  for ballot, approved in ballots {
    for done, candidate in approved {
      invariant every c in 0..candidates {
        supporters[c] == supporters_before(
          if approved[..done].has(c) { ballot + 1 } else { ballot },
          c,
          ballots,
        )
      }

      if supporters[candidate].last() != ballot { supporters[candidate].push(ballot) }
    }
  }

  Loads {
    supporters,
    level_of: List.filled(ballots.size, 0),
    levels: [Integer.from_int(0)],
    denominator: Integer.from_int(1),
    ballots: proof_only(ballots),
  }
}

// The candidate's supporters would share the seat's cost, plus all that they already carry.
pub fn Loads.bid(self, candidate: Size) -> Bid {
  claim result.candidate == candidate and result.agrees_with(@ledger())

  supporters = @supporters[candidate]
  if supporters.is_empty() { return Bid { candidate, supporters: 0, load: none } }

  var at_level = List.filled(@levels.size, 0)
  for done, ballot in supporters {
    invariant weighted(@levels, at_level, @levels.size)
      == supporters[..done].sum(voter => @ledger().paid.get(voter) else 0)

    proof one_more_at(@levels, at_level, @level_of[ballot])
    at_level[@level_of[ballot]] += 1
  }

  var numerator = copy @denominator
  for i, level in @levels {
    invariant numerator.value() == @denominator.value() + weighted(@levels, at_level, i)

    numerator = numerator.add(level.mul_int(at_level[i]))
  }

  load = Load { numerator, denominator: @denominator.mul_int(supporters.size) }
  Bid { candidate, supporters: supporters.size, load }
}

// These candidates' bids, in Phragmén's order. They have to be listed as they are in the lots.
pub fn Loads.line_up(self, candidates: [Size]) -> List<Bid> {
  claim is_permutation(result.map(bid => bid.candidate), candidates)
  claim every bid in result { bid.agrees_with(@ledger()) }
  claim every j in 0..result.size {
    every i in 0..j {
      @ledger().is_ahead(result[i].candidate, result[j].candidate, candidates)
    }
  }

  // std's sorts say nothing of the order unless a comparison is proved never to panic, and a
  // product of big integers isn't.
  var line = List<Bid>()
  for done, candidate in candidates {
    // The line has each candidate so far, once.
    invariant is_permutation(line.map(bid => bid.candidate), candidates[..done])

    // The line so far is in order.
    invariant every j in 0..line.size {
      every i in 0..j {
        @ledger().is_ahead(line[i].candidate, line[j].candidate, candidates)
      }
    }

    bid = @bid(candidate)
    index = index_in_line(bid, line)
    proof belongs_at(index, bid, line, @ledger(), candidates)
    line.insert(index, bid)
  }

  line
}

// Where a bid joins a line, which is behind any that it ties with.
fn index_in_line(bid: Bid, line: [Bid]) -> Int {
  claim 0 <= result <= line.size
  claim result == 0 or not bid.beats(line[result - 1])
  claim result == line.size or bid.beats(line[result])

  var low = 0, high = line.size
  while low < high {
    middle = (low + high) / 2
    if bid.compare(line[middle]) < 0 { high = middle } else { low = middle + 1 }
  }

  low
}

// Spreads the cost of a seat over the winner's supporters, if they have any.
pub fn Loads.charge(edit self, winner: Size) {
  claim @ledger() == (old self).ledger().with_winner(winner)

  bid = @bid(winner)
  load = bid.load else return
  for done, edit level in @levels {
    invariant every i in 0..@levels.size {
      @levels[i].value()
        == if i < done {
          (old @levels)[i].value() * bid.supporters
        } else {
          (old @levels)[i].value()
        }
    }

    level = level.mul_int(bid.supporters)
  }

  @denominator = load.denominator
  for done, ballot in @supporters[winner] {
    invariant every voter in 0..@level_of.size {
      @level_of[voter]
        == if @supporters[winner][..done].has(voter) {
          @levels.size
        } else {
          (old @level_of)[voter]
        }
    }

    @level_of[ballot] = @levels.size
  }

  @levels.push(load.numerator)
}
