// Phragmén's method as claims state it, with an entry for every voter. None of this runs. The count
// uses phragmen.stet, which is proved to agree with it.

// A voter is known by their ballot's position. Their load is what they've `paid` over `seat_cost`.
pub spec data Ledger { ballots: List<List<Int>>, seat_cost: Int, paid: List<Int> }

pub spec fn Ledger.is_sound(self) -> Bool { @seat_cost > 0 and @paid.all(amount => amount >= 0) }

// The ledger once these candidates have won, in this order.
pub spec fn Ledger.after(ballots: [List<Int>], winners: [Int]) -> Ledger {
  claim result.ballots == ballots and result.paid.size == ballots.size

  last = winners.last() else return Ledger { ballots, seat_cost: 1, paid: ballots.map(_ => 0) }
  Ledger.after(ballots, winners[..winners.size - 1]).with_winner(last)
}

pub spec fn supporters_of(candidate: Int, ballots: [List<Int>]) -> [Int] {
  range_list(0, ballots.size).filter(voter => ballots.get(voter)?.has(candidate) == true)
}

pub spec fn Ledger.approvals(self, candidate: Int) -> Int {
  supporters_of(candidate, @ballots).size
}

// What a candidate's supporters would share equally: a seat's cost, and all that they've paid.
pub spec fn Ledger.due(self, candidate: Int) -> Int {
  @seat_cost + supporters_of(candidate, @ballots).sum(voter => @paid.get(voter) else 0)
}

// To keep the shares whole, every other amount is multiplied by the number of supporters.
pub spec fn Ledger.with_winner(self, winner: Int) -> Ledger {
  approvals = @approvals(winner)
  if approvals == 0 { return self }
  paid = range_list(0, @paid.size).map(voter => {
    is_supporter = supporters_of(winner, @ballots).has(voter)
    if is_supporter { @due(winner) } else { (@paid.get(voter) else 0) * approvals }
  })

  Ledger { ballots: @ballots, seat_cost: @seat_cost * approvals, paid }
}

// Whether `a`'s supporters would carry less than `b`'s. Each would carry what's due from them over
// their number, so a candidate whom nobody approves is the heaviest.
pub spec fn Ledger.is_lighter(self, a: Int, b: Int) -> Bool {
  @due(a) * @approvals(b) < @due(b) * @approvals(a)
}

// Phragmén's order: the lighter load comes first, and the lots decide a tie.
pub spec fn Ledger.is_ahead(self, a: Int, b: Int, lots: [Int]) -> Bool {
  @is_lighter(a, b) or (not @is_lighter(b, a) and appears_before(lots, a, b))
}

// A seat adds exactly 1 to the total load, and nobody pays for a winner whom they didn't approve.
pub proof fn only_supporters_pay(ledger: Ledger, winner: Int) {
  require ledger.paid.size == ledger.ballots.size and ledger.approvals(winner) > 0

  spec after = ledger.with_winner(winner)
  claim after.paid.sum() * ledger.seat_cost
    == (ledger.paid.sum() + ledger.seat_cost) * after.seat_cost
  claim every voter, ballot in ledger.ballots {
    ballot.has(winner)
      or after.paid[voter] * ledger.seat_cost == ledger.paid[voter] * after.seat_cost
  }

  (voters, approvals) = (ledger.ballots.size, ledger.approvals(winner))
  prove every end in 0..=voters {
    so_far = range_list(0, end).filter(voter => ledger.ballots.get(voter)?.has(winner) == true)
    others_paid = ledger.paid[..end].sum() - so_far.sum(voter => ledger.paid.get(voter) else 0)
    after.paid[..end].sum() == so_far.size * ledger.due(winner) + others_paid * approvals
  }

  prove after.paid[..voters].sum() == (ledger.paid[..voters].sum() + ledger.seat_cost) * approvals
}
