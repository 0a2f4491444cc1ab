// Why adding up loads level by level comes to the same as adding them voter by voter.
part of phragmen

spec fn supporters_before(end: Int, candidate: Int, ballots: [List<Int>]) -> [Int] {
  claim every voter in result { voter < end }

  range_list(0, end).filter(voter => ballots.get(voter)?.has(candidate) == true)
}

// What's carried at the levels before `end`, given how many ballots are at each.
spec fn weighted(levels: [Integer], at_level: [Int], end: Int) -> Int {
  range_list(0, end).sum(i => (levels.get(i)?.value() else 0) * (at_level.get(i) else 0))
}

proof fn one_more_at(levels: [Integer], at_level: [Int], level: Int) {
  require 0 <= level < levels.size and at_level.size == levels.size
  claim weighted(levels, at_level.with_item_at(level, at_level[level] + 1), levels.size)
    == weighted(levels, at_level, levels.size) + levels[level].value()
}

spec fn Bid.beats(self, other: Bid) -> Bool {
  mine = @load else return false
  theirs = other.load else return true
  mine.numerator.value() * theirs.denominator.value()
    < theirs.numerator.value() * mine.denominator.value()
}

// A bid that's in order with its two neighbors is in order with the whole line.
proof fn belongs_at(index: Int, bid: Bid, line: [Bid], ledger: Ledger, lots: [Int]) {
  require 0 <= index <= line.size and ledger.is_sound() and bid.agrees_with(ledger)
  require every other in line {
    other.agrees_with(ledger) and appears_before(lots, other.candidate, bid.candidate)
  }

  require every j in 0..line.size {
    every i in 0..j { ledger.is_ahead(line[i].candidate, line[j].candidate, lots) }
  }

  require index == 0 or not bid.beats(line[index - 1])
  require index == line.size or bid.beats(line[index])
  claim every i in 0..index { ledger.is_ahead(line[i].candidate, bid.candidate, lots) } by {
    bids_are_ordered(bid, line[index - 1], line[i], ledger)
  }

  claim every i in index..line.size { ledger.is_ahead(bid.candidate, line[i].candidate, lots) } by {
    bids_are_ordered(bid, line[i], line[index], ledger)
  }
}

proof fn bids_are_ordered(a: Bid, b: Bid, c: Bid, ledger: Ledger) {
  require ledger.is_sound()
    and a.agrees_with(ledger)
    and b.agrees_with(ledger)
    and c.agrees_with(ledger)
  claim a.beats(b) == ledger.is_lighter(a.candidate, b.candidate)
  claim a.beats(c) == ledger.is_lighter(a.candidate, c.candidate)
  claim if a.beats(c) { a.beats(b) or ledger.is_lighter(b.candidate, c.candidate) }

  beats_if_lighter(a, b, ledger)
  beats_if_lighter(a, c, ledger)
}

proof fn beats_if_lighter(a: Bid, b: Bid, ledger: Ledger) {
  require ledger.is_sound() and a.agrees_with(ledger) and b.agrees_with(ledger)
  claim ledger.due(a.candidate) > 0 and ledger.due(b.candidate) > 0
  claim a.beats(b) == ledger.is_lighter(a.candidate, b.candidate)
}
