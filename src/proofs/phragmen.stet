// Why adding up loads level by level comes to the same as adding them voter by voter.
part of phragmen

spec fn supporters_before(end: Int, candidate: Int, ballots: [List<Int>]) -> [Int] {
  claim every voter in result { voter < end }

  range_list(0, end).filter(voter => ballots.get(voter)?.has(candidate) == true)
}

// What's carried at the levels before `end`, given how many ballots are at each.
spec fn weighted(levels: [Integer], at_level: [Int], end: Int) -> Int {
  range_list(0, end).sum(i => (levels.get(i)?.value() else 0) * (at_level.get(i) else 0))
}

proof fn one_more_at(levels: [Integer], at_level: [Int], level: Int) {
  require 0 <= level < levels.size and at_level.size == levels.size
  claim weighted(levels, at_level.with_item_at(level, at_level[level] + 1), levels.size)
    == weighted(levels, at_level, levels.size) + levels[level].value()
}
