// An election's result, in figures and in plain sentences.
import json { Json }
import ./count
import ./election { Candidate, Election }
import ./explanation
import ./lineup { Lineup }
import ./phragmen { Bid }

// `load` is an exact fraction, so that a tie can be checked. It's left out if nobody approved them.
pub data Standing is Json { candidate: Candidate, approvals: Int, load: Text? }
pub data Seat is Json { winner: Standing, passed_over: List<Standing> }

// The seats are in the order in which they were filled.
pub data Outcome is Json { members: Int, ballots: Int, seats: List<Seat>, explanation: List<Text> }

// Each ballot lists the numbers of the candidates that it approves. `members` is the roll's size.
pub fn decide(election: Election, members: Size, ballots: [List<Int>]) -> Outcome {
  lineup = Lineup(election)
  rounds = count.count(
    lineup.field,
    ballots.map(approved => lineup.positions(approved)),
    lineup.positions(election.lots),
  )

  seats = rounds.map(round => Seat {
    winner: standing(lineup, round.winner),
    passed_over: round.passed_over.map(passed => standing(lineup, passed.bid)),
  })

  sentences = explanation.explain(lineup, members, ballots.size, rounds)
  Outcome { members, ballots: ballots.size, seats, explanation: sentences }
}

fn standing(lineup: Lineup, bid: Bid) -> Standing {
  Standing {
    candidate: lineup.candidates[bid.candidate],
    approvals: bid.supporters,
    load: bid.load?.fraction(),
  }
}
