// Which of a count's loads the result may give.
//
// A load adds up what a candidate's supporters have already paid, so if they're few, it shows whom
// else they approved. Once they've paid for a seat, every later load could show that too.
import ./count { PassedOver, Round }
import ./phragmen { Bid }

const fewest_to_show = 5

// The same rounds, without the loads that have to stay private.
pub fn withhold_loads(rounds: [Round]) -> List<Round> {
  List.filled_by(rounds.size, i => {
    hides_all = rounds[..=i].any(round => 0 < round.winner.supporters < fewest_to_show)
    screened_round(rounds[i], hides_all)
  })
}

fn screened_round(round: Round, hides_all: Bool) -> Round {
  Round {
    passed_over: round.passed_over.map(it => PassedOver { ..it, bid: screened(it.bid, hides_all) }),
    winner: screened(round.winner, hides_all),
    behind: round.behind.map(bid => screened(bid, hides_all)),
  }
}

fn screened(bid: Bid, hides_all: Bool) -> Bid {
  if hides_all or bid.supporters < fewest_to_show { Bid { ..bid, load: none } } else { bid }
}

// Whether `withhold_loads` took any load out of these rounds.
pub fn has_withheld_load(rounds: [Round]) -> Bool {
  rounds.any(round => {
    is_withheld(round.winner)
      or round.passed_over.any(passed => is_withheld(passed.bid))
      or (round.behind is some(behind) and is_withheld(behind))
  })
}

fn is_withheld(bid: Bid) -> Bool { bid.supporters > 0 and bid.load is none }
