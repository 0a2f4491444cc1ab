// The report on whether voting can open.
import json { Json }
import ./council { can_be_filled }
import ./election { Election }
import ./guarantees { Obstacle, max_states, nobody }
import ./lineup { Lineup, same_room_by_name, search_for_lineup }
import ./wording { list_places, promise }

pub data Problem is Json { code: Text, message: Text }
pub data Readiness is Json { is_ready: Bool, problems: List<Problem> }

// The candidates can form a valid council, and they aren't too tangled to check before each seat.
pub spec fn has_fit_field(election: Election) -> Bool {
  can_be_filled(election)
    and if search_for_lineup(election.constitution, election.candidates) returns lineup {
      lineup.field.is_searchable(max_states)
    }
}

// A report, together with the election and the size of the roll that it's about.
pub type Assessment {
  pub readonly election: Election,
  pub readonly members: Size,
  pub readonly report: Readiness,
}
  claim if @report.is_ready { has_fit_field(@election) and @members > 0 }

pub fn Assessment.new(election: Election, members: Size) -> Assessment {
  Assessment { election, members, report: assess(election, members) }
}

// `members` is the roll's size.
pub fn assess(election: Election, members: Size) -> Readiness {
  require election.has_distinct_numbers()
  claim result.is_ready == result.problems.is_empty()
  claim if result.is_ready { has_fit_field(election) and members > 0 }
  claim if can_be_filled(election) and members > 0 {
    result.is_ready or result.problems.any(problem => problem.code == "too_tangled")
  }

  lineup = search_for_lineup(election.constitution, election.candidates)
  proof same_room_by_name(lineup, election, [])
  var problems = lineup.field.obstacles().map(obstacle => describe(lineup, obstacle))
  if members == 0 {
    problems.push(Problem { code: "empty_roll", message: "Nobody is on the roll." })
  }

  Readiness { is_ready: problems.is_empty(), problems }
}

fn describe(lineup: Lineup, obstacle: Obstacle) -> Problem {
  field = lineup.field
  seats = field.seats.with_noun("seat", "seats")
  match obstacle {
    :too_few_candidates => Problem {
      code: "too_few_candidates",
      message: "The council has {seats}, but {say_how_many_stand(field.size())}.",
    }
    :short(guarantee) => Problem {
      code: "shortage",
      message: "{promise(lineup, guarantee)}, "
        + "but {say_how_many_stand(field.supply(guarantee))} from it.",
    }
    :conflict(guarantees, seats_needed) => {
      places = list_places(lineup, guarantees.map(g => (g, Int(field.places[g]))))
      Problem {
        code: "conflict",
        message: "The council has {seats}, but with these candidates it would take {seats_needed} "
          + "to fill these guaranteed places: {places}.",
      }
    }
    :too_tangled => Problem {
      code: "too_tangled",
      message: "These candidates could fill the guarantees in too many ways to check them all "
        + "before each seat. It would take fewer candidates, or fewer places for disability groups.",
    }
  }
}

fn say_how_many_stand(candidates: Int) -> Text {
  match candidates {
    0 => "no candidate is standing"
    1 => "only 1 candidate is standing"
    else => "only {candidates} candidates are standing"
  }
}
