// The routes that check a draft and open voting on it.
import error
import json
import server/http { Request, Response, Staff }
import server/verbs { Verbs }
import ./election { Candidate, Election }
import ./elections
import ./readiness { Assessment, Readiness }
import ./stages
import ./state { database, State }

pub fn add_routes(edit router: http.Router<Text>) {
  // These search the field, which takes moments for most, and up to a minute for the most tangled.
  router.with(http.Options { time_limit: 10m, memory: 1 << 30 }, group => {
    group.read("GET /elections/:id/readiness", show_readiness)
    group.write("POST /elections/:id/open", open)
  })
}

fn show_readiness(_: Staff<Text>, request: Request, id: Str) -> Readiness {
  (election, members) = election_and_roll_size(database.state(), id)
  request.compute(() => readiness.assess(election, members))
}

fn election_and_roll_size(state: State, id: Str) -> (Election, Size) {
  (state.election(id), state.roll_size(id))
}

// The search is too slow to run inside a change, so the change checks that it was of this draft.
fn open(officer: Staff<Text>, request: Request, id: Str) -> Response {
  (draft, members) = election_and_roll_size(database.state(), id)
  assessed = request.compute(() => Assessment(draft, members))
  database.write(request, officer, (state, _) => {
    if stages.require_draft(state, id) != assessed.election
        or state.roll_size(id) != assessed.members {
      fail error.conflict("the election changed while it was checked; try again", code: "changed")
    }

    if not assessed.report.is_ready {
      return http.json(409, json.encode(NotReady { problems: assessed.report.problems }))
    }

    election = opened(assessed)
    state.elections.put(id, election)
    http.json_of(200, elections.view(id, election))
  })
}

// This is shaped like any other error, with the problems added.
data NotReady is json.Json {
  error: Text = "not_ready",
  message: Text = "voting can't open until these problems are solved",
  problems: List<readiness.Problem>,
}

fn opened(assessed: Assessment) -> Election {
  claim identical(result, Election { ..assessed.election, stage: :open, lots: result.lots })
  claim if assessed.report.is_ready {
    readiness.has_fit_field(result) and result.has_one_lot_each()
  }

  Election { ..assessed.election, stage: :open, lots: draw_lots(assessed.election.candidates) }
}

fn draw_lots(candidates: [Candidate]) -> List<Int> {
  claim is_permutation(result, candidates.map(candidate => candidate.number))

  var hat = candidates.map(candidate => candidate.number), drawn = List<Int>()
  while not hat.is_empty() {
    invariant is_permutation(drawn + hat, candidates.map(candidate => candidate.number))

    drawn.push(hat.swap_remove(Random.below(hat.size)))
  }

  drawn
}
