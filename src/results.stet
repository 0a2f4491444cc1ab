// Closing an election, counting it, and showing the result.
//
// A count can take too long for a change, so closing saves a job for it. That survives a crash.
import cores
import error
import tasks
import server/http { Request, Response, SignedIn, Staff }
import server/jobs
import server/saved_state { Tx }
import server/verbs { Verbs }
import ./access
import ./council { is_council }
import ./election { Election }
import ./elections
import ./outcome { Outcome }
import ./stages
import ./state { database, State }

data Counts {}
Counts is jobs.Queue { name = "counts" }

const count_options = jobs.Options {
  give_up: :not_ever,
  max_concurrent: 1,
  try_timeout: 1h,
  limits: tasks.Limits { cpu: :total(1h) },
}

pub fn add_routes(edit router: http.Router<Text>) {
  router.write("POST /elections/:id/close", close)
  router.read("GET /elections/:id/result", show)
  router.background(() => Counts {}.run(database, :exact, count, publish, count_options))
}

fn close(officer: Staff<Text>, request: Request, id: Str) -> Response {
  database.write(request, officer, (state, tx) => {
    var election = stages.require_open(state, id)
    election.stage = :closed
    state.elections.put(id, election)
    Counts {}.add(edit tx, id, id)
    http.json_of(202, elections.view(id, election))
  })
}

// A result, together with the election that it's for.
type Counted { election: Election, outcome: Outcome }
  claim is_council(@outcome.council(), @election)

fn count(job: jobs.Job<Text>) -> Counted {
  (id, state) = (job.value, database.state())
  cores.compute(() => count_ballots(state, id))
    else fail error.unavailable("the count was interrupted")
}

fn count_ballots(state: State, id: Str) -> Counted {
  // The result is that of one count, of this election's ballots as they're stored.
  claim before outcome.decide(counted_election, _, counted_ballots) {
    state.elections.row(id) == counted_election
      and access.are_stored_marks(counted_ballots, state, id)
  }

  claim if succeeds {
    any outcome.decide(_, _, _) returned decided { identical(decided, result.outcome) }
  }

  (election, ballots) = (state.election(id), access.ballots_to_count(state, id))
  Counted { election, outcome: outcome.decide(election, state.roll_size(id), ballots) }
}

fn publish(edit state: State, edit _tx: Tx, id: Text, counted: Counted) {
  claim if succeeds { state.outcomes.row(id) == counted.outcome }

  election = state.election(id)
  if election.stage is not :closed { panic("only closing an election starts a count") }
  state.outcomes.insert(id, counted.outcome_of(election))
}

fn Counted.outcome_of(self, election: Election) -> Outcome {
  require election == @election
  claim is_council(result.council(), election)

  @outcome
}

fn show(caller: SignedIn<Text>, id: Str) -> Outcome {
  state = database.state()
  if access.election(state, caller, id).stage is not :closed {
    fail error.conflict("there's no result until voting closes", code: "not_closed")
  }

  state.outcomes.get(id)
    else fail error.conflict("the ballots are being counted; ask again shortly", code: "counting")
}
