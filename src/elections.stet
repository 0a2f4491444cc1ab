// The routes that set an election up and show it.
import json { Json }
import server/http { Created, Reply, Request, Response, SignedIn, Staff }
import server/verbs { Verbs }
import ./access
import ./constitution { Constitution }
import ./election { Candidate, Election, Nomination, Stage }
import ./stages
import ./state { database }

pub fn add_routes(edit router: http.Router<Text>) {
  router.read("GET /elections", list)
  router.write("POST /elections", create)
  router.read("GET /elections/:id", show)
  router.write("PUT /elections/:id/constitution", amend)
  router.write("POST /elections/:id/candidates", nominate)
  router.write("DELETE /elections/:id/candidates/:number", withdraw)
}

pub data ElectionView is Json {
  id: Text,
  stage: Stage,
  constitution: Constitution,
  candidates: List<Candidate>,
  lots: List<Int>,
}

pub fn view(id: Str, election: Election) -> ElectionView {
  Election { stage, constitution, candidates, lots, .. } = election
  ElectionView { id, stage, constitution, candidates, lots }
}

data Summary is Json { id: Text, title: Text, stage: Stage }
data Summaries is Json { elections: List<Summary> }

// Only officers add elections, so there are few, and the list has no pages.
fn list(caller: SignedIn<Text>, request: Request) -> Summaries {
  database.read(request, state => {
    ids = state.elections.all().keys().filter(id => access.may_see(state, caller, id))
    Summaries { elections: ids.map(id => summary(id, state.election(id))) }
  })
}

fn summary(id: Str, election: Election) -> Summary {
  Summary { id, title: election.constitution.title, stage: election.stage }
}

fn create(officer: Staff<Text>, request: Request, constitution: Constitution) -> Response {
  constitution.check_names()
  database.write(request, officer, (state, tx) => {
    (id, election) = (tx.new_id(), Election { constitution })
    state.elections.insert(id, election)
    Created(view(id, election)).respond()
  })
}

fn show(caller: SignedIn<Text>, id: Str) -> ElectionView {
  view(id, access.election(database.state(), caller, id))
}

fn amend(officer: Staff<Text>, request: Request, id: Str, constitution: Constitution) -> Response {
  database.write(request, officer, (state, _) => {
    constitution.check_names(state.elections.get(id)?.constitution)
    var election = stages.require_draft(state, id)
    election.amend(constitution)
    state.elections.put(id, election)
    http.json_of(200, view(id, election))
  })
}

fn nominate(officer: Staff<Text>, request: Request, id: Str, nomination: Nomination) -> Response {
  database.write(request, officer, (state, _) => {
    var election = stages.require_draft(state, id)
    candidate = election.nominate(nomination)
    state.elections.put(id, election)
    Created(candidate).respond()
  })
}

fn withdraw(officer: Staff<Text>, request: Request, id: Str, number: Int) -> Response {
  database.write(request, officer, (state, _) => {
    var election = stages.require_draft(state, id)
    election.withdraw(number)
    state.elections.put(id, election)
    http.empty(204)
  })
}
