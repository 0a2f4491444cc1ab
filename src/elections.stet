// The routes that set an election up and show it.
import json { Json }
import server/http { Created, Reply, Request, Response, Staff }
import server/verbs { Verbs }
import ./constitution { Constitution }
import ./election { Candidate, Election, Nomination }
import ./state { database }

pub fn add_routes(edit router: http.Router<Text>) {
  router.write("POST /elections", create)
  router.read("GET /elections/:id", show)
  router.write("PUT /elections/:id/constitution", amend)
  router.write("POST /elections/:id/candidates", nominate)
  router.write("DELETE /elections/:id/candidates/:number", withdraw)
}

data ElectionView is Json { id: Text, constitution: Constitution, candidates: List<Candidate> }

fn view(id: Str, election: Election) -> ElectionView {
  ElectionView { id, constitution: election.constitution, candidates: election.candidates }
}

fn create(officer: Staff<Text>, request: Request, constitution: Constitution) -> Response {
  database.write(request, officer, (state, tx) => {
    (id, election) = (tx.new_id(), Election { constitution })
    state.elections.insert(id, election)
    Created(view(id, election)).respond()
  })
}

fn show(_: Staff<Text>, id: Str) -> ElectionView { view(id, database.state().election(id)) }

fn amend(officer: Staff<Text>, request: Request, id: Str, constitution: Constitution) -> Response {
  database.write(request, officer, (state, _) => {
    var election = state.election(id)
    election.amend(constitution)
    state.elections.put(id, election)
    http.json_of(200, view(id, election))
  })
}

fn nominate(officer: Staff<Text>, request: Request, id: Str, nomination: Nomination) -> Response {
  database.write(request, officer, (state, _) => {
    var election = state.election(id)
    candidate = election.nominate(nomination)
    state.elections.put(id, election)
    Created(candidate).respond()
  })
}

fn withdraw(officer: Staff<Text>, request: Request, id: Str, number: Int) -> Response {
  database.write(request, officer, (state, _) => {
    var election = state.election(id)
    election.withdraw(number)
    state.elections.put(id, election)
    http.empty(204)
  })
}
