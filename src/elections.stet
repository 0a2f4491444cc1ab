// The routes that set an election up and show it.
import json { Json }
import server/http { Created, Reply, Request, Response, Staff }
import server/verbs { Verbs }
import ./constitution { Constitution }
import ./election { Election }
import ./state { database }

pub fn add_routes(edit router: http.Router<Text>) { router.write("POST /elections", create) }

data ElectionView is Json { id: Text, constitution: Constitution }

fn create(officer: Staff<Text>, request: Request, constitution: Constitution) -> Response {
  database.write(request, officer, (state, tx) => {
    id = tx.new_id()
    state.elections.insert(id, Election { constitution })
    Created(ElectionView { id, constitution }).respond()
  })
}
