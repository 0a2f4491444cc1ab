// The routes by which a member names a helper, who may then cast their ballot in that election.
import error
import json { Json }
import server/http { Request, Response, SignedIn }
import server/verbs { Verbs }
import ./access
import ./accounts
import ./state { database, Helper }

pub fn add_routes(edit router: http.Router<Text>) {
  router.read("GET /elections/:id/helper", show)
  router.write("PUT /elections/:id/helper", appoint)
  router.write("DELETE /elections/:id/helper", dismiss)
  router.read("GET /elections/:id/helping", list_helped)
}

data Account is Json { name: Text }

fn show(caller: SignedIn<Text>, id: Str) -> Account {
  state = database.state()
  _ = access.election(state, caller, id)
  Account { name: error.found(state.helpers.get((id, caller.id))).name }
}

// The helper needs an account, but needn't be on the roll. They replace any earlier helper.
fn appoint(caller: SignedIn<Text>, request: Request, id: Str, named: Account) -> Response {
  access.write(request, caller, (state, tx) => {
    _ = access.election(state, caller, id)
    key = access.own_key(state, tx.user_id, id)
    helper = tx.members.by_name(named.name) else fail no_account(named.name)
    error.check(helper.id != tx.user_id, "a helper has to be someone else", code: "own_helper")
    state.helpers.put(key, Helper { id: helper.id, name: helper.name })
    http.json_of(200, Account { name: helper.name })
  })
}

fn no_account(name: Str) -> error.Error {
  reason: error.Sentence = if accounts.is_address(name) {
    "an email address can't be used as a name"
  } else {
    "there's no account with that name"
  }

  error.bad_request(reason, code: "no_account")
}

fn dismiss(caller: SignedIn<Text>, request: Request, id: Str) -> Response {
  access.write(request, caller, (state, tx) => {
    _ = access.election(state, caller, id)
    state.helpers.remove(access.own_key(state, tx.user_id, id))
    http.empty(204)
  })
}

data Helped is Json { members: List<Account> }

fn list_helped(caller: SignedIn<Text>, request: Request, id: Str) -> Helped {
  database.read(request, state => {
    _ = access.election(state, caller, id)
    keys = state.helpers.all_with_key(it => it.helper, (id, caller.id)).keys()
    voters = keys.map(key => state.roll.get(key) else panic("a helper goes when their member does"))
    Helped { members: voters.map(voter => Account { name: voter.name }) }
  })
}
