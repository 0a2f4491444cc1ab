// Who may see and do what, apart from the routes that are only for officers.
import error
import server/http { SignedIn }
import ./election { Election }
import ./state { State, officer_role }

// An election names its candidates' disabilities, so it's shown only to those who take part in it.
pub fn may_see(state: State, caller: SignedIn<Text>, election_id: Str) -> Bool {
  caller.role >= officer_role or state.roll.has((election_id, caller.id))
}

// An election that the caller may not see gets 404, as if it didn't exist.
pub fn election(state: State, caller: SignedIn<Text>, id: Str) -> Election {
  if not may_see(state, caller, id) { fail error.not_found() }
  state.election(id)
}
