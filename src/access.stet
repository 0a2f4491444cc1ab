// Who may see and do what, apart from the routes that are only for officers.
import error
import server/http { SignedIn }
import server/members { Member }
import server/private_rows
import ./election { Election }
import ./state { MemberKey, State, officer_role }

// An election names its candidates' disabilities, so it's shown only to those who take part in it.
pub fn may_see(state: State, caller: SignedIn<Text>, election_id: Str) -> Bool {
  caller.role >= officer_role or state.roll.has((election_id, caller.id))
}

// An election that the caller may not see gets 404, as if it didn't exist.
pub fn election(state: State, caller: SignedIn<Text>, id: Str) -> Election {
  if not may_see(state, caller, id) { fail error.not_found() }
  state.election(id)
}

// The key of a ballot that `user` may act on. A refusal doesn't say whether the member exists.
pub fn ballot_key(state: State, user: Str, election_id: Str, member: Member?) -> MemberKey {
  if member is some(account) and state.acts_for(user, (election_id, account.id)) {
    return (election_id, account.id)
  }

  fail error.forbidden("only the member may use this ballot", code: "not_your_ballot")
}

pub data OpenedBallot { cast_by: Text, approved: List<Int> }

// Returns none if there's no ballot, or the caller may not see it.
pub fn read_ballot(state: State, caller: SignedIn<Text>, key: MemberKey) -> OpenedBallot? {
  claim if result is not none { caller.id == key.1 }

  ballot = try state.ballots.get(key)
  if caller.id != key.1 { return none }
  choices = try ballot.choices.read(private_rows.read_as(key.1))
  OpenedBallot { cast_by: ballot.cast_by, approved: choices.approved }
}
