// Who may see and do what, apart from the routes that are only for officers.
import error
import server/http { Request, Response, SignedIn }
import server/members { Member }
import server/private_rows
import server/rules
import server/saved_state { Edit }
import ./election { Election }
import ./state { database, MemberKey, PlaceKey, State, officer_role }

// Saves a member's or a helper's change without its idempotency key. The library limits the keys of
// each account, but a member could name one new helper after another until memory was full of them.
pub inline fn write(
  request: Request,
  caller: SignedIn<Text>,
  change: Edit<State, Response>,
) -> Response {
  database.write(request, rules.caller(caller).ignore_idempotency_key(), change)
}

// An election names its candidates' disabilities, so it's shown only to those who take part in it.
pub fn may_see(state: State, caller: SignedIn<Text>, election_id: Str) -> Bool {
  caller.role >= officer_role
    or state.roll.has((election_id, caller.id))
    or state.helpers.count_by(it => it.helper, (election_id, caller.id)) > 0
}

// An election that the caller may not see gets 404, as if it didn't exist.
pub fn election(state: State, caller: SignedIn<Text>, id: Str) -> Election {
  if not may_see(state, caller, id) { fail error.not_found() }
  state.election(id)
}

pub fn own_key(state: State, user: Str, election_id: Str) -> MemberKey {
  if not state.roll.has((election_id, user)) {
    fail error.forbidden("you aren't on this election's roll", code: "not_on_roll")
  }

  (election_id, user)
}

// Whoever has no place on the roll gets 404, even if they may see the election.
pub fn own_place(state: State, user: Str, election_id: Str) -> PlaceKey {
  (election_id, error.found(state.roll.get((election_id, user))).membership_number)
}

// The key of a ballot that `user` may act on. A refusal doesn't say whether the member exists.
pub fn ballot_key(state: State, user: Str, election_id: Str, member: Member?) -> MemberKey {
  if member is some(account) and state.acts_for(user, (election_id, account.id)) {
    return (election_id, account.id)
  }

  fail error.forbidden(
    "only the member and their helper may use this ballot",
    code: "not_your_ballot",
  )
}

// A member who has voted alone may not want their helper to know, or to decide, how they vote.
pub fn check_not_overruling(state: State, user: Str, key: MemberKey) {
  if user != key.1 and state.ballots.get(key)?.cast_by == key.1 {
    fail error.conflict(
      "the member cast this ballot, so only they can change it",
      code: "cast_alone",
    )
  }
}

pub data OpenedBallot { cast_by: Text, approved: List<Int> }

// Returns none if there's no ballot, or the caller may not see it.
pub fn read_ballot(state: State, caller: SignedIn<Text>, key: MemberKey) -> OpenedBallot? {
  claim if result is not none {
    caller.id == key.1
      or (state.helpers.row(key)?.id == caller.id and state.ballots.row(key)?.cast_by == caller.id)
  }

  ballot = try state.ballots.get(key)
  helped_cast_it = ballot.cast_by == caller.id and state.acts_for(caller.id, key)
  if caller.id != key.1 and not helped_cast_it { return none }
  choices = try ballot.choices.read(private_rows.read_as(key.1))
  OpenedBallot { cast_by: ballot.cast_by, approved: choices.approved }
}

// Whom the stored ballot with this key approves, for claims.
pub spec fn marks_at(state: State, key: MemberKey) -> List<Int>? {
  ballot = try state.ballots.row(key)
  ballot.choices.read(private_rows.read_as(key.1))?.approved
}

// Whether these are the marks on an election's stored ballots, one for one.
pub spec fn are_stored_marks(ballots: [List<Int>], state: State, election_id: Str) -> Bool {
  keys = state.ballots.keys_in(:under(election_id))
  ballots.size == keys.size and every i, key in keys { marks_at(state, key) == ballots[i] }
}

// Every ballot of a closed election, without the members' ids.
pub fn ballots_to_count(state: State, election_id: Str) -> List<List<Int>> {
  claim if succeeds { state.elections.row(election_id)?.stage == :closed }
  claim if succeeds { result.size == state.ballots.count_under(election_id) }
  claim if succeeds { are_stored_marks(result, state, election_id) }

  if state.election(election_id).stage is not :closed { panic("no count begins before closing") }
  var ballots = List<List<Int>>()
  for key in state.ballots.keys_in(:under(election_id)) {
    ballot = state.ballots.get(key) else panic("the table has just listed this key")
    choices = ballot.choices.read(private_rows.read_as(key.1))
      else panic("a rule keeps each ballot labeled with its member")
    ballots.push(choices.approved)
  }

  ballots
}
