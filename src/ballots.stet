// The routes for a member's ballot. `:member` is the name of that member's account.
import error
import json { Json }
import server/http { Request, Response, SignedIn }
import server/members { Member, Members }
import server/private_rows { Private }
import server/verbs { Verbs }
import ./access
import ./accounts { account_in_path }
import ./election { Election }
import ./stages
import ./state { Ballot, Choices, database, MemberKey, State }

pub fn add_routes(edit router: http.Router<Text>) {
  router.read("GET /elections/:id/ballots/:member", show)
  router.write("PUT /elections/:id/ballots/:member", cast)
  router.write("DELETE /elections/:id/ballots/:member", withdraw)
}

pub data BallotView is Json { approved: List<Int>, cast_by: Text }

fn show(caller: SignedIn<Text>, id: Str, member: Str) -> BallotView {
  view(database.state(), database.members(), caller, id, member)
}

pub fn view(
  state: State,
  accounts: Members,
  caller: SignedIn<Text>,
  id: Str,
  member: Str,
) -> BallotView {
  _ = access.election(state, caller, id)
  key = access.ballot_key(state, caller.id, id, account_in_path(accounts, member))
  ballot = error.found(access.read_ballot(state, caller, key))
  caster = accounts.get(ballot.cast_by) else panic("accounts are never removed")
  BallotView { approved: ballot.approved, cast_by: caster.name }
}

data Marks is Json { approved: List<Int> }

// A ballot replaces the member's earlier one.
fn cast(caller: SignedIn<Text>, request: Request, id: Str, member: Str, marks: Marks) -> Response {
  claim before put_ballot(_, _, _, _, approved) { approved == marks.approved }

  access.write(request, caller, (state, tx) => {
    election = access.election(state, caller, id)
    key = key_to_change(state, tx.user_id, id, account_in_path(tx.members, member))
    put_ballot(edit state, election, key, tx.user_id, marks.approved)
    http.empty(204)
  })
}

fn put_ballot(
  edit state: State,
  election: Election,
  key: MemberKey,
  cast_by: Str,
  approved: [Int],
) {
  claim if succeeds {
    access.marks_at(state, key) is some(stored)
      and every number: Int { stored.has(number) == approved.has(number) }
  }

  choices = Choices { approved: checked_numbers(election, approved) }
  state.ballots.put(key, Ballot { cast_by, choices: Private(key.1, choices) })
}

fn withdraw(caller: SignedIn<Text>, request: Request, id: Str, member: Str) -> Response {
  access.write(request, caller, (state, tx) => {
    _ = access.election(state, caller, id)
    state.ballots.remove(key_to_change(state, tx.user_id, id, account_in_path(tx.members, member)))
    http.empty(204)
  })
}

fn key_to_change(state: State, user: Str, id: Str, member: Member?) -> MemberKey {
  key = access.ballot_key(state, user, id, member)
  _ = stages.require_open(state, id)
  access.check_not_overruling(state, user, key)
  key
}

// Returns each number once, in order. The refusal doesn't repeat a number, since it's logged.
fn checked_numbers(election: Election, approved: [Int]) -> List<Int> {
  claim succeeds == approved.all(number => election.candidates.any(it => it.number == number))
  claim if succeeds {
    every number: Int { result.has(number) == approved.has(number) }
  }

  standing = election.candidates.map(candidate => candidate.number)
  marked = Set.of(approved)
  error.check(
    Set.of(standing).has_all(marked),
    "a number isn't a candidate's",
    code: "no_candidate",
  )
  standing.filter(number => marked.has(number))
}
