// The routes by which a member claims a place on a roll with its code, or gives it back.
import error
import json { Json }
import server/http { Request, Response, SignedIn }
import server/rate
import server/verbs { Verbs }
import ./access
import ./codes { CodeHash }
import ./stages
import ./state { database, Invitation, PlaceKey, State, Voter }

pub fn add_routes(edit router: http.Router<Text>) {
  router.with(http.Options { sensitive: true }, group => group.write("POST /claim", claim_place))
  router.write("DELETE /elections/:id/claim", give_back)
}

data Claim is Json { code: Text }
data Claimed is Json { election: Text, membership_number: Text }

const wrong_guesses = rate.Rate { name: "wrong codes", n: 10, per: 1h, burst: 10 }

fn claim_place(caller: SignedIn<Text>, request: Request, body: http.Later<Claim>) -> Response {
  try_code(caller, request, body) catch error.Error { code: "bad_code", .. } {
    rate.enforce(wrong_guesses, caller.id)
    fail bad_code()
  }
}

// A right code spends nothing, not even until it's saved, so it never gets another claim refused.
// Guesses that come together can't all get in, as long as nothing waits between looking a code up
// and asking the limit. That's why it's looked up before the change, as well as in it.
fn try_code(caller: SignedIn<Text>, request: Request, body: http.Later<Claim>) -> Response {
  sent = body.read() catch error.Error { status: 400, .. } { fail bad_code() }
  code_hash = codes.hash(sent.code)
  _ = place_with(database.state(), code_hash)
  if rate.remaining(wrong_guesses, caller.id).n == 0 {
    fail rate.over_limit_error(wrong_guesses, caller.id)
  }

  access.write(request, caller, (state, tx) => {
    account = tx.members.get(tx.user_id) else panic("accounts are never removed")
    (election, membership_number) = give_place(edit state, code_hash, tx.user_id, account.name)
    http.json_of(200, Claimed { election, membership_number })
  })
}

// Gives `user` the place that has this code, unless it's already theirs.
fn give_place(edit state: State, code_hash: CodeHash, user: Str, name: Str) -> PlaceKey {
  // The place had this code, and was nobody else's.
  claim if succeeds {
    (old state).invitations.row(result) is some(was)
      and was.code_hash == code_hash
      and (was.holder is none or was.holder == user)
  }

  claim if succeeds {
    state.invitations.row(result) == Invitation { code_hash, holder: user }
      and state.invitations.differs_only_at(old state.invitations, result)
      and state.roll.differs_only_at(old state.roll, (result.0, user))
  }

  claim if fails { identical(state, old state) }

  (place, invitation) = place_with(state, code_hash)
  (id, membership_number) = place
  stages.require_not_closed(state, id)
  if invitation.holder == user { return place }
  if invitation.holder is not none {
    fail error.conflict("another account has used this code", code: "code_used")
  }

  if state.roll.has((id, user)) {
    fail error.conflict(
      "you already have a place on this election's roll",
      code: "already_enrolled",
    )
  }

  state.invitations.put(place, Invitation { ..invitation, holder: user })
  state.roll.insert((id, user), Voter { name, membership_number })
  place
}

fn place_with(state: State, code_hash: CodeHash) -> (PlaceKey, Invitation) {
  state.invitations.find(it => it.code_hash, code_hash) else fail bad_code()
}

fn bad_code() -> error.Error {
  error.bad_request(
    "that code doesn't work; check it, or ask the officer for a new one",
    code: "bad_code",
  )
}

fn give_back(caller: SignedIn<Text>, request: Request, id: Str) -> Response {
  access.write(request, caller, (state, tx) => {
    free_place(edit state, tx.user_id, id)
    http.empty(204)
  })
}

// Takes `user` off this election's roll. Their place is then unclaimed, and keeps its code.
fn free_place(edit state: State, user: Str, id: Str) {
  // Every roll has the numbers that it had.
  claim if (old state).has_one_holder_each() {
    every other: PlaceKey { state.is_on_roll(other) == (old state).is_on_roll(other) }
  }

  // No other member is touched, and nor is this one in another election.
  claim state.roll.differs_only_at(old state.roll, (id, user))
    and state.helpers.differs_only_at(old state.helpers, (id, user))

  claim identical(state.ballots, old state.ballots)
  claim if fails { identical(state, old state) }

  place = access.own_place(state, user, id)
  stages.require_not_closed(state, id)
  invitation = state.invitations.get(place) else fail error.conflict(
    "you were enrolled by name, so you can't give your place back",
    code: "not_claimed",
  )
  if invitation.holder != user {
    panic("only its holder is on the roll under an invited number")
  }

  // This may be a late repeat of a request that was meant for another place.
  if state.ballots.has((id, user)) {
    fail error.conflict("this place has a ballot, so withdraw the ballot first", code: "has_ballot")
  }

  state.invitations.put(place, Invitation { ..invitation, holder: none })
  state.roll.remove((id, user))
  state.helpers.remove((id, user))
}
