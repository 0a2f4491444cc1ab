// These tests break each rule in `State.rules` on purpose. The routes never do, so nothing else
// would notice if a rule were weakened or removed.
import ./constitution { Constitution }

fn is_allowed(before: State, user: Str, make_edit: fn(edit State)) -> Bool {
  role = if user == "officer" { officer_role } else { 0 }
  var after = copy before, tx = saved_state.fake_tx(user, Moment.epoch(), role)
  make_edit(edit after)
  saved_state.run_rules(before, after, edit tx)
  tx.broken_rule is none
}

const draft = Election { constitution: Constitution { title: "Council", seats: 1 } }

fn enroll(edit state: State, member: Str) {
  state.roll.put(("e", member), Voter { name: member, membership_number: member })
}

fn invite(edit state: State, number: Str, code: Str = "a code") {
  state.invitations.put(("e", number), Invitation {
    code_hash: codes.hash(code + number),
    holder: none,
  })
}

test "only an officer runs an election" {
  expect is_allowed(State {}, "officer", state => state.elections.put("e", draft))
  expect not is_allowed(State {}, "ann", state => state.elections.put("e", draft))
  expect not is_allowed(State {}, "ann", state => enroll(edit state, "ann"))
  expect not is_allowed(at_stage(:draft), "ann", state => invite(edit state, "K3"))
  expect not is_allowed(at_stage(:draft), "ann", state => state.invitations.remove(("e", "K1")))
}

// An election "e" at this stage, with Ann and Bo on its roll, and the unclaimed places K1 and K2.
fn at_stage(stage: Stage) -> State {
  var state = State {}
  state.elections.put("e", Election { ..draft, stage })
  for member in ["ann", "bo"] { enroll(edit state, member) }
  for number in ["K1", "K2"] { invite(edit state, number) }
  state
}

test "an election's stages come in order" {
  (from, to) = (each(Stage.all), each(Stage.all))
  moved = Election { ..draft, stage: to }
  expect is_allowed(at_stage(from), "officer", state => state.elections.put("e", moved))
    == (0 <= Int(to) - Int(from) <= 1)
  expect is_allowed(State {}, "officer", state => state.elections.put("e", moved)) == (to is :draft)
}

test "an election and its roll are edited only before voting opens" {
  stage = each(Stage.all)
  (before, is_draft) = (at_stage(stage), stage is :draft)
  redrawn = Election { ..draft, stage, lots: [1] }
  expect is_allowed(before, "officer", state => state.elections.put("e", redrawn)) == is_draft
  expect is_allowed(before, "officer", state => state.elections.remove("e")) == is_draft
  expect is_allowed(before, "officer", state => enroll(edit state, "cy")) == is_draft
  expect is_allowed(before, "officer", state => state.roll.remove(("e", "ann"))) == is_draft
  expect is_allowed(before, "officer", state => invite(edit state, "K3")) == is_draft
  expect is_allowed(before, "officer", state => state.invitations.remove(("e", "K1"))) == is_draft
}

fn cast(edit state: State, member: Str, cast_by: Str) {
  choices = Private(member, Choices { approved: [1] })
  state.ballots.put(("e", member), Ballot { cast_by, choices })
}

test "a ballot changes only while voting is open" {
  stage = each(Stage.all)
  var before = at_stage(stage)
  cast(edit before, "bo", "bo")
  expect is_allowed(before, "ann", state => cast(edit state, "ann", "ann")) == (stage is :open)
  expect is_allowed(before, "bo", state => state.ballots.remove(("e", "bo"))) == (stage is :open)
}

test "only a member on the roll changes their ballot" {
  var before = at_stage(:open)
  cast(edit before, "ann", "ann")
  user = each("bo", "cy", "officer")
  expect not is_allowed(before, user, state => cast(edit state, "ann", user))
  expect not is_allowed(before, user, state => state.ballots.remove(("e", "ann")))
  expect is_allowed(before, user, state => cast(edit state, user, user)) == (user == "bo")
}

test "a ballot says whose it is, and who cast it" {
  expect not is_allowed(at_stage(:open), "ann", state => cast(edit state, "ann", "bo"))
  mislabeled = Ballot { cast_by: "ann", choices: Private("bo", Choices { approved: [] }) }
  expect not is_allowed(
    at_stage(:open),
    "ann",
    state => state.ballots.put(("e", "ann"), mislabeled),
  )
}

fn appoint(edit state: State, member: Str, helper: Str) {
  state.helpers.put(("e", member), Helper { id: helper, name: helper })
}

test "only a member chooses their helper" {
  var before = at_stage(:open)
  appoint(edit before, "ann", "cy")
  user = each("ann", "bo", "cy", "officer")
  expect is_allowed(before, user, state => appoint(edit state, "ann", "di")) == (user == "ann")
  expect is_allowed(before, user, state => state.helpers.remove(("e", "ann"))) == (user == "ann")
  expect not is_allowed(before, user, state => appoint(edit state, "cy", "di"))
}

test "a helper changes only their own member's ballot, unless the member cast it" {
  var before = at_stage(:open)
  appoint(edit before, "ann", "cy")
  expect is_allowed(before, "cy", state => cast(edit state, "ann", "cy"))
  expect not is_allowed(before, "cy", state => cast(edit state, "bo", "cy"))
  cast(edit before, "ann", "ann")
  expect not is_allowed(before, "cy", state => cast(edit state, "ann", "cy"))
  expect not is_allowed(before, "cy", state => state.ballots.remove(("e", "ann")))
}

test "a result is published once, after voting closes" {
  stage = each(Stage.all)
  var before = at_stage(stage)
  first = Outcome { members: 2, ballots: 0, seats: [], explanation: [] }
  expect is_allowed(before, "", state => state.outcomes.put("e", first)) == (stage is :closed)

  before.outcomes.put("e", first)
  second = Outcome { ..first, ballots: 1 }
  expect not is_allowed(before, "officer", state => state.outcomes.put("e", second))
  expect not is_allowed(before, "officer", state => state.outcomes.remove("e"))
}

fn hold(edit state: State, number: Str, holder: Text?) {
  expect state.invitations.update(("e", number), invitation => { invitation.holder = holder })
}

fn give(edit state: State, number: Str, member: Str) {
  hold(edit state, number, member)
  state.roll.put(("e", member), Voter { name: member, membership_number: number })
}

test "a place is claimed before closing, by someone who has none" {
  (stage, user) = (each(Stage.all), each("ann", "cy"))
  expect is_allowed(at_stage(stage), user, state => give(edit state, "K1", user))
    == (stage is not :closed and user == "cy")
}

test "a claim gives its sender one place, and does nothing else" {
  (before, user) = (at_stage(:open), each("cy", "officer"))
  voter = Voter { name: user, membership_number: "K1" }
  expect not is_allowed(before, user, state => give(edit state, "K1", "di"))
  expect not is_allowed(before, user, state => hold(edit state, "K1", user))
  expect not is_allowed(before, user, state => state.roll.put(("e", user), voter))
  expect not is_allowed(before, user, state => {
    for number in ["K1", "K2"] { give(edit state, number, user) }
  })

  expect not is_allowed(before, user, state => {
    invite(edit state, "K1", "another code")
    give(edit state, "K1", user)
  })
}

test "once voting opens, nobody takes a claimed place, or removes half of it" {
  var before = at_stage(each(Stage.open, Stage.closed))
  give(edit before, "K1", "cy")
  user = each("cy", "di", "officer")
  expect not is_allowed(before, user, state => give(edit state, "K1", "di"))
  expect not is_allowed(before, user, state => hold(edit state, "K1", none))
  expect not is_allowed(before, user, state => state.invitations.remove(("e", "K1")))
  expect not is_allowed(before, user, state => state.roll.remove(("e", "cy")))
}

test "only an officer renews a code, before closing, and not on a place that's held" {
  (stage, user) = (each(Stage.all), each("cy", "officer"))
  var before = at_stage(stage)
  expect is_allowed(before, user, state => invite(edit state, "K1", "another code"))
    == (stage is not :closed and user == "officer")

  give(edit before, "K1", "cy")
  if stage is not :draft {
    expect not is_allowed(before, user, state => invite(edit state, "K1", "another code"))
  }
}

fn give_back(edit state: State, number: Str, member: Str) {
  hold(edit state, number, none)
  state.roll.remove(("e", member))
  state.helpers.remove(("e", member))
}

test "only its holder gives a place back, before closing, unless an officer is editing a draft" {
  (stage, user) = (each(Stage.all), each("cy", "di", "ann", "officer", ""))
  var before = at_stage(stage)
  give(edit before, "K1", "cy")
  appoint(edit before, "cy", "di")
  expect is_allowed(before, user, state => give_back(edit state, "K1", "cy"))
    == ((user == "cy" and stage is not :closed) or (user == "officer" and stage is :draft))
}

test "a member who was enrolled by name can't leave the roll, or free another's place" {
  var before = at_stage(each(Stage.all))
  give(edit before, "K1", "cy")
  expect not is_allowed(before, "ann", state => state.roll.remove(("e", "ann")))
  expect not is_allowed(before, "ann", state => give_back(edit state, "K1", "ann"))
}

test "a place that's given back keeps its number and its code, and nothing of its holder's" {
  var before = at_stage(:open)
  give(edit before, "K1", "cy")
  appoint(edit before, "cy", "di")
  var freed = copy before
  give_back(edit freed, "K1", "cy")
  expect is_allowed(before, "cy", state => state = copy freed)

  var recoded = copy freed, removed = copy freed
  invite(edit recoded, "K1", "another code")
  removed.invitations.remove(("e", "K1"))
  for after in [
    recoded,
    removed,
    State { ..copy freed, invitations: copy before.invitations },
    State { ..copy freed, roll: copy before.roll },
    State { ..copy freed, helpers: copy before.helpers },
  ] {
    expect not is_allowed(before, "cy", state => state = copy after)
  }
}

test "a place that has a ballot isn't given back, whether the ballot would go or stay" {
  var before = at_stage(:open)
  give(edit before, "K1", "cy")
  cast(edit before, "cy", each("cy", "di"))
  expect not is_allowed(before, "cy", state => give_back(edit state, "K1", "cy"))
  expect not is_allowed(before, "cy", state => {
    give_back(edit state, "K1", "cy")
    state.ballots.remove(("e", "cy"))
  })
}

test "a number that's invited reads like no other, but a saved pair can still be used" {
  var before = at_stage(:draft)
  enroll(edit before, "K-3")
  invite(edit before, "K-4")
  for twin in ["K\u{2011}3", "K\u{2011}4", "k-4"] {
    expect not is_allowed(before, "officer", state => invite(edit state, twin))
  }

  invite(edit before, "K\u{2011}4")
  expect is_allowed(before, "officer", state => invite(edit state, "K-4", "another code"))
  expect is_allowed(before, "officer", state => state.invitations.remove(("e", "K-4")))
  expect is_allowed(before, "cy", state => give(edit state, "K-4", "cy"))
}
