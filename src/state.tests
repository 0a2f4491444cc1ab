// These tests break each rule in `State.rules` on purpose. The routes never do, so nothing else
// would notice if a rule were weakened or removed.
import ./constitution { Constitution }

fn is_allowed(before: State, user: Str, make_edit: fn(edit State)) -> Bool {
  role = if user == "officer" { officer_role } else { 0 }
  var after = copy before, tx = saved_state.fake_tx(user, Moment.epoch(), role)
  make_edit(edit after)
  saved_state.run_rules(before, after, edit tx)
  tx.broken_rule is none
}

const draft = Election { constitution: Constitution { title: "Council", seats: 1 } }

fn enroll(edit state: State, member: Str) {
  state.roll.put(("e", member), Voter { name: member, membership_number: member })
}

test "only an officer runs an election" {
  expect is_allowed(State {}, "officer", state => state.elections.put("e", draft))
  expect not is_allowed(State {}, "ann", state => state.elections.put("e", draft))
  expect not is_allowed(State {}, "ann", state => enroll(edit state, "ann"))
}
