// The refusals of a request that comes at the wrong stage of its election.
import error
import ./election { Election }
import ./state { State }

pub fn require_draft(state: State, id: Str) -> Election {
  election = state.election(id)
  if election.stage is not :draft {
    fail error.conflict("voting has already opened", code: "not_draft")
  }

  election
}

pub fn require_open(state: State, id: Str) -> Election {
  election = state.election(id)
  if election.stage is not :open { fail error.conflict("voting isn't open", code: "not_open") }
  election
}

pub fn require_not_closed(state: State, id: Str) {
  if state.election(id).stage is :closed {
    fail error.conflict("voting has closed", code: "closed")
  }
}
