// Proves that asking for a ballot reveals nothing about one that the caller may not see. Nothing
// calls this code.
import error
import server/http { SignedIn }
import server/members { Members }
import server/private_rows { Private }
import ./ballots { BallotView }
import ./state { Ballot, Choices, MemberKey, State }

// A request to `GET /elections/:id/ballots/:member`.
pub data Asked { id: Text, member: Text }

type Reply = shown(BallotView) | refused(error.Error)

fn reply_to(state: State, accounts: Members, caller: SignedIn<Text>, asked: Asked) -> Reply {
  view = ballots.view(state, accounts, caller, asked.id, asked.member) catch refusal {
    return :refused(refusal)
  }

  :shown(view)
}

// Changing whom a ballot approves makes no difference to the reply or the refusal, unless the
// caller is its member, or cast it and is still their helper.
pub fn hidden_choices_change_no_reply(
  edit state: State,
  accounts: Members,
  caller: SignedIn<Text>,
  asked: Asked,
  key: MemberKey,
  other_choices: Choices,
) -> ProofOnly<Bool> fails nothing {
  claim result

  ballot = state.ballots.get(key) else return proof_only(true)
  helped_cast_it = ballot.cast_by == caller.id and state.helpers.get(key)?.id == caller.id
  if caller.id == key.1 or helped_cast_it { return proof_only(true) }

  before = reply_to(state, accounts, caller, asked)
  state.ballots.put(key, Ballot { ..ballot, choices: Private(ballot.choices.owner, other_choices) })
  after = reply_to(state, accounts, caller, asked)
  proof_only(identical(before, after))
}
