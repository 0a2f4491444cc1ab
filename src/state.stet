// The stored data: its tables, their rows and their indexes.
part state/invariants, state/queries, state/rules

import error
import server/private_rows { Private }
import server/saved_state { Tx }
import server/store
import ./codes { CodeHash }
import ./constitution
import ./council { is_council }
import ./election { Election, Stage }
import ./outcome { Outcome }
import ./readiness { has_fit_field }
import ./names { caseless_spelling, reading }

// The role of a returning officer, who runs elections. Every other account has role 0.
pub const officer_role = 1

// An election's id, and the id of a member's account.
pub type MemberKey = (Text, Text)

pub data Voter { name: Text, membership_number: Text }

pub data RollIndexes {
  number: store.Index<(Text, Text)>,
  number_as_read: store.Index<(Text, Text)>,
}

// Anyone can make two accounts, so it's the membership number that keeps a person to one ballot.
pub RollIndexes is store.Indexes<MemberKey, Voter> {
  fn add_keys(edit self, key: MemberKey, voter: Voter) {
    @number.add_unique((key.0, caseless_spelling(voter.membership_number)))

    // Enrolling checks this one. If it were unique, an older roll could stop the service starting.
    @number_as_read.add((key.0, reading(voter.membership_number)))
  }
}

// An election's id, and a membership number as its roll spells it.
pub type PlaceKey = (Text, Text)

// A place that's claimed with a code. `holder` is the id of the account that claimed it, which then
// has a row in `roll` too.
pub data Invitation { code_hash: CodeHash, holder: Text? }

pub fn is_unclaimed(row: Invitation?) -> Bool {
  row is some(invitation) and invitation.holder is none
}

pub data InvitationIndexes {
  code_hash: store.Index<CodeHash>,
  number_as_read: store.Index<(Text, Text)>,
  unclaimed_in: store.Index<Text>,
}

pub InvitationIndexes is store.Indexes<PlaceKey, Invitation> {
  fn add_keys(edit self, place: PlaceKey, invitation: Invitation) {
    @code_hash.add_unique(invitation.code_hash)

    // An older roll may have two that read alike.
    @number_as_read.add((place.0, reading(place.1)))
    if invitation.holder is none { @unclaimed_in.add(place.0) }
  }
}

// The account that a member has named to help them.
pub data Helper { id: Text, name: Text }
pub data HelperIndexes { helper: store.Index<MemberKey> }

pub HelperIndexes is store.Indexes<MemberKey, Helper> {
  fn add_keys(edit self, key: MemberKey, helper: Helper) { @helper.add((key.0, helper.id)) }
}

// The numbers of the approved candidates.
pub data Choices { approved: List<Int> }

// `cast_by` is an account's id. Only access.stet can look inside `choices`.
pub data Ballot { cast_by: Text, choices: Private<Choices> }

pub type State {
  pub elections: store.Table<Text, Election> = store.Table(),
  pub roll: store.Table<MemberKey, Voter, store.InMemory, RollIndexes> = store.Table(),
  pub invitations: store.Table<PlaceKey, Invitation, store.InMemory, InvitationIndexes> =
    store.Table(),
  pub helpers: store.Table<MemberKey, Helper, store.InMemory, HelperIndexes> = store.Table(),
  // The key is the member's, whoever casts the ballot, so there's no room for a second one.
  pub ballots: store.Table<MemberKey, Ballot> = store.Table(),
  pub outcomes: store.Table<Text, Outcome> = store.Table(),
}

pub State is store.Tables

pub const database = saved_state.Database<State>.new()
