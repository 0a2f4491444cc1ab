// The stored data, and the rules that every change to it has to follow.
import error
import unicode
import server/saved_state { Tx }
import server/store
import ./election { Election }

// The role of a returning officer, who runs elections. Every other account has role 0.
pub const officer_role = 1

// An election's id, and the id of a member's account.
pub type MemberKey = (Text, Text)

pub data Voter { name: Text, membership_number: Text }
pub data RollIndexes { number: store.Index<(Text, Text)> }

// Anyone can make two accounts, so it's the membership number that keeps a person to one ballot.
pub RollIndexes is store.Indexes<MemberKey, Voter> {
  fn add_keys(edit self, key: MemberKey, voter: Voter) {
    @number.add_unique((key.0, unicode.name_key(voter.membership_number)))
  }
}

pub type State {
  pub elections: store.Table<Text, Election> = store.Table(),
  pub roll: store.Table<MemberKey, Voter, store.InMemory, RollIndexes> = store.Table(),
}

pub State is store.Tables

pub const database = saved_state.Database<State>.new()

pub fn State.election(self, id: Str) -> Election { error.found(@elections.get(id)) }

pub State is saved_state.Stored {
  keeps_members = true

  // This runs after every change, whichever route made it. If a rule is broken, nothing is saved.
  fn rules(before: State, after: State, edit tx: Tx) {
    State { elections, roll } = after  // A new table won't compile until it's listed here.

    is_officer = tx.role >= officer_role
    by_officer = elections.all_changes(before.elections, (_, _, _) => is_officer)
      and roll.all_changes(before.roll, (_, _, _) => is_officer)
    tx.guard_rule("only an officer runs an election", by_officer)
  }
}
