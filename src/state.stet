// The stored data, and the rules that every change to it has to follow.
import error
import server/saved_state { Tx }
import server/store
import ./election { Election }

// The role of a returning officer, who runs elections. Every other account has role 0.
pub const officer_role = 1

pub type State { pub elections: store.Table<Text, Election> = store.Table() }
pub State is store.Tables

pub const database = saved_state.Database<State>.new()

pub fn State.election(self, id: Str) -> Election { error.found(@elections.get(id)) }

pub State is saved_state.Stored {
  keeps_members = true

  // This runs after every change, whichever route made it. If a rule is broken, nothing is saved.
  fn rules(before: State, after: State, edit tx: Tx) {
    State { elections } = after  // A new table won't compile until it's listed here.

    is_officer = tx.role >= officer_role
    by_officer = elections.all_changes(before.elections, (_, _, _) => is_officer)
    tx.guard_rule("only an officer runs an election", by_officer)
  }
}
