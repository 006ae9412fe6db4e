// The stored data, and the rules that every change to it follows.
import server/saved_state { Tx }
import server/store
import ./scheme { Scheme }

// Drafters have role 0.
pub const administrator_role = 1

pub type State { pub schemes: store.Table<Text, Scheme> = store.Table() }  // by name
pub State is store.Tables

pub const database = saved_state.Database<State>.new()

pub State is saved_state.Stored {
  keeps_members = true

  // This runs after every change, whichever route made it. If a rule is broken, nothing is saved.
  fn rules(before: State, after: State, edit tx: Tx) {
    State { schemes } = after  // A new table won't compile until it's listed here.

    is_permitted = schemes.all_changes(before.schemes, (_, _, _) => tx.role >= administrator_role)
    tx.guard_rule("only the administrator changes a scheme", is_permitted)
  }
}
