// The stored data, and the rules that every change to it has to follow.
import server/saved_state { Tx }
import server/store
import ./giant { Giant }

// An account's role includes those below it, and a player's is 0.
pub const designer_role = 1
pub const operator_role = 2

pub type State { pub giants: store.Table<Text, Giant> = store.Table() }
pub State is store.Tables

pub const database = saved_state.Database<State>.new()

// The library calls this once an account has been deleted.
pub fn State.remove_member(edit self, edit _tx: Tx, _member_id: Str) {
  State { giants: _ } = self  // A new table won't compile until it's listed here.
}

pub State is saved_state.Stored {
  keeps_members = true

  fn rules(before: State, after: State, edit tx: Tx) {
    State { giants } = after  // A new table won't compile until it's listed here.

    by_designer = giants.all_changes(before.giants, (_, _, _) => tx.role >= designer_role)
    tx.guard_rule("only a designer publishes a giant", by_designer)
    tx.guard_rule("a published giant never changes", giants.all_old_rows(before.giants, _ => false))
  }
}
