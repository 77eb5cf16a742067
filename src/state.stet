// The stored data, and the rules that every change to it follows.
import server/private_rows { Private }
import server/saved_state { Tx }
import server/store
import ./bridge { Bridge }

// An account is a team, and its id is the key of the team's bridge.
pub type State { pub bridges: store.Table<Text, Private<Bridge>> = store.Table() }
pub State is store.Tables

pub const database = saved_state.Database<State>.new()

// Deletes a removed team's data. The library calls it as that team.
pub fn State.remove_member(edit self, edit tx: Tx, _member_id: Str) {
  State { bridges: _ } = self  // A new table won't compile until it's listed here.
  @bridges.remove(tx.user_id)
}

pub State is saved_state.Stored {
  keeps_members = true

  fn rules(before: State, after: State, edit tx: Tx) {
    State { bridges } = after  // A new table won't compile until it's listed here.

    only_own_bridge = bridges.all_changes(before.bridges, (team, _, _) => team == tx.user_id)
      and bridges.all_new_values(before.bridges, row => row.owner, team => team == tx.user_id)
    tx.guard_rule("a team can change only its own bridge", only_own_bridge)
  }
}
