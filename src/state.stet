// The stored data, and the rules that every change to it follows.
import server/saved_state { Tx }
import server/store
import ./access
import ./forecast { Km }

pub type Name = Text where not it.is_blank() and it.char_count() <= 100

pub data River { name: Name, length_km: Km }

pub type State { pub rivers: store.Table<Text, River> = store.Table() }
pub State is store.Tables

pub const database = saved_state.Database<State>.new()

pub State is saved_state.Stored {
  keeps_members = true

  // This runs after every change, whichever route made it. If a rule is broken, nothing is saved.
  fn rules(before: State, after: State, edit tx: Tx) {
    // A new table won't compile until it's listed here.
    State { rivers } = after

    is_officer = access.is_officer(tx.role)
    rivers_by_officers = rivers.all_changes(before.rivers, (_, _, _) => is_officer)
    tx.guard_rule("only a duty officer changes a river", rivers_by_officers)
  }
}
