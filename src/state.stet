// The stored data, and the rules that every change to it has to pass.
import server/saved_state { Tx }
import server/store

pub type Description = Text where it.size <= 1_000

pub data Component { description: Description }

pub type State { pub components: store.Table<Text, Component> = store.Table() }
pub State is store.Tables

pub const database = saved_state.Database<State>.new()

pub State is saved_state.Stored {
  keeps_members = true

  fn rules(before: State, after: State, edit tx: Tx) {
    // A new table won't compile until it's listed here.
    State { components } = after

    components_stay = components.all_changes(before.components, (_, _, row) => row is not none)
    tx.guard_rule("a component is never removed", components_stay)
  }
}
