// The stored data, and the rules that every change to it has to follow.
import server/saved_state { Tx }
import server/store

pub type Name = Text
  where not it.is_blank()
      and it.char_count() <= 40
      and not it.chars.any(c => c.is_unsafe_to_print()), "must be 1 to 40 printable characters"

pub data Town { name: Name }

pub type State { pub towns: store.Table<Text, Town> = store.Table() }
pub State is store.Tables

pub const database = saved_state.Database<State>.new()

pub State is saved_state.Stored {
  keeps_members = true

  fn rules(before: State, after: State, edit tx: Tx) {
    // A new table won't compile until it's listed here.
    State { towns } = after

    keeps_name = towns.all_changes(before.towns, (_, was, now) => {
      was is none or now is none or was?.name == now?.name
    })

    tx.guard_rule("a town keeps its name", keeps_name)
  }
}
