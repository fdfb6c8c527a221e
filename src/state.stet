// The stored data, and the rules that every change to it has to follow.
import error
import server/saved_state { Tx }
import server/store
import ./sky { Sky }
import ./works { Arbors }

pub type Name = Text
  where not it.is_blank()
      and it.char_count() <= 40
      and not it.chars.any(c => c.is_unsafe_to_print()), "must be 1 to 40 printable characters"

pub const max_towers = 6

// Restorers in one town share a sky, and compete for its salvage.
pub data Town {
  name: Name,
  sky: Sky,
  queue: List<Text> = [],  // The ids of its restorers, in the order that they'll draft.
}

pub data Tower { town: Text, name: Name, arbors: Arbors }

pub type State {
  pub towns: store.Table<Text, Town> = store.Table(),
  pub towers: store.Table<Text, Tower> = store.Table(),  // by the id of its restorer
}

pub State is store.Tables

pub const database = saved_state.Database<State>.new()

// A restorer's tower, with its town.
pub data Home { restorer: Text, tower: Tower, town: Town }

pub fn State.home(self, restorer: Str) -> Home {
  tower = @towers.get(restorer) else fail error.new(404, "You have no tower.", code: "no_tower")
  town = @towns.get(tower.town) else panic("a town lasts as long as its towers")
  Home { restorer, tower, town }
}

pub State is saved_state.Stored {
  keeps_members = true

  // This runs after every change, whichever route or job made it. If a rule is broken, nothing is
  // saved.
  fn rules(before: State, after: State, edit tx: Tx) {
    // A new table won't compile until it's listed here.
    State { towns, towers } = after

    sky_is_fixed = towns.all_changes(before.towns, (_, was, now) => {
      was is none or now is none or was?.sky == now?.sky
    })

    tx.guard_rule("a town's sky never changes", sky_is_fixed)

    own_tower = towers.all_changes(before.towers, (restorer, _, _) => restorer == tx.user_id)
    tx.guard_rule("only its restorer changes a tower", own_tower)
  }
}
