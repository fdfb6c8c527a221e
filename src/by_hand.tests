// Steps for the tests that build their own State and call the code directly, with no server. That's
// for what the server leaves to chance or would never save, or would take long to reach.
import random
import server/saved_state { Tx }
import ./samples { sample_arbors, sample_hour_train }
import ./sky
import ./state { Seat, State, Tower, Town, Wheel }
import ./works

pub const next_dawn = Moment.epoch() + 60s
pub const midday = next_dawn - 30s

// The town "t" on day 1, with no wheels and no commission. Each restorer in its queue has a new
// tower named "Tom".
pub fn town_of(queue: List<Text>) -> State {
  var state = State {}, rng = random.new(1)
  state.towns.put("t", Town {
    name: "Orlo",
    sky: sky.invent(edit rng),
    day_seconds: 60,
    next_dawn,
    queue,
  })

  for id in queue {
    state.towers.put(id, Tower { town: "t", name: "Tom", arbors: works.invent(edit rng) })
  }

  state
}

// Mounts an exact hour train in the restorer's tower, as three wheels numbered from `first`.
pub fn add_hour_train(edit state: State, restorer: Str, first: Int) {
  expect state.towers.update(restorer, tower => tower.arbors = sample_arbors)
  for i, mount in sample_hour_train() {
    seat = Seat { at: mount.at, layer: mount.layer }
    state.wheels.put(("t", first + i), Wheel {
      gear: mount.gear,
      owner: restorer,
      ready_on: 1,
      seat,
    })
  }
}

// Makes a change as this user, or as the server for "". Returns the first rule that it breaks.
pub fn try_change(
  edit state: State,
  user_id: Str,
  now: Moment,
  change: fn(edit State, edit Tx),
) -> Text? {
  before = copy state
  var tx = saved_state.fake_tx(user_id, now)
  change(edit state, edit tx)
  saved_state.run_rules(before, state, edit tx)
  tx.broken_rule.map(rule => "{rule}")
}
