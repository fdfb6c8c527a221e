// These tests break each rule in `State.rules` on purpose. The routes never do, so nothing else
// would notice if a rule were weakened or removed.
import random
import ./sky
import ./works

// Ann and Bo share the town "t".
fn two_towers() -> State {
  var state = State {}, rng = random.new(1)
  state.towns.put("t", Town { name: "Orlo", sky: sky.invent(edit rng), queue: ["ann", "bo"] })
  for id in ["ann", "bo"] {
    state.towers.put(id, Tower { town: "t", name: "Tom", arbors: works.invent(edit rng) })
  }

  state
}

// Returns whether the rules let `user_id` make this edit.
fn is_allowed(user_id: Str, make_edit: fn(edit State)) -> Bool {
  before = two_towers()
  var after = copy before, tx = saved_state.fake_tx(user_id, Moment.epoch())
  make_edit(edit after)
  saved_state.run_rules(before, after, edit tx)
  tx.broken_rule is none
}

fn State.edit_town(edit self, change: fn(edit Town)) { expect @towns.update("t", change) }
fn State.edit_ann(edit self, change: fn(edit Tower)) { expect @towers.update("ann", change) }

test "a town's sky never changes" {
  expect not is_allowed("ann", state => state.edit_town(town => town.sky.moon.millidays += 1))
}

test "only its restorer changes a tower" {
  expect is_allowed("ann", state => state.towers.remove("ann"))
  expect not is_allowed(each("bo", ""), state => state.towers.remove("ann"))
  expect not is_allowed(each("bo", ""), state => state.edit_ann(tower => tower.name = "Mine"))
}
