// These tests break each rule in `State.rules` on purpose. The routes never do, so nothing else
// would notice if a rule were weakened or removed.
import random
import ./sky
import ./works

const dawn = Moment.epoch() + 60s

fn wheel_of(owner: Str?) -> Wheel {
  Wheel { gear: Gear { teeth: 20, pitch: :fine }, owner, ready_on: 1 }
}

// Ann and Bo share the town "t". Wheel 1 is in the yard, and Ann has wheel 2.
fn two_towers() -> State {
  var state = State {}, rng = random.new(1)
  state.towns.put("t", Town {
    name: "Orlo",
    sky: sky.invent(edit rng),
    day_seconds: 60,
    next_dawn: dawn,
    queue: ["ann", "bo"],
  })

  state.wheels.put(("t", 1), wheel_of(none))
  state.wheels.put(("t", 2), wheel_of("ann"))
  for id in ["ann", "bo"] {
    state.towers.put(id, Tower { town: "t", name: "Tom", arbors: works.invent(edit rng) })
  }

  state
}

// Returns whether the rules let `user_id` make this edit.
fn is_allowed(user_id: Str, make_edit: fn(edit State), now: Moment = dawn) -> Bool {
  before = two_towers()
  var after = copy before, tx = saved_state.fake_tx(user_id, now)
  make_edit(edit after)
  saved_state.run_rules(before, after, edit tx)
  tx.broken_rule is none
}

fn State.edit_town(edit self, change: fn(edit Town)) { expect @towns.update("t", change) }
fn State.edit_ann(edit self, change: fn(edit Tower)) { expect @towers.update("ann", change) }

fn State.edit_wheel(edit self, number: Int, change: fn(edit Wheel)) {
  expect @wheels.update(("t", number), change)
}

fn State.pass_days(edit self, days: Size) {
  @edit_town(town => {
    town.day += days
    town.next_dawn += 60s
  })
}

test "a town's days pass one at a time, and never early" {
  expect is_allowed("", state => state.pass_days(1))
  expect not is_allowed("", state => state.pass_days(1), now: dawn - 1ms)
  expect not is_allowed("", state => state.pass_days(each(0, 2)))
  expect not is_allowed("", state => state.edit_town(town => town.day += 1))
}

test "a wheel keeps its teeth and its date" {
  expect not is_allowed("ann", state => state.edit_wheel(1, wheel => wheel.gear.teeth = 21))
  expect not is_allowed("ann", state => state.edit_wheel(1, wheel => wheel.ready_on = 0))
}

test "a town's sky never changes" {
  expect not is_allowed("ann", state => state.edit_town(town => town.sky.moon.millidays += 1))
}

test "only its restorer changes a tower, apart from what dawn pays" {
  expect is_allowed("ann", state => state.towers.remove("ann"))
  expect not is_allowed(each("bo", ""), state => state.towers.remove("ann"))
  expect not is_allowed(each("bo", ""), state => state.edit_ann(tower => tower.name = "Mine"))
  expect not is_allowed("", state => {
    state.pass_days(1)
    state.edit_ann(tower => if each(true, false) {
      tower.coins -= 1
    } else {
      tower.set_on.moon = 9
    })
  })
}

test "a wheel never passes from its owner" {
  user = each("ann", "bo", "")
  expect not is_allowed(user, state => state.edit_wheel(2, wheel => wheel.owner = "bo"))
  expect not is_allowed(user, state => state.edit_wheel(2, wheel => wheel.owner = none))
}

test "only its owner orders, changes or scraps a wheel" {
  expect is_allowed("ann", state => state.wheels.remove(("t", 2)))
  expect not is_allowed(each("bo", ""), state => state.wheels.remove(("t", 2)))
  expect not is_allowed("bo", state => state.wheels.put(("t", 3), wheel_of("ann")))
}

test "no move is taken while dawn is due" {
  _ = two_towers().home_to_change(saved_state.fake_tx("ann", dawn - 1ms))
  expect two_towers().home_to_change(saved_state.fake_tx("ann", dawn)) fails error.Error {
    status: 409,
    ..,
  }
}

test "mounted wheels fit in their frame" {
  middle = Seat { at: Point { x: 500, y: 400 }, layer: 1 }
  edge = Seat { at: Point { x: 10, y: 400 }, layer: 1 }
  expect is_allowed("ann", state => state.edit_wheel(2, wheel => wheel.seat = middle))
  expect not is_allowed("ann", state => state.edit_wheel(2, wheel => wheel.seat = edge))
}

fn State.pay_ann(edit self, wages: Size) {
  @edit_ann(tower => {
    tower.coins += wages
    tower.earned += wages
  })
}

test "a tower earns only at dawn, and one day's wages at most" {
  expect not is_allowed(each("ann", ""), state => state.pay_ann(1))
  wages = each(40, 41)
  expect (wages == 40) == is_allowed("", state => {
    state.pass_days(1)
    state.pay_ann(wages)
  })
}

test "nobody takes a wheel from the yard before dawn" {
  expect not is_allowed(each("ann", ""), state => state.edit_wheel(1, wheel => wheel.owner = "ann"))
  expect is_allowed("", state => {
    state.pass_days(1)
    state.edit_wheel(1, wheel => wheel.owner = "ann")
  })
}
