// These tests break each rule in `State.rules` on purpose. The routes never do, so nothing else
// would notice if a rule were weakened or removed. Each test names the rule that has to refuse, or
// another rule could cover for it. They're under the same headings as in rules.stet.
import ./by_hand { add_hour_train, midday, next_dawn, town_of, try_change }
import ./samples { coarse, exact_entry, fine, fine_at, rough_entry }
import ./sky

fn wheel_of(owner: Str?) -> Wheel { Wheel { gear: fine(20), owner, ready_on: 1 } }

fn ending_on(last_day: Size, millidays: sky.Period = 7_250) -> Commission {
  Commission { cycle: sky.Cycle { millidays, direction: :clockwise }, last_day }
}

// Ann and Bo share a town. Wheel 1 is in the yard, and Ann has wheel 2.
fn two_towers() -> State {
  var state = town_of(["ann", "bo"])
  _ = state.towns.update("t", town => town.commission = ending_on(10))
  state.wheels.put(("t", 1), wheel_of(none))
  state.wheels.put(("t", 2), wheel_of("ann"))
  state
}

fn edited(change: fn(edit State)) -> State {
  var state = two_towers()
  change(edit state)
  state
}

// Returns the first rule that `user_id` would break by this edit.
fn broken_by(
  user_id: Str,
  make_edit: fn(edit State),
  now: Moment = midday,
  before: State = two_towers(),
) -> Text? {
  var after = copy before
  try_change(edit after, user_id, now, (state, _) => make_edit(edit state))
}

// The same, for an edit in the change that ends the day.
fn broken_at_dawn(make_edit: fn(edit State), before: State = two_towers()) -> Text? {
  broken_by("", state => {
    state.pass_days(1)
    make_edit(edit state)
  }, next_dawn, before)
}

fn State.edit_town(edit self, change: fn(edit Town)) { expect @towns.update("t", change) }
fn State.edit_ann(edit self, change: fn(edit Tower)) { expect @towers.update("ann", change) }

fn State.edit_wheel(edit self, number: Int, change: fn(edit Wheel)) {
  expect @wheels.update(("t", number), change)
}

fn State.pass_days(edit self, days: Size) {
  @edit_town(town => {
    town.day += days
    town.next_dawn += 60s
  })
}

fn State.draft(edit self, number: Int, restorer: Str) {
  @edit_wheel(number, wheel => {
    wheel.owner = restorer
    wheel.salvaged = true
  })
}

fn State.scrap(edit self, number: Int, coins: Size = 2) {
  @wheels.remove(("t", number))
  @edit_ann(tower => tower.coins += coins)
}

fn State.leave(edit self, restorer: Str) {
  @towers.remove(restorer)
  @edit_town(town => town.queue.retain(id => id != restorer))
  for (number, _) in @wheels_of("t", restorer) { @wheels.remove(("t", number)) }
}

// Ann orders wheel 3, whose price is 9 coins.
fn State.order(edit self, coins: Size = 9, ready_on: Size = 2, seat: Seat? = none) {
  @wheels.put(("t", 3), Wheel { ..wheel_of("ann"), ready_on, seat })
  @edit_ann(tower => tower.coins -= coins)
}

fn State.pay(edit self, restorer: Str, coins: Int) {
  expect @towers.update(restorer, tower => {
    tower.coins += coins
    tower.earned += coins
  })
}

// Cy takes a tower.
fn State.settle_cy(edit self, change: fn(edit Tower)) {
  var tower = Tower {
    ..@home("ann").tower,
    name: "Cy's",
    set_on: PerDial { hours: 1, moon: 1, seasons: 1 },
  }

  change(edit tower)
  @towers.put("cy", tower)
  @edit_town(town => town.queue.push("cy"))
}

const middle = Seat { at: Point { x: 500, y: 400 }, layer: 1 }

fn State.note_rates(edit self) {
  ann = @home("ann")
  rates = @clock(ann).dial_rates(ann.tower.arbors)
  @edit_ann(tower => tower.rates_at_last_dawn = rates)
}

// Ann's first layout of the day moves just this wheel.
fn State.move_wheel(edit self, number: Int, seat: Seat?) {
  @note_rates()
  @edit_wheel(number, wheel => wheel.seat = seat)
}

// Wheels 11 to 13 have driven Ann's hour dial exactly since yesterday ended.
fn with_hour_train() -> State { edited(state => add_hour_train(edit state, "ann", 11)) }

// ---- Days ----

test "a town's sky never changes" {
  rule = "a town's sky never changes"
  expect broken_by("ann", state => state.edit_town(town => town.sky.moon.millidays += 1)) == rule
}

test "a town's days pass one at a time, and never early" {
  rule = "a town's days pass one at a time, and never early"
  expect broken_by("", state => state.pass_days(1), next_dawn) is none
  expect broken_by("", state => state.pass_days(1), next_dawn - 1ms) == rule
  expect broken_by("", state => state.pass_days(each(0, 2)), next_dawn) == rule
  expect broken_by("", state => state.edit_town(town => town.day += 1), next_dawn) == rule
  expect broken_at_dawn(state => state.edit_town(town => town.next_dawn += each(-1s, 1s))) == rule
  expect broken_by("ann", state => state.edit_town(town => town.day_seconds = 1)) == rule
}

test "no move counts toward a day that's over" {
  rule = "no move counts toward a day that's over"
  expect broken_by("ann", state => state.edit_ann(tower => tower.wishes = [1]), next_dawn - 1ms)
    is none
  expect broken_by("ann", state => state.edit_ann(tower => tower.wishes = [1]), next_dawn) == rule
  expect broken_by("ann", state => state.move_wheel(2, middle), next_dawn) == rule
  expect broken_by("cy", state => state.settle_cy(_ => {}), next_dawn - 1ms) is none
  expect broken_by("cy", state => state.settle_cy(_ => {}), next_dawn) == rule
  expect broken_by("ann", state => state.leave("ann"), next_dawn) is none
}

test "no move is taken while dawn is due" {
  _ = two_towers().home_to_change(saved_state.fake_tx("ann", next_dawn - 1ms))
  expect two_towers().home_to_change(saved_state.fake_tx("ann", next_dawn)) fails error.Error {
    status: 409,
    ..,
  }
}

// ---- Owning wheels ----

test "a wheel keeps its teeth and its date" {
  rule = "a wheel keeps its teeth and its date"
  expect broken_by("ann", state => state.edit_wheel(1, wheel => wheel.gear.teeth = 21)) == rule
  expect broken_by("ann", state => state.edit_wheel(1, wheel => wheel.ready_on = 0)) == rule
}

test "a wheel never passes from its owner" {
  rule = "a wheel never passes from its owner"
  user = each("ann", "bo", "")
  expect broken_by(user, state => state.edit_wheel(2, wheel => wheel.owner = "bo")) == rule
  expect broken_by(user, state => state.edit_wheel(2, wheel => wheel.owner = none)) == rule
}

test "only its owner orders, changes or scraps a wheel" {
  rule = "only its owner orders, changes or scraps a wheel"
  expect broken_by("ann", state => state.scrap(2)) is none
  expect broken_by(each("bo", ""), state => state.wheels.remove(("t", 2))) == rule
  expect broken_by("bo", state => state.wheels.put(("t", 3), wheel_of("ann"))) == rule
}

test "a restorer has 40 wheels at most" {
  owned = each(39, 40)
  var stocked =
    edited(state => for i in 1..owned { state.wheels.put(("t", 100 + i), wheel_of("ann")) })
  stocked.edit_ann(tower => tower.wishes = [1])
  rule: Text? = if owned == 40 { "a restorer has 40 wheels at most" } else { none }
  expect broken_by("ann", state => state.order(), before: stocked) == rule
  expect broken_at_dawn(state => state.draft(1, "ann"), stocked) == rule

  // Only a full rack is passed over.
  expect (broken_at_dawn(_ => {}, stocked) is none) == (owned == 40)
}

// ---- Towers ----

test "only its restorer changes a tower, apart from what dawn pays" {
  rule = "only its restorer changes a tower, apart from what dawn pays"
  other = each("bo", "")
  expect broken_by("ann", state => state.leave("ann")) is none
  expect broken_by(other, state => state.towers.remove("ann")) == rule
  expect broken_by(other, state => state.edit_ann(tower => tower.name = "Mine")) == rule
  expect broken_at_dawn(state => state.edit_ann(tower => tower.coins -= 1)) == rule
  expect broken_at_dawn(state => state.edit_ann(tower => tower.wishes = [1])) == rule
}

test "a tower keeps its town and its shafts" {
  rule = "a tower keeps its town and its shafts"
  expect broken_by("ann", state => state.edit_ann(tower => tower.town = "u")) == rule
  expect broken_by("ann", state => state.edit_ann(tower => tower.arbors.moon.x += 1)) == rule
}

// ---- Names ----

test "a new name has a visible letter or digit" {
  rule = "a new name has a visible letter or digit"
  blank = "\u{3164}"
  expect broken_by("cy", state => state.settle_cy(tower => tower.name = blank)) == rule
  expect broken_by("ann", state => state.edit_ann(tower => tower.name = blank)) == rule
  expect broken_by("ann", state => state.edit_town(town => town.name = blank)) == rule
  expect broken_by("cy", state => state.towns.put("u", Town {
    ..state.home("ann").town,
    name: blank,
  })) == rule
}

test "no tower takes the name of another in its town" {
  rule = "no tower takes the name of another in its town"
  expect broken_by("cy", state => state.settle_cy(tower => tower.name = each("Tom", " T OM")))
    == rule
  settled = edited(state => state.settle_cy(_ => {}))
  expect broken_by("ann", state => state.edit_ann(tower => tower.name = "CY'S"), before: settled)
    == rule
}

// ---- Layouts ----

test "a wheel is only mounted by its owner, in their own tower" {
  rule = "a wheel is only mounted by its owner, in their own tower"
  mounted = Wheel { ..wheel_of("ann"), seat: middle }
  expect broken_by("ann", state => state.order(seat: middle)) == rule
  expect broken_at_dawn(state => state.wheels.put(("t", 1), mounted)) == rule
  abroad = edited(state => state.wheels.put(("u", 1), wheel_of("ann")))
  expect broken_by("ann", state => state.wheels.put(("u", 1), mounted), before: abroad) == rule
}

test "mounted wheels fit in their frame" {
  rule = "mounted wheels fit in their frame"
  edge = Seat { at: Point { x: 10, y: 400 }, layer: 1 }
  expect broken_by("ann", state => state.move_wheel(2, middle)) is none
  expect broken_by("ann", state => state.move_wheel(2, edge)) == rule
}

// ---- Runs ----

test "a new tower has 100 coins, and no run" {
  rule = "a new tower has 100 coins, and no run"
  expect broken_by("cy", state => state.settle_cy(_ => {})) is none
  expect broken_by("cy", state => state.settle_cy(tower => tower.coins = 101)) == rule
  expect broken_by("cy", state => state.settle_cy(tower => tower.set_on.seasons = 0)) == rule
}

// Ann has taken the idler out of her hour train today.
fn with_stopped_train() -> State {
  var state = with_hour_train()
  state.move_wheel(12, none)
  state
}

test "a new layout restarts no dial, and the last dawn's rates are remembered" {
  rule = "a new layout restarts no dial, and the last dawn's rates are remembered"
  (running, stopped) = (with_hour_train(), with_stopped_train())
  expect broken_by("ann", state => state.move_wheel(12, none), before: running) is none
  expect broken_by("ann", state => {
    state.move_wheel(12, none)
    state.edit_ann(tower => tower.set_on.set(each(Dial.all), 1))
  }, before: running) == rule

  // The rates aren't noted, are noted too late, are noted again, or are forgotten.
  expect broken_by(
    "ann",
    state => state.edit_wheel(12, wheel => wheel.seat = none),
    before: running,
  ) == rule
  expect broken_by("ann", state => {
    state.edit_wheel(12, wheel => wheel.seat = none)
    state.note_rates()
  }, before: running) == rule

  expect broken_by("ann", state => state.note_rates(), before: stopped) == rule
  expect broken_by(
    "ann",
    state => state.edit_ann(tower => tower.rates_at_last_dawn = none),
    before: stopped,
  ) == rule
}

test "a dial's run only ever starts over from today" {
  rule = "a dial's run only ever starts over from today"
  var later = two_towers()
  later.edit_town(town => town.day = 9)
  later.edit_ann(tower => tower.set_on = PerDial { hours: 5, moon: 5, seasons: 5 })
  (dial, day) = (each(Dial.all), each(4, 8, 9, 10))
  broken =
    broken_by("ann", state => state.edit_ann(tower => tower.set_on.set(dial, day)), before: later)
  expect if day == 9 { broken is none } else { broken == rule }
  if day != 9 {
    expect broken_at_dawn(state => state.edit_ann(tower => tower.set_on.set(dial, day)), later)
      == rule
  }
}

test "dawn restarts just the dials whose rates differ from the last dawn's" {
  rule = "dawn restarts just the dials whose rates differ from the last dawn's"
  set_on = each(PerDial { hours: 1 }, PerDial {}, PerDial { hours: 1, seasons: 1 })
  forgets_rates = each(true, false)
  broken = broken_at_dawn(
    state => state.edit_ann(tower => {
      tower.set_on = set_on
      if forgets_rates { tower.rates_at_last_dawn = none }
    }),
    with_stopped_train(),
  )

  expect if set_on == PerDial { hours: 1 } and forgets_rates {
    broken is none
  } else {
    broken == rule
  }

  // Here no layout was sent.
  expect broken_at_dawn(state => state.edit_ann(tower => tower.set_on.moon = 1)) == rule
}

// ---- The cutter ----

test "a new wheel has to be cut before it's used" {
  rule = "a new wheel has to be cut before it's used"
  expect broken_by("ann", state => state.order()) is none
  expect broken_by("ann", state => state.order(ready_on: 1)) == rule
  ordered = edited(state => state.order())
  expect broken_by("ann", state => state.move_wheel(3, middle), before: ordered) == rule
}

test "an ordered wheel has a place in its owner's tower" {
  rule = "an ordered wheel has a place in its owner's tower"
  huge = Wheel { gear: coarse(120), owner: "ann", ready_on: 2 }
  expect broken_by("ann", state => {
    state.wheels.put(("t", 3), huge)
    state.edit_ann(tower => tower.coins -= 34)
  }) == rule

  // Salvage needs no place.
  stocked = edited(state => {
    state.wheels.put(("t", 3), Wheel { ..huge, owner: none })
    state.edit_ann(tower => tower.wishes = [3])
  })

  expect broken_at_dawn(state => state.draft(3, "ann"), stocked) is none

  // Nor does a wheel that was ordered before there was this rule.
  ordered = edited(state => state.wheels.put(("t", 3), huge))
  expect broken_at_dawn(_ => {}, ordered) is none
  expect broken_by("ann", state => state.scrap(2), before: ordered) is none
}

test "only a wheel on the rack is scrapped" {
  rule = "only a wheel on the rack is scrapped"
  busy = edited(state => {
    state.order()
    state.edit_wheel(2, wheel => wheel.seat = middle)
  })

  expect broken_by("ann", state => state.scrap(each(2, 3)), before: busy) == rule
  expect broken_by("ann", state => state.leave("ann"), before: busy) is none
}

// ---- Pay ----

const paid_in_full = "dawn pays each tower just what it earned or won"

test "a tower earns only at dawn, and one day's wages at most" {
  rule = "a tower earns only at dawn, and one day's wages at most"
  expect broken_by("ann", state => state.pay("ann", 1)) == rule
  expect broken_by("", state => state.pay("ann", 1)) is not none
  expect broken_at_dawn(state => state.pay("ann", 40)) == paid_in_full
  expect broken_at_dawn(state => state.pay("ann", 41)) == rule
}

test "coins only go to the cutter, and come from wages or scrap" {
  rule = "coins only go to the cutter, and come from wages or scrap"
  for coins in [99, 101] {
    expect broken_by("ann", state => state.edit_ann(tower => tower.coins = coins)) == rule
  }

  for coins in [0, 8, 10] { expect broken_by("ann", state => state.order(coins)) == rule }
  for coins in [0, 1, 3] {
    expect broken_by("ann", state => state.scrap(2, coins)) == rule
  }

  expect broken_by("ann", state => {
    state.scrap(2)
    state.order()
  }) is none

  // Ending the day is no way around it.
  expect broken_by("ann", state => {
    state.pass_days(1)
    state.edit_ann(tower => tower.coins += 1)
  }, next_dawn) is not none
}

test "dawn pays each tower just what it earned or won" {
  expect broken_at_dawn(state => state.pay("ann", 2), with_hour_train()) is none
  expect broken_at_dawn(state => state.pay("ann", each(0, 1, 4)), with_hour_train()) == paid_in_full
}

// ---- The draft ----

// Wheels 1, 4 and 5 are in the yard, and Ann is ahead of Bo.
fn broken_by_draft(anns_wishes: List<Int>, bos_wishes: List<Int>, given: [(Int, Str)]) -> Text? {
  evening = edited(state => {
    for number in [4, 5] { state.wheels.put(("t", number), wheel_of(none)) }
    state.edit_ann(tower => tower.wishes = anns_wishes)
    expect state.towers.update("bo", tower => tower.wishes = bos_wishes)
  })

  broken_at_dawn(state => for (number, owner) in given { state.draft(number, owner) }, evening)
}

test "nobody takes a wheel from the yard before dawn" {
  rule = "nobody takes a wheel from the yard before dawn"
  expect broken_by("ann", state => state.edit_wheel(1, wheel => wheel.owner = "ann")) is not none
  expect broken_by("", state => state.edit_wheel(1, wheel => wheel.owner = "ann")) == rule
  expect broken_by_draft([1], [], [(1, "ann")]) is none
}

test "dawn gives a restorer one wheel at most, which they wished for" {
  rule = "dawn gives a restorer one wheel at most, which they wished for"
  expect broken_by_draft([1], [], [(1, "ann"), (4, "bo")]) == rule
  expect broken_by_draft([1, 4], [], [(1, "ann"), (4, "ann")]) == rule
  expect broken_by(
    "ann",
    state => {
      state.pass_days(1)
      state.wheels.put(("t", 3), Wheel { ..wheel_of("ann"), ready_on: 9 })
    },
    next_dawn,
    edited(state => state.edit_ann(tower => tower.wishes = [3])),
  ) == rule
}

test "a wheel that you'd have liked better went to someone ahead of you" {
  rule = "a wheel that you'd have liked better went to someone ahead of you"
  expect broken_by_draft([1, 4], [2, 1, 5, 4], [(1, "ann"), (5, "bo")]) is none
  expect broken_by_draft([1], [1], [(1, "ann")]) is none
  expect broken_by_draft([1, 4], [1, 4], [(4, "ann"), (1, "bo")]) == rule
  expect broken_by_draft([1, 4], [], [(4, "ann")]) == rule
  expect broken_by_draft([1], [1, 4], [(1, "ann")]) == rule

  // A wheel that she already had doesn't count as what she got.
  expect broken_by_draft([2, 1], [], []) == rule
}

test "nobody jumps the queue between dawns" {
  rule = "nobody jumps the queue between dawns"
  expect broken_at_dawn(state => state.edit_town(town => town.queue.reverse())) is none
  expect broken_by("bo", state => state.edit_town(town => town.queue.reverse())) == rule
  expect broken_by("bo", state => state.edit_town(town => town.queue = ["bo"])) == rule
  expect broken_by("cy", state => state.edit_town(town => town.queue.insert(0, "cy"))) == rule
}

// ---- Salvage and gifts ----

test "a wheel is salvaged just if it was drafted" {
  rule = "a wheel is salvaged just if it was drafted"
  wished = edited(state => state.edit_ann(tower => tower.wishes = [1]))
  expect broken_at_dawn(state => state.draft(1, "ann"), wished) is none
  expect broken_at_dawn(state => state.edit_wheel(1, wheel => wheel.owner = "ann"), wished) == rule
  expect broken_by("ann", state => state.edit_wheel(each(1, 2), wheel => wheel.salvaged = true))
    == rule
  expect broken_by("ann", state => {
    state.order()
    state.edit_wheel(3, wheel => wheel.salvaged = true)
  }) == rule

  drafted = edited(state => state.draft(1, "ann"))
  expect broken_by(
    "ann",
    state => state.edit_wheel(1, wheel => wheel.salvaged = false),
    before: drafted,
  ) == rule
}

// Ann is paid for wheel 2, and these reach the yard.
fn State.give(edit self, arrivals: [Wheel], coins: Size = 2) {
  @scrap(2, coins)
  for i, wheel in arrivals { @wheels.put(("t", 3 + i), wheel) }
}

test "a wheel that's given to the yard arrives today, in place of a salvaged one like it" {
  rule = "a wheel that's given to the yard arrives today, in place of a salvaged one like it"
  drafted = edited(state => state.draft(2, "ann"))
  gift = wheel_of(none)
  expect broken_by("ann", state => state.give([gift]), before: drafted) is none
  expect broken_by("ann", state => state.give([gift])) == rule  // Here wheel 2 is cut.
  expect broken_by("ann", state => state.give([gift, gift]), before: drafted) == rule
  expect broken_by("ann", state => state.wheels.put(("t", 3), gift), before: drafted) == rule
  for other in [
    Wheel { ..gift, gear: fine(21) },
    Wheel { ..gift, gear: coarse(20) },
    Wheel { ..gift, ready_on: 2 },
  ] {
    expect broken_by("ann", state => state.give([other]), before: drafted) == rule
  }

  // The rules of scrap cover who gives it, and what they're paid.
  expect broken_by("bo", state => state.give([gift]), before: drafted)
    == "only its owner orders, changes or scraps a wheel"
  expect broken_by("ann", state => state.give([gift], each(0, 4)), before: drafted)
    == "coins only go to the cutter, and come from wages or scrap"
}

// ---- Entries ----

// Gives the restorer a salvaged wheel for each mount, numbered from `first`. Returns them as an
// entry.
fn State.stock(edit self, restorer: Str, first: Int, plan: [Mount]) -> List<Entered> {
  for i, mount in plan {
    @wheels.put(("t", first + i), Wheel { ..wheel_of(restorer), gear: mount.gear, salvaged: true })
  }

  List.filled_by(plan.size, i => Entered { wheel: first + i, mount: plan[i] })
}

// Ann enters this plan as wheels 11 and up, once `prepare` has changed the state or the entry.
fn broken_by_entry(
  prepare: fn(edit State, edit List<Entered>),
  plan: [Mount] = rough_entry(),
) -> Text? {
  var stocked = two_towers()
  var entry = stocked.stock("ann", 11, plan)
  prepare(edit stocked, edit entry)
  broken_by("ann", state => state.edit_ann(tower => tower.entry = entry), before: stocked)
}

test "an entry is made of its restorer's own loose wheels" {
  rule = "an entry is made of its restorer's own loose wheels"
  expect broken_by_entry((_, _) => {}) is none
  expect broken_by_entry((state, _) => state.wheels.remove(("t", 14))) == rule
  expect broken_by_entry((state, _) => state.edit_wheel(14, wheel => wheel.owner = "bo")) == rule
  expect broken_by_entry((state, _) => state.edit_wheel(14, wheel => wheel.gear.teeth = 8)) == rule
  expect broken_by_entry((state, _) => state.edit_wheel(14, wheel => wheel.ready_on = 2)) == rule
  expect broken_by_entry((state, _) => state.edit_wheel(14, wheel => wheel.seat = middle)) == rule
  expect broken_by_entry((_, entry) => entry[3].wheel = 12) == rule
}

test "an entry fits, keeps time and has one cut wheel at most" {
  rule = "an entry fits, keeps time and has one cut wheel at most"
  cut = each(1, 2)
  broken = broken_by_entry((state, _) => {
    for i in 0..cut { state.edit_wheel(11 + i, wheel => wheel.salvaged = false) }
  })

  expect if cut == 1 { broken is none } else { broken == rule }
  expect broken_by_entry((_, _) => {}, rough_entry() + [fine_at(8, 5, 5, 1)]) == rule
  other: Commission? = each(none, ending_on(10, 7_251), ending_on(10, 7_149))
  expect broken_by_entry((state, _) => state.edit_town(town => town.commission = other)) == rule
}

// Ann's rough entry is wheels 11 to 14, and Bo's exact one is 21 to 24.
fn two_entries(last_day: Size) -> State {
  edited(state => {
    _ = state.towns.update("t", town => town.commission = ending_on(last_day))
    for (restorer, first, plan) in [("ann", 11, rough_entry()), ("bo", 21, exact_entry())] {
      entry = state.stock(restorer, first, plan)
      _ = state.towers.update(restorer, tower => tower.entry = entry)
    }
  })
}

test "an entered wheel isn't mounted, and is only lost by winning" {
  rule = "an entered wheel isn't mounted, and is only lost by winning"
  entered = two_entries(10)
  expect broken_by("ann", state => state.scrap(11), before: entered) == rule
  expect broken_by("ann", state => state.move_wheel(11, middle), before: entered) == rule
  expect broken_by("ann", state => state.scrap(2), before: entered) is none
  expect broken_by("ann", state => state.leave("ann"), before: entered) is none
}

fn State.end_entry(edit self, restorer: Str) {
  expect @towers.update(restorer, tower => tower.entry.clear())
}

test "dawn ends an entry just when it ends its commission" {
  rule = "dawn ends an entry just when it ends its commission"
  expect broken_at_dawn(_ => {}, two_entries(2)) is none
  expect broken_at_dawn(state => state.end_entry("ann"), two_entries(2)) == rule
  kept = two_entries(1).home(each("ann", "bo"))
  expect broken_by_judging(state => {
    expect state.towers.update(kept.restorer, tower => tower.entry = kept.tower.entry)
  }) == rule
}

// ---- Commissions ----

const in_turn = "commissions follow one another, and each is open for ten days"

test "an open commission doesn't change" {
  other: Commission? = each(none, ending_on(11), ending_on(10, 7_251))
  expect broken_by("ann", state => state.edit_town(town => town.commission = other)) == in_turn
  expect broken_at_dawn(state => state.edit_town(town => town.commission = other)) == in_turn
  early = Verdict { commission: ending_on(10) }
  expect broken_at_dawn(state => state.edit_town(town => town.last_commission = early)) == in_turn
  expect broken_by("", state => state.towns.put("u", state.home("ann").town)) == in_turn
}

// Puts the commission that ends with day 1 on record, and opens the next.
fn State.renew(edit self, next: Commission? = ending_on(11)) {
  @edit_town(town => {
    town.last_commission = town.commission.map(commission => Verdict { commission })
    town.commission = next
  })
}

test "dawn opens a commission for ten days, if the last has ended or there was none" {
  ended: Commission? = each(none, ending_on(1))
  evening = edited(state => state.edit_town(town => town.commission = ended))
  expect broken_at_dawn(state => state.renew(), evening) is none
  expect broken_by("ann", state => state.renew(), before: evening) == in_turn
  wrong: Commission? =
    each(ended, none, ending_on(10), ending_on(12), ending_on(11, 1_999), ending_on(11, 20_001))
  expect broken_at_dawn(state => state.renew(wrong), evening) == in_turn

  unrecorded =
    broken_at_dawn(state => state.edit_town(town => town.commission = ending_on(11)), evening)
  expect if ended is none { unrecorded is none } else { unrecorded == in_turn }
}

fn State.record(edit self, winner: Winner?) {
  @edit_town(town => town.last_commission = Verdict { commission: ending_on(1), winner })
}

// Judges the two entries rightly, in Bo's favor, and then makes this edit in the same dawn.
fn broken_by_judging(make_edit: fn(edit State), evening: State = two_entries(1)) -> Text? {
  broken_at_dawn(state => {
    state.renew()
    state.record(Winner { tower: "Tom", mounts: exact_entry() })
    state.pay("bo", 200)
    for restorer in ["ann", "bo"] { state.end_entry(restorer) }
    for number in 21..=24 { state.wheels.remove(("t", number)) }
    make_edit(edit state)
  }, evening)
}

test "one prize is paid, to the best entry, as its last day ends" {
  expect broken_by_judging(_ => {}) is none
  expect broken_by_judging(state => state.pay("ann", 200)) == paid_in_full
  expect broken_by_judging(state => state.pay("bo", 1)) == paid_in_full
  expect broken_by_judging(state => {
    state.pay("bo", -200)
    _ = state.stock("bo", 21, exact_entry())
    state.pay("ann", each(0, 200))
  }) == paid_in_full

  daily = "a tower earns only at dawn, and one day's wages at most"
  expect broken_by_judging(state => state.pay("bo", 200)) == daily
  expect broken_at_dawn(state => state.pay("bo", 200), two_entries(2)) == daily
  expect broken_by("bo", state => state.pay("bo", 200), before: two_entries(1)) == daily
}

test "dawn takes no wheel but those of the winning entry" {
  var evening = two_entries(1)
  evening.wheels.put(("t", 25), wheel_of("bo"))
  expect broken_by_judging(state => state.wheels.remove(("t", each(2, 11, 25))), evening)
    == "only its owner orders, changes or scraps a wheel"
}

test "the winning clock leaves the game, and goes on record" {
  rule = "the winning clock leaves the game, and goes on record"
  expect broken_by_judging(state => _ = state.stock("bo", 21, exact_entry()[..1])) == rule
  wrong: Winner? = each(
    none,
    Winner { tower: "Zyt", mounts: exact_entry() },
    Winner { tower: "Tom", mounts: rough_entry() },
  )
  expect broken_by_judging(state => state.record(wrong)) == rule

  unentered = edited(state => state.edit_town(town => town.commission = ending_on(1)))
  expect broken_at_dawn(state => {
    state.renew()
    state.record(Winner { tower: "Tom", mounts: exact_entry() })
  }, unentered) == rule
}

test "the winning wheels make no room in that dawn's draft" {
  var evening = two_entries(1)
  evening.wheels.put(("t", 4), wheel_of(none))
  expect evening.towers.update("bo", tower => tower.wishes = [1, 4])
  expect broken_by_judging(state => state.draft(1, "bo"), evening) is none
  expect broken_by_judging(state => for number in [1, 4] { state.draft(number, "bo") }, evening)
    == "dawn gives a restorer one wheel at most, which they wished for"
  for i in 0..36 { evening.wheels.put(("t", 100 + i), wheel_of("bo")) }
  expect broken_by_judging(state => state.draft(1, "bo"), evening)
    == "a restorer has 40 wheels at most"
}
