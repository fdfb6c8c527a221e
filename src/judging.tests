import server/scenarios { TestClient, becomes_true, kill, move_clock, start, wait }
import ./by_hand { next_dawn, town_of, try_change }
import ./dawn
import ./helpers {
  cut, found, get_cut, hour_train, join, number_at, pass_days, put_entry, put_works, refusal,
  short_day, sign_up, wait_for_day, wish_for, with_server,
}
import ./samples { exact_entry, fine, idle_pinion, rough_entry }
import ./staging { get_salvage, open_commission, wish_for_salvage }
import ./views

test "a town's first commission opens on day 2, and each makes way for the next" with scenarios {
  with_server(() => {
    ann = sign_up("ann")
    town = found(ann, "Orlo")
    expect not ann.get(town).contains("commission")
    pass_days(1)
    first = ann.get(town)
    expect first.int_at("commission.last_day") == 11 and first.int_at("commission.prize") == 200
    expect 2.0 <= number_at(first, "commission.days_per_turn") <= 20.0
    expect first.json_at("commission.drive") == `{"at":{"x":350,"y":400},"turns_per_day":1}`
    expect first.json_at("commission.dial") == `{"at":{"x":650,"y":400}}`

    pass_days(9)
    expect ann.get(town).json_at("commission") == first.json_at("commission")
    expect not ann.get(town).contains("last_commission")

    pass_days(1)
    next = ann.get(town)
    expect next.int_at("day") == 12 and next.int_at("commission.last_day") == 21
    expect not next.contains("winner") and ann.get("/tower").int_at("coins") == 100
    for field in ["days_per_turn", "direction", "last_day"] {
      expect next.json_at("last_commission.{field}") == first.json_at("commission.{field}")
    }
  })
}

test "the truest entry wins the prize and leaves the game, and the other goes back" with scenarios {
  leaves_first = each(false, true)
  with_server(() => {
    (ann, bob) = (sign_up("ann"), sign_up("bob"))
    town = found(ann, "Orlo")
    _ = join(bob, town, "Zyt")
    _ = put_works(bob, get_cut(bob, hour_train(bob)))
    wait_for_day(ann, 11)
    open_commission(ann)
    rough = wish_for_salvage(ann, rough_entry())
    padded = get_salvage(bob, exact_entry() + [idle_pinion()])
    anns_rack = ann.get("/tower").json_at("wheels")
    expect put_entry(ann, rough).status() == 200 and put_entry(bob, padded).status() == 200
    wait_for_day(ann, 21)
    evening = bob.get("/tower")
    if leaves_first { _ = bob.delete("/tower") }
    pass_days(1)
    (anns, result) = (ann.get("/tower"), ann.get(town).json_at("last_commission"))
    if leaves_first {
      expect anns.int_at("coins") == 300 and anns.int_at("wheels.size") == 0
      expect ann.get(town).json_at("last_commission.winner")
        == `{"tower":"Orlo","minutes_gained_per_day":10,"wheels":4}`
      return
    }

    bobs = bob.get("/tower")
    for total in ["coins", "earned"] { expect bobs.int_at(total) == evening.int_at(total) + 204 }
    expect bobs.json_at("diary.0")
      == `{"day":21,"wages":{"hours":4,"moon":0,"seasons":0},"prize":200}`
    expect bobs.int_at("wheels.size") == 3 and not bobs.contains("entry")
    expect anns.json_at("wheels") == anns_rack and anns.int_at("coins") == 100
    expect not anns.contains("entry") and not anns.contains("prize")
    expect result
      == `{"days_per_turn":7.25,"direction":"clockwise","last_day":21,"winner":{"tower":"Zyt","minutes_gained_per_day":0,"wheels":5}}`
    _ = bob.delete("/tower")
    pass_days(1)
    expect ann.get(town).json_at("last_commission") == result
  })
}

// The places in the queue, which the standings give in order of earnings.
fn draft_place(client: TestClient, town: Str, tower: Str) -> Int? {
  seen = client.get(town)
  for i in 0..seen.int_at("standings.size") {
    if seen.text_at("standings.{i}.tower") == tower {
      return seen.int_at("standings.{i}.draft_place")
    }
  }

  none
}

test "a tie goes to fewer wheels, and then by the queue before that dawn's draft" with scenarios {
  set_time_limit(120s)
  is_full = each(false, true)
  with_server(() => {
    (ann, bob, cy) = (sign_up("ann"), sign_up("bob"), sign_up("cy"))
    town = found(ann, "Ann's")
    _ = join(bob, town, "Bob's")
    _ = join(cy, town, "Cy's")
    if is_full {
      for _ in 0..16 { _ = cut(bob, 8) }
      _ = wish_for_salvage(bob, List.filled(20, idle_pinion()))
    }

    // Each drafts their last wheel in turn, which leaves the queue in that order.
    padded = get_salvage(ann, exact_entry() + [idle_pinion()])
    wait_for_day(ann, 21)
    open_commission(ann)
    bobs = get_salvage(bob, exact_entry())
    cys = get_salvage(cy, exact_entry())
    for (client, layout) in [(ann, padded), (cy, cys), (bob, bobs)] {
      expect put_entry(client, layout).status() == 200
    }

    wait_for_day(ann, 31)
    expect ["Ann's", "Bob's", "Cy's"].map(tower => draft_place(ann, town, tower)) == [1, 2, 3]
    evening = wish_for(bob, [ann.get(town).int_at("yard.0.wheel")])
    expect evening.int_at("wheels.size") == if is_full { 40 } else { 4 }
    pass_days(1)
    expect ann.get(town).text_at("last_commission.winner.tower") == "Bob's"
    expect [ann, bob, cy].map(client => client.get("/tower").int_at("earned")) == [0, 200, 0]
    expect bob.get("/tower").int_at("wheels.size") == if is_full { 36 } else { 1 }
    expect draft_place(ann, town, "Bob's") == if is_full { 2 } else { 3 }
  })
}

// Founds a town, and enters an exact clock for its first commission. Returns the town's path.
fn enter_on_day_10(client: TestClient) -> Text {
  town = found(client, "Orlo")
  open_commission(client)
  exact = get_salvage(client, exact_entry())
  wait_for_day(client, 10)
  expect put_entry(client, exact).status() == 200
  town
}

test "after an outage, each commission is judged at its own dawn" with scenarios {
  with_server(() => {
    ann = sign_up("ann")
    town = enter_on_day_10(ann)
    kill()
    wait(short_day * 25)
    start([])
    expect becomes_true(10s, () => ann.get(town).int_at("day") == 35)
    (seen, tower) = (ann.get(town), ann.get("/tower"))
    expect tower.int_at("coins") == 300 and tower.int_at("earned") == 200
    expect seen.int_at("last_commission.last_day") == 31 and not seen.contains("winner")
    expect seen.int_at("commission.last_day") == 41
  })
}

test "an entry can't be changed or withdrawn while dawn is due" with scenarios {
  with_server(() => {
    ann = sign_up("ann")
    _ = enter_on_day_10(ann)
    move_clock(short_day * 25)
    for layout in [[(10, idle_pinion())][..], []] {
      refused = put_entry(ann, layout)
      expect refusal(refused) == "409 dawn"
    }

    expect becomes_true(10s, () => ann.get("/tower").int_at("day") == 35)
    expect ann.get("/tower").int_at("coins") == 300
  })
}

test "whatever fails at dawn, the prize is paid once, and for the clock" with scenarios {
  set_time_limit(120s)
  with_server(() => {
    ann = sign_up("ann")
    _ = enter_on_day_10(ann)
    pass_days(1)
    simulate(() => pass_days(1))
    expect becomes_true(10m, () => ann.get("/tower").int_at("day") >= 12)
    tower = ann.get("/tower")
    expect tower.int_at("coins") == 300 and tower.int_at("wheels.size") == 0
  })
}

// These rows have only the fields that were saved before there were commissions.
test "an older town's wheels count as cut, and it gets a commission at its next dawn" {
  var older = town_of(["ann"])
  expect older.towns.update("t", town => {
    town.day = 50
    town.wheels_made = 2
  })

  expect older.towers.update("ann", tower => tower.wishes = [2])
  older.wheels.put(("t", 1), Wheel { gear: fine(20), owner: "ann", ready_on: 1 })
  older.wheels.put(("t", 2), Wheel { gear: fine(20), owner: none, ready_on: 49 })
  expect views.tower(older, "ann").wheels.map(wheel => wheel.salvaged) == [false]
  expect views.town(older, "t").commission is none

  expect try_change(
    edit older,
    "",
    next_dawn,
    (state, tx) => dawn.end_day(edit state, edit tx, "t"),
  ) is none
  expect views.tower(older, "ann").wheels.map(wheel => wheel.salvaged) == [false, true]
  expect older.home("ann").town.commission?.last_day == 60
  expect views.town(older, "t").last_commission is none
}
