import tasks
import server/scenarios { Reply, TestClient, day, kill, move_clock, start, wait }
import ./by_hand { midday, next_dawn, town_of }
import ./dawn
import ./helpers {
  cut, found, get_cut, give_wheel, hour_train, in_yard, join, pass_days, put_entry, put_works, rack,
  refusal, short_day, sign_up, wish_for, with_key, with_server,
}
import ./main
import ./samples { exact_entry, fine, fine_at }
import ./staging { open_commission, replace_salvage, wish_for_salvage }
import ./state { Entered, Seat }

// How the yard shows Ann's wheel 3, once she has given it.
const gift_in_yard = `{"wheel":23,"teeth":47,"pitch":"fine","radius":94,"last_day":7}`

// Ann has drafted wheel 3, a fine 47, and Cy's wishes have been just that wheel since day 1. It's
// now day 5, the queue is Cy, Bob, Ann, and a gift would be number 23. The scene gets Ann, Bob, Cy
// and the town's path.
fn with_wheel_to_give(scene: fn(TestClient, TestClient, TestClient, Str)) {
  with_server(() => {
    (ann, bob, cy) = (sign_up("ann"), sign_up("bob"), sign_up("cy"))
    town = found(ann, "Ann")
    expect join(cy, town, "Cy").status() == 201 and join(bob, town, "Bob").status() == 201
    replace_salvage(ann, 3, fine(47))
    expect wish_for(ann, [3]).status() == 200 and wish_for(cy, [3]).status() == 200
    pass_days(4)
    expect rack(ann) == [3] and in_yard(ann, town).last() == 22
    scene(ann, bob, cy, town)
  })
}

test "a given wheel pays its scrap, and is in the yard at once under a new number" with scenarios {
  with_wheel_to_give((ann, bob, _, town) => {
    before = bob.get(town)
    given = give_wheel(ann, 3)
    expect given.status() == 200 and given.body == gift_in_yard

    // Nothing else in the town's view has changed, so it doesn't say who gave it.
    last = before.json_at("yard.{before.int_at("yard.size") - 1}")
    expect bob.get(town).body == before.body.replace(last, "{last},{gift_in_yard}")
    tower = ann.get("/tower")
    expect tower.int_at("coins") == 102 and tower.int_at("earned") == 0 and rack(ann).is_empty()
    for number in [3, 23] { expect refusal(give_wheel(ann, number)) == "404 no_wheel" }
  })
}

test "a given wheel is drafted like any other, and as many arrive at dawn" with scenarios {
  with_wheel_to_give((ann, bob, _, town) => {
    _ = give_wheel(ann, 3)
    expect wish_for(bob, [23]).status() == 200 and rack(bob).is_empty()
    pass_days(1)
    tower = bob.get("/tower")
    expect rack(bob) == [23] and tower.int_at("diary.0.drafted") == 23
    expect tower.int_at("wheels.0.teeth") == 47 and tower.json_at("wheels.0.salvaged") == "true"
    expect in_yard(bob, town).filter(number => number > 22) == [24, 25, 26, 27]
    expect give_wheel(bob, 23).int_at("wheel") == 28
  })
}

test "a given wheel stays for three days, even if its giver leaves" with scenarios {
  is_wanted = each(false, true)
  with_wheel_to_give((ann, bob, _, town) => {
    _ = give_wheel(ann, 3)
    expect ann.delete("/tower").status() == 204
    pass_days(2)
    expect bob.get(town).int_at("day") == 7 and in_yard(bob, town).has(23)
    if is_wanted { _ = wish_for(bob, [23]) }
    pass_days(1)
    expect not in_yard(bob, town).has(23) and rack(bob).has(23) == is_wanted
  })
}

test "a wish for a given wheel's old number doesn't count, and its giver's wish does"
    with scenarios {
  bob_wishes = each(true, false)
  with_wheel_to_give((ann, bob, cy, _) => {
    _ = give_wheel(ann, 3)
    _ = wish_for(ann, [23])
    if bob_wishes { _ = wish_for(bob, [23]) }
    pass_days(1)
    (winner, loser) = if bob_wishes { (bob, ann) } else { (ann, bob) }
    expect rack(winner) == [23] and rack(loser).is_empty() and rack(cy).is_empty()
  })
}

test "a wheel isn't given by anyone else, from a tower or while dawn is due" with scenarios {
  with_wheel_to_give((ann, bob, _, town) => {
    before = (ann.get("/tower").body, ann.get(town).body)
    expect refusal(give_wheel(sign_up("di"), 3)) == "404 no_tower"
    expect refusal(give_wheel(bob, 3)) == "404 no_wheel"
    expect put_works(ann, [(3, fine_at(47, 100, 100, 1))]).status() == 200
    expect refusal(give_wheel(ann, 3)) == "409 mounted"
    _ = put_works(ann, [])
    expect (ann.get("/tower").body, ann.get(town).body) == before
    move_clock(short_day)
    expect refusal(give_wheel(ann, 3)) == "409 dawn"
    expect rack(ann) == [3] and ann.get("/tower").int_at("coins") == 100
  })
}

test "a gift that's repeated with its key after a restart is only made once" with scenarios {
  with_wheel_to_give((ann, _, _, town) => {
    keyed = with_key(ann, "k")
    expect give_wheel(keyed, 3).body == gift_in_yard
    kill()
    start([])
    again = give_wheel(keyed, 3)
    expect again.status() == 200 and again.body == gift_in_yard
    expect ann.get("/tower").int_at("coins") == 102 and in_yard(ann, town).last() == 23
  })
}

fn give_with_key(client: TestClient, number: Int) -> Reply {
  give_wheel(with_key(client, "key-{number}"), number)
}

test "whatever fails, a given wheel is on the rack or in the yard, and is paid for once"
    with scenarios {
  scenarios.run(main.main, () => {
    ann = sign_up("ann")
    town = found(ann, "Orlo")
    _ = wish_for(ann, [1, 2])
    wait(day * 2 + 1s)
    before = ann.get(town).int_at("yard.size")
    replies = simulate(() => tasks.map_index(2, i => give_with_key(ann, i + 1)))
    (saved, yard) = (ann.get("/tower"), ann.get(town))
    given = 2 - saved.int_at("wheels.size")
    expect saved.int_at("coins") == 100 + 2 * given and yard.int_at("yard.size") == before + given
    for reply in replies {
      if reply.end is :status(200) { expect yard.contains(reply.body) }
    }

    expect tasks.map_index(2, i => give_with_key(ann, i + 1).int_at("wheel")).sorted() == [13, 14]
    expect ann.get("/tower").int_at("coins") == 104 and ann.get("/tower").int_at("wheels.size") == 0
    expect ann.get(town).int_at("yard.size") == before + 2
  })
}

test "a wheel can't be given twice, scrapped and mounted at the same time" with scenarios {
  with_wheel_to_give((ann, _, _, town) => {
    (gifts, scrapped, mounted) = simulate(
      only: [],
      () => tasks.all(
        () => tasks.map_index(2, _ => give_wheel(ann, 3).status()),
        () => ann.delete("/tower/wheels/3").status(),
        () => put_works(ann, [(3, fine_at(47, 100, 100, 1))]).status(),
      ),
    )
    expect (gifts.sorted(), scrapped, mounted) is ([200, 404], 404, 404)
      | ([404, 404], 204, 404)
      | ([409, 409], 409, 200)
    expect ann.get("/tower").int_at("coins") == if mounted == 200 { 100 } else { 102 }
    expect in_yard(ann, town).last() == if gifts.has(200) { 23 } else { 22 }
  })
}

test "giving leaves the dials running, and the entry as it was" with scenarios {
  with_server(() => {
    ann = sign_up("ann")
    _ = found(ann, "Orlo")
    open_commission(ann)
    wheels = wish_for_salvage(ann, exact_entry() + [fine_at(47, 100, 100, 1)])
    _ = put_works(ann, get_cut(ann, hour_train(ann)))
    pass_days(1)
    before = put_entry(ann, wheels[..4])
    expect refusal(give_wheel(ann, wheels[0].0)) == "409 entered"
    expect give_wheel(ann, wheels[4].0).status() == 200
    expect before.int_at("dials.0.days_run") == 1
    for part in ["dials", "entry"] {
      expect ann.get("/tower").json_at(part) == before.json_at(part)
    }
  })
}

test "a cut wheel can't become salvage by way of the yard, but can be scrapped" with scenarios {
  with_server(() => {
    ann = sign_up("ann")
    town = found(ann, "Orlo")
    number = cut(ann, 8).int_at("wheel")
    expect refusal(give_wheel(ann, number)) == "409 not_ready"
    pass_days(1)
    _ = put_works(ann, [(number, fine_at(8, 100, 100, 1))])
    expect refusal(give_wheel(ann, number)) == "409 mounted"
    before = (put_works(ann, []).body, ann.get(town).body)
    expect refusal(give_wheel(ann, number)) == "409 not_salvaged"
    expect (ann.get("/tower").body, ann.get(town).body) == before
    expect ann.delete("/tower/wheels/{number}").status() == 204
    expect ann.get(town).body == before.1
  })
}

// It's day 5, and Ann is first in the queue. She has the salvaged wheel 3 to give, and wheel 20 is
// in the yard. This is built by hand, so that a test can add an entry or a full rack at once.
fn town_with_wheel_to_give() -> State {
  var state = town_of(["ann", "bob", "cy"])
  expect state.towns.update("t", town => {
    town.day = 5
    town.wheels_made = 22
  })

  state.wheels.put(("t", 3), Wheel { gear: fine(47), owner: "ann", ready_on: 1, salvaged: true })
  state.wheels.put(("t", 20), Wheel { gear: fine(47), owner: none, ready_on: 5 })
  state
}

test "a refused gift keeps the wheel and the coins, and takes no number" {
  (restorer, code) =
    each(("ann", "mounted"), ("ann", "entered"), ("ann", "dawn"), ("bob", "no_wheel"))
  var state = town_with_wheel_to_give()
  mount = fine_at(47, 100, 100, 1)
  if code == "mounted" {
    expect state.wheels.update(("t", 3), wheel => wheel.seat = Seat { at: mount.at, layer: 1 })
  } else if code == "entered" {
    expect state.towers.update("ann", tower => tower.entry = [Entered { wheel: 3, mount }])
  }

  tx = saved_state.fake_tx(restorer, if code == "dawn" { next_dawn } else { next_dawn - 1ms })
  _ = take_gift(edit state, tx, 3) catch e {
    expect e.code == code and state.wheels.get(("t", 3))?.owner == "ann"
    expect state.home("ann").tower.coins == 100 and state.home("ann").town.wheels_made == 22
    return
  }

  panic("the gift was taken")
}

test "a gift makes room in a full rack for that day's draft" {
  var state = town_with_wheel_to_give()
  for i in 0..39 {
    state.wheels.put(("t", 100 + i), Wheel { gear: fine(47), owner: "ann", ready_on: 1 })
  }

  _ = take_gift(edit state, saved_state.fake_tx("ann", midday), 3)
  expect state.towers.update("ann", tower => tower.wishes = [20]) and state.rack_size("ann") == 39
  var tx = saved_state.fake_tx("", next_dawn)
  dawn.end_day(edit state, edit tx, "t")
  expect state.rack_size("ann") == 40 and state.wheels.get(("t", 20))?.owner == "ann"
}
