import tasks
import server/scenarios { TestClient, move_clock }
import ./by_hand { midday, next_dawn, town_of }
import ./draft
import ./frame { Mount, Point, X, Y }
import ./helpers {
  cut, found, join, order_with_key, pass_days, refusal, short_day, sign_up, wish_for, with_server,
}
import ./main
import ./samples { coarse, fine }
import ./state { Seat }

expect [8, 60, 120].map(teeth => price(teeth)) == [6, 19, 34]
expect [8, 40, 41, 80, 81, 120].map(teeth => days_to_cut(teeth)) == [1, 1, 2, 2, 3, 3]

test "wheels are paid for at once, and cut one after another" with scenarios {
  with_server(() => {
    ann = sign_up("ann")
    _ = found(ann, "Orlo")
    expect cut(ann, 60).int_at("ready_on") == 3 and cut(ann, 8).int_at("ready_on") == 4
    expect ann.get("/tower").int_at("coins") == 75
    expect cut(ann, 7).status() == 400 and cut(ann, 121).status() == 400
    pass_days(5)
    expect cut(ann, 8).int_at("ready_on") == 7
  })
}

test "orders at the same time can't spend the same coins" with scenarios {
  with_server(() => {
    ann = sign_up("ann")
    _ = found(ann, "Orlo")
    statuses = simulate(only: [], () => tasks.map_index(4, _ => cut(ann, 100).status()))
    expect statuses.sorted() == [201, 201, 201, 409] and ann.get("/tower").int_at("coins") == 13
  })
}

// This runs many times, each with a different crash, power loss or disk fault inside `simulate`.
test "whatever fails, an acknowledged order is kept, and a retry isn't charged twice"
    with scenarios {
  scenarios.run(main.main, () => {
    ann = sign_up("ann")
    _ = found(ann, "Orlo")
    replies = simulate(() => tasks.map_index(3, i => order_with_key(ann, i)))
    saved = ann.get("/tower")
    expect saved.int_at("coins") == 100 - 6 * saved.int_at("wheels.size")
    for reply in replies {
      if reply.end is :status(201) { expect saved.contains(reply.body) }
    }

    expect tasks.map_index(3, i => order_with_key(ann, i).status()) == [201, 201, 201]
    expect ann.get("/tower").int_at("coins") == 82 and ann.get("/tower").int_at("wheels.size") == 3
  })
}

test "only its owner can scrap a wheel, once it's cut, and only once" with scenarios {
  with_server(() => {
    (ann, bo) = (sign_up("ann"), sign_up("bo"))
    _ = join(bo, found(ann, "Orlo"), "Zyt")
    path = "/tower/wheels/{cut(ann, 8).int_at("wheel")}"
    expect ann.delete(path).text_at("error") == "not_ready"
    pass_days(1)
    expect bo.delete(path).status() == 404 and ann.delete("/tower/wheels/1").status() == 404
    statuses = simulate(only: [], () => tasks.map_index(2, _ => ann.delete(path).status()))
    expect statuses.sorted() == [204, 404] and ann.get("/tower").int_at("coins") == 96
  })
}

test "a restorer's wheels go with their tower" with scenarios {
  with_server(() => {
    (ann, bo) = (sign_up("ann"), sign_up("bo"))
    town = found(ann, "Orlo")
    _ = join(bo, town, "Zyt")
    expect cut(ann, 8).status() == 201 and cut(bo, 8).status() == 201
    expect bo.delete("/tower").status() == 204
    expect join(bo, town, "Anew").int_at("wheels.size") == 0
    expect ann.get("/tower").int_at("wheels.size") == 1
  })
}

test "a wheel with no place is refused for free, after bad input, no tower and dawn"
    with scenarios {
  with_server(() => {
    ann = sign_up("ann")
    expect cut(ann, 121, "coarse").status() == 400
    expect cut(ann, 120, "coarse").text_at("error") == "no_tower"
    _ = found(ann, "Orlo")
    before = ann.get("/tower").body
    refused = cut(ann, 120, "coarse")
    expect refusal(refused) == "422 no_place"
    expect cut(ann, 121, "coarse").status() == 400 and ann.get("/tower").body == before
    next = cut(ann, 8)
    expect next.int_at("wheel") == 7 and next.int_at("ready_on") == 2

    move_clock(short_day)
    late = cut(ann, 120, "coarse")
    expect refusal(late) == "409 dawn"
  })
}

data Salvage { wheel: Int, teeth: Int, pitch: Text, radius: Int }
data Yard is Json { yard: List<Salvage> }

// Founds towns until one's yard has a wheel that the cutter refuses, and returns its number.
fn find_misfit(client: TestClient) -> Int {
  for _ in 0..200 {
    yard = json.decode<Yard>(client.get(found(client, "Orlo")).body).yard
    largest = yard.max_by(salvage => salvage.radius) else panic("a new yard has wheels")
    if cut(client, largest.teeth, largest.pitch).status() == 422 { return largest.wheel }
    _ = client.delete("/tower")
  }

  panic("every wheel had a place")
}

test "salvage that has no place can still be wished for, drafted and scrapped" with scenarios {
  with_server(() => {
    ann = sign_up("ann")
    misfit = find_misfit(ann)
    expect wish_for(ann, [misfit]).status() == 200
    pass_days(1)
    expect ann.get("/tower").int_at("wheels.0.wheel") == misfit
    expect ann.delete("/tower/wheels/{misfit}").status() == 204
  })
}

// The server's towers are random, so the tests below build their own.
fn arbors_at(drive: (X, Y), hours: (X, Y), moon: (X, Y), seasons: (X, Y)) -> Arbors {
  at = [drive, hours, moon, seasons].map(((x, y)) => Point { x, y })
  Arbors { drive_turns: 6, drive: at[0], hours: at[1], moon: at[2], seasons: at[3] }
}

// Tower "a" is an average one, "b" is the most cramped, and "c" has room on just one shaft. A fine
// 110 is in the yard, as wheel 1.
fn three_towers() -> State {
  var state = town_of(["b", "a", "c"])
  expect state.towns.update("t", town => town.wheels_made = 1)
  state.wheels.put(("t", 1), Wheel { gear: fine(110), owner: none, ready_on: 1 })
  for (id, arbors) in [
    ("a", arbors_at((360, 530), (360, 270), (640, 270), (640, 530))),
    ("b", arbors_at((385, 505), (385, 295), (615, 295), (615, 505))),
    ("c", arbors_at((385, 505), (385, 295), (615, 270), (665, 530))),
  ] {
    expect state.towers.update(id, tower => tower.arbors = arbors)
  }

  state
}

// Returns the cutter's reply, in words.
fn State.ask(edit self, restorer: Str, gear: Gear, now: Moment = midday) -> Text {
  before = @home(restorer).tower.coins
  wheel = take_order(edit self, saved_state.fake_tx(restorer, now), gear) catch e {
    return "{e.status} {e.code}: {e.public_message()}"
  }

  "wheel {wheel.wheel} for {before - @home(restorer).tower.coins} on day {wheel.ready_on}"
}

fn no_place(pitch: Str, most: Int) -> Text {
  "422 no_place: That wheel has no place in your tower, where a {pitch} one can have {most} teeth at most."
}

test "a refused order takes no coins, no time at the cutter and no number" {
  var state = three_towers()
  expect state.ask("a", coarse(120)) == no_place("coarse", 83)
  expect state.home("a").tower.coins == 100 and state.rack_size("a") == 0
  expect state.ask("a", fine(8)) == "wheel 2 for 6 on day 2"
}

test "a wheel may need exactly the room between two fixed shafts" {
  var state = three_towers()
  expect state.ask("a", coarse(83)) == "wheel 2 for 24 on day 4"
  expect state.ask("a", coarse(84)) == no_place("coarse", 83)
  expect state.ask("a", fine(120)) == "wheel 3 for 34 on day 7"
}

test "the most cramped tower takes a fine 100 and a coarse 66" {
  var state = three_towers()
  expect state.ask("b", fine(100)) == "wheel 2 for 29 on day 4"
  expect state.ask("b", coarse(66)) == "wheel 3 for 20 on day 6"
  expect state.ask("b", fine(101)) == no_place("fine", 100)
  expect state.ask("b", coarse(67)) == no_place("coarse", 66)
}

test "room on one fixed shaft is enough" {
  var state = three_towers()
  expect state.ask("c", coarse(84)) == "wheel 2 for 25 on day 4"
  expect state.ask("c", coarse(85)) == no_place("coarse", 84)
}

test "what's mounted doesn't take a wheel's place" {
  var state = three_towers()
  seat = Seat { at: Point { x: 500, y: 400 }, layer: 1 }
  state.wheels.put(("t", 100), Wheel { gear: fine(8), owner: "a", ready_on: 1, seat })
  arbors = state.home("a").tower.arbors
  large = Mount { gear: coarse(83), at: each(arbors.points()), layer: 2 }
  expect arbors.find_fault(state.mounts("t", "a") + [large]) is some(:covers_shaft(_, _))
  expect state.ask("a", coarse(83)) == "wheel 2 for 24 on day 4"
}

test "no place comes after dawn, and before a full rack or too few coins" {
  var state = three_towers()
  (owned, coins, code) = each((40, 100, "rack_full"), (0, 0, "too_few_coins"), (40, 0, "rack_full"))
  expect state.towers.update("a", tower => tower.coins = coins)
  for i in 0..owned {
    state.wheels.put(("t", 100 + i), Wheel { gear: fine(8), owner: "a", ready_on: 1 })
  }

  expect state.ask("a", coarse(83)).starts_with("409 {code}:")
  expect state.ask("a", coarse(120)) == no_place("coarse", 83)
  expect state.ask("a", coarse(120), next_dawn).starts_with("409 dawn:")
}

test "an order is judged by the caller's own tower, and the draft by none" {
  var state = three_towers()
  expect state.ask("b", fine(110)) == no_place("fine", 100)
  expect state.ask("a", fine(110)) == "wheel 2 for 31 on day 4"
  for id in ["a", "b"] { expect state.towers.update(id, tower => tower.wishes = [1]) }
  var town = state.home("b").town
  _ = draft.hold(edit state, "t", edit town)
  expect state.wheels.get(("t", 1))?.owner == "b"
}
