// These tests run the real server on a simulated network, disk and clock.
import io
import tasks
import server/access_test { Customer }
import server/request_search
import server/scenarios { Reply, TestClient, anonymous, day, kill, run_command, start, wait }
import server/two_worlds
import ./helpers {
  cut, found, get_cut, give_wheel, hour_train, join, log_in, pass_days, put_entry, put_works,
  refusal, sign_up, wish_for, with_server,
}
import ./samples { exact_entry, idle_pinion, rough_entry }
import ./staging { get_salvage, open_commission, skip_numbers, wish_for_salvage }

test "a town is founded once for each idempotency key, even after a crash" with scenarios {
  with_server(() => {
    ann = sign_up("ann").with_header("idempotency-key", "k")
    id = ann.post("/towns", `{"town":"Orlo","tower":"Old Tom"}`).text_at("town")
    kill()
    start([])
    expect ann.post("/towns", `{"town":"Orlo","tower":"Old Tom"}`).text_at("town") == id
  })
}

fn order_with_key(client: TestClient, i: Int) -> Reply {
  cut(client.with_header("idempotency-key", "key-{i}"), 8)
}

// This runs many times, each with a different crash, power loss or disk fault inside `simulate`.
test "whatever fails, an acknowledged order is kept, and a retry isn't charged twice"
    with scenarios {
  scenarios.run(main, () => {
    ann = sign_up("ann")
    _ = found(ann, "Orlo")
    replies = simulate(() => tasks.map_index(3, i => order_with_key(ann, i)))
    saved = ann.get("/tower")
    expect saved.int_at("coins") == 100 - 6 * saved.int_at("wheels.size")
    for reply in replies {
      if reply.end is :status(201) { expect saved.contains(reply.body) }
    }

    expect tasks.map_index(3, i => order_with_key(ann, i).status()) == [201, 201, 201]
    expect ann.get("/tower").int_at("coins") == 82 and ann.get("/tower").int_at("wheels.size") == 3
  })
}

fn wish_with_key(client: TestClient, i: Int) -> Reply {
  wish_for(client.with_header("idempotency-key", "wish-{i}"), [1 + i % 6])
}

test "an account gets 200 keys in 24 hours, unless the operator says otherwise" with scenarios {
  quota = each(200, 3, 1)
  scenarios.run(main, () => {
    if quota != 200 { start(["KEYS_PER_ACCOUNT={quota}"]) }
    (ann, bob) = (sign_up("ann"), sign_up("bob"))
    _ = join(bob, found(ann, "Orlo"), "Zyt")
    first = wish_with_key(ann, 0)
    for i in 1..quota { expect wish_with_key(ann, i).status() == 200 }

    // Neither a restart nor another session gets her more.
    kill()
    start([])
    tower = ann.get("/tower").body
    refused = order_with_key(log_in("ann"), 0)
    expect refusal(refused) == "429 too_many"
    expect ann.get("/tower").body == tower
    expect cut(ann, 8).status() == 201 and order_with_key(bob, 0).status() == 201
    expect wish_with_key(ann, 0).body == first.body

    wait(day - 1m)
    expect order_with_key(ann, 0).status() == 429
    wait(2m)
    expect order_with_key(ann, 0).status() == 201
  })
}

test "writes that are sent together don't get past the quota of keys" with scenarios {
  scenarios.run(main, settings: ["KEYS_PER_ACCOUNT=2"], () => {
    ann = sign_up("ann")
    _ = found(ann, "Orlo")
    statuses = simulate(only: [], () => tasks.map_index(4, i => order_with_key(ann, i).status()))
    expect statuses.sorted() == [201, 201, 429, 429] and ann.get("/tower").int_at("coins") == 88
  })
}

test "a refused write doesn't count toward the quota of keys, and nor does a repeat"
    with scenarios {
  scenarios.run(main, settings: ["KEYS_PER_ACCOUNT=1"], () => {
    ann = sign_up("ann")
    _ = found(ann, "Orlo")
    refused = cut(ann.with_header("idempotency-key", "a"), 120, "coarse")
    expect refusal(refused) == "422 no_place"
    expect cut(ann.with_header("idempotency-key", "b"), 8).status() == 201
    over = cut(ann.with_header("idempotency-key", "c"), 8)
    expect refusal(over) == "429 too_many"
    expect cut(ann.with_header("idempotency-key", "b"), 8).status() == 201
    expect ann.get("/tower").int_at("coins") == 94
  })
}

test "the server only starts with a quota of 1 to 100,000 keys" with scenarios {
  scenarios.run(main, autostart: false, () => {
    refused = run_command("KEYS_PER_ACCOUNT={each("0", "-1", "100001", "2.5", "many")}")
    expect refused.exit_code == 2 and refused.stderr.contains("KEYS_PER_ACCOUNT")
    start(["KEYS_PER_ACCOUNT=100000"])
    expect anonymous().get("/healthz").status() == 200
  })
}

test "the server only starts with a day of a second to a week" with scenarios {
  scenarios.run(main, autostart: false, () => {
    // A scene's usual data folder is there already.
    refused = run_command("DATA=new DAY_SECONDS={each("0", "604801", "soon")}")
    expect refused.exit_code == 2 and refused.stderr.contains("DAY_SECONDS")
    expect not io.exists("new")
    start(["DATA=new", "DAY_SECONDS=604800", "KEYS_PER_ACCOUNT="])
    expect anonymous().get("/healthz").status() == 200 and io.exists("new")
  })
}

fn give_with_key(client: TestClient, number: Int) -> Reply {
  give_wheel(client.with_header("idempotency-key", "key-{number}"), number)
}

test "whatever fails, a given wheel is on the rack or in the yard, and is paid for once"
    with scenarios {
  scenarios.run(main, () => {
    ann = sign_up("ann")
    town = found(ann, "Orlo")
    _ = wish_for(ann, [1, 2])
    wait(day * 2 + 1s)
    before = ann.get(town).int_at("yard.size")
    replies = simulate(() => tasks.map_index(2, i => give_with_key(ann, i + 1)))
    (saved, yard) = (ann.get("/tower"), ann.get(town))
    given = 2 - saved.int_at("wheels.size")
    expect saved.int_at("coins") == 100 + 2 * given and yard.int_at("yard.size") == before + given
    for reply in replies {
      if reply.end is :status(200) { expect yard.contains(reply.body) }
    }

    expect tasks.map_index(2, i => give_with_key(ann, i + 1).int_at("wheel")).sorted() == [13, 14]
    expect ann.get("/tower").int_at("coins") == 104 and ann.get("/tower").int_at("wheels.size") == 0
    expect ann.get(town).int_at("yard.size") == before + 2
  })
}

fn set_up_customer(name: Str) -> Customer {
  (owner, spare) = (sign_up(name), log_in(name))
  town = found(owner, name)

  // Each town numbers its own wheels, so small numbers wouldn't show whose a wheel is.
  skip_numbers(owner, if name == access_test.names[0] { 10_000 } else { 20_000 })
  open_commission(owner)
  salvage = wish_for_salvage(owner, exact_entry() + [idle_pinion(), idle_pinion()])
  spare_wheel = cut(owner, 8).int_at("wheel")
  _ = cut(owner, 8)  // This one stays on the rack.
  _ = put_works(owner, get_cut(owner, hour_train(owner)))
  _ = owner.delete("/tower/wheels/{spare_wheel}")
  expect give_wheel(owner, salvage[4].0).status() == 200  // The last one stays on the rack too.
  _ = owner.post("/tower/trial", `{"mounts":[]}`)
  _ = owner.post("/tower/entry/trial", `{"mounts":[]}`)
  expect put_entry(owner, salvage[..4]).status() == 200
  _ = wish_for(owner, [owner.get(town).int_at("yard.0.wheel")])
  Customer { people: [owner], leavers: [(spare, spare.new_request("POST", "/logout", ""))] }
}

test "each route keeps restorers apart" with scenarios {
  set_time_limit(5m)

  // Any restorer may look at a town's standings, and join it.
  access_test.run(with_server, set_up_customer, [
    :shared("GET /towns"),
    :shared("/towns/:id/*"),
    :shared("GET /spots"),
    :shared("POST /tower/entry/trial"),  // It only draws on the commission, which a town shows.

    // These are places in the caller's own frame, which the test would take for ids.
    :shared_input("PUT /tower/works", "x"),
    :shared_input("PUT /tower/works", "y"),
    :shared_input("PUT /tower/entry", "x"),
    :shared_input("PUT /tower/entry", "y"),
  ])
}

// This sends thousands of generated requests, and fails if one breaks a rule in rules.stet, causes
// a panic or gets a 500.
test "no sequence of requests breaks a rule" (seed: request_search.Seed) with scenarios {
  set_time_limit(5m)
  request_search.run(with_server, seed, set_up_customer)
}

// This runs in two worlds, and Ann makes her wishes in only one. Then Bo and a guest try every
// route, and the test fails if they're sent anything different.
test "nobody else can tell what Ann has wished for" with scenarios {
  two_worlds.run(
    scene => scenarios.run(main, scene),
    worlds => {
      (ann, bo) = (sign_up("ann"), sign_up("bo"))
      _ = join(bo, found(ann, "Orlo"), "Zyt")
      _ = worlds.secretly(owner: ann, outsiders: [bo, anonymous()], () => wish_for(ann, [2, 1]))
      _ = wish_for(bo, [2])
      _ = bo.delete("/tower/wheels/2")
      _ = give_wheel(bo, 2)
      _ = bo.put("/tower/works", `{"mounts":[{"wheel":2,"x":500,"y":400,"layer":1}]}`)
      _ = bo.post("/tower/trial", `{"mounts":[]}`)
      _ = bo.put("/tower/entry", `{"mounts":[{"wheel":2,"x":500,"y":400,"layer":1}]}`)
    },
  )
}

// A town's wheels are numbered in one series, so Bo can tell that an order was made.
test "nobody else can tell which wheel Ann ordered, or what she has mounted" with scenarios {
  set_time_limit(120s)
  is_order = each(true, false)
  two_worlds.run(with_server, worlds => {
    (ann, bo) = (sign_up("ann"), sign_up("bo"))
    _ = join(bo, found(ann, "Orlo"), "Zyt")
    train = get_cut(ann, hour_train(ann))
    outsiders = [bo, anonymous()]
    if is_order {
      _ = worlds.secretly_either(ann, outsiders, () => cut(ann, 8), () => cut(ann, 100))
    } else {
      // This stops short of the dial, since wages are public.
      _ = worlds.secretly(ann, outsiders, () => put_works(ann, train[..2]))
    }

    _ = put_works(bo, train)
    for number in 7..=10 { _ = bo.delete("/tower/wheels/{number}") }
    for number in 7..=10 { _ = give_wheel(bo, number) }
    _ = cut(bo, 8)
    _ = bo.post("/tower/trial", `{"mounts":[]}`)
    _ = put_entry(bo, train)
    _ = put_entry(bo, [])
    _ = bo.post("/tower/entry/trial", `{"mounts":[]}`)
  })
}

// If it's judged, Ann's entry loses to Bo's.
test "nobody else can tell that Ann has entered, or that she lost" with scenarios {
  set_time_limit(120s)
  is_judged = each(false, true)
  two_worlds.run(with_server, worlds => {
    (ann, bo) = (sign_up("ann"), sign_up("bo"))
    _ = join(bo, found(ann, "Orlo"), "Zyt")
    open_commission(ann)
    rough = wish_for_salvage(ann, rough_entry())
    exact = get_salvage(bo, exact_entry())
    _ = worlds.secretly(ann, [bo, anonymous()], () => put_entry(ann, rough))
    _ = ann.get("/tower")
    _ = put_entry(bo, rough)
    _ = put_works(bo, rough)
    _ = bo.delete("/tower/wheels/{rough[0].0}")
    _ = give_wheel(bo, rough[0].0)
    _ = bo.post("/tower/trial", `{"mounts":[]}`)
    _ = bo.post("/tower/entry/trial", `{"mounts":[]}`)
    expect put_entry(bo, exact).status() == 200
    if is_judged {
      pass_days(6)
      expect bo.get("/tower").int_at("earned") == 200
    }
  })
}

test "an old session needs the password to delete the account" with scenarios {
  with_server(() => {
    ann = sign_up("ann")
    wait(day)
    expect ann.delete("/me").status() == 403
    expect ann.call("DELETE", "/me", `{"password":"ann password"}`).status() == 204
  })
}
