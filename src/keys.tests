// Idempotency keys, and each account's quota of them.
import tasks
import server/scenarios { Reply, TestClient, day, kill, start, wait }
import ./helpers {
  cut, found, join, log_in, order_with_key, refusal, sign_up, wish_for, with_key, with_server,
}
import ./main

test "a town is founded once for each idempotency key, even after a crash" with scenarios {
  with_server(() => {
    ann = with_key(sign_up("ann"), "k")
    id = ann.post("/towns", `{"town":"Orlo","tower":"Old Tom"}`).text_at("town")
    kill()
    start([])
    expect ann.post("/towns", `{"town":"Orlo","tower":"Old Tom"}`).text_at("town") == id
  })
}

fn wish_with_key(client: TestClient, i: Int) -> Reply {
  wish_for(with_key(client, "wish-{i}"), [1 + i % 6])
}

test "an account gets 200 keys in 24 hours, unless the operator says otherwise" with scenarios {
  quota = each(200, 3, 1)
  scenarios.run(main.main, () => {
    if quota != 200 { start(["KEYS_PER_ACCOUNT={quota}"]) }
    (ann, bob) = (sign_up("ann"), sign_up("bob"))
    _ = join(bob, found(ann, "Orlo"), "Zyt")
    first = wish_with_key(ann, 0)
    for i in 1..quota { expect wish_with_key(ann, i).status() == 200 }

    // Neither a restart nor another session gets her more.
    kill()
    start([])
    tower = ann.get("/tower").body
    refused = order_with_key(log_in("ann"), 0)
    expect refusal(refused) == "429 too_many"
    expect ann.get("/tower").body == tower
    expect cut(ann, 8).status() == 201 and order_with_key(bob, 0).status() == 201
    expect wish_with_key(ann, 0).body == first.body

    wait(day - 1m)
    expect order_with_key(ann, 0).status() == 429
    wait(2m)
    expect order_with_key(ann, 0).status() == 201
  })
}

test "writes that are sent together don't get past the quota of keys" with scenarios {
  scenarios.run(main.main, settings: ["KEYS_PER_ACCOUNT=2"], () => {
    ann = sign_up("ann")
    _ = found(ann, "Orlo")
    statuses = simulate(only: [], () => tasks.map_index(4, i => order_with_key(ann, i).status()))
    expect statuses.sorted() == [201, 201, 429, 429] and ann.get("/tower").int_at("coins") == 88
  })
}

test "a refused write doesn't count toward the quota of keys, and nor does a repeat"
    with scenarios {
  scenarios.run(main.main, settings: ["KEYS_PER_ACCOUNT=1"], () => {
    ann = sign_up("ann")
    _ = found(ann, "Orlo")
    refused = cut(with_key(ann, "a"), 120, "coarse")
    expect refusal(refused) == "422 no_place"
    expect cut(with_key(ann, "b"), 8).status() == 201
    over = cut(with_key(ann, "c"), 8)
    expect refusal(over) == "429 too_many"
    expect cut(with_key(ann, "b"), 8).status() == 201
    expect ann.get("/tower").int_at("coins") == 94
  })
}
