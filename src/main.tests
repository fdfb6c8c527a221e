// These tests run the real server on a simulated network, disk and clock.
import server/access_test { Customer }
import server/request_search
import server/scenarios { TestClient, anonymous, as_user, day, kill, start, wait }
import ./helpers { found, log_in, sign_up, with_server }

test "a town is founded once for each idempotency key, even after a crash" with scenarios {
  with_server(() => {
    ann = sign_up("ann").with_header("idempotency-key", "k")
    id = ann.post("/towns", `{"town":"Orlo","tower":"Old Tom"}`).text_at("town")
    kill()
    start([])
    expect ann.post("/towns", `{"town":"Orlo","tower":"Old Tom"}`).text_at("town") == id
  })
}

fn set_up_customer(name: Str) -> Customer {
  (owner, spare) = (sign_up(name), log_in(name))
  _ = found(owner, name)
  Customer { people: [owner], leavers: [(spare, spare.new_request("POST", "/logout", ""))] }
}

test "each route keeps restorers apart" with scenarios {
  set_time_limit(5m)

  // Any restorer may look at a town's standings, and join it.
  access_test.run(with_server, set_up_customer, [:shared("GET /towns"), :shared("/towns/:id/*")])
}

// This sends thousands of generated requests, and fails if one breaks a rule in state.stet, causes
// a panic or gets a 500.
test "no sequence of requests breaks a rule" (seed: request_search.Seed) with scenarios {
  request_search.run(with_server, seed, set_up_customer)
}

test "an old session needs the password to delete the account" with scenarios {
  with_server(() => {
    ann = sign_up("ann")
    wait(day)
    expect ann.delete("/me").status() == 403
    expect ann.call("DELETE", "/me", `{"password":"ann password"}`).status() == 204
  })
}
