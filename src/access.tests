// These tests make up requests for every route, including any that's added later.
import server/access_test { Customer }
import server/request_search
import server/scenarios
import ./helpers {
  cut, found, get_cut, give_wheel, hour_train, log_in, put_entry, put_works, sign_up, wish_for,
  with_server,
}
import ./samples { exact_entry, idle_pinion }
import ./staging { open_commission, skip_numbers, wish_for_salvage }

fn set_up_customer(name: Str) -> Customer {
  (owner, spare) = (sign_up(name), log_in(name))
  town = found(owner, name)

  // Each town numbers its own wheels, so small numbers wouldn't show whose a wheel is.
  skip_numbers(owner, if name == access_test.names[0] { 10_000 } else { 20_000 })
  open_commission(owner)
  salvage = wish_for_salvage(owner, exact_entry() + [idle_pinion(), idle_pinion()])
  spare_wheel = cut(owner, 8).int_at("wheel")
  _ = cut(owner, 8)  // This one stays on the rack.
  _ = put_works(owner, get_cut(owner, hour_train(owner)))
  _ = owner.delete("/tower/wheels/{spare_wheel}")
  expect give_wheel(owner, salvage[4].0).status() == 200  // The last one stays on the rack too.
  _ = owner.post("/tower/trial", `{"mounts":[]}`)
  _ = owner.post("/tower/entry/trial", `{"mounts":[]}`)
  expect put_entry(owner, salvage[..4]).status() == 200
  _ = wish_for(owner, [owner.get(town).int_at("yard.0.wheel")])
  Customer { people: [owner], leavers: [(spare, spare.new_request("POST", "/logout", ""))] }
}

test "each route keeps restorers apart" with scenarios {
  set_time_limit(5m)

  // Any restorer may look at a town's standings, and join it.
  access_test.run(with_server, set_up_customer, [
    :shared("GET /towns"),
    :shared("/towns/:id/*"),
    :shared("GET /spots"),
    :shared("POST /tower/entry/trial"),  // It only draws on the commission, which a town shows.

    // These are places in the caller's own frame, which the test would take for ids.
    :shared_input("PUT /tower/works", "x"),
    :shared_input("PUT /tower/works", "y"),
    :shared_input("PUT /tower/entry", "x"),
    :shared_input("PUT /tower/entry", "y"),
  ])
}

// This sends thousands of generated requests, and fails if one breaks a rule in rules.stet, causes
// a panic or gets a 500.
test "no sequence of requests breaks a rule" (seed: request_search.Seed) with scenarios {
  set_time_limit(5m)
  request_search.run(with_server, seed, set_up_customer)
}
