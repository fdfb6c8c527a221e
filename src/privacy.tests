import server/scenarios { anonymous }
import server/two_worlds
import ./helpers {
  cut, found, get_cut, give_wheel, hour_train, join, pass_days, put_entry, put_works, sign_up,
  wish_for, with_server,
}
import ./main
import ./samples { exact_entry, rough_entry }
import ./staging { get_salvage, open_commission, wish_for_salvage }

// This runs in two worlds, and Ann makes her wishes in only one. Then Bo and a guest try every
// route, and the test fails if they're sent anything different.
test "nobody else can tell what Ann has wished for" with scenarios {
  two_worlds.run(
    scene => scenarios.run(main.main, scene),
    worlds => {
      (ann, bo) = (sign_up("ann"), sign_up("bo"))
      _ = join(bo, found(ann, "Orlo"), "Zyt")
      _ = worlds.secretly(owner: ann, outsiders: [bo, anonymous()], () => wish_for(ann, [2, 1]))
      _ = wish_for(bo, [2])
      _ = bo.delete("/tower/wheels/2")
      _ = give_wheel(bo, 2)
      _ = bo.put("/tower/works", `{"mounts":[{"wheel":2,"x":500,"y":400,"layer":1}]}`)
      _ = bo.post("/tower/trial", `{"mounts":[]}`)
      _ = bo.put("/tower/entry", `{"mounts":[{"wheel":2,"x":500,"y":400,"layer":1}]}`)
    },
  )
}

// A town's wheels are numbered in one series, so Bo can tell that an order was made.
test "nobody else can tell which wheel Ann ordered, or what she has mounted" with scenarios {
  set_time_limit(120s)
  is_order = each(true, false)
  two_worlds.run(with_server, worlds => {
    (ann, bo) = (sign_up("ann"), sign_up("bo"))
    _ = join(bo, found(ann, "Orlo"), "Zyt")
    train = get_cut(ann, hour_train(ann))
    outsiders = [bo, anonymous()]
    if is_order {
      _ = worlds.secretly_either(ann, outsiders, () => cut(ann, 8), () => cut(ann, 100))
    } else {
      // This stops short of the dial, since wages are public.
      _ = worlds.secretly(ann, outsiders, () => put_works(ann, train[..2]))
    }

    _ = put_works(bo, train)
    for number in 7..=10 { _ = bo.delete("/tower/wheels/{number}") }
    for number in 7..=10 { _ = give_wheel(bo, number) }
    _ = cut(bo, 8)
    _ = bo.post("/tower/trial", `{"mounts":[]}`)
    _ = put_entry(bo, train)
    _ = put_entry(bo, [])
    _ = bo.post("/tower/entry/trial", `{"mounts":[]}`)
  })
}

// If it's judged, Ann's entry loses to Bo's.
test "nobody else can tell that Ann has entered, or that she lost" with scenarios {
  set_time_limit(120s)
  is_judged = each(false, true)
  two_worlds.run(with_server, worlds => {
    (ann, bo) = (sign_up("ann"), sign_up("bo"))
    _ = join(bo, found(ann, "Orlo"), "Zyt")
    open_commission(ann)
    rough = wish_for_salvage(ann, rough_entry())
    exact = get_salvage(bo, exact_entry())
    _ = worlds.secretly(ann, [bo, anonymous()], () => put_entry(ann, rough))
    _ = ann.get("/tower")
    _ = put_entry(bo, rough)
    _ = put_works(bo, rough)
    _ = bo.delete("/tower/wheels/{rough[0].0}")
    _ = give_wheel(bo, rough[0].0)
    _ = bo.post("/tower/trial", `{"mounts":[]}`)
    _ = bo.post("/tower/entry/trial", `{"mounts":[]}`)
    expect put_entry(bo, exact).status() == 200
    if is_judged {
      pass_days(6)
      expect bo.get("/tower").int_at("earned") == 200
    }
  })
}
