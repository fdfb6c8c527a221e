import tasks
import server/scenarios { TestClient, move_clock }
import ./helpers {
  cut, found, get_cut, hour_train, join, pass_days, point_at, put_entry, put_works, refusal,
  short_day, sign_up, with_server,
}
import ./samples { conflicting_pair, exact_entry, fine_at, idle_pinion, rough_entry }
import ./sky { Direction }
import ./staging { get_salvage, open_commission, wish_for_salvage }

// Founds a town, and has its first commission open on day 2. Returns the town's path.
fn found_with_commission(client: TestClient) -> Text {
  town = found(client, "Orlo")
  open_commission(client)
  town
}

test "an entry is accepted if it gains or loses 10 minutes a day at most" with scenarios {
  (millidays, direction, expected) = each(
    (7_250, Direction.clockwise, "10"),
    (7_150, Direction.clockwise, "-10"),
    (7_251, Direction.clockwise, "gains 10.2"),
    (7_149, Direction.clockwise, "loses 10.2"),
    (7_250, Direction.anticlockwise, "loses 2890"),
  )

  with_server(() => {
    ann = sign_up("ann")
    _ = found(ann, "Orlo")
    open_commission(ann, millidays, direction)
    reply = put_entry(ann, get_salvage(ann, rough_entry()))
    if expected is "10" | "-10" {
      expect reply.json_at("entry.minutes_gained_per_day") == expected
    } else {
      expect refusal(reply) == "422 too_far" and not ann.get("/tower").contains("entry")
      expect reply.text_at("message") == "The dial {expected} minutes a day, and the limit is 10."
    }
  })
}

test "a still or jammed clock is too far out" with scenarios {
  with_server(() => {
    ann = sign_up("ann")
    _ = found_with_commission(ann)
    wheels = get_salvage(ann, rough_entry() + conflicting_pair())
    (still, jammed) = (put_entry(ann, wheels[..3]), put_entry(ann, wheels))
    expect refusal(still) == "422 too_far" and refusal(jammed) == "422 too_far"
    expect still.text_at("message") == "The dial loses 1440 minutes a day, and the limit is 10."
    expect jammed.text_at("message") == "The clock is jammed between (350, 400) and (494, 331)."
  })
}

test "a tower shows its entry, until another replaces it or it's withdrawn" with scenarios {
  with_server(() => {
    ann = sign_up("ann")
    _ = found_with_commission(ann)
    wheels = get_salvage(ann, exact_entry() + [idle_pinion()])
    before = ann.get("/tower").body
    tower = put_entry(ann, wheels.reversed())
    expect tower.body == ann.get("/tower").body and not tower.contains("mounted")
    expect tower.json_at("entry.minutes_gained_per_day") == "0"
    for i, turns in ["1/1", "-10/29", "-10/29", "4/29", "0/1"] {
      expect point_at(tower, "wheels.{i}.entered") == wheels[i].1.at
      expect tower.int_at("wheels.{i}.entered.layer") == wheels[i].1.layer
      expect tower.text_at("wheels.{i}.entered.spin.turns_per_day") == turns
    }

    expect not put_entry(ann, wheels[..4]).json_at("wheels.4").contains("entered")
    expect put_entry(ann, []).body == before
  })
}

test "an entry may have one cut wheel, which is checked before its fit" with scenarios {
  with_server(() => {
    ann = sign_up("ann")
    _ = found_with_commission(ann)
    plan = exact_entry()
    salvage = wish_for_salvage(ann, [plan[0], plan[2], plan[3], idle_pinion()])
    ordered = get_cut(ann, [plan[1], idle_pinion()])
    pass_days(1)
    exact = salvage[..3] + [ordered[0]]
    entered = put_entry(ann, exact)
    expect entered.json_at("entry.minutes_gained_per_day") == "0"
    outside = fine_at(8, 5, 5, 1)
    for (pinion, expected) in [
      (ordered[1], "422 too_many_cut"),
      ((ordered[1].0, outside), "422 too_many_cut"),
      ((salvage[3].0, outside), "422 does_not_fit"),
    ] {
      expect refusal(put_entry(ann, exact + [pinion])) == expected
      expect ann.get("/tower").body == entered.body
    }
  })
}

test "an entry needs a tower, a day that isn't over and a commission" with scenarios {
  with_server(() => {
    ann = sign_up("ann")
    stray = [(99, idle_pinion())]
    expect put_entry(ann, List.filled(41, stray[0])).status() == 400
    expect refusal(put_entry(ann, stray)) == "404 no_tower"
    _ = found(ann, "Orlo")
    for layout in [stray[..], []] {
      expect refusal(put_entry(ann, layout)) == "409 no_commission"
    }

    move_clock(short_day)
    expect refusal(put_entry(ann, stray)) == "409 dawn"
  })
}

test "each wheel of an entry is checked in turn, before the whole" with scenarios {
  with_server(() => {
    (ann, bob) = (sign_up("ann"), sign_up("bob"))
    town = found_with_commission(ann)
    _ = join(bob, town, "Zyt")
    spot = fine_at(8, 5, 5, 1)
    bobs = (cut(bob, 8).int_at("wheel"), spot)
    [mounted, first, second] =
      get_cut(ann, [idle_pinion(), spot, spot]) else panic("three were cut")
    _ = put_works(ann, [mounted])
    unready = (cut(ann, 8).int_at("wheel"), spot)
    in_yard = (ann.get(town).int_at("yard.0.wheel"), spot)
    for (rest, expected) in [
      ([bobs, unready], "404 no_wheel"),
      ([in_yard, mounted], "404 no_wheel"),
      ([unready, bobs], "409 not_ready"),
      ([mounted, first], "409 mounted"),
      ([first, bobs], "422 mounted_twice"),
    ] {
      expect refusal(put_entry(ann, [first, second] + rest)) == expected
    }
  })
}

test "an entered wheel can't be scrapped or mounted, and no dial or rival notices it"
    with scenarios {
  with_server(() => {
    (ann, bob) = (sign_up("ann"), sign_up("bob"))
    town = found_with_commission(ann)
    _ = join(bob, town, "Zyt")
    exact = wish_for_salvage(ann, exact_entry())
    hours = get_cut(ann, hour_train(ann))
    _ = put_works(ann, hours)
    pass_days(2)
    (before, bobs_views) = (ann.get("/tower"), [bob.get(town).body, bob.get("/tower").body])
    picture = ann.get("/tower/picture").body
    expect put_entry(ann, exact).json_at("dials") == before.json_at("dials")
    entered_wheel = "/tower/wheels/{exact[2].0}"
    expect refusal(ann.delete(entered_wheel)) == "409 entered"
    expect refusal(put_works(ann, hours + [exact[2], hours[0]])) == "409 entered"
    expect refusal(bob.delete(entered_wheel)) == "404 no_wheel"
    expect put_works(ann, hours).json_at("entry.minutes_gained_per_day") == "0"
    expect ann.get("/tower/picture").body == picture
    expect [bob.get(town).body, bob.get("/tower").body] == bobs_views

    _ = put_entry(ann, [])
    expect ann.delete(entered_wheel).status() == 204
    after = ann.get("/tower")
    expect after.int_at("coins") == before.int_at("coins") + 2
    expect after.json_at("dials") == before.json_at("dials")
      and after.int_at("dials.0.days_run") == 2
    expect [bob.get(town).body, bob.get("/tower").body] == bobs_views
  })
}

test "a wheel can't be entered, mounted and scrapped at the same time" with scenarios {
  with_server(() => {
    ann = sign_up("ann")
    _ = found_with_commission(ann)
    exact = get_salvage(ann, exact_entry())
    statuses = simulate(
      only: [],
      () => tasks.all(
        () => put_entry(ann, exact).status(),
        () => put_works(ann, [(exact[0].0, idle_pinion())]).status(),
        () => ann.delete("/tower/wheels/{exact[0].0}").status(),
      ),
    )
    expect statuses is (200, 409, 409) | (409, 200, 409) | (404, 404, 204)
  })
}
