import server/scenarios { Reply, TestClient, move_clock }
import ./helpers {
  found, found_with_pinions, hour_train, number_at, point_at, refusal, short_day, sign_up,
  with_server,
}
import ./samples { coarse_at, conflicting_pair, exact_entry, fine_at, rough_entry }
import ./sky { Direction }
import ./staging { open_commission }

fn try_out(client: TestClient, mounts: [Mount], path: Str = "/tower/trial") -> Reply {
  sketched = mounts.map(each => {
    Sketched {
      teeth: each.gear.teeth,
      pitch: each.gear.pitch,
      x: each.at.x,
      y: each.at.y,
      layer: each.layer,
    }
  })

  client.post(path, json.object().put("mounts", sketched).finish())
}

test "the spots for a shaft are where two circles cross" with scenarios {
  with_server(() => {
    ann = sign_up("ann")
    near = ann.get("/spots?x1=300&y1=300&r1=100&x2=420&y2=300&r2=100")
    spots = json.decode<Spots>(near.body).spots

    // They cross at (360, 220) and (360, 380), and the four neighbors of each are within 1 mm too.
    expect spots.size == 10 and spots.all(spot => {
      (spot.x - 360).abs() + min((spot.y - 220).abs(), (spot.y - 380).abs()) <= 1
    })

    expect ann.get("/spots?x1=300&y1=300&r1=50&x2=420&y2=300&r2=50").int_at("spots.size") == 0
  })
}

test "a trial runs wheels that the restorer doesn't have, and changes nothing" with scenarios {
  with_server(() => {
    ann = sign_up("ann")
    _ = found(ann, "Orlo")
    before = ann.get("/tower").body
    tried = try_out(ann, hour_train(ann))
    expect tried.text_at("dials.0.spin.turns_per_day") == "1/1"
    expect tried.json_at("dials.0.minutes_gained_per_day") == "0"
    expect tried.text_at("mounts.1.direction") == "anticlockwise"
    expect tried.json_at("dials.1.spin") == `{"turns_per_day":"0/1"}`
    expect tried.json_at("dials.1.minutes_gained_per_day") == "-1440"
    expect ann.get("/tower").body == before
  })
}

test "a trial says what doesn't fit" with scenarios {
  with_server(() => {
    ann = sign_up("ann")
    _ = found(ann, "Orlo")
    tried =
      ann.post("/tower/trial", `{"mounts":[{"teeth":8,"pitch":"fine","x":5,"y":5,"layer":1}]}`)
    expect tried.status() == 422
    expect tried.text_at("message")
      == "The fine 8 at (5, 5) in layer 1 reaches 20 mm, and sticks out of the frame."
  })
}

test "either kind of trial says how much room a wheel needs" with scenarios {
  path = each("/tower/trial", "/tower/entry/trial")
  with_server(() => {
    ann = sign_up("ann")
    _ = found_with_pinions(ann)
    wheel = fine_at(20, 100, 100, 1)
    too_near = try_out(ann, [wheel, fine_at(8, 148, 100, 2)], path)
    expect refusal(too_near) == "422 does_not_fit"
    expect too_near.text_at("message")
      == "The fine 20 at (100, 100) in layer 1 hits the shaft at (148, 100). It needs 49 mm."
    expect try_out(ann, [wheel, fine_at(8, 149, 100, 2)], path).status() == 200

    expect try_out(ann, [wheel, coarse_at(20, 200, 100)], path)
      .text_at("message")
      .ends_with("They're 100 mm apart, can't mesh, and clear each other at 110 mm.")
  })
}

fn try_entry(client: TestClient, mounts: [Mount]) -> Reply {
  try_out(client, mounts, "/tower/entry/trial")
}

test "an entry's trial says what the dial gains on the commission, however much" with scenarios {
  (millidays, direction, gained) = each(
    (7_250, Direction.clockwise, "10"),
    (7_150, Direction.clockwise, "-10"),
    (7_251, Direction.clockwise, "10.2"),
    (7_149, Direction.clockwise, "-10.2"),
    (7_250, Direction.anticlockwise, "-2890"),
  )

  with_server(() => {
    ann = sign_up("ann")
    town = found(ann, "Orlo")
    open_commission(ann, millidays, direction)
    expect number_at(ann.get(town), "commission.days_per_turn") == F64(millidays) / 1_000.0
    expect ann.get(town).text_at("commission.direction") == direction.name

    before = ann.get("/tower").body
    tried = try_entry(ann, rough_entry())
    expect tried.json_at("dial.minutes_gained_per_day") == gained and not tried.contains("jam")
    expect tried.text_at("dial.spin.turns_per_day") == "5/36"
    expect List.filled_by(4, i => tried.text_at("mounts.{i}.turns_per_day"))
      == ["1/1", "-1/3", "-1/3", "5/36"]
    expect ann.get("/tower").body == before
  })
}

test "an entry's trial shows a true dial, a still one and a jam" with scenarios {
  with_server(() => {
    ann = sign_up("ann")
    _ = found(ann, "Orlo")
    open_commission(ann)
    expect try_entry(ann, exact_entry()).json_at("dial")
      == `{"spin":{"turns_per_day":"4/29","direction":"clockwise","days_per_turn":7.25},"minutes_gained_per_day":0}`
    for still in [rough_entry()[..3], []] {
      expect try_entry(ann, still).json_at("dial.minutes_gained_per_day") == "-1440"
    }

    jammed = try_entry(ann, rough_entry() + conflicting_pair())
    expect Set.of([point_at(jammed, "jam.0"), point_at(jammed, "jam.1")])
      == Set.of(conflicting_pair().map(mount => mount.at))
    expect jammed.text_at("dial.spin.turns_per_day") == "0/1"
  })
}

test "an entry's trial needs a tower, a commission and a fit, but doesn't wait for dawn"
    with scenarios {
  with_server(() => {
    ann = sign_up("ann")
    outside = [fine_at(8, 5, 5, 1)]
    expect try_entry(ann, List.filled(41, outside[0])).status() == 400
    expect try_entry(ann, outside).text_at("error") == "no_tower"
    _ = found(ann, "Orlo")
    early = try_entry(ann, outside)
    expect refusal(early) == "409 no_commission"
    open_commission(ann)
    for misfit in [outside[0], fine_at(8, 350, 424, 3), fine_at(8, 650, 424, 3)] {
      expect try_entry(ann, [misfit]).text_at("error") == "does_not_fit"
    }

    // The tower's own shafts aren't in this frame.
    shaft = point_at(ann.get("/tower"), "drive.at")
    move_clock(short_day)
    expect try_entry(ann, [fine_at(8, shaft.x + 1, shaft.y, 1)]).status() == 200
  })
}
