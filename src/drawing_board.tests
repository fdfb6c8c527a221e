import server/scenarios { Reply, TestClient }
import ./helpers { found, hour_train, sign_up, with_server }

fn try_out(client: TestClient, mounts: [Mount]) -> Reply {
  sketched = mounts.map(each => {
    Sketched {
      teeth: each.gear.teeth,
      pitch: each.gear.pitch,
      x: each.at.x,
      y: each.at.y,
      layer: each.layer,
    }
  })

  client.post("/tower/trial", json.object().put("mounts", sketched).finish())
}

test "the spots for a shaft are where two circles cross" with scenarios {
  with_server(() => {
    ann = sign_up("ann")
    near = ann.get("/spots?x1=300&y1=300&r1=100&x2=420&y2=300&r2=100")
    spots = json.decode<Spots>(near.body).spots

    // They cross at (360, 220) and (360, 380), and the four neighbors of each are within 1 mm too.
    expect spots.size == 10 and spots.all(spot => {
      (spot.x - 360).abs() + min((spot.y - 220).abs(), (spot.y - 380).abs()) <= 1
    })

    expect ann.get("/spots?x1=300&y1=300&r1=50&x2=420&y2=300&r2=50").int_at("spots.size") == 0
  })
}

test "a trial runs wheels that the restorer doesn't have, and changes nothing" with scenarios {
  with_server(() => {
    ann = sign_up("ann")
    _ = found(ann, "Orlo")
    before = ann.get("/tower").body
    tried = try_out(ann, hour_train(ann))
    expect tried.text_at("dials.0.spin.turns_per_day") == "1/1"
    expect tried.json_at("dials.0.minutes_gained_per_day") == "0"
    expect tried.text_at("mounts.1.direction") == "anticlockwise"
    expect tried.json_at("dials.1.spin") == `{"turns_per_day":"0/1"}`
    expect tried.json_at("dials.1.minutes_gained_per_day") == "-1440"
    expect ann.get("/tower").body == before
  })
}

test "a trial says what doesn't fit" with scenarios {
  with_server(() => {
    ann = sign_up("ann")
    _ = found(ann, "Orlo")
    tried =
      ann.post("/tower/trial", `{"mounts":[{"teeth":8,"pitch":"fine","x":5,"y":5,"layer":1}]}`)
    expect tried.status() == 422
    expect tried.text_at("message")
      == "The fine 8 at (5, 5) in layer 1 reaches 20 mm, and sticks out of the frame."
  })
}
