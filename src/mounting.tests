import tasks
import server/scenarios { TestClient }
import ./frame { Mount }
import ./helpers {
  cut, found, found_with_pinions, get_cut, give_wheel, hour_train, jamming_pair, join, point_at,
  put_entry, put_works, refusal, sign_up, with_server,
}
import ./samples { fine_at }

fn hour_rate(client: TestClient) -> Text {
  client.get("/tower").text_at("dials.0.spin.turns_per_day")
}

test "mounted wheels drive a dial, until one goes back on the rack" with scenarios {
  with_server(() => {
    ann = sign_up("ann")
    _ = found(ann, "Orlo")
    train = get_cut(ann, hour_train(ann))
    mounted = put_works(ann, train)
    expect mounted.text_at("dials.0.spin.turns_per_day") == "1/1"
    expect mounted.text_at("wheels.1.mounted.spin.direction") == "anticlockwise"

    last = "/tower/wheels/{train[2].0}"
    expect ann.delete(last).text_at("error") == "mounted"
    expect put_works(ann, train[..2]).status() == 200 and hour_rate(ann) == "0/1"
    expect ann.delete(last).status() == 204
  })
}

test "a layout that's refused leaves the last one running" with scenarios {
  with_server(() => {
    (ann, bo) = (sign_up("ann"), sign_up("bo"))
    town = found(ann, "Orlo")
    _ = join(bo, town, "Zyt")
    bos_wheel = cut(bo, 8).int_at("wheel")
    train = get_cut(ann, hour_train(ann))
    _ = put_works(ann, train)
    in_yard = ann.get(town).int_at("yard.0.wheel")
    (pinion, on_drive) = train[0]
    for (layout, code) in [
      ([train[1], (bos_wheel, on_drive)], "no_wheel"),
      ([train[1], (in_yard, on_drive)], "no_wheel"),
      ([train[1], (cut(ann, 8).int_at("wheel"), on_drive)], "not_ready"),
      ([train[0], (pinion, Mount { ..on_drive, layer: 2 })], "mounted_twice"),
      ([train[0], (train[1].0, on_drive)], "does_not_fit"),
    ] {
      expect put_works(ann, layout).text_at("error") == code and hour_rate(ann) == "1/1"
    }
  })
}

test "a wheel that's mounted, or is listed twice, is named in the refusal" with scenarios {
  with_server(() => {
    ann = sign_up("ann")
    _ = found_with_pinions(ann)
    mounted = [(7, fine_at(8, 100, 100, 1))]
    twice = [(8, fine_at(9, 100, 100, 1)), (8, fine_at(9, 200, 100, 1))]
    expect put_works(ann, mounted).status() == 200
    for (reply, expected, message) in [
      (ann.delete("/tower/wheels/7"), "409 mounted", "Take wheel 7 out of the frame first."),
      (give_wheel(ann, 7), "409 mounted", "Take wheel 7 out of the frame first."),
      (put_entry(ann, mounted), "409 mounted", "Take wheel 7 out of your tower first."),
      (put_works(ann, twice), "422 mounted_twice", "Wheel 8 can't be in two places."),
      (put_entry(ann, twice), "422 mounted_twice", "Wheel 8 can't be in two places."),
    ] {
      expect refusal(reply) == expected and reply.text_at("message") == message
    }
  })
}

test "a layout has 40 mounts at most, and only a dial that exists can be set" with scenarios {
  with_server(() => {
    ann = sign_up("ann")
    _ = found_with_pinions(ann)
    pinion = (7, fine_at(8, 100, 100, 1))
    expect put_works(ann, List.filled(40, pinion)).text_at("error") == "mounted_twice"
    expect put_works(ann, List.filled(41, pinion)).status() == 400
    unknown = ann.post("/tower/dials/minutes/set", "")
    expect refusal(unknown) == "404 not_found"
  })
}

test "a conflicting loop can be mounted, and jams the clock" with scenarios {
  with_server(() => {
    ann = sign_up("ann")
    _ = found(ann, "Orlo")
    plan = hour_train(ann)
    jammed = put_works(ann, get_cut(ann, plan + jamming_pair(plan)))
    expect jammed.int_at("jam.size") == 2 and hour_rate(ann) == "0/1"
    expect Set.of([point_at(jammed, "jam.0"), point_at(jammed, "jam.1")])
      == Set.of([plan[0].at, plan[1].at])
  })
}

test "a wheel can't be mounted and scrapped at the same time" with scenarios {
  with_server(() => {
    ann = sign_up("ann")
    _ = found(ann, "Orlo")
    pinion = get_cut(ann, hour_train(ann)[..1])
    statuses = simulate(
      only: [],
      () => tasks.all(
        () => put_works(ann, pinion).status(),
        () => ann.delete("/tower/wheels/{pinion[0].0}").status(),
      ),
    )
    expect statuses is (200, 409) | (404, 204)
  })
}
