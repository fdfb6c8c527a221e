import server/scenarios { TestClient, becomes_true, kill, start, wait }
import ./frame { Mount }
import ./helpers {
  found, get_cut, hour_train, join, pass_days, put_works, short_day, sign_up, with_server,
}

fn earned(client: TestClient) -> Int { client.get("/tower").int_at("earned") }

// Mounts an exact hour train in a new town, and returns it.
fn start_clock(client: TestClient) -> List<(Int, Mount)> {
  _ = found(client, "Orlo")
  train = get_cut(client, hour_train(client))
  expect put_works(client, train).int_at("dials.0.next_wage") == 0
  train
}

test "a true dial is paid for each whole day, and more from the seventh" with scenarios {
  with_server(() => {
    (ann, bo) = (sign_up("ann"), sign_up("bo"))
    _ = start_clock(ann)
    coins = ann.get("/tower").int_at("coins")
    town = "/towns/{ann.get("/tower").text_at("town")}"
    _ = join(bo, town, "Zyt")
    for total in [0, 2, 4, 6, 8, 10, 12, 16, 20] {
      pass_days(1)
      expect earned(ann) == total
    }

    tower = ann.get("/tower")
    expect tower.int_at("coins") == coins + 20
    expect tower.json_at("diary.0.wages") == `{"hours":4,"moon":0,"seasons":0}`
    expect bo.get(town).int_at("standings.0.earned") == 20 and earned(bo) == 0
    pass_days(6)
    expect ann.get("/tower").int_at("diary.size") == 14
  })
}

test "a day on which a dial stopped or was set isn't paid" with scenarios {
  with_server(() => {
    ann = sign_up("ann")
    train = start_clock(ann)
    pass_days(9)
    expect put_works(ann, train.reversed()).int_at("dials.0.next_wage") == 4
    if each(true, false) {
      _ = put_works(ann, [])
      _ = put_works(ann, train)
    } else {
      expect ann.post("/tower/dials/hours/set", "").int_at("dials.0.days_run") == 0
    }

    for total in [20, 22] {
      pass_days(1)
      expect earned(ann) == total
    }
  })
}

test "a clock runs through an outage" with scenarios {
  with_server(() => {
    ann = sign_up("ann")
    _ = start_clock(ann)
    kill()
    wait(short_day * 5)
    start([])
    expect becomes_true(5s, () => earned(ann) == 8)
  })
}

test "whatever fails at dawn, each day is paid once" with scenarios {
  set_time_limit(120s)
  with_server(() => {
    ann = sign_up("ann")
    _ = start_clock(ann)
    mounted_on = ann.get("/tower").int_at("day")
    pass_days(1)
    simulate(() => pass_days(1))
    expect becomes_true(10m, () => ann.get("/tower").int_at("day") >= mounted_on + 2)
    tower = ann.get("/tower")
    days = tower.int_at("day") - mounted_on - 1
    expect tower.int_at("earned") == 2 * (days + max(days - 6, 0) + max(days - 29, 0))
  })
}
