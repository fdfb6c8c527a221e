import server/scenarios { Reply, becomes_true, day, kill, start, stored_rows, wait }
import ./helpers { found, join, pass_days, short_day, sign_up, wish_for, with_server }
import ./main

test "salvage arrives each dawn, and is melted after three days" with scenarios {
  with_server(() => {
    ann = sign_up("ann")
    town = found(ann, "Orlo")
    for (today, count, oldest) in [(1, 6, 1), (2, 9, 1), (3, 12, 1), (4, 9, 7), (5, 9, 10)] {
      seen = ann.get(town)
      expect seen.int_at("day") == today and seen.int_at("yard.size") == count
      expect seen.int_at("yard.0.wheel") == oldest
      pass_days(1)
    }

    expect ann.delete("/tower").status() == 204 and stored_rows("wheels").is_empty()
  })
}

fn newest_wheel(town: Reply) -> Int { town.int_at("yard.{town.int_at("yard.size") - 1}.wheel") }

test "a town with more towers gets more salvage" with scenarios {
  with_server(() => {
    ann = sign_up("ann")
    town = found(ann, "Orlo")
    for towers, count in [3, 3, 4, 4, 5, 5] {
      if towers > 0 {
        expect join(sign_up("rival{towers}"), town, "Rival {towers}").status() == 201
      }

      made = newest_wheel(ann.get(town))
      pass_days(1)
      expect newest_wheel(ann.get(town)) == made + count
    }
  })
}

test "the days that an outage missed are made up" with scenarios {
  with_server(() => {
    ann = sign_up("ann")
    town = found(ann, "Orlo")
    kill()
    wait(short_day * 10)
    start([])
    expect becomes_true(10s, () => ann.get(town).int_at("day") == 11)
  })
}

test "each town keeps its own dawn, and the length of day that it was founded with" with scenarios {
  with_server(() => {
    (ann, bo) = (sign_up("ann"), sign_up("bo"))
    early = found(ann, "Orlo")
    _ = wish_for(ann, [1])
    kill()
    start(["DAY_SECONDS=50"])
    late = found(bo, "Zyt")
    _ = wish_for(bo, [1])
    pass_days(2)
    expect ann.get(early).int_at("day") == 3 and ann.get("/tower").int_at("wheels.size") == 1
    expect bo.get(late).int_at("day") == 1 and bo.get(late).int_at("yard.size") == 6
    pass_days(1)
    expect bo.get(late).int_at("day") == 2 and bo.get("/tower").int_at("wheels.0.wheel") == 1
  })
}

test "a day is 24 hours unless the operator says otherwise" with scenarios {
  scenarios.run(main.main, () => {
    ann = sign_up("ann")
    town = found(ann, "Orlo")
    wait(day - 10s, jumps: 10)
    expect ann.get(town).int_at("day") == 1
    expect becomes_true(15s, () => ann.get(town).int_at("day") == 2)
  })
}
