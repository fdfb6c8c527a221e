import server/scenarios
import ./helpers {
  found, get_cut, hour_train, join, number_at, pass_days, point_at, put_works, sign_up, with_server,
}

test "a town shows each dial's slack and wage, and a sky in README.md's ranges" with scenarios {
  with_server(() => {
    ann = sign_up("ann")
    town = ann.get(found(ann, "Orlo"))
    expect town.text_at("name") == "Orlo"
    expect town.json_at("sky.0")
      == `{"dial":"hours","direction":"clockwise","days_per_turn":1,"slack_minutes":10,"base_wage":2}`
    for (i, dial, slack, wage, shortest, longest) in [
      (1, "moon", 30, 3, 17.0, 37.0),
      (2, "seasons", 60, 5, 150.0, 400.0),
    ] {
      expect town.text_at("sky.{i}.dial") == dial and town.int_at("sky.{i}.base_wage") == wage
      expect town.int_at("sky.{i}.slack_minutes") == slack
      expect shortest <= number_at(town, "sky.{i}.days_per_turn") <= longest
    }
  })
}

test "standings are by earnings, whatever the queue's order" with scenarios {
  with_server(() => {
    (ann, bo) = (sign_up("ann"), sign_up("bo"))
    town = found(ann, "Orlo")
    _ = join(bo, town, "Zyt")
    _ = put_works(bo, get_cut(bo, hour_train(bo)))
    pass_days(8)
    expect ann.get(town).json_at("standings.0")
      == `{"tower":"Zyt","earned":16,"last_wages":{"hours":4,"moon":0,"seasons":0},"draft_place":2}`
    expect ann.get(town).json_at("standings.1")
      == `{"tower":"Orlo","earned":0,"last_wages":{"hours":0,"moon":0,"seasons":0},"draft_place":1}`
  })
}

test "a mounted wheel shows its own place and spin" with scenarios {
  with_server(() => {
    ann = sign_up("ann")
    _ = found(ann, "Orlo")
    plan = hour_train(ann)
    tower = put_works(ann, get_cut(ann, plan))
    drive = F64(tower.int_at("drive.turns_per_day"))
    for i, days in [1.0 / drive, 60.0 / 8.0 / drive, 1.0] {
      expect point_at(tower, "wheels.{i}.mounted") == plan[i].at
      expect (number_at(tower, "wheels.{i}.mounted.spin.days_per_turn") - days).abs() < 1e-12
    }

    expect tower.text_at("wheels.0.mounted.spin.direction") == "clockwise"
  })
}

test "the pages of towns list each one once" with scenarios {
  with_server(() => {
    founders = List.filled_by(3, i => sign_up("founder{i}"))
    paths = founders.map(founder => found(founder, "Orlo"))
    first = founders[0].get("/towns?limit=2")
    last = founders[0].get("/towns?limit=2&from={first.text_at("next")}")
    expect first.int_at("towns.size") == 2 and last.int_at("towns.size") == 1
    ids = [first.text_at("towns.0.id"), first.text_at("towns.1.id"), last.text_at("towns.0.id")]
    expect ids.map(id => "/towns/{id}").sorted() == paths.sorted() and not last.contains("next")
  })
}

test "a page has 50 towns, unless from 1 to 200 are asked for" with scenarios {
  with_server(() => {
    founders = List.filled_by(51, i => sign_up("founder{i}"))
    for founder in founders { _ = found(founder, "Orlo") }
    (usual, longest) = (founders[0].get("/towns"), founders[0].get("/towns?limit=200"))
    expect usual.int_at("towns.size") == 50 and not usual.text_at("next").is_empty()
    expect longest.int_at("towns.size") == 51 and not longest.contains("next")
    for limit in [0, 201] {
      expect founders[0].get("/towns?limit={limit}").status() == 400
    }
  })
}
