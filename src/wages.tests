import random
import server/scenarios { Reply, TestClient, becomes_true, kill, start, wait }
import ./frame { Mount, Point }
import ./helpers {
  find_spots, found, get_cut, hour_train, jamming_pair, join, number_at, pass_days, point_at,
  put_works, short_day, sign_up, wait_for_day, with_server,
}
import ./planner
import ./samples { fine_at, fine_on }

fn earned(client: TestClient) -> Int { client.get("/tower").int_at("earned") }

// Mounts an exact hour train in a new town, and returns it.
fn start_clock(client: TestClient) -> List<(Int, Mount)> {
  _ = found(client, "Orlo")
  train = get_cut(client, hour_train(client))
  expect put_works(client, train).int_at("dials.0.next_wage") == 0
  train
}

test "a true dial is paid for each whole day, and more from the seventh" with scenarios {
  with_server(() => {
    (ann, bo) = (sign_up("ann"), sign_up("bo"))
    _ = start_clock(ann)
    coins = ann.get("/tower").int_at("coins")
    town = "/towns/{ann.get("/tower").text_at("town")}"
    _ = join(bo, town, "Zyt")
    for total in [0, 2, 4, 6, 8, 10, 12, 16, 20] {
      pass_days(1)
      expect earned(ann) == total
    }

    tower = ann.get("/tower")
    expect tower.int_at("coins") == coins + 20
    expect tower.json_at("diary.0.wages") == `{"hours":4,"moon":0,"seasons":0}`
    expect bo.get(town).int_at("standings.0.earned") == 20 and earned(bo) == 0
    pass_days(6)
    expect ann.get("/tower").int_at("diary.size") == 14
  })
}

test "a day on which a dial was set isn't paid" with scenarios {
  with_server(() => {
    ann = sign_up("ann")
    train = start_clock(ann)
    pass_days(9)
    expect put_works(ann, train.reversed()).int_at("dials.0.next_wage") == 4
    expect ann.post("/tower/dials/hours/set", "").int_at("dials.0.days_run") == 0
    for total in [20, 22] {
      pass_days(1)
      expect earned(ann) == total
    }
  })
}

// The hour dial's `days_run` and `next_wage`.
fn hour_run(tower: Reply) -> (Int, Int) {
  (tower.int_at("dials.0.days_run"), tower.int_at("dials.0.next_wage"))
}

fn wait_for_run(client: TestClient, days: Int) {
  pass_days(days - hour_run(client.get("/tower")).0)
}

fn next_pay(client: TestClient) -> Int {
  before = earned(client)
  pass_days(1)
  earned(client) - before
}

test "a layout that's undone before dawn costs nothing" with scenarios {
  (is_jammed, has_new_idler) = (each(false, true), each(false, true))
  with_server(() => {
    ann = sign_up("ann")
    train = start_clock(ann)
    pass_days(12)
    jam = get_cut(ann, jamming_pair(hour_train(ann)))
    other_idler = get_cut(ann, hour_train(ann, idler: 64)[1..2])[0]
    wait_for_run(ann, 32)
    expect hour_run(ann.get("/tower")) == (32, 6)

    expect hour_run(put_works(ann, if is_jammed { train + jam } else { [] })) == (0, 0)
    kill()
    start([])
    if has_new_idler {
      expect hour_run(put_works(ann, [train[0], other_idler, train[2]])) == (32, 6)
      expect ann.delete("/tower/wheels/{train[1].0}").status() == 204
    } else {
      expect hour_run(put_works(ann, train)) == (32, 6)
    }

    expect next_pay(ann) == 6 and hour_run(ann.get("/tower")) == (33, 6)
  })
}

test "a layout that stands at dawn ends a run for good" with scenarios {
  with_server(() => {
    ann = sign_up("ann")
    train = start_clock(ann)
    wait_for_run(ann, 32)
    _ = put_works(ann, [])
    expect next_pay(ann) == 0
    expect hour_run(put_works(ann, train)) == (0, 0)
    expect next_pay(ann) == 0 and hour_run(ann.get("/tower")) == (1, 2)
  })
}

test "setting a dial starts just its own run over, whatever layouts come before or after"
    with scenarios {
  (dial, set_after) = (each("hours", "moon"), each(0..=2))
  with_server(() => {
    ann = sign_up("ann")
    train = start_clock(ann)
    wait_for_run(ann, 32)
    layouts = [train[..0], train[..]]
    for layout in layouts[..set_after] { _ = put_works(ann, layout) }
    _ = ann.post("/tower/dials/{dial}/set", "")
    for layout in layouts[set_after..] { _ = put_works(ann, layout) }
    (days_run, wage) = if dial == "hours" { (0, 0) } else { (32, 6) }
    expect hour_run(ann.get("/tower")) == (days_run, wage) and next_pay(ann) == wage
  })
}

// Founds towns until a tower suits a train that turns its hour dial 721/720 times a day.
fn found_for_fast_train(client: TestClient) -> List<Mount> {
  for _ in 0..100 {
    _ = found(client, "Orlo")
    tower = client.get("/tower")
    (drive, dial) = (point_at(tower, "drive.at"), point_at(tower, "dials.0.at"))
    if tower.int_at("drive.turns_per_day") == 7 {
      middle = find_spots(client, drive, 350, dial, 176).min_by(at => at.x) else panic("they cross")
      plan = [
        fine_on(103, drive),
        fine_on(72, middle),
        fine_on(8, middle, layer: 2),
        fine_on(80, dial, layer: 2),
      ]

      fixed = [drive, dial, point_at(tower, "dials.1.at"), point_at(tower, "dials.2.at")]
      if frame.find_fault(fixed, plan) is none { return plan }
    }

    expect client.delete("/tower").status() == 204
  }

  panic("no tower suits it")
}

test "a layout that's undone doesn't clear a dial's drift" with scenarios {
  with_server(() => {
    ann = sign_up("ann")
    train = get_cut(ann, found_for_fast_train(ann))
    expect put_works(ann, train).text_at("dials.0.spin.turns_per_day") == "721/720"
    wait_for_run(ann, 6)
    drifted = ann.get("/tower")
    expect hour_run(drifted) == (6, 0) and number_at(drifted, "dials.0.minutes_ahead") == 12.0
    _ = put_works(ann, [])
    expect put_works(ann, train).body == drifted.body
    expect next_pay(ann) == 0 and hour_run(ann.get("/tower")) == (7, 0)
  })
}

test "a clock runs through an outage" with scenarios {
  with_server(() => {
    ann = sign_up("ann")
    _ = start_clock(ann)
    kill()
    wait(short_day * 5)
    start([])
    expect becomes_true(5s, () => earned(ann) == 8)
  })
}

test "whatever fails at dawn, each day is paid once" with scenarios {
  set_time_limit(120s)
  with_server(() => {
    ann = sign_up("ann")
    _ = start_clock(ann)
    mounted_on = ann.get("/tower").int_at("day")
    pass_days(1)
    simulate(() => pass_days(1))
    expect becomes_true(10m, () => ann.get("/tower").int_at("day") >= mounted_on + 2)
    tower = ann.get("/tower")
    days = tower.int_at("day") - mounted_on - 1
    expect tower.int_at("earned") == 2 * (days + max(days - 6, 0) + max(days - 29, 0))
  })
}

// Founds towns until one's moon and seasons are said to turn in these directions.
fn found_under(client: TestClient, moon: Str, seasons: Str) -> Text {
  for _ in 0..60 {
    town = found(client, "Orlo")
    seen = client.get(town)
    if seen.text_at("sky.1.direction") == moon and seen.text_at("sky.2.direction") == seasons {
      return town
    }

    expect client.delete("/tower").status() == 204
  }

  panic("no sky turns those ways")
}

// README.md's table of wages, with a row for each dial.
const slack_minutes = [10.0, 30.0, 60.0]
const wage_table = [[2, 4, 6, 8], [3, 6, 9, 12], [5, 10, 15, 20]]

fn wage_by_the_book(dial: Int, days_run: Int, minutes_ahead: F64) -> Int {
  if days_run == 0 or minutes_ahead.abs() > slack_minutes[dial] { return 0 }
  wage_table[dial][[7, 30, 100].count(first_day => days_run >= first_day)]
}

test "a clock that's built to the town's view is paid for all three dials" with scenarios {
  set_time_limit(120s)
  (moon, seasons) = each(("clockwise", "anticlockwise"), ("anticlockwise", "clockwise"))
  with_server(() => {
    ann = sign_up("ann")
    town = found_under(ann, moon, seasons)
    plan = planner.whole_clock(ann, town)
    gains = List.filled_by(3, dial => {
      (plan.turns_per_day[dial] / planner.wanted_turns(ann, town, dial) - 1.0) * 1_440.0
    })

    // The hours pay for the rest, and keep their run when it's mounted.
    hours = get_cut(ann, plan.mounts[..3])
    _ = put_works(ann, hours)
    pass_days(30)
    layout = hours + get_cut(ann, plan.mounts[3..])
    var days_run = [ann.get("/tower").int_at("dials.0.days_run"), 0, 0]
    var tower = put_works(ann, layout), paid_days = [0, 0, 0]

    // Each dial is set once while all three are earning, and then left to drift.
    for day in 0..50 {
      if day is 2..=4 {
        tower = ann.post("/tower/dials/{Dial.all[day - 2].name}/set", "")
        days_run[day - 2] = 0
      }

      pass_days(1)
      morning = ann.get("/tower")
      var total = 0
      for i, dial in Dial.all {
        ahead = gains[i] * F64(days_run[i])
        wage = wage_by_the_book(i, days_run[i], ahead)
        expect tower.int_at("dials.{i}.days_run") == days_run[i]
        expect (number_at(tower, "dials.{i}.minutes_gained_per_day") - gains[i]).abs() < 1e-6
        expect (number_at(tower, "dials.{i}.minutes_ahead") - ahead).abs() < 1e-6
        expect tower.int_at("dials.{i}.next_wage") == wage
        expect morning.int_at("diary.0.wages.{dial.name}") == wage
        if wage > 0 { paid_days[i] += 1 }
        total += wage
        days_run[i] += 1
      }

      expect morning.int_at("coins") == tower.int_at("coins") + total
      expect morning.int_at("earned") == tower.int_at("earned") + total
      tower = morning
    }

    expect paid_days[0] == 49 and 8 <= paid_days[1] < 48 and 8 <= paid_days[2] < 48
  })
}

// What README.md says of one dial's run, going only by dawns and by settings.
data Run { rate_at_dawn: Text, days: Int, is_set: Bool = false }

fn Run.days_at(self, rate: Str) -> Int {
  if @is_set or rate != @rate_at_dawn { 0 } else { @days + 1 }
}

fn rate_of(tower: Reply, dial: Int) -> Text { tower.text_at("dials.{dial}.spin.turns_per_day") }

test "runs and wages depend only on each dawn's layout, and on the dials that are set"
    with scenarios {
  set_time_limit(120s)
  with_server(() => {
    ann = sign_up("ann")
    plan = planner.whole_clock(ann, found(ann, "Orlo")).mounts
    hours = get_cut(ann, plan[..3])
    _ = put_works(ann, hours)
    pass_days(40)
    whole = hours + get_cut(ann, plan[3..])

    var rng = random.new(1), outcomes = Set<(Int, Bool, Bool)>()
    first = ann.get("/tower")
    var runs = List.filled_by(3, i => Run {
      rate_at_dawn: rate_of(first, i),
      days: first.int_at("dials.{i}.days_run") - 1,
    })

    for _ in 0..150 {
      var tower = ann.get("/tower"), has_strayed = [false; 3]
      moves = rng.below(5)
      for move in 0..=moves {
        // Most days end with the whole clock. Without some wheel, one to three dials stop.
        if move == moves and rng.chance(0.85) {
          tower = put_works(ann, whole.reversed())
        } else if rng.chance(0.9) {
          (missing, _) = whole[rng.below(whole.size)]
          tower = put_works(ann, whole.filter(((number, _)) => number != missing))
        } else {
          dial = rng.below(3)
          tower = ann.post("/tower/dials/{Dial.all[dial].name}/set", "")
          runs[dial].is_set = true
        }

        for i, run in runs {
          days = run.days_at(rate_of(tower, i))
          ahead = number_at(tower, "dials.{i}.minutes_gained_per_day") * F64(days)
          expect tower.int_at("dials.{i}.days_run") == days
          expect (number_at(tower, "dials.{i}.minutes_ahead") - ahead).abs() < 1e-6
          expect tower.int_at("dials.{i}.next_wage") == wage_by_the_book(i, days, ahead)
          if rate_of(tower, i) != run.rate_at_dawn { has_strayed[i] = true }
        }
      }

      wait_for_day(ann, tower.int_at("day") + 1)
      morning = ann.get("/tower")
      for i, dial in Dial.all {
        wage = morning.int_at("diary.0.wages.{dial.name}")
        expect wage == tower.int_at("dials.{i}.next_wage")
        outcomes.add((i, has_strayed[i], wage > 0))
        runs[i] = Run { rate_at_dawn: rate_of(tower, i), days: runs[i].days_at(rate_of(tower, i)) }
      }
    }

    // Each dial was both paid and unpaid, on days when its rate had strayed and when it hadn't.
    expect outcomes.size == 12
  })
}

// A whole clock from a real game, as (teeth, x, y, layer). Python's fractions gave its rates.
const whole_clock: List<(Int, Int, Int, Int)> = [
  (8, 363, 539, 3),
  (38, 440, 488, 3),
  (13, 494, 402, 3),
  (13, 494, 402, 2),
  (43, 502, 290, 2),
  (40, 341, 248, 2),
  (9, 341, 248, 1),
  (37, 341, 156, 1),
  (41, 492, 195, 1),
  (43, 642, 119, 1),
  (9, 642, 119, 3),
  (57, 652, 251, 3),
  (18, 652, 251, 1),
  (44, 776, 248, 1),
  (40, 704, 400, 1),
  (10, 704, 400, 2),
  (45, 779, 480, 2),
  (31, 629, 505, 2),
]

test "each dial of a whole clock is paid until it drifts, and again once it's set" {
  arbors = works.Arbors {
    drive_turns: 5,
    drive: Point { x: 363, y: 539 },
    hours: Point { x: 341, y: 248 },
    moon: Point { x: 652, y: 251 },
    seasons: Point { x: 629, y: 505 },
  }

  mounts = whole_clock.map(((teeth, x, y, layer)) => fine_at(teeth, x, y, layer))
  expect arbors.find_fault(mounts) is none
  clock = works.turn(arbors, mounts)
  expect Dial.all.map(dial => clock.rate_at(arbors.of_dial(dial)).fraction())
    == ["1/1", "27/817", "243/50654"]

  above = sky.Sky {
    moon: sky.Cycle { millidays: 30_256, direction: :clockwise },
    seasons: sky.Cycle { millidays: 208_365, direction: :clockwise },
  }

  var home = Home {
    restorer: "ann",
    tower: state.Tower { town: "t", name: "Old Tom", arbors },
    town: state.Town { name: "Orlo", sky: above, day_seconds: 1, next_dawn: Moment.epoch() },
  }

  // The moon loses 0.1551 minutes a day, and the seasons 0.6057.
  for (day, hours, moon, seasons) in [
    (1, 2, 3, 5),
    (99, 6, 9, 15),
    (100, 8, 12, 0),
    (193, 8, 12, 0),
    (194, 8, 0, 0),
  ] {
    home.town.day = day
    expect for_today(home, clock) == PerDial { hours, moon, seasons }
  }

  home.tower.set_on.moon = 193
  expect for_today(home, clock) == PerDial { hours: 8, moon: 3, seasons: 0 }
}
