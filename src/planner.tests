// Plans a whole clock as a player might, from nothing but what the server shows.
import math { tau }
import random { Rng }
import server/scenarios { TestClient }
import ./frame { Mount, Point, X, Y }
import ./helpers { hour_train, number_at, point_at }
import ./rate { Teeth }
import ./samples { fine_on }
import ./works { Arbors }

// The turns that each dial makes in a day are worked out from the tooth counts, in floats.
pub data Plan { mounts: List<Mount>, turns_per_day: List<F64> }

// The turns a day that the town's view asks of this dial. Clockwise is positive.
pub fn wanted_turns(client: TestClient, town: Str, dial: Int) -> F64 {
  seen = client.get(town)
  sign = if seen.text_at("sky.{dial}.direction") == "clockwise" { 1.0 } else { -1.0 }
  sign / number_at(seen, "sky.{dial}.days_per_turn")
}

// The hours are exact, and drive the moon, which drives the seasons.
pub fn whole_clock(client: TestClient, town: Str) -> Plan {
  tower = client.get("/tower")
  shafts = List.filled_by(3, dial => point_at(tower, "dials.{dial}.at"))
  arbors = Arbors {
    drive_turns: tower.int_at("drive.turns_per_day"),
    drive: point_at(tower, "drive.at"),
    hours: shafts[0],
    moon: shafts[1],
    seasons: shafts[2],
  }

  wanted = List.filled_by(3, dial => wanted_turns(client, town, dial))
  complete(hour_train(client), arbors, wanted)
}

// The moon's train may leave no room for the seasons', and then it's planned again.
fn complete(hours: [Mount], arbors: Arbors, wanted: [F64]) -> Plan {
  var rng = random.new(1)
  for _ in 0..200 {
    var plan = Plan { mounts: hours, turns_per_day: [1.0] }
    if plan.extend(arbors, arbors.hours, arbors.moon, wanted[1], edit rng)
        and plan.extend(arbors, arbors.moon, arbors.seasons, wanted[2], edit rng) {
      return plan
    }
  }

  panic("no clock was found")
}

// Adds two reductions and some idlers. Their ratio is 0.1% to 0.3% off, so the dial soon drifts.
// Returns false if it finds no room for them.
fn Plan.extend(
  edit self,
  arbors: Arbors,
  from: Point,
  to: Point,
  wanted: F64,
  edit rng: Rng,
) -> Bool {
  driver = @turns_per_day.last() else panic("the hours come first")
  ratio = wanted / driver
  for _ in 0..200_000 {
    (first, middle, second) = (rng.between(8, 20), rng.between(20, 60), rng.between(8, 20))
    last = (F64(first * second) / F64(middle) / ratio.abs()).round().to_int_clamped(8, 60)
    reduction = F64(first * second) / F64(middle * last)
    if not (0.001 < (reduction / ratio.abs() - 1.0).abs() < 0.003) { continue }

    idlers = List.filled_by(if ratio > 0.0 { 2 } else { 1 }, _ => rng.between(10, 90))
    early = rng.between(0, idlers.size)
    runs = [[first] + idlers[..early] + [middle], [second] + idlers[early..] + [last]]
    mounts = @mounts + (lay_out(runs, from, to, edit rng) else continue)
    if arbors.find_fault(mounts) is not none or works.turn(arbors, mounts) is :jammed(_, _) {
      continue
    }

    @mounts = mounts
    @turns_per_day.push(driver * if ratio > 0.0 { reduction } else { -reduction })
    return true
  }

  false
}

// A run's wheels mesh one after another in a random layer, and its last shaft starts the next run.
fn lay_out(runs: [List<Int>], from: Point, to: Point, edit rng: Rng) -> List<Mount>? {
  spacings = runs.flat_map(run => List.filled_by(run.size - 1, i => 2 * (run[i] + run[i + 1])))
  var shafts: List<Point> = [from]
  for i, spacing in spacings[..spacings.size - 2] {
    shafts.push(try step_from(shafts[i], F64(spacing), tau * rng.float()))
  }

  // The law of cosines places the last free shaft, which has to suit both of its neighbors.
  corner = shafts[shafts.size - 1]
  (near, far) = (F64(spacings[spacings.size - 2]), F64(spacings[spacings.size - 1]))
  (dx, dy) = (F64(to.x - corner.x), F64(to.y - corner.y))
  gap = (dx * dx + dy * dy).sqrt()
  if not ((near - far).abs() < gap < near + far) { return none }
  turn = ((near * near + gap * gap - far * far) / (2.0 * near * gap)).acos()
  shafts += [
    try step_from(corner, near, dy.atan2(dx) + if rng.chance(0.5) { turn } else { -turn }),
    to,
  ]

  var mounts = List<Mount>(), start = 0
  for run in runs {
    layer = rng.between(1, 3)
    for i, teeth in run { mounts.push(fine_on(Teeth(teeth), shafts[start + i], layer)) }

    start += run.size - 1
  }

  mounts
}

fn step_from(start: Point, distance: F64, angle: F64) -> Point? {
  x = start.x + try (distance * angle.cos()).round().to_int()
  y = start.y + try (distance * angle.sin()).round().to_int()
  Point { x: try X.of(x), y: try Y.of(y) }
}

// `works.invent` moves each of a tower's eight coordinates by up to 25 mm either way.
test "the most lopsided towers have room for a whole clock, under the most extreme skies" {
  set_time_limit(120s)
  var rng = random.new(1)
  for corner in 0..256 {
    shift = List.filled_by(8, bit => if (corner >> bit) & 1 == 1 { 25 } else { -25 })
    arbors = Arbors {
      drive_turns: if rng.chance(0.5) { 4 } else { 9 },
      drive: Point { x: 360 + shift[0], y: 530 + shift[1] },
      hours: Point { x: 360 + shift[2], y: 270 + shift[3] },
      moon: Point { x: 640 + shift[4], y: 270 + shift[5] },
      seasons: Point { x: 640 + shift[6], y: 530 + shift[7] },
    }

    // This is README.md's first train.
    teeth = 8 * arbors.drive_turns
    idler = arbors.drive.ring(136).first_where(at => at.is_spaced(arbors.hours, 120 + 2 * teeth))
      else panic("the idler has no spot")
    hours = [fine_on(8, arbors.drive), fine_on(60, idler), fine_on(teeth, arbors.hours)]

    wanted = [1.0, extreme_turns(17.0, 37.0, edit rng), extreme_turns(150.0, 400.0, edit rng)]
    mounts = complete(hours, arbors, wanted).mounts
    expect arbors.find_fault(mounts) is none
    clock = works.turn(arbors, mounts)
    for i, at in [arbors.hours, arbors.moon, arbors.seasons] {
      rate = clock.rate_at(at)
      expect rate.turns.divide_to_float(rate.days) is some(turns)
        and (turns / wanted[i] - 1.0).abs() < 0.003
    }
  }
}

fn extreme_turns(shortest: F64, longest: F64, edit rng: Rng) -> F64 {
  days = if rng.chance(0.5) { shortest } else { longest }
  if rng.chance(0.5) { 1.0 / days } else { -1.0 / days }
}
