import ./frame { Gear }
import ./samples { coarse, fine_at, sample_arbors, sample_hour_train }

fn dial_rates(mounts: [Mount]) -> Text {
  expect sample_arbors.find_fault(mounts) is none
  works = turn(sample_arbors, mounts)
  Dial.all.map(dial => works.rate_at(sample_arbors.of_dial(dial)).fraction()).join(" ")
}

test "dials stand still until a train reaches them" {
  expect dial_rates([]) == "0/1 0/1 0/1"
  expect dial_rates(sample_hour_train()[1..]) == "0/1 0/1 0/1"
  expect dial_rates(sample_hour_train()) == "1/1 0/1 0/1"
}

test "one dial's shaft can drive another's" {
  onward = [fine_at(11, 300, 260, 2), fine_at(99, 520, 260, 2)]
  expect dial_rates(sample_hour_train() + onward) == "1/1 -1/9 0/1"
}

test "a second path with another ratio stops the whole clock" {
  agrees = [fine_at(10, 300, 500, 2), fine_at(25, 300, 430, 2), fine_at(60, 300, 260, 2)]
  expect dial_rates(sample_hour_train() + agrees) == "1/1 0/1 0/1"

  conflicts = sample_hour_train() + [fine_at(11, 300, 500, 2), fine_at(24, 300, 430, 2)]
  expect dial_rates(conflicts) == "0/1 0/1 0/1"
  expect turn(sample_arbors, conflicts) is :jammed(a, b) and a == sample_arbors.drive and b.y == 430
}

// A plain model in floats, which passes speeds from wheel to wheel until nothing changes. It
// returns each wheel's turns a day, or none for a jam.
fn model(mounts: [Mount]) -> List<F64>? {
  var speeds = mounts.map(mount => if mount.at == sample_arbors.drive { 6.0 } else { 0.0 })
  for _ in 0..=mounts.size {
    for i, a in mounts {
      for j, b in mounts {
        (dx, dy) = (F64(a.at.x - b.at.x), F64(a.at.y - b.at.y))
        step = if a.gear.pitch is :fine { 2 } else { 3 }
        gap = (dx * dx + dy * dy).sqrt() - F64(step * (a.gear.teeth + b.gear.teeth))
        in_mesh = a.layer == b.layer and a.gear.pitch == b.gear.pitch and gap.abs() < 1.0
        if speeds[i] == 0.0 or not (in_mesh or a.at == b.at) { continue }
        speed = if in_mesh { -speeds[i] * F64(a.gear.teeth) / F64(b.gear.teeth) } else { speeds[i] }
        if speeds[j] != 0.0 and (speeds[j] / speed - 1.0).abs() > 1e-9 { return none }
        speeds[j] = speed
      }
    }
  }

  speeds
}

// Wheels on a grid of 60 mm around the drive, with sizes that often mesh there. A fine 15 and
// a coarse 10 have the same radius.
fn scatter(edit rng: Rng, coarse_share: F64) -> List<Mount> {
  var mounts = List<Mount>()
  for _ in 0..rng.between(0, 40) {
    (x, y) = (240 + 60 * rng.below(3), 440 + 60 * rng.below(3))
    var mount = fine_at(10 + 5 * rng.below(3), x, y, rng.between(1, 3))
    if rng.chance(coarse_share) { mount.gear = coarse(8 + 2 * rng.below(3)) }

    mounts.push(mount)
  }

  mounts
}

test "the works agree with a plain model" {
  coarse_share = each(0.0, 0.5, 1.0)
  var rng = random.new(1), jams = 0, long_trains = 0
  for _ in 0..400 {
    mounts = scatter(edit rng, coarse_share)
    works = turn(sample_arbors, mounts)
    speeds = model(mounts) else {
      expect works is :jammed(_, _)
      jams += 1
      continue
    }

    expect works is :running(_)
    if speeds.count(speed => speed != 0.0) >= 8 { long_trains += 1 }
    for i, mount in mounts {
      rate = works.rate_at(mount.at)
      expect rate.turns.divide_to_float(rate.days) is some(speed)
        and (speed - speeds[i]).abs() <= speed.abs() * 1e-9
    }
  }

  expect jams >= 40 and long_trains >= 40
}

test "an invented tower has room for its own shafts" (seed: Int) {
  var rng = random.new(seed)
  invented = invent(edit rng)
  expect invented.find_fault(invented.points().map(at => fine_at(50, at.x, at.y))) is none
}

// So an order that's accepted never waits for a search of the whole frame.
test "the largest wheel that an invented tower can take fits on a fixed shaft" {
  var rng = random.new(1)
  for _ in 0..200 {
    shafts = invent(edit rng).points()
    for pitch in frame.Pitch.all {
      gear = Gear { teeth: frame.most_teeth(shafts, pitch), pitch }
      expect frame.find_place(shafts, gear) is some(place) and shafts.has(place)
    }
  }
}
