// A tower's fixed shafts, and how the wheels in a frame turn.
import random { Rng }
import ./frame { Fault, Gear, Mount, Point }
import ./rate { Rate, roll_together, same }
import ./sky { Dial }
import ./train { Mesh, is_possible }

pub type DriveTurns = Int where 4 <= it <= 9

// What a tower comes with. Its drive turns clockwise, `drive_turns` times a day.
pub data Arbors { drive_turns: DriveTurns, drive: Point, hours: Point, moon: Point, seasons: Point }

pub fn Arbors.of_dial(self, dial: Dial) -> Point {
  match dial {
    :hours => @hours
    :moon => @moon
    :seasons => @seasons
  }
}

// The shaft that moves a clock. It turns clockwise, so many times a day.
pub data Drive { at: Point, turns_per_day: Int } where turns_per_day > 0

pub fn Arbors.points(self) -> List<Point> { [@drive, @hours, @moon, @seasons] }

// The shafts stand roughly in a ring, in the order that a train would visit them.
pub fn invent(edit rng: Rng) -> Arbors {
  // README.md promises that every tower can take these.
  claim every gear: Gear {
    if gear.teeth <= if gear.pitch is :fine { 100 } else { 66 } { result.has_place(gear) }
  }

  arbors = Arbors {
    drive_turns: rng.between(4, 9),
    drive: near(edit rng, 360, 530),
    hours: near(edit rng, 360, 270),
    moon: near(edit rng, 640, 270),
    seasons: near(edit rng, 640, 530),
  }

  // They fit on the drive, since no other shaft is within 210 mm of it.
  spec fixed = [arbors.drive, arbors.hours, arbors.moon, arbors.seasons]
  prove every gear: Gear {
    if gear.outer_radius() <= 205 {
      frame.fits(fixed, [Mount { gear, at: arbors.drive, layer: 1 }])
    }
  }

  arbors
}

fn near(edit rng: Rng, x: Int, y: Int) -> Point {
  Point { x: rng.between(x - 25, x + 25), y: rng.between(y - 25, y + 25) }
}

pub fn Arbors.find_fault(self, mounts: [Mount]) -> Fault? {
  claim (result is none) == frame.fits([@drive, @hours, @moon, @seasons], mounts)

  frame.find_fault(@points(), mounts)
}

// Whether a trial of this wheel alone would be accepted at some point of the frame.
pub fn Arbors.has_place(self, gear: Gear) -> Bool {
  claim result == frame.has_place([@drive, @hours, @moon, @seasons], gear)

  frame.find_place(@points(), gear) is not none
}

pub data Shafts { points: List<Point>, rates: List<Rate> } where points.size == rates.size

// A jam names two neighboring shafts on a loop whose ratios conflict.
pub type Works = running(Shafts) | jammed(Point, Point)

// Whether the wheels could turn like this: the drive keeps its rate, and all wheels in mesh roll
// together.
pub spec fn could_turn(motion: Works, drive: Drive, mounts: [Mount]) -> Bool {
  rate = motion.rate_at(drive.at)
  rate.turns.value() == drive.turns_per_day * rate.days.value() and every a in mounts {
    every b in mounts {
      if a.meshes(b) {
        roll_together(motion.rate_at(a.at), a.gear.teeth, motion.rate_at(b.at), b.gear.teeth)
      }
    }
  }
}

pub fn turn(arbors: Arbors, mounts: [Mount]) -> Works {
  // So all that `Drive.turn` claims holds of a tower's clock.
  spec drive = Drive { at: arbors.drive, turns_per_day: arbors.drive_turns }
  claim identical(result, drive.turn(mounts))

  Drive { at: arbors.drive, turns_per_day: arbors.drive_turns }.turn(mounts)
}

pub fn Drive.turn(self, mounts: [Mount]) -> Works {
  claim if result is :running(_) { could_turn(result, self, mounts) }

  // A clock is only jammed if there's no way at all for its wheels to turn.
  claim if result is :jammed(_, _) {
    every other: Works { not could_turn(other, self, mounts) }
  }

  // A shaft only turns if the drive leaves it no choice.
  claim every other: Works {
    if could_turn(other, self, mounts) {
      every point: Point {
        result.rate_at(point).is_still() or same(other.rate_at(point), result.rate_at(point))
      }
    }
  }

  // A shaft's number is the first place that its point has in this list.
  points = [@at] + mounts.map(mount => mount.at)
  meshes = find_meshes(points, mounts)
  drive = Rate(@turns_per_day, 1)
  prove every other: Works {
    if could_turn(other, self, mounts) {
      is_possible(points.map(point => other.rate_at(point)), points.size, meshes, drive)
    }
  }

  match train.solve(points.size, meshes, drive) {
    :running(rates) => :running(Shafts { points, rates })
    :jammed(mesh) => :jammed(points[mesh.a], points[mesh.b])
  }
}

// Nothing turns in a jammed clock, or where there's no shaft.
pub fn Works.rate_at(self, point: Point) -> Rate {
  if self is :running(shafts) and shafts.points.find(point) is some(shaft) {
    shafts.rates[shaft]
  } else {
    Rate(0, 1)
  }
}

pub data DialRates { hours: Rate, moon: Rate, seasons: Rate }

pub fn DialRates.of(self, dial: Dial) -> read Rate {
  match dial {
    :hours => @hours
    :moon => @moon
    :seasons => @seasons
  }
}

pub fn Works.dial_rates(self, arbors: Arbors) -> DialRates {
  claim every dial: Dial { result.of(dial) == @rate_at(arbors.of_dial(dial)) }

  DialRates {
    hours: @rate_at(arbors.hours),
    moon: @rate_at(arbors.moon),
    seasons: @rate_at(arbors.seasons),
  }
}

fn mesh_of(shafts: [Point], a: Mount, b: Mount) -> Mesh {
  require shafts.has(a.at), shafts.has(b.at)

  Mesh {
    a: shafts.find(a.at) else panic("every wheel's shaft is listed"),
    a_teeth: a.gear.teeth,
    b: shafts.find(b.at) else panic("every wheel's shaft is listed"),
    b_teeth: b.gear.teeth,
  }
}

// Lists each mesh twice, once from each of its wheels.
fn find_meshes(shafts: [Point], mounts: [Mount]) -> List<Mesh> {
  require mounts.all(mount => shafts.has(mount.at))

  // No mesh is missed, and none is made up.
  claim every a in mounts {
    every b in mounts {
      if a.meshes(b) { result.has(mesh_of(shafts, a, b)) }
    }
  }

  claim every mesh in result {
    any a in mounts {
      any b in mounts { a.meshes(b) and mesh == mesh_of(shafts, a, b) }
    }
  }

  mounts.flat_map(a => mounts.filter(b => a.meshes(b)).map(b => mesh_of(shafts, a, b)))
}
