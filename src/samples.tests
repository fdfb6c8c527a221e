// Wheels for the tests, and the trains of them that several tests use.
import ./frame { Gear, Layer, Mount, Point, X, Y }
import ./rate { Teeth }
import ./works { Arbors }

pub fn fine(teeth: Teeth) -> Gear { Gear { teeth, pitch: :fine } }
pub fn coarse(teeth: Teeth) -> Gear { Gear { teeth, pitch: :coarse } }

pub fn fine_on(teeth: Teeth, shaft: Point, layer: Layer = 1) -> Mount {
  Mount { gear: fine(teeth), at: shaft, layer }
}

pub fn fine_at(teeth: Teeth, x: X, y: Y, layer: Layer = 1) -> Mount {
  fine_on(teeth, Point { x, y }, layer)
}

pub fn coarse_at(teeth: Teeth, x: X, y: Y) -> Mount {
  Mount { gear: coarse(teeth), at: Point { x, y }, layer: 1 }
}

pub const sample_arbors = Arbors {
  drive_turns: 6,
  drive: Point { x: 300, y: 500 },
  hours: Point { x: 300, y: 260 },
  moon: Point { x: 520, y: 260 },
  seasons: Point { x: 800, y: 600 },
}

// This drives the hour dial of `sample_arbors` exactly. The server's towers are random, so for one
// of those, use `helpers.hour_train`.
pub fn sample_hour_train() -> List<Mount> {
  [fine_at(10, 300, 500), fine_at(25, 300, 430), fine_at(60, 300, 260)]
}

// In a commission's frame, this turns the dial clockwise 4/29 times a day. That's once in 7.25
// days, which is what the tests' commissions usually ask for.
pub fn exact_entry() -> List<Mount> {
  [
    fine_at(20, 350, 400, 1),
    fine_at(58, 494, 339, 1),
    fine_at(24, 494, 339, 2),
    fine_at(60, 650, 400, 2),
  ]
}

// This turns it 5/36 times a day, or once in 7.2 days. So it gains 10 minutes a day on such a
// commission, and is only just accepted.
pub fn rough_entry() -> List<Mount> {
  [
    fine_at(20, 350, 400, 1),
    fine_at(60, 494, 331, 1),
    fine_at(25, 494, 331, 2),
    fine_at(60, 650, 400, 2),
  ]
}

// These two give the rough entry a second path to its middle shaft, at another ratio.
pub fn conflicting_pair() -> List<Mount> { [fine_at(40, 350, 400, 3), fine_at(40, 494, 331, 3)] }

// This meshes with nothing in either entry, so it pads one with a fifth wheel.
pub fn idle_pinion() -> Mount { fine_at(8, 100, 100) }
