// Where wheels fit, and which of them mesh. Lengths are in millimeters, from the frame's top left.
import error { Sentence }
import json { Json }
import ./rate { Teeth }

pub const width = 1_000
pub const height = 800
pub const shaft_radius = 5

pub type X = Int where 0 <= it <= width
pub type Y = Int where 0 <= it <= height
pub type Layer = Int where 1 <= it <= 3

pub data Point is Json { x: X, y: Y }

// The size of a wheel's teeth. Each tooth adds `step` to its radius, and stands `height` above
// that.
pub table Pitch | step: u8 | height: u8 {
  fine          | 2        | 4
  coarse        | 3        | 6
}

pub Pitch is Json

pub data Gear { teeth: Teeth, pitch: Pitch }

pub fn Gear.radius(self) -> Int { @teeth * @pitch.step }
pub fn Gear.outer_radius(self) -> Int { @radius() + @pitch.height }

// A wheel in the frame. Wheels at the same point share a shaft, which runs through every layer.
pub data Mount { gear: Gear, at: Point, layer: Layer }

pub fn Point.squared_distance(self, other: Point) -> Int {
  (@x - other.x) * (@x - other.x) + (@y - other.y) * (@y - other.y)
}

// Whether the points are less than 1 mm from being `distance` apart.
pub fn Point.is_spaced(self, other: Point, distance: Int) -> Bool {
  (distance - 1) * (distance - 1) < @squared_distance(other) < (distance + 1) * (distance + 1)
}

// Every point in the frame that `is_spaced` this far from here.
pub fn Point.ring(self, distance: Size) -> List<Point> {
  var points = List<Point>()
  for x in max(@x - distance, 0)..=min(@x + distance, width) {
    for y in max(@y - distance, 0)..=min(@y + distance, height) {
      if @is_spaced(Point { x, y }, distance) { points.push(Point { x, y }) }
    }
  }

  points
}

fn Point.is_at_least(self, other: Point, distance: Int) -> Bool {
  @squared_distance(other) >= distance * distance
}

pub fn Mount.meshes(self, other: Mount) -> Bool {
  // The same rule in a millwright's terms: the spacing is the module times the mean tooth count.
  spec module = if @gear.pitch is :fine { 4 } else { 6 }
  spec spacing = module * (@gear.teeth + other.gear.teeth) / 2
  spec dx = @at.x - other.at.x
  spec dy = @at.y - other.at.y
  claim result
    == (@layer == other.layer
      and @gear.pitch == other.gear.pitch
      and (spacing - 1) * (spacing - 1) < dx * dx + dy * dy < (spacing + 1) * (spacing + 1))

  @layer == other.layer
    and @gear.pitch == other.gear.pitch
    and @at.is_spaced(other.at, @gear.radius() + other.gear.radius())
}

// A wheel that meshes never does so with its own shaft, and one tooth more or fewer won't do.
pub proof fn only_one_size_meshes(a: Mount, b: Mount, teeth: Teeth) {
  require a.meshes(b)
  claim a.at != b.at and b.meshes(a)
  claim if a.meshes(Mount { ..b, gear: Gear { teeth, pitch: b.gear.pitch } }) {
    teeth == b.gear.teeth
  }
}

fn Mount.is_inside(self) -> Bool {
  claim result == is_in_frame(self)

  reach = @gear.outer_radius()
  reach <= @at.x <= width - reach and reach <= @at.y <= height - reach
}

fn Mount.clears_shaft(self, shaft: Point) -> Bool {
  claim result == is_clear_of(self, shaft)

  @at == shaft or @at.is_at_least(shaft, @gear.outer_radius() + shaft_radius)
}

fn Mount.fits_beside(self, other: Mount) -> Bool {
  claim result == can_be_neighbors(self, other)

  @layer != other.layer
    or @meshes(other)
    or @at.is_at_least(other.at, @gear.outer_radius() + other.gear.outer_radius())
}

pub type Fault = sticks_out(Mount) | covers_shaft(Mount, Point) | clashes(Mount, Mount)

// README.md's rules for a layout. These spell out their own numbers, so that a slip in one of the
// constants above can't change the rules along with the code.
pub spec fn fits(fixed: [Point], mounts: [Mount]) -> Bool {
  every i in 0..mounts.size {
    is_in_frame(mounts[i])
      and every shaft in fixed { is_clear_of(mounts[i], shaft) }
      and every other in mounts { is_clear_of(mounts[i], other.at) }
      and every other in mounts[..i] { can_be_neighbors(other, mounts[i]) }
  }
}

spec fn tip_radius(mount: Mount) -> Int {
  if mount.gear.pitch is :fine { 2 * mount.gear.teeth + 4 } else { 3 * mount.gear.teeth + 6 }
}

spec fn are_apart(a: Point, b: Point, distance: Int) -> Bool {
  (a.x - b.x) * (a.x - b.x) + (a.y - b.y) * (a.y - b.y) >= distance * distance
}

spec fn is_in_frame(mount: Mount) -> Bool {
  tips = tip_radius(mount)
  tips <= mount.at.x <= 1_000 - tips and tips <= mount.at.y <= 800 - tips
}

spec fn is_clear_of(mount: Mount, shaft: Point) -> Bool {
  mount.at == shaft or are_apart(mount.at, shaft, tip_radius(mount) + 5)
}

spec fn can_be_neighbors(a: Mount, b: Mount) -> Bool {
  a.layer != b.layer or a.meshes(b) or are_apart(a.at, b.at, tip_radius(a) + tip_radius(b))
}

// Returns the first reason that these wheels can't be mounted among the frame's fixed shafts.
pub fn find_fault(fixed: [Point], mounts: [Mount]) -> Fault? {
  claim (result is none) == fits(fixed, mounts)

  for i, mount in mounts {
    if not mount.is_inside() { return :sticks_out(mount) }
    if mounts[..i].first_where(other => not other.fits_beside(mount)) is some(other) {
      return :clashes(other, mount)
    }

    if fixed.first_where(shaft => not mount.clears_shaft(shaft)) is some(shaft) {
      return :covers_shaft(mount, shaft)
    }

    if mounts.first_where(other => not mount.clears_shaft(other.at)) is some(other) {
      return :covers_shaft(mount, other.at)
    }
  }

  none
}

// Whatever the rules above allow, no wheel's body is ever inside another's.
pub proof fn nothing_overlaps(fixed: [Point], mounts: [Mount], i: Size, j: Size) {
  require i < j < mounts.size, find_fault(fixed, mounts) is none

  spec a = mounts[i]
  spec b = mounts[j]
  spec bodies = a.gear.radius() + b.gear.radius() - 1
  claim if a.layer == b.layer { a.at.squared_distance(b.at) > bodies * bodies }
}

// A wheel has a place among the fixed shafts if it fits there alone, at some point.
pub spec fn has_place(fixed: [Point], gear: Gear) -> Bool {
  any at: Point { fits(fixed, [Mount { gear, at, layer: 1 }]) }
}

fn is_place(fixed: [Point], gear: Gear, at: Point) -> Bool {
  claim every layer: Layer { result == fits(fixed, [Mount { gear, at, layer }]) }

  mount = Mount { gear, at, layer: 1 }
  mount.is_inside() and fixed.all(shaft => mount.clears_shaft(shaft))
}

// The fixed shafts are tried first, since they're the roomiest places in a tower.
pub fn find_place(fixed: [Point], gear: Gear) -> Point? {
  claim (result is not none) == has_place(fixed, gear)

  if fixed.first_where(shaft => is_place(fixed, gear, shaft)) is some(shaft) { return shaft }

  reach = gear.outer_radius()
  for x in reach..width - reach + 1 {
    invariant every at: Point {
      if at.x < x { not is_place(fixed, gear, at) }
    }

    for y in reach..height - reach + 1 {
      invariant every at: Point {
        if at.x == x and at.y < y { not is_place(fixed, gear, at) }
      }

      if is_place(fixed, gear, Point { x, y }) { return Point { x, y } }
    }
  }

  none
}

// The most teeth that a wheel of this pitch can have, and still have a place.
pub fn most_teeth(fixed: [Point], pitch: Pitch) -> Int {
  claim every teeth: Teeth { has_place(fixed, Gear { teeth, pitch }) == (teeth <= result) }

  for teeth in 8..=120 {
    if find_place(fixed, Gear { teeth, pitch }) is none { return teeth - 1 }
  }

  120
}

fn Point.describe(self) -> Sentence { "({@x}, {@y})" }

fn Mount.describe(self) -> Sentence {
  "{@gear.pitch} {@gear.teeth} at {@at.describe()} in layer {@layer}"
}

// Says what's wrong, with the distances that a restorer needs to mend it.
pub fn Fault.describe(self) -> Sentence {
  match self {
    :sticks_out(mount) => {
      "The {mount.describe()} reaches {mount.gear.outer_radius()} mm, and sticks out of the frame."
    }
    :covers_shaft(mount, shaft) => {
      room = mount.gear.outer_radius() + shaft_radius
      "The {mount.describe()} hits the shaft at {shaft.describe()}. It needs {room} mm."
    }
    :clashes(a, b) => {
      // Rounding up could reach the distance at which they clear each other.
      apart = (F64(a.at.squared_distance(b.at)).sqrt() * 10.0).floor() / 10.0
      clear = a.gear.outer_radius() + b.gear.outer_radius()
      mesh: Sentence = if a.gear.pitch == b.gear.pitch {
        "mesh at {a.gear.radius() + b.gear.radius()} mm"
      } else {
        "can't mesh"
      }

      "The {a.describe()} hits the {b.describe()}. They're {apart} mm apart, {mesh}, and clear each other at {clear} mm."
    }
  }
}
