// The layouts that restorers send, for their tower or for an entry, and the checks that they get.
import error
import json { Json }
import ./frame { Fault, Layer, Mount, Point, X, Y }
import ./state { Home, max_wheels, State }

pub data Placed is Json { wheel: Int, x: X, y: Y, layer: Layer }
pub type Placements = List<Placed> where it.size <= max_wheels
pub data Layout is Json { mounts: Placements }

// The frame that a layout is for. None of its wheels may be in the other one.
pub type Destination = tower | entry

// Checks that each wheel in turn is the restorer's to use there, and returns its number and mount.
pub fn Layout.checked_mounts(
  self,
  state: State,
  home: Home,
  destination: Destination,
) -> List<(Int, Mount)> {
  claim if succeeds {
    every i in 0..result.size {
      can_use(state, home, destination, result[i].0, result[i].1)
        and every early in 0..i { result[early].0 != result[i].0 }
    }
  }

  var mounts = List<(Int, Mount)>()
  for placed in @mounts {
    number = placed.wheel
    wheel = state.wheel_in_hand(home, number)
    match destination {
      :tower => home.tower.check_not_entered(number)
      :entry => if wheel.seat is not none {
        fail error.conflict("Take wheel {number} out of your tower first.", code: "mounted")
      }
    }

    if mounts.any(earlier => earlier.0 == number) {
      fail error.new(422, "Wheel {number} can't be in two places.", code: "mounted_twice")
    }

    at = Point { x: placed.x, y: placed.y }
    mounts.push((number, Mount { gear: wheel.gear, at, layer: placed.layer }))
  }

  mounts
}

pub spec fn can_use(
  state: State,
  home: Home,
  destination: Destination,
  number: Int,
  mount: Mount,
) -> Bool {
  state.wheels.row((home.tower.town, number)) is some(wheel)
    and wheel.owner == home.restorer
    and wheel.gear == mount.gear
    and wheel.ready_on <= home.town.day
    and if destination is :tower { not home.tower.has_entered(number) } else { wheel.seat is none }
}

// Refuses a layout or a trial that has a fault.
pub fn check_fit(found: Fault?) {
  if found is some(fault) { fail error.new(422, fault.describe(), code: "does_not_fit") }
}
