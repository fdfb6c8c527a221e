// A commission asks a town for a table clock, which has a drive and one dial.
import random { Rng }
import ./frame { Fault, Mount, Point }
import ./sky { Cycle }
import ./works { Drive }

pub const prize = 200
const days_open = 10

// The frame's two fixed shafts.
pub const drive = Drive { at: Point { x: 350, y: 400 }, turns_per_day: 1 }
pub const dial = Point { x: 650, y: 400 }

pub fn find_fault(mounts: [Mount]) -> Fault? {
  claim (result is none) == frame.fits([Point { x: 350, y: 400 }, Point { x: 650, y: 400 }], mounts)

  frame.find_fault([drive.at, dial], mounts)
}

// The dial should follow `cycle`. Entries are judged at the dawn that ends `last_day`.
pub data Commission { cycle: Cycle, last_day: Size }

pub data Verdict { commission: Commission }

pub fn invent(edit rng: Rng, first_day: Size) -> Commission {
  claim result.last_day == first_day + 9 and 2_000 <= result.cycle.millidays <= 20_000

  cycle = Cycle { millidays: rng.between(2_000, 20_000), direction: sky.any_direction(edit rng) }
  Commission { cycle, last_day: first_day + days_open - 1 }
}
