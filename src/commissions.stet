// A commission asks a town for a table clock, which has a drive and one dial.
import random { Rng }
import ./frame { Point }
import ./sky { Cycle }

pub const prize = 200
const days_open = 10

// The frame's two fixed shafts. The drive turns clockwise, `drive_turns` times a day.
pub const drive = Point { x: 350, y: 400 }
pub const dial = Point { x: 650, y: 400 }
pub const drive_turns = 1

// The dial should follow `cycle`. Entries are judged at the dawn that ends `last_day`.
pub data Commission { cycle: Cycle, last_day: Size }

pub data Verdict { commission: Commission }

pub fn invent(edit rng: Rng, first_day: Size) -> Commission {
  claim result.last_day == first_day + 9 and 2_000 <= result.cycle.millidays <= 20_000

  cycle = Cycle { millidays: rng.between(2_000, 20_000), direction: sky.any_direction(edit rng) }
  Commission { cycle, last_day: first_day + days_open - 1 }
}
