// A commission asks a town for a table clock, which has a drive and one dial.
import random { Rng }
import ./frame { Fault, Mount, Point }
import ./sky { Cycle, keeps_time }
import ./works { Drive, Works }

pub const prize = 200
pub const max_gain = 10  // The most minutes a day that an entry may gain or lose.
const days_open = 10

// The frame's two fixed shafts.
pub const drive = Drive { at: Point { x: 350, y: 400 }, turns_per_day: 1 }
pub const dial = Point { x: 650, y: 400 }

pub fn find_fault(mounts: [Mount]) -> Fault? {
  claim (result is none) == frame.fits([Point { x: 350, y: 400 }, Point { x: 650, y: 400 }], mounts)

  frame.find_fault([drive.at, dial], mounts)
}

// The dial should follow `cycle`. Entries are judged at the dawn that ends `last_day`.
pub data Commission { cycle: Cycle, last_day: Size }

// Whether the clock is true enough to be entered.
pub fn Commission.accepts(self, clock: Works) -> Bool {
  // It's held to what a tower's hour dial has to do on its first day.
  claim result == keeps_time(:hours, @cycle, clock.rate_at(Point { x: 650, y: 400 }), 1)
  claim if clock is :jammed(_, _) { not result }

  sky.is_within(max_gain, @cycle, clock.rate_at(dial), 1)
}

pub data Verdict { commission: Commission }

pub fn invent(edit rng: Rng, first_day: Size) -> Commission {
  claim result.last_day == first_day + 9 and 2_000 <= result.cycle.millidays <= 20_000

  cycle = Cycle { millidays: rng.between(2_000, 20_000), direction: sky.any_direction(edit rng) }
  Commission { cycle, last_day: first_day + days_open - 1 }
}
