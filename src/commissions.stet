// A commission asks a town for a table clock, which has a drive and one dial.
import random { Rng }
import ./frame { Fault, Mount, Point }
import ./rate { Rate, same }
import ./sky { Cycle, keeps_time, strays_less }
import ./works { Drive, Works }

pub const prize = 200
pub const max_gain = 10  // The most minutes a day that an entry may gain or lose.
const days_open = 10

// The frame's two fixed shafts.
pub const drive = Drive { at: Point { x: 350, y: 400 }, turns_per_day: 1 }
pub const dial = Point { x: 650, y: 400 }

pub fn find_fault(mounts: [Mount]) -> Fault? {
  claim (result is none) == frame.fits([Point { x: 350, y: 400 }, Point { x: 650, y: 400 }], mounts)

  frame.find_fault([drive.at, dial], mounts)
}

// The dial should follow `cycle`. Entries are judged at the dawn that ends `last_day`.
pub data Commission { cycle: Cycle, last_day: Size }

// Whether the clock is true enough to be entered.
pub fn Commission.accepts(self, clock: Works) -> Bool {
  // It's held to what a tower's hour dial has to do on its first day.
  claim result == keeps_time(:hours, @cycle, clock.rate_at(Point { x: 650, y: 400 }), 1)
  claim if clock is :jammed(_, _) { not result }

  sky.is_within(max_gain, @cycle, clock.rate_at(dial), 1)
}

// The winner's tower may be given up later, so this keeps its name and a drawing of its clock.
pub data Winner { tower: Text, mounts: List<Mount> }
pub data Verdict { commission: Commission, winner: Winner? = none }

pub fn invent(edit rng: Rng, first_day: Size) -> Commission {
  claim result.last_day == first_day + 9 and 2_000 <= result.cycle.millidays <= 20_000

  cycle = Cycle { millidays: rng.between(2_000, 20_000), direction: sky.any_direction(edit rng) }
  Commission { cycle, last_day: first_day + days_open - 1 }
}

// What an entry is judged by: the rate of its dial, and how many wheels it has.
pub data Merit { rate: Rate, wheels: Size }

pub fn merit_of(mounts: [Mount]) -> Merit? {
  spec clock = Drive { at: Point { x: 350, y: 400 }, turns_per_day: 1 }.turn(mounts)
  claim (result is none) == (mounts.size == 0)
  claim if result is some(merit) {
    same(merit.rate, clock.rate_at(Point { x: 650, y: 400 })) and merit.wheels == mounts.size
  }

  if mounts.is_empty() { return none }
  Merit { rate: drive.turn(mounts).rate_at(dial), wheels: mounts.size }
}

// The entry that gains or loses less is better, and then the one with fewer wheels.
pub spec fn is_better(cycle: Cycle, a: Merit, b: Merit) -> Bool {
  strays_less(cycle, a.rate, b.rate)
    or (not strays_less(cycle, b.rate, a.rate) and a.wheels < b.wheels)
}

// Given each restorer's entry, if any, in the order of the queue, returns the winner's place.
pub fn find_best(cycle: Cycle, entries: [Merit?]) -> Size? {
  claim (result is none) == every entry in entries { entry is none }

  // No entry is better than the winner's, and all that are ahead of it are worse.
  claim if result is some(place) {
    place < entries.size and entries[place] is some(won) and every other in 0..entries.size {
      if entries[other] is some(rival) {
        not is_better(cycle, rival, won) and (other >= place or is_better(cycle, won, rival))
      }
    }
  }

  var best: Size? = none
  for place, entry in entries {
    merit = entry else continue
    if best is some(so_far)
        and entries[so_far] is some(leader)
        and not beats(cycle, merit, leader) {
      continue
    }

    best = place
  }

  best
}

fn beats(cycle: Cycle, a: Merit, b: Merit) -> Bool {
  claim result == is_better(cycle, a, b)

  if sky.is_truer(cycle, b.rate, a.rate) { return false }
  sky.is_truer(cycle, a.rate, b.rate) or a.wheels < b.wheels
}
