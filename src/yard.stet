// The salvage yard, where a few wheels turn up each day.
import random { Rng }
import ./frame { Gear }
import ./state { State, Town, Wheel }

pub const opening_count = 6
const days_in_yard = 3

pub fn fresh_rng() -> Rng { random.new(Random.below(Int.max_value())) }

// From 3 to 5, so a full town never has one for everybody.
pub fn daily_count(town: Town) -> Size { 2 + town.queue.size.ceil_div(2) }

// A slow train needs as many pinions as large wheels. The coarse ones are kept small enough to fit
// somewhere in nearly every tower.
fn salvage(edit rng: Rng) -> Gear {
  is_coarse = rng.below(4) == 0
  is_pinion = rng.below(5) < 2
  largest = if is_coarse { 72 } else { 120 }
  teeth = if is_pinion { rng.between(8, 19) } else { rng.between(20, largest) }
  Gear { teeth, pitch: if is_coarse { :coarse } else { :fine } }
}

pub spec fn is_delivered(was: Wheel?, now: Wheel?) -> Bool {
  was is none and now?.owner is none and now?.salvaged != true
}

pub spec fn is_melted(was: Wheel?, now: Wheel?) -> Bool { now is none and was?.owner is none }

spec fn only_delivers(before: State, after: State) -> Bool {
  keeps_racks(before, after) and every key: (Text, Int) {
    (was, now) = (before.wheels.row(key), after.wheels.row(key))
    now == was or is_delivered(was, now)
  }
}

spec fn only_melts(before: State, after: State) -> Bool {
  keeps_racks(before, after) and every key: (Text, Int) {
    (was, now) = (before.wheels.row(key), after.wheels.row(key))
    now == was or is_melted(was, now)
  }
}

spec fn keeps_racks(before: State, after: State) -> Bool {
  every restorer: Text { after.count_owned(restorer) == before.count_owned(restorer) }
}

pub fn deliver(edit state: State, town_id: Str, edit town: Town, count: Size, edit rng: Rng) {
  claim only_delivers(old state, state)

  for _ in 0..count {
    invariant only_delivers(old state, state)

    wheel = Wheel { gear: salvage(edit rng), owner: none, ready_on: town.day }
    state.wheels.insert((town_id, town.new_wheel_number()), wheel)
  }
}

// The last day that an unclaimed wheel is in the yard.
pub fn last_day(wheel: Wheel) -> Int { wheel.ready_on + days_in_yard - 1 }

pub fn melt_unwanted(edit state: State, town_id: Str, today: Size) {
  claim only_melts(old state, state)

  for (number, wheel) in state.wheels_of(town_id, none) {
    invariant only_melts(old state, state)

    if last_day(wheel) < today { state.wheels.remove((town_id, number)) }
  }
}

pub fn clear(edit state: State, town_id: Str) {
  claim only_melts(old state, state)

  for (number, _) in state.wheels_of(town_id, none) {
    invariant only_melts(old state, state)

    state.wheels.remove((town_id, number))
  }
}
