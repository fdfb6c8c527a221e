// The invented sky, and what a dial earns by following it.
import big { Integer }
import json { Json }
import random { Rng }
import ./rate { Rate }

// A dial is close while it's at most `slack` minutes ahead of the sky or behind it.
pub table Dial | slack: u8 | base_wage: u8 {
  hours        | 10        | 2
  moon         | 30        | 3
  seasons      | 60        | 5
}

// A count of days or coins for each dial.
pub data PerDial is Json { hours: Size = 0, moon: Size = 0, seasons: Size = 0 }

pub fn PerDial.of(self, dial: Dial) -> Size {
  match dial {
    :hours => @hours
    :moon => @moon
    :seasons => @seasons
  }
}

pub fn PerDial.set(edit self, dial: Dial, count: Size) {
  match dial {
    :hours => @hours = count
    :moon => @moon = count
    :seasons => @seasons = count
  }
}

pub type Direction = clockwise | anticlockwise
pub Dial is Json
pub Direction is Json

fn Direction.sign(self) -> Int {
  if self is :clockwise { 1 } else { -1 }
}

// One turn of something in the sky, in thousandths of a day.
pub type Period = Int where 1_000 <= it <= 400_000
pub data Cycle { millidays: Period, direction: Direction }

pub data Sky { moon: Cycle, seasons: Cycle }

pub fn Sky.cycle(self, dial: Dial) -> Cycle {
  match dial {
    :hours => Cycle { millidays: 1_000, direction: :clockwise }
    :moon => @moon
    :seasons => @seasons
  }
}

pub fn invent(edit rng: Rng) -> Sky {
  moon = Cycle { millidays: rng.between(17_000, 37_000), direction: any_direction(edit rng) }
  seasons = Cycle { millidays: rng.between(150_000, 400_000), direction: any_direction(edit rng) }
  Sky { moon, seasons }
}

pub fn any_direction(edit rng: Rng) -> Direction {
  if rng.below(2) == 0 { :clockwise } else { :anticlockwise }
}

const minutes_a_day = 1_440

// How many minutes a dial gains on the sky each day, as a fraction. A slow dial's is negative.
data Gain { minutes: Integer, days: Integer }

fn gain(cycle: Cycle, rate: Rate) -> Gain {
  days = rate.days.mul_int(1_000)
  shown = rate.turns.mul_int(cycle.millidays * cycle.direction.sign())
  Gain { minutes: shown.sub(days).mul_int(minutes_a_day), days }
}

// How far a dial is ahead after `days`, rounded for display. Wages never depend on this.
pub fn minutes_ahead(cycle: Cycle, rate: Rate, days: Size) -> F64 {
  daily = gain(cycle, rate)
  daily.minutes.mul_int(days).divide_to_float(daily.days) else panic("no train is that fast")
}

// Whether a dial that was set right `days` ago shows a time within its slack of the true one. A
// dial that has made t turns shows t periods. Whole turns count, so lapping the sky doesn't help.
pub spec fn keeps_time(dial: Dial, cycle: Cycle, rate: Rate, days: Int) -> Bool {
  turns = if cycle.direction is :clockwise { rate.turns.value() } else { -rate.turns.value() }

  // These are in minutes, multiplied by `scale` to keep them whole.
  scale = 1_000 * rate.days.value()
  shown = days * turns * cycle.millidays * 1_440
  truth = days * 1_440 * scale
  slack = match dial {
    :hours => 10
    :moon => 30
    :seasons => 60
  }

  truth - slack * scale <= shown <= truth + slack * scale
}

pub fn is_close(dial: Dial, cycle: Cycle, rate: Rate, days: Size) -> Bool {
  claim result == keeps_time(dial, cycle, rate, days)

  is_within(dial.slack, cycle, rate, days)
}

pub fn is_within(minutes: Int, cycle: Cycle, rate: Rate, days: Size) -> Bool {
  daily = gain(cycle, rate)
  daily.minutes.mul_int(days).abs().compare(daily.days.mul_int(minutes)) <= 0
}

// How far a dial strays in a day, as a share of that day, times 1,000 and the rate's `days`.
spec fn stray(cycle: Cycle, rate: Rate) -> Int {
  turns = if cycle.direction is :clockwise { rate.turns.value() } else { -rate.turns.value() }
  (turns * cycle.millidays - 1_000 * rate.days.value()).abs()
}

// Whether a dial gains or loses less at the first rate than at the second.
pub spec fn strays_less(cycle: Cycle, a: Rate, b: Rate) -> Bool {
  stray(cycle, a) * b.days.value() < stray(cycle, b) * a.days.value()
}

pub fn is_truer(cycle: Cycle, a: Rate, b: Rate) -> Bool {
  claim result == strays_less(cycle, a, b)

  (first, second) = (gain(cycle, a), gain(cycle, b))
  first.minutes.abs().mul(second.days).compare(second.minutes.abs().mul(first.days)) < 0
}

// A long run pays more, so a true train beats a rough one that's set again every few days.
table multiplier(days: Size) -> u8 {
  0       => 0
  1..=6   => 1
  7..=29  => 2
  30..=99 => 3
  else    => 4
}

// README.md's table of wages, for a dial that's close on this day of its run.
pub spec fn listed_wage(dial: Dial, day: Int) -> Int {
  (first, from_7, from_30, from_100) = match dial {
    :hours => (2, 4, 6, 8)
    :moon => (3, 6, 9, 12)
    :seasons => (5, 10, 15, 20)
  }

  if day < 7 { first } else if day < 30 { from_7 } else if day < 100 { from_30 } else { from_100 }
}

// What a dial earns for the last of the `days` whole days that it has run since it was set.
pub fn wage(dial: Dial, cycle: Cycle, rate: Rate, days: Size) -> Size {
  claim (result > 0) == (days > 0 and keeps_time(dial, cycle, rate, days))
  claim result == 0 or result == listed_wage(dial, days)

  // A dial that stands still or runs backward is never paid, however often it's right by chance.
  claim if result > 0 {
    if cycle.direction is :clockwise { rate.turns.value() > 0 } else { rate.turns.value() < 0 }
  }

  if is_close(dial, cycle, rate, days) { dial.base_wage * multiplier(days) } else { 0 }
}

// A dial can't stray and come back, so looking at it each dawn is enough.
pub proof fn was_close_all_along(dial: Dial, cycle: Cycle, rate: Rate, days: Size, earlier: Size) {
  require keeps_time(dial, cycle, rate, days), earlier <= days
  claim keeps_time(dial, cycle, rate, earlier)
}
