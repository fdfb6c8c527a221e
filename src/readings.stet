// How a clock's motion is shown. A fraction is exact, and a decimal is rounded from it.
import json { Json }
import ./commissions { Commission }
import ./frame { Point }
import ./rate { Rate }
import ./sky { Dial, Direction }
import ./state { Home }
import ./works { Works }

// A shaft that stands still has no direction or period.
pub data Spin is Json { turns_per_day: Text, direction: Direction?, days_per_turn: F64? }

pub fn spin(rate: Rate) -> Spin {
  direction: Direction? = match rate.turns.sign() {
    0 => none
    1 => :clockwise
    else => :anticlockwise
  }

  days_per_turn = rate.days.divide_to_float(rate.turns.abs())
  Spin { turns_per_day: rate.fraction(), direction, days_per_turn }
}

pub data Reading is Json { dial: Dial, at: Point, spin: Spin, minutes_gained_per_day: F64 }

pub fn of_dial(home: Home, clock: Works, dial: Dial) -> Reading {
  at = home.tower.arbors.of_dial(dial)
  rate = clock.rate_at(at)
  gained = sky.minutes_ahead(home.town.sky.cycle(dial), rate, 1)
  Reading { dial, at, spin: spin(rate), minutes_gained_per_day: gained }
}

// The one dial of a table clock.
pub data TableReading is Json { spin: Spin, minutes_gained_per_day: F64 }

pub fn of_table_clock(commission: Commission, clock: Works) -> TableReading {
  rate = clock.rate_at(commissions.dial)
  TableReading {
    spin: spin(rate),
    minutes_gained_per_day: sky.minutes_ahead(commission.cycle, rate, 1),
  }
}

pub fn jam(clock: Works) -> List<Point>? {
  if clock is :jammed(a, b) { [a, b] } else { none }
}
