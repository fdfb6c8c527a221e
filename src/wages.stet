// What a tower's dials earn. A dial is set to the sky at a dawn, and then runs at one rate. Only
// the layout that stands at dawn counts: a dial whose rate isn't what it was at the last one is set
// again, and isn't paid for that day.
import ./rate { same }
import ./sky { Dial, PerDial, keeps_time, listed_wage }
import ./state { Home }
import ./works { Works }

// Whether the dial's rate is exactly what it was at the last dawn.
spec fn keeps_rate(home: Home, clock: Works, dial: Dial) -> Bool {
  last = home.tower.rates_at_last_dawn else return true
  same(clock.rate_at(home.tower.arbors.of_dial(dial)), last.of(dial))
}

// The day whose end the dial will have been set to, if this clock stands at dawn.
fn run_start(home: Home, clock: Works, dial: Dial) -> Size {
  rate = clock.rate_at(home.tower.arbors.of_dial(dial))
  has_changed = home.tower.rates_at_last_dawn is some(last) and not rate.equals(last.of(dial))
  if has_changed { home.town.day } else { home.tower.set_on.of(dial) }
}

pub fn run_starts(home: Home, clock: Works) -> PerDial {
  claim every dial: Dial {
    result.of(dial)
      == if keeps_rate(home, clock, dial) { home.tower.set_on.of(dial) } else { home.town.day }
  }

  PerDial {
    hours: run_start(home, clock, :hours),
    moon: run_start(home, clock, :moon),
    seasons: run_start(home, clock, :seasons),
  }
}

// How many whole days the dial will have run when today ends.
pub fn days_run(home: Home, clock: Works, dial: Dial) -> Size {
  home.town.day - run_start(home, clock, dial)
}

pub fn for_dial(home: Home, clock: Works, dial: Dial) -> Size {
  spec rate = clock.rate_at(home.tower.arbors.of_dial(dial))
  spec days = if keeps_rate(home, clock, dial) {
    home.town.day - home.tower.set_on.of(dial)
  } else {
    0
  }

  claim (result > 0) == (days > 0 and keeps_time(dial, home.town.sky.cycle(dial), rate, days))
  claim if clock is :jammed(_, _) { result == 0 }
  claim result == 0 or result == listed_wage(dial, days)

  at = home.tower.arbors.of_dial(dial)
  sky.wage(dial, home.town.sky.cycle(dial), clock.rate_at(at), days_run(home, clock, dial))
}

pub fn for_today(home: Home, clock: Works) -> PerDial {
  claim every dial: Dial { result.of(dial) == for_dial(home, clock, dial) }
  claim result.hours + result.moon + result.seasons <= 40

  PerDial {
    hours: for_dial(home, clock, :hours),
    moon: for_dial(home, clock, :moon),
    seasons: for_dial(home, clock, :seasons),
  }
}
