// What a tower's dials earn today, which goes by how long each has run (runs.stet).
import ./runs { days_run, keeps_rate }
import ./sky { Dial, PerDial, keeps_time, listed_wage }
import ./state { Home }
import ./works { Works }

pub fn for_dial(home: Home, clock: Works, dial: Dial) -> Size {
  spec rate = clock.rate_at(home.tower.arbors.of_dial(dial))
  spec days = if keeps_rate(home, clock, dial) {
    home.town.day - home.tower.set_on.of(dial)
  } else {
    0
  }

  claim (result > 0) == (days > 0 and keeps_time(dial, home.town.sky.cycle(dial), rate, days))
  claim if clock is :jammed(_, _) { result == 0 }
  claim result == 0 or result == listed_wage(dial, days)

  at = home.tower.arbors.of_dial(dial)
  sky.wage(dial, home.town.sky.cycle(dial), clock.rate_at(at), days_run(home, clock, dial))
}

pub fn for_today(home: Home, clock: Works) -> PerDial {
  claim every dial: Dial { result.of(dial) == for_dial(home, clock, dial) }
  claim result.hours + result.moon + result.seasons <= 40

  PerDial {
    hours: for_dial(home, clock, :hours),
    moon: for_dial(home, clock, :moon),
    seasons: for_dial(home, clock, :seasons),
  }
}
