// What a tower's dials earn. A dial is set to the sky at a dawn, and then runs at one rate. When
// its rate changes it's set again at the next dawn, so it's only paid for days that it ran in full.
import ./rate { same }
import ./sky { Dial, PerDial, keeps_time, listed_wage }
import ./state { Home }
import ./works { Works }

// How many whole days the dial will have run when today ends.
pub fn days_run(home: Home, dial: Dial) -> Size { home.town.day - home.tower.set_on.of(dial) }

pub fn for_dial(home: Home, clock: Works, dial: Dial) -> Size {
  spec rate = clock.rate_at(home.tower.arbors.of_dial(dial))
  spec days = home.town.day - home.tower.set_on.of(dial)
  claim (result > 0) == (days > 0 and keeps_time(dial, home.town.sky.cycle(dial), rate, days))
  claim if clock is :jammed(_, _) { result == 0 }
  claim result == 0 or result == listed_wage(dial, days)

  at = home.tower.arbors.of_dial(dial)
  sky.wage(dial, home.town.sky.cycle(dial), clock.rate_at(at), days_run(home, dial))
}

pub fn for_today(home: Home, clock: Works) -> PerDial {
  claim every dial: Dial { result.of(dial) == for_dial(home, clock, dial) }
  claim result.hours + result.moon + result.seasons <= 40

  PerDial {
    hours: for_dial(home, clock, :hours),
    moon: for_dial(home, clock, :moon),
    seasons: for_dial(home, clock, :seasons),
  }
}

// Work on one dial's train doesn't cost the others their runs.
pub fn restart_changed_dials(edit home: Home, old_clock: Works, new_clock: Works) {
  claim every dial: Dial {
    at = (old home).tower.arbors.of_dial(dial)
    is_unchanged = same(new_clock.rate_at(at), old_clock.rate_at(at))
    home.tower.set_on.of(dial)
      == if is_unchanged { (old home).tower.set_on.of(dial) } else { old home.town.day }
  }

  for dial in Dial.all {
    at = home.tower.arbors.of_dial(dial)
    if not new_clock.rate_at(at).equals(old_clock.rate_at(at)) {
      home.tower.set_on.set(dial, home.town.day)
    }
  }
}
