// A dial's run is the time since it was last set to the sky. Two fields of a Tower track it.
//
// `set_on` has the day at whose end each dial was set. Taking a tower puts today there for all
// three dials, and a restorer who sets a dial does so for that one.
//
// Dawn also sets a dial if its rate isn't exactly what it was at the last dawn. A layout can be
// undone before then, so sending one leaves `set_on` alone. Instead, the day's first layout notes
// the old rates in `rates_at_last_dawn`. While that's none, the clock still has those rates.
//
// So once a layout has been sent, `set_on` can be out of date until dawn. Replies and wages go by
// `set_on_by_dawn`, which compares the rates. Dawn saves its result as `set_on`, and clears
// `rates_at_last_dawn` for the new day.
import ./rate { same }
import ./sky { Dial, PerDial }
import ./state { Home }
import ./works { Works }

// Whether the dial's rate is exactly what it was at the last dawn.
pub spec fn keeps_rate(home: Home, clock: Works, dial: Dial) -> Bool {
  last = home.tower.rates_at_last_dawn else return true
  same(clock.rate_at(home.tower.arbors.of_dial(dial)), last.of(dial))
}

// What the tower's `set_on` will be, if this clock stands at dawn.
pub fn set_on_by_dawn(home: Home, clock: Works) -> PerDial {
  claim every dial: Dial {
    result.of(dial)
      == if keeps_rate(home, clock, dial) { home.tower.set_on.of(dial) } else { home.town.day }
  }

  PerDial {
    hours: dial_set_on_by_dawn(home, clock, :hours),
    moon: dial_set_on_by_dawn(home, clock, :moon),
    seasons: dial_set_on_by_dawn(home, clock, :seasons),
  }
}

fn dial_set_on_by_dawn(home: Home, clock: Works, dial: Dial) -> Size {
  rate = clock.rate_at(home.tower.arbors.of_dial(dial))
  has_changed = home.tower.rates_at_last_dawn is some(last) and not rate.equals(last.of(dial))
  if has_changed { home.town.day } else { home.tower.set_on.of(dial) }
}

// How many whole days the dial will have run when today ends.
pub fn days_run(home: Home, clock: Works, dial: Dial) -> Size {
  home.town.day - dial_set_on_by_dawn(home, clock, dial)
}
