// Entering a table clock for the town's commission.
import error
import server/http { Request, Response, SignedIn }
import server/saved_state { Tx }
import server/verbs { Verbs }
import ./commissions { Commission, max_gain }
import ./frame { Mount }
import ./layouts { check_fit, Layout }
import ./readings
import ./state { are_loose, database, Entered, Home, State }
import ./views

pub fn add_routes(edit router: http.Router<Text>) { router.write("PUT /tower/entry", enter) }

fn enter(caller: SignedIn<Text>, request: Request, layout: Layout) -> Response {
  database.write(request, caller, (state, tx) => {
    take_entry(edit state, tx, layout)
    http.json_of(200, views.tower(state, tx.user_id))
  })
}

// The layout replaces the whole of the last entry, and an empty one withdraws it.
fn take_entry(edit state: State, tx: Tx, layout: Layout) {
  claim if fails { identical(state, old state) }

  var home = state.home_to_change(tx)
  commission = home.town.open_commission()
  home.tower.entry = entry_for(state, home, layout)
  town_id = home.tower.town
  if home.tower.entry.count(each => state.wheels.get((town_id, each.wheel))?.salvaged != true) > 1 {
    fail error.new(
      422,
      "All but one of an entry's wheels have to be salvaged.",
      code: "too_many_cut",
    )
  }

  if not home.tower.entry.is_empty() {
    check_fit(commissions.find_fault(home.tower.entry_mounts()))
    check_time(commission, home.tower.entry_mounts())
  }

  state.towers.put(tx.user_id, home.tower)
}

fn entry_for(state: State, home: Home, layout: Layout) -> List<Entered> {
  claim if succeeds { are_loose(state, home, result) }

  layout.checked_mounts(state, home, :entry).map(((wheel, mount)) => Entered { wheel, mount })
}

fn check_time(commission: Commission, mounts: [Mount]) {
  clock = commissions.drive.turn(mounts)
  if commission.accepts(clock) { return }
  if clock is :jammed(a, b) {
    fail error.new(
      422,
      "The clock is jammed between ({a.x}, {a.y}) and ({b.x}, {b.y}).",
      code: "too_far",
    )
  }

  gained = readings.of_table_clock(commission, clock).minutes_gained_per_day
  verb: error.Sentence = if gained > 0.0 { "gains" } else { "loses" }
  fail error.new(
    422,
    "The dial {verb} {gained.abs()} minutes a day, and the limit is {max_gain}.",
    code: "too_far",
  )
}
