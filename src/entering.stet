// Entering a table clock for the town's commission.
import error
import server/http { Request, Response, SignedIn }
import server/saved_state { Tx }
import server/verbs { Verbs }
import ./commissions { Commission, max_gain }
import ./drawing_board { check_fit }
import ./frame { Mount, Point }
import ./mounting { Layout, mounted_twice }
import ./readings
import ./state { are_loose, database, Entered, Home, State }
import ./views

pub fn add_routes(edit router: http.Router<Text>) { router.write("PUT /tower/entry", enter) }

fn enter(caller: SignedIn<Text>, request: Request, layout: Layout) -> Response {
  database.write(request, caller, (state, tx) => {
    take_entry(edit state, tx, layout)
    http.json_of(200, views.tower(state, tx.user_id))
  })
}

// The layout replaces the whole of the last entry, and an empty one withdraws it.
fn take_entry(edit state: State, tx: Tx, layout: Layout) {
  claim if fails { identical(state, old state) }

  var home = state.home_to_change(tx)
  commission = home.town.open_commission()
  home.tower.entry = entry_for(state, home, layout)
  town_id = home.tower.town
  if home.tower.entry.count(each => state.wheels.get((town_id, each.wheel))?.salvaged != true) > 1 {
    fail error.new(
      422,
      "All but one of an entry's wheels have to be salvaged.",
      code: "too_many_cut",
    )
  }

  if not home.tower.entry.is_empty() {
    check_fit(commissions.find_fault(home.tower.entry_mounts()))
    check_time(commission, home.tower.entry_mounts())
  }

  state.towers.put(tx.user_id, home.tower)
}

fn entry_for(state: State, home: Home, layout: Layout) -> List<Entered> {
  claim if succeeds { are_loose(state, home, result) }

  var entry = List<Entered>()
  for placed in layout.mounts {
    wheel = state.wheel_in_hand(home, placed.wheel)
    if wheel.seat is not none {
      fail error.conflict("Take wheel {placed.wheel} out of your tower first.", code: "mounted")
    }

    if entry.any(earlier => earlier.wheel == placed.wheel) { fail mounted_twice(placed.wheel) }
    mount = Mount { gear: wheel.gear, at: Point { x: placed.x, y: placed.y }, layer: placed.layer }
    entry.push(Entered { wheel: placed.wheel, mount })
  }

  entry
}

fn check_time(commission: Commission, mounts: [Mount]) {
  clock = commissions.drive.run(mounts)
  if commission.accepts(clock) { return }
  if clock is :jammed(a, b) {
    fail error.new(
      422,
      "The clock is jammed between ({a.x}, {a.y}) and ({b.x}, {b.y}).",
      code: "too_far",
    )
  }

  gained = readings.of_table_clock(commission, clock).minutes_gained_per_day
  verb: error.Sentence = if gained > 0.0 { "gains" } else { "loses" }
  fail error.new(
    422,
    "The dial {verb} {gained.abs()} minutes a day, and the limit is {max_gain}.",
    code: "too_far",
  )
}
