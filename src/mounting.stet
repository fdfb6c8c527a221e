// Mounting a restorer's wheels in their frame, and setting the dials.
import error
import json { Json }
import server/http { Request, Response, SignedIn }
import server/verbs { Verbs }
import ./drawing_board { check_fit }
import ./frame { Layer, Point, X, Y }
import ./sky { Dial }
import ./state { database, Home, max_wheels, Seat, State }
import ./views
import ./wages

pub fn add_routes(edit router: http.Router<Text>) {
  router.write("PUT /tower/works", mount)
  router.write("POST /tower/dials/:dial/set", set_dial)
}

data Placed is Json { wheel: Int, x: X, y: Y, layer: Layer }
type Placements = List<Placed> where it.size <= max_wheels
data Layout is Json { mounts: Placements }

// The layout replaces the whole of the last one, and the wheels that it leaves out go on the rack.
fn mount(caller: SignedIn<Text>, request: Request, layout: Layout) -> Response {
  database.write(request, caller, (state, tx) => {
    var home = state.home_to_change(tx)
    old_clock = state.clock(home)
    seats = seats_for(state, home, layout)
    for (number, wheel) in state.wheels_of(home.tower.town, tx.user_id) {
      seat = seats.get(number)
      if seat != wheel.seat {
        _ = state.wheels.update((home.tower.town, number), moved => { moved.seat = seat })
      }
    }

    check_fit(home.tower.arbors, state.mounts(home.tower.town, tx.user_id))
    new_clock = state.clock(home)
    wages.restart_changed_dials(edit home, old_clock, new_clock)
    state.towers.put(tx.user_id, home.tower)
    http.json_of(200, views.tower(state, tx.user_id))
  })
}

fn seats_for(state: State, home: Home, layout: Layout) -> Map<Int, Seat> {
  var seats = Map<Int, Seat>()
  for placed in layout.mounts {
    _ = state.wheel_in_hand(home, placed.wheel)
    if seats.has(placed.wheel) {
      fail error.new(422, "Wheel {placed.wheel} can't be in two places.", code: "mounted_twice")
    }

    seats[placed.wheel] = Seat { at: Point { x: placed.x, y: placed.y }, layer: placed.layer }
  }

  seats
}

// Sets a dial that has drifted right again at the next dawn, which starts its run over.
fn set_dial(caller: SignedIn<Text>, request: Request, dial: Dial) -> Response {
  database.write(request, caller, (state, tx) => {
    var home = state.home_to_change(tx)
    home.tower.set_on.set(dial, home.town.day)
    state.towers.put(tx.user_id, home.tower)
    http.json_of(200, views.tower(state, tx.user_id))
  })
}
