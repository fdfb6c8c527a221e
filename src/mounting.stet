// Mounting a restorer's wheels in their frame, and setting the dials.
import server/http { Request, Response, SignedIn }
import server/verbs { Verbs }
import ./layouts { check_fit, Layout }
import ./sky { Dial }
import ./state { database, Home, Seat, State, Wheel }
import ./views

pub fn add_routes(edit router: http.Router<Text>) {
  router.write("PUT /tower/works", mount)
  router.write("POST /tower/dials/:dial/set", set_dial)
}

// The layout replaces the whole of the last one, and the wheels that it leaves out go on the rack.
fn mount(caller: SignedIn<Text>, request: Request, layout: Layout) -> Response {
  database.write(request, caller, (state, tx) => {
    var home = state.home_to_change(tx)
    if home.tower.rates_at_last_dawn is none {
      home.tower.rates_at_last_dawn = state.clock(home).dial_rates(home.tower.arbors)
    }

    seats = seats_for(state, home, layout)
    move_wheels(edit state, home.tower.town, tx.user_id, seats)
    check_fit(home.tower.arbors.find_fault(state.mounts(home.tower.town, tx.user_id)))
    state.towers.put(tx.user_id, home.tower)
    http.json_of(200, views.tower(state, tx.user_id))
  })
}

fn seats_for(state: State, home: Home, layout: Layout) -> Map<Int, Seat> {
  claim if succeeds {
    every number, _ in result {
      state.wheels.row((home.tower.town, number)) is some(wheel)
        and wheel.ready_on <= home.town.day
        and not home.tower.has_entered(number)
    }
  }

  var seats = Map<Int, Seat>()
  for (number, checked) in layout.checked_mounts(state, home, :tower) {
    seats[number] = Seat { at: checked.at, layer: checked.layer }
  }

  seats
}

fn move_wheels(edit state: State, town_id: Str, restorer: Str, seats: Map<Int, Seat>) {
  claim every key: (Text, Int) {
    state.wheels.row(key) == (old state).wheels.row(key).map(wheel => {
      if key.0 == town_id and wheel.owner == restorer {
        Wheel { ..wheel, seat: seats.get(key.1) }
      } else {
        wheel
      }
    })
  }

  rack = state.wheels_of(town_id, restorer)
  for done, (number, wheel) in rack {
    invariant every key: (Text, Int) {
      is_moved = key.0 == town_id and rack[..done].any(pair => pair.0 == key.1)
      state.wheels.row(key) == (old state).wheels.row(key)
        .map(was => if is_moved { Wheel { ..was, seat: seats.get(key.1) } } else { was })
    }

    seat = seats.get(number)
    if seat != wheel.seat { state.wheels.put((town_id, number), Wheel { ..wheel, seat }) }
  }
}

// Sets a dial that has drifted right again at the next dawn, which starts its run over.
fn set_dial(caller: SignedIn<Text>, request: Request, dial: Dial) -> Response {
  database.write(request, caller, (state, tx) => {
    var home = state.home_to_change(tx)
    home.tower.set_on.set(dial, home.town.day)
    state.towers.put(tx.user_id, home.tower)
    http.json_of(200, views.tower(state, tx.user_id))
  })
}
