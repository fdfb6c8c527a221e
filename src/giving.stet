// Giving a spare wheel to the town's yard.
import error
import server/http { Request, Response, SignedIn }
import server/saved_state { Tx }
import server/verbs { Verbs }
import ./cutter
import ./state { database, State, Wheel }
import ./views { Salvage }

pub fn add_routes(edit router: http.Router<Text>) {
  router.write("POST /tower/wheels/:number/give", give)
}

fn give(caller: SignedIn<Text>, request: Request, number: Int) -> Response {
  database.write(
    request,
    caller,
    (state, tx) => http.json_of(200, take_gift(edit state, tx, number)),
  )
}

fn take_gift(edit state: State, tx: Tx, number: Int) -> Salvage {
  var home = state.home_to_change(tx)
  spare = cutter.spare_wheel(state, home, number)

  // Whatever is drafted is salvaged, so this would be a way to enter any number of cut wheels.
  if not spare.salvaged {
    fail error.conflict(
      "The yard only takes salvaged wheels, and wheel {number} counts as cut.",
      code: "not_salvaged",
    )
  }

  cutter.pay_for_scrap(edit state, home, number)
  wheel = Wheel { gear: spare.gear, owner: none, ready_on: home.town.day }
  new_number = home.town.new_wheel_number()
  state.wheels.insert((home.tower.town, new_number), wheel)
  state.towns.put(home.tower.town, home.town)
  views.salvage(new_number, wheel)
}
