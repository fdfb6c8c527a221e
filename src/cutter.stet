// Having new wheels cut, and selling unwanted ones for scrap.
import error
import json { Json }
import server/http { Created, Reply, Request, Response, SignedIn }
import server/saved_state { Tx }
import server/verbs { Verbs }
import ./frame { Gear, Pitch }
import ./rate { Teeth }
import ./spares { remove_and_pay, scrap_price, spare_wheel }
import ./state { database, max_wheels, State, Tower, Wheel }
import ./views { WheelView }
import ./works { Arbors }

pub fn add_routes(edit router: http.Router<Text>) {
  router.write("POST /tower/wheels", order)
  router.write("DELETE /tower/wheels/:number", scrap)
}

fn price(teeth: Teeth) -> Size {
  claim result > scrap_price  // Nobody gets rich by cutting wheels to scrap them.

  4 + teeth / 4
}

fn days_to_cut(teeth: Teeth) -> Size { teeth.ceil_div(40) }

// Pays for a wheel, and returns the day that it will be ready. The cutter does one at a time.
fn book(edit tower: Tower, teeth: Teeth, today: Size) -> Size {
  claim fails == (old tower.coins < price(teeth))
  claim if fails { identical(tower, old tower) }
  claim if succeeds {
    tower.coins == old tower.coins - price(teeth)
      and result > today
      and result > old tower.cutter_free_on
  }

  if tower.coins < price(teeth) {
    fail error.conflict("That wheel costs {price(teeth)} coins.", code: "too_few_coins")
  }

  tower.coins -= price(teeth)
  tower.cutter_free_on = max(tower.cutter_free_on, today) + days_to_cut(teeth)
  tower.cutter_free_on
}

fn check_place(arbors: Arbors, gear: Gear) {
  if arbors.has_place(gear) { return }

  most = frame.most_teeth(arbors.points(), gear.pitch)
  fail error.new(
    422,
    "That wheel has no place in your tower, where a {gear.pitch} one can have {most} teeth at most.",
    code: "no_place",
  )
}

fn take_order(edit state: State, tx: Tx, gear: Gear) -> WheelView {
  claim if fails { identical(state, old state) }  // A refused order costs nothing.

  // Whatever the restorer's wheels and coins, it's `no_place` exactly when the wheel has none.
  claim (fails error.Error { code: "no_place", .. })
    == ((old state).towers.row(tx.user_id) is some(tower)
      and (old state).towns.row(tower.town) is some(town)
      and tx.now < town.next_dawn
      and not tower.arbors.has_place(gear))

  var home = state.home_to_change(tx)
  town_id = home.tower.town

  // This comes first, so that nobody scraps a wheel or saves up for an order that can't succeed.
  check_place(home.tower.arbors, gear)
  if state.rack_size(tx.user_id) >= max_wheels {
    fail error.conflict("Your rack is full. Scrap a wheel first.", code: "rack_full")
  }

  ready_on = book(edit home.tower, gear.teeth, home.town.day)
  wheel = Wheel { gear, owner: tx.user_id, ready_on }
  number = home.town.new_wheel_number()
  state.wheels.insert((town_id, number), wheel)
  state.towers.put(tx.user_id, home.tower)
  state.towns.put(town_id, home.town)
  views.loose_wheel(number, wheel)
}

data Order is Json { teeth: Teeth, pitch: Pitch }

fn order(caller: SignedIn<Text>, request: Request, wanted: Order) -> Response {
  gear = Gear { teeth: wanted.teeth, pitch: wanted.pitch }
  database.write(
    request,
    caller,
    (state, tx) => Created(take_order(edit state, tx, gear)).respond(),
  )
}

fn scrap(caller: SignedIn<Text>, request: Request, number: Int) -> Response {
  database.write(request, caller, (state, tx) => {
    home = state.home_to_change(tx)
    _ = spare_wheel(state, home, number)
    remove_and_pay(edit state, home, number)
    http.empty(204)
  })
}
