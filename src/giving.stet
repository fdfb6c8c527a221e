// Giving a spare wheel to the town's yard.
import error
import server/http { Request, Response, SignedIn }
import server/saved_state { Tx }
import server/verbs { Verbs }
import ./spares { remove_and_pay, spare_wheel }
import ./state { database, State, Tower, Town, Wheel }
import ./views { Salvage }

pub fn add_routes(edit router: http.Router<Text>) {
  router.write("POST /tower/wheels/:number/give", give)
}

fn give(caller: SignedIn<Text>, request: Request, number: Int) -> Response {
  database.write(
    request,
    caller,
    (state, tx) => http.json_of(200, take_gift(edit state, tx, number)),
  )
}

fn take_gift(edit state: State, tx: Tx, number: Int) -> Salvage {
  claim succeeds == can_give(old state, tx.user_id, tx.now, number)
  claim if fails { identical(state, old state) }  // A refusal takes no number either.
  claim if succeeds { has_given(old state, state, tx.user_id, number, result) }

  var home = state.home_to_change(tx)
  spare = spare_wheel(state, home, number)

  // Whatever is drafted is salvaged, so this would be a way to enter any number of cut wheels.
  if not spare.salvaged {
    fail error.conflict(
      "The yard only takes salvaged wheels, and wheel {number} counts as cut.",
      code: "not_salvaged",
    )
  }

  wheel = Wheel { gear: spare.gear, owner: none, ready_on: home.town.day }
  new_number = home.town.new_wheel_number()
  state.wheels.insert((home.tower.town, new_number), wheel)
  state.towns.put(home.tower.town, home.town)
  remove_and_pay(edit state, home, number)
  views.salvage(new_number, wheel)
}

spec fn can_give(state: State, giver: Text, now: Moment, number: Int) -> Bool {
  state.towers.row(giver) is some(tower)
    and state.towns.row(tower.town) is some(town)
    and now < town.next_dawn
    and state.wheels.row((tower.town, number)) is some(wheel)
    and wheel.owner == giver
    and wheel.ready_on <= town.day
    and wheel.seat is none
    and not tower.has_entered(number)
    and wheel.salvaged
}

// Whether the wheel has gone from the giver's rack to the yard, where it's as `shown`, they have 2
// more coins, and nothing else has changed.
spec fn has_given(before: State, after: State, giver: Text, number: Int, shown: Salvage) -> Bool {
  tower = before.towers.row(giver) else return false
  town = before.towns.row(tower.town) else return false
  wheel = before.wheels.row((tower.town, number)) else return false
  paid = after.towers.row(giver) else return false
  renumbered = after.towns.row(tower.town) else return false
  shown.wheel == town.wheels_made + 1
    and before.wheels.row((tower.town, shown.wheel)) is none
    and shown.teeth == wheel.gear.teeth
    and shown.pitch == wheel.gear.pitch
    and shown.last_day == town.day + 2
    and paid.coins == tower.coins + 2
    and paid == Tower { ..tower, coins: paid.coins }
    and after.towers.differs_only_at(before.towers, giver)
    and renumbered.wheels_made == shown.wheel
    and renumbered == Town { ..town, wheels_made: renumbered.wheels_made }
    and after.towns.differs_only_at(before.towns, tower.town)
    and every key: (Text, Int) {
      now = after.wheels.row(key)
      if key == (tower.town, shown.wheel) {
        now == Wheel { gear: wheel.gear, owner: none, ready_on: town.day }
      } else if key == (tower.town, number) {
        now is none
      } else {
        now == before.wheels.row(key)
      }
    }
}
