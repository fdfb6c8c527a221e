// The server's commissions and salvage are random. These steps set up particular ones, by changing
// its data while it's stopped. The changes still have to pass its rules.
import server/rules
import server/saved_state
import server/scenarios { TestClient, kill, start, wait }
import ./dawn
import ./frame { Gear, Mount }
import ./helpers { calendar, pass_days, wish_for }
import ./sky { Cycle, Direction, Period }
import ./state { database, State, Wheel }

fn change_data(change: saved_state.Edit<State>) {
  with saved_state.Store = database.open_in("data") {
    database.change(rules.no_caller(), change)
    database.close()
  }
}

fn restart_after(change: saved_state.Edit<State>) {
  change_data(change) catch e { panic("the data couldn't be staged: {e}") }
  start([])
}

// Holds the next dawn in the client's town, and chooses what the commission that it opens asks for.
pub fn open_commission(
  client: TestClient,
  millidays: Period = 7_250,
  direction: Direction = :clockwise,
) {
  hold_dawn(client, Cycle { millidays, direction }, [])
}

// The same for any dawn, which also brings these as the last of its salvage. If the commission
// stays open, it has to ask for `cycle` already.
pub fn hold_dawn(client: TestClient, cycle: Cycle, salvage: [Gear]) {
  today = calendar(client)
  kill()
  wait(today.next_dawn - Clock.now() + 100ms)
  restart_after((state, tx) => {
    dawn.end_day(edit state, edit tx, today.id)
    var town = state.towns.get(today.id) else panic("the client has a tower there")
    edit commission = town.commission else panic("dawn leaves a commission open")
    commission.cycle = cycle
    for i, gear in salvage {
      _ = state.wheels.update((today.id, town.wheels_made - i), wheel => wheel.gear = gear)
    }

    state.towns.put(today.id, town)
  })
}

// Leaves a gap in the wheel numbers of the client's town.
pub fn skip_numbers(client: TestClient, count: Size) {
  id = calendar(client).id
  kill()
  restart_after((state, _) => _ = state.towns.update(id, town => town.wheels_made += count))
}

// Swaps a wheel in the client's yard for one with these teeth, under the same number.
pub fn replace_salvage(client: TestClient, number: Int, gear: Gear) {
  key = (calendar(client).id, number)
  ready_on = client.get("/tower").int_at("day")
  kill()
  restart_after((state, _) => state.wheels.remove(key))
  kill()
  restart_after((state, _) => state.wheels.insert(key, Wheel { gear, owner: none, ready_on }))
}

// Puts a wheel for each mount in the yard, and has the client wish for them all, so that one is
// drafted each dawn. Returns each mount with its wheel's number.
pub fn wish_for_salvage(client: TestClient, plan: [Mount]) -> List<(Int, Mount)> {
  id = calendar(client).id
  kill()
  restart_after((state, _) => {
    var town = state.towns.get(id) else panic("the client has a tower there")
    for i, mount in plan {
      wheel = Wheel { gear: mount.gear, owner: none, ready_on: town.day + i }
      state.wheels.insert((id, town.new_wheel_number()), wheel)
    }

    state.towns.put(id, town)
  })

  seen = client.get("/towns/{id}")
  first = seen.int_at("yard.{seen.int_at("yard.size") - plan.size}.wheel")
  numbered = List.filled_by(plan.size, i => (first + i, plan[i]))
  expect wish_for(client, numbered.map(((number, _)) => number)).status() == 200
  numbered
}

pub fn get_salvage(client: TestClient, plan: [Mount]) -> List<(Int, Mount)> {
  numbered = wish_for_salvage(client, plan)
  pass_days(plan.size)
  numbered
}
