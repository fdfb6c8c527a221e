// The steps that scrapping a wheel and giving one away have in common.
import error
import ./state { Home, State, Tower, Wheel }

pub const scrap_price = 2

// A wheel on the restorer's rack, which they're free to part with.
pub fn spare_wheel(state: State, home: Home, number: Int) -> Wheel {
  wheel = state.wheel_in_hand(home, number)
  if wheel.seat is not none {
    fail error.conflict("Take wheel {number} out of the frame first.", code: "mounted")
  }

  home.tower.check_not_entered(number)
  wheel
}

// Takes a spare wheel off the restorer's rack, and pays them the price of scrap.
pub fn remove_and_pay(edit state: State, home: Home, number: Int) {
  state.wheels.remove((home.tower.town, number))
  state.towers.put(home.restorer, Tower { ..home.tower, coins: home.tower.coins + scrap_price })
}
