// What dawn does about a town's commissions.
import random { Rng }
import ./commissions { Verdict, Winner }
import ./state { has_loose_entry, State, Tower, Town }

// The restorer who wins a commission as this day ends, if anyone does.
pub fn find_winner(evening: State, town: Town) -> Text? {
  if not town.is_judging_day() { return none }
  commission = try town.commission
  entries =
    town.queue.map(restorer => commissions.merit_of(tower_of(evening, restorer).entry_mounts()))
  town.queue[try commissions.find_best(commission.cycle, entries)]
}

fn tower_of(state: State, restorer: Str) -> Tower {
  state.towers.get(restorer) else panic("a restorer in a queue has a tower")
}

// Takes the winning entry's wheels out of the game.
pub fn collect(edit state: State, evening: State, restorer: Str) -> Winner {
  if not has_loose_entry(evening, restorer) { panic("an entry's wheels are its restorer's") }
  tower = tower_of(evening, restorer)
  for entered in tower.entry { state.wheels.remove((tower.town, entered.wheel)) }
  Winner { tower: tower.name, mounts: tower.entry_mounts() }
}

// Closes a commission whose last day is ending, and opens one for tomorrow if none is left open.
pub fn renew(edit town: Town, winner: Winner?, edit rng: Rng) {
  if town.commission is some(commission) {
    if not town.is_judging_day() { return }
    town.last_commission = Verdict { commission, winner }
  }

  town.commission = commissions.invent(edit rng, town.day + 1)
}
