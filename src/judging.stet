// What dawn does about a town's commissions.
import random { Rng }
import ./commissions { is_better, Merit, Verdict, Winner }
import ./state { are_loose, Home, State, Tower, Town, Wheel }

// The restorer who wins a commission as this day ends, if anyone does.
pub fn find_winner(evening: State, town: Town) -> Text? {
  claim (result is not none)
    == (town.is_judging_day()
      and any restorer in town.queue { entry_of(evening, restorer) is not none })
  claim if result is some(winner) { town.queue.has(winner) }

  // No entry is better than the winner's, and all that are ahead of it in the queue are worse.
  claim if result is some(winner) {
    town.commission is some(open)
      and entry_of(evening, winner) is some(won)
      and any place in 0..town.queue.size {
        town.queue[place] == winner and every other in 0..town.queue.size {
          if entry_of(evening, town.queue[other]) is some(rival) {
            not is_better(open.cycle, rival, won)
              and (other >= place or is_better(open.cycle, won, rival))
          }
        }
      }
  }

  if not town.is_judging_day() { return none }
  commission = try town.commission
  entries = town.queue.map(restorer => entry_of(evening, restorer))
  town.queue[try commissions.find_best(commission.cycle, entries)]
}

fn entry_of(state: State, restorer: Str) -> Merit? {
  tower = state.towers.get(restorer) else panic("a restorer in a queue has a tower")
  commissions.merit_of(tower.entry_mounts())
}

// Whether this wheel was a loose one in the given winner's entry, and is now gone. It's for dawn's
// claims, and says nothing of a prize. The rules use `is_collected`, which goes by who was paid.
pub spec fn is_taken_from_winner(
  evening: State,
  winner: Text,
  key: (Text, Int),
  now: Wheel?,
) -> Bool {
  now is none
    and evening.towers.row(winner) is some(tower)
    and evening.towns.row(tower.town) is some(town)
    and key.0 == tower.town
    and tower.has_entered(key.1)
    and evening.wheels.row(key) is some(wheel)
    and wheel.owner == winner
    and wheel.seat is none
    and wheel.ready_on <= town.day
}

// Takes the winning entry's wheels out of the game.
pub fn collect(edit state: State, evening: State, home: Home) {
  proved require every key: (Text, Int) {
    evening.wheels.row(key)?.owner is none or state.wheels.row(key) == evening.wheels.row(key)
  }

  proved require evening.towers.row(home.restorer) == home.tower
    and evening.towns.row(home.tower.town) == home.town
  spec entry = home.tower.entry
  claim every entered in entry { state.wheels.row((home.tower.town, entered.wheel)) is none }
  claim every key: (Text, Int) {
    now = state.wheels.row(key)
    now == (old state).wheels.row(key) or is_taken_from_winner(evening, home.restorer, key, now)
  }

  claim every id: Text {
    id == home.restorer or state.count_owned(id) == (old state).count_owned(id)
  }

  claim state.capped_count(home.restorer) + entry.size == (old state).capped_count(home.restorer)

  if not are_loose(evening, home, home.tower.entry) {
    panic("an entry's wheels are its restorer's")
  }

  left = state.rack_size(home.restorer) - home.tower.entry.size
  for done, entered in home.tower.entry {
    invariant every key: (Text, Int) {
      is_gone = key.0 == home.tower.town and entry[..done].any(each => each.wheel == key.1)
      state.wheels.row(key) == if is_gone { none } else { (old state).wheels.row(key) }
    }

    invariant every id: Text {
      id == home.restorer or state.count_owned(id) == (old state).count_owned(id)
    }

    state.wheels.remove((home.tower.town, entered.wheel))
  }

  // A proof can't tell that removing a row lowers an index's count.
  if state.rack_size(home.restorer) != left { panic("each entered wheel was on the rack") }
}

pub fn record(tower: Tower) -> Winner { Winner { tower: tower.name, mounts: tower.entry_mounts() } }

// Closes a commission whose last day is ending, and opens one for tomorrow if none is left open.
pub fn renew(edit town: Town, winner: Winner?, edit rng: Rng) {
  if town.commission is some(commission) {
    if not town.is_judging_day() { return }
    town.last_commission = Verdict { commission, winner }
  }

  town.commission = commissions.invent(edit rng, town.day + 1)
}
