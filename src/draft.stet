// The draft. Restorers rank the yard's wheels in secret, and at dawn each in turn gets the best
// that's left. So it doesn't matter who is awake first.
import error
import json { Json }
import server/http { Request, Response, SignedIn }
import server/verbs { Verbs }
import ./state {
  database, has_no_repeats, is_fair_draft, was_drafted, max_wheels, State, Town, Wheel,
}
import ./views

pub fn add_routes(edit router: http.Router<Text>) { router.write("PUT /tower/wishes", wish) }

type Numbers = List<Int> where it.size <= max_wheels
data Wishes is Json { wheels: Numbers }

fn wish(caller: SignedIn<Text>, request: Request, wishes: Wishes) -> Response {
  database.write(request, caller, (state, tx) => {
    var home = state.home_to_change(tx)
    in_yard = state.yard_numbers(home.tower.town)
    home.tower.wishes.clear()
    for number in wishes.wheels {
      if not in_yard.has(number) {
        fail error.conflict("Wheel {number} isn't in the yard.", code: "not_in_yard")
      }

      home.tower.wishes.push_unique(number)
    }

    state.towers.put(tx.user_id, home.tower)
    http.json_of(200, views.tower(state, tx.user_id))
  })
}

// Given each restorer's wishes in the order of the queue, returns the wheel that each gets.
fn choose(wishes: [List<Int>], in_yard: [Int]) -> List<Int?> {
  claim result.size == wishes.size

  // A wheel goes to one restorer only, who asked for it.
  claim every i in 0..wishes.size {
    if result[i] is some(wheel) {
      in_yard.has(wheel) and wishes[i].has(wheel) and not result[..i].has(result[i])
    }
  }

  // If you'd have liked another wheel in the yard better, someone ahead of you got it.
  claim every i in 0..wishes.size { has_no_grievance(wishes[i], in_yard, result[..i], result[i]) }

  var picks = List<Int?>()
  for list in wishes {
    pick: Int? = list.first_where(wheel => in_yard.has(wheel) and not picks.has(wheel))
    picks.push(pick)
  }

  picks
}

spec fn has_no_grievance(wishes: [Int], in_yard: [Int], ahead: [Int?], got: Int?) -> Bool {
  every rank in 0..wishes.size {
    not in_yard.has(wishes[rank])
      or ahead.has(some(wishes[rank]))
      or (got is some(wheel) and wishes[..rank + 1].has(wheel))
  }
}

// Those who got a wheel go to the back, with the first to choose last of all.
fn next_queue(queue: [Text], picks: [Int?]) -> List<Text> {
  require picks.size == queue.size
  claim is_permutation(result, queue)  // Nobody loses their place, or gains a second.

  var waiting = List<Text>(), served = List<Text>()
  for place, restorer in queue {
    if picks[place] is none { waiting.push(restorer) } else { served.push(restorer) }
  }

  waiting + served.reversed()
}

// A restorer whose rack is full is passed over.
pub spec fn wishes_that_count(state: State, restorer: Text) -> [Int] {
  if state.towers.row(restorer) is some(tower) and state.count_owned(restorer) < 40 {
    tower.wishes
  } else {
    []
  }
}

fn standing_wishes(state: State, restorer: Str) -> List<Int> {
  claim result == wishes_that_count(state, restorer)

  tower = state.towers.get(restorer) else panic("a restorer in a queue has a tower")
  if state.rack_size(restorer) < max_wheels { tower.wishes } else { [] }
}

// Whether this wheel has gone from the yard to someone in the queue who wished for it.
pub spec fn grants_wish(
  evening: State,
  town_id: Text,
  queue: [Text],
  key: (Text, Int),
  now: Wheel?,
) -> Bool {
  key.0 == town_id
    and evening.wheels.row(key) is some(wheel)
    and wheel.owner is none
    and now?.owner is some(owner)
    and now == Wheel { ..wheel, owner, salvaged: true }
    and queue.has(owner)
    and wishes_that_count(evening, owner).has(key.1)
}

pub spec fn gains_one_at_most(before: State, after: State, restorers: [Text]) -> Bool {
  every id: Text {
    (had, has) = (before.count_owned(id), after.count_owned(id))
    has == had or (has == had + 1 and had < max_wheels and restorers.has(id))
  }
}

// Hands out the wheels. Returns what each restorer got, by their id.
pub fn hold(edit state: State, town_id: Str, edit town: Town) -> Map<Text, Int> {
  require has_no_repeats(town.queue)
  claim is_permutation(town.queue, old town.queue)
  claim gains_one_at_most(old state, state, old town.queue)
  claim every key: (Text, Int) {
    now = state.wheels.row(key)
    now == (old state).wheels.row(key) or grants_wish(old state, town_id, old town.queue, key, now)
  }

  claim is_fair_draft(old state, state, town_id, old town.queue)

  wishes = town.queue.map(restorer => standing_wishes(state, restorer))
  prove every place in 0..wishes.size {
    wishes[place] == wishes_that_count(state, town.queue[place])
  }

  picks = choose(wishes, state.yard_numbers(town_id))
  var drafted = Map<Text, Int>()
  for place, restorer in town.queue {
    invariant gains_one_at_most(old state, state, town.queue[..place])
    invariant every key: (Text, Int) {
      now = state.wheels.row(key)
      now == (old state).wheels.row(key) or grants_wish(old state, town_id, town.queue, key, now)
    }

    invariant every done in 0..place {
      if picks[done] is some(pick) {
        was_drafted(old state, state, town_id, pick, town.queue[done])
      }
    }

    number = picks[place] else continue
    wheel = state.wheels.get((town_id, number)) else panic("a pick is from the yard")
    if wheel.owner is not none { panic("a wheel is only picked once") }
    state.wheels.put((town_id, number), Wheel { ..wheel, owner: restorer, salvaged: true })
    drafted[restorer] = number
  }

  town.queue = next_queue(town.queue, picks)
  drafted
}
