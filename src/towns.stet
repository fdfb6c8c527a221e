// Founding a town, taking a tower in one, and giving it up.
import error
import json { Json }
import settings
import server/http { Created, Reply, Request, Response, SignedIn }
import server/saved_state { Tx }
import server/verbs { Verbs }
import ./names
import ./sky { PerDial }
import ./state { database, DaySeconds, max_towers, Name, State, Tower, Town }
import ./views { TowerView, TownSummary, TownView }
import ./works
import ./yard { fresh_rng }

pub fn add_routes(edit router: http.Router<Text>) {
  router.read("GET /towns", list)
  router.write("POST /towns", found)
  router.read("GET /towns/:id", show)
  router.write("POST /towns/:id/towers", join)
  router.read("GET /tower", show_tower)
  router.write("DELETE /tower", leave)
}

type PageSize = Int where 1 <= it <= 200
data Wanted is http.Query { from: Text = "", limit: PageSize = 50 }
data TownPage is Json { towns: List<TownSummary>, next: Text? }

fn list(_: SignedIn<Text>, request: Request, wanted: Wanted) -> TownPage {
  database.read(request, state => {
    page = state.towns.all().page(wanted.from, wanted.limit, (id, town) => views.summary(id, town))
    TownPage { towns: page.items, next: page.next }
  })
}

fn show(_: SignedIn<Text>, request: Request, id: Str) -> TownView {
  database.read(request, state => views.town(state, id))
}

fn show_tower(caller: SignedIn<Text>, request: Request) -> TowerView {
  database.read(request, state => views.tower(state, caller.id))
}

// The length of a day in the towns that are founded from now on.
pub data Pace { day_seconds: DaySeconds }

// Saved names may be older than this rule.
type NewName = Name
  where names.has_visible_letter_or_digit(it), "must have a visible letter or digit"

data NewTown is Json { town: NewName, tower: NewName }

fn found(caller: SignedIn<Text>, request: Request, new: NewTown) -> Response {
  day_seconds = settings.Given<Pace>.get().day_seconds
  database.write(request, caller, (state, tx) => {
    id = tx.new_id()
    var rng = fresh_rng()
    next_dawn = tx.now + Duration.from_seconds(day_seconds)
    var town = Town { name: new.town, sky: sky.invent(edit rng), day_seconds, next_dawn }
    yard.deliver(edit state, id, edit town, yard.opening_count, edit rng)
    state.towns.insert(id, town)
    settle(edit state, tx, id, new.tower)
    Created(views.tower(state, tx.user_id)).respond()
  })
}

data NewTower is Json { tower: NewName }

fn join(caller: SignedIn<Text>, request: Request, id: Str, new: NewTower) -> Response {
  database.write(request, caller, (state, tx) => {
    settle(edit state, tx, id, new.tower)
    Created(views.tower(state, tx.user_id)).respond()
  })
}

// Gives the caller a tower in this town, and the last place in its queue.
fn settle(edit state: State, tx: Tx, town_id: Str, name: NewName) {
  restorer = tx.user_id
  var town = error.found(state.towns.get(town_id))
  if state.towers.has(restorer) { fail error.conflict("You have a tower.", code: "has_tower") }
  if town.queue.size >= max_towers {
    fail error.conflict("Every tower in this town is taken.", code: "town_full")
  }

  town.check_before_dawn(tx.now)
  for rival in town.queue {
    other = state.towers.get(rival) else panic("a restorer in a queue has a tower")
    if names.are_same(other.name, name) {
      fail error.conflict("A tower in this town has that name.", code: "name_taken")
    }
  }

  var rng = fresh_rng()
  set_on = PerDial { hours: town.day, moon: town.day, seasons: town.day }
  state.towers.insert(restorer, Tower {
    town: town_id,
    name,
    arbors: works.invent(edit rng),
    set_on,
  })

  town.queue.push(restorer)
  state.towns.put(town_id, town)
}

fn leave(caller: SignedIn<Text>, request: Request) -> Response {
  database.write(request, caller, (state, tx) => {
    abandon(edit state, tx.user_id)
    http.empty(204)
  })
}

// Removes all that a restorer has. A town goes with its last tower.
pub fn abandon(edit state: State, restorer: Str) {
  claim every key: (Text, Int) {
    (was, now) = ((old state).wheels.row(key), state.wheels.row(key))
    now == was or (now is none and (was?.owner is none or was?.owner == restorer))
  }

  home = state.home(restorer)
  state.towers.remove(restorer)
  for (number, _) in state.wheels_of(home.tower.town, restorer) {
    state.wheels.remove((home.tower.town, number))
  }

  queue = home.town.queue.filter(id => id != restorer)
  if queue.is_empty() {
    state.towns.remove(home.tower.town)
    yard.clear(edit state, home.tower.town)
  } else {
    state.towns.put(home.tower.town, Town { ..home.town, queue })
  }
}
