// The stored data. rules.stet says how it may change.
part rules

import error
import server/saved_state { Tx }
import server/store
import ./commissions { Commission, Verdict, Winner }
import ./frame { Gear, Layer, Mount, Point }
import ./judging
import ./names
import ./runs
import ./sky { Dial, PerDial, Sky }
import ./wages
import ./works { Arbors, DialRates, Works }

pub type Name = Text
  where not it.is_blank()
      and it.char_count() <= 40
      and not it.chars.any(c => c.is_unsafe_to_print()), "must be 1 to 40 printable characters"

pub const max_towers = 6
pub const max_wheels = 40
pub const max_day_seconds = 604_800

pub type DaySeconds = Int where 1 <= it <= max_day_seconds

// Restorers in one town share a sky, and compete for its salvage.
pub data Town {
  name: Name,
  sky: Sky,
  day_seconds: DaySeconds,
  next_dawn: Moment,
  day: Size = 1,
  wheels_made: Size = 0,
  queue: List<Text> = [],  // The ids of its restorers, in the order that they'll draft.
  commission: Commission? = none,
  last_commission: Verdict? = none,
}

// Whether the dawn that ends today will judge a commission.
pub fn Town.is_judging_day(self) -> Bool { @commission is some(open) and open.last_day <= @day }

pub fn Town.new_wheel_number(edit self) -> Int {
  @wheels_made += 1
  @wheels_made
}

// Whether nobody has two places in the queue.
pub fn has_no_repeats(queue: [Text]) -> Bool {
  every late in 0..queue.size {
    every early in 0..late { queue[early] != queue[late] }
  }
}

pub data TownIndexes { dawn: store.Due }

pub TownIndexes is store.Indexes<Text, Town> {
  fn add_keys(edit self, _id: Text, town: Town) { @dawn.add(town.next_dawn) }
}

pub data Seat { at: Point, layer: Layer }

// Each wheel is one row, so it has at most one owner and one seat. One with no owner is in the
// yard. `ready_on` is the day that it reached the yard, or leaves the cutter.
pub data Wheel {
  gear: Gear,
  owner: Text?,
  ready_on: Size,
  seat: Seat? = none,
  salvaged: Bool = false,  // Whether it has been drafted from the yard.
} where owner is not none or seat is none

pub data WheelIndexes { owner: store.Index<Text> }

pub WheelIndexes is store.Indexes<(Text, Int), Wheel> {
  fn add_keys(edit self, _key: (Text, Int), wheel: Wheel) {
    if wheel.owner is some(owner) { @owner.add(owner) }
  }
}

// What a tower got when a day ended.
pub data DiaryEntry { day: Size, wages: PerDial, drafted: Int?, prize: Size? = none }

// A wheel in a commission's frame. Its own row doesn't change when it's entered, so nothing that
// reads a town's wheels can give an entry away.
pub data Entered { wheel: Int, mount: Mount }

pub data Tower {
  town: Text,
  name: Name,
  arbors: Arbors,
  coins: Size = 100,
  earned: Size = 0,  // All its wages and prizes so far, which are its score.
  cutter_free_on: Size = 0,
  wishes: List<Int> = [],        // Wheels that it wants from the yard, with the best first.
  set_on: PerDial = PerDial {},  // When each dial was set. It can be out of date (runs.stet).
  diary: List<DiaryEntry> = [],  // The latest day is first.
  entry: List<Entered> = [],     // Its table clock for the open commission, if it has entered one.

  // Noted by the day's first layout, so that dawn can bring `set_on` up to date.
  rates_at_last_dawn: DialRates? = none,
}

pub fn Tower.has_entered(self, number: Int) -> Bool { @entry.any(each => each.wheel == number) }
pub fn Tower.entry_mounts(self) -> List<Mount> { @entry.map(each => each.mount) }

pub fn Tower.check_not_entered(self, number: Int) {
  if @has_entered(number) {
    fail error.conflict("Take wheel {number} out of your entry first.", code: "entered")
  }
}

pub type State {
  pub towns: store.Table<Text, Town, store.InMemory, TownIndexes> = store.Table(),
  pub towers: store.Table<Text, Tower> = store.Table(),  // by the id of its restorer
  // By town and number.
  pub wheels: store.Table<(Text, Int), Wheel, store.InMemory, WheelIndexes> = store.Table(),
}

pub State is store.Tables

pub const database = saved_state.Database<State>.new()

// A restorer's tower, with its town.
pub data Home { restorer: Text, tower: Tower, town: Town }

pub fn State.home(self, restorer: Str) -> Home {
  tower = @towers.get(restorer) else fail error.new(404, "You have no tower.", code: "no_tower")
  town = @towns.get(tower.town) else panic("a town lasts as long as its towers")
  Home { restorer, tower, town }
}

// Once dawn is due, as after an outage, moves wait until it has passed. Otherwise they would count
// toward days that are already over.
pub fn Town.check_before_dawn(self, now: Moment) {
  if @next_dawn <= now {
    fail error.conflict("Dawn is breaking. Try again in a moment.", code: "dawn")
  }
}

pub fn Town.open_commission(self) -> Commission {
  @commission
    else fail error.conflict("Your town has no commission until dawn.", code: "no_commission")
}

// The caller's home, for a move in the game.
pub fn State.home_to_change(self, tx: Tx) -> Home {
  found = @home(tx.user_id)
  found.town.check_before_dawn(tx.now)
  found
}

// One of the restorer's own wheels, which isn't still at the cutter.
pub fn State.wheel_in_hand(self, home: Home, number: Int) -> Wheel {
  claim if succeeds {
    result.owner == home.restorer and result.ready_on <= home.town.day
  }

  wheel = @wheels.get((home.tower.town, number)) else fail not_yours(number)
  if wheel.owner != home.restorer { fail not_yours(number) }
  if wheel.ready_on > home.town.day {
    fail error.conflict("Wheel {number} is ready on day {wheel.ready_on}.", code: "not_ready")
  }

  wheel
}

fn not_yours(number: Int) -> error.Error {
  error.new(404, "You have no wheel {number}.", code: "no_wheel")
}

// A restorer's wheels with their numbers, or for none, those in the yard.
pub fn State.wheels_of(self, town_id: Str, owner: Str?) -> List<(Int, Wheel)> {
  claim every pair in result {
    pair.1.owner == owner and @wheels.row((town_id, pair.0)) == some(pair.1)
  }

  claim every number: Int {
    if @wheels.row((town_id, number)) is some(wheel) and wheel.owner == owner {
      result.has((number, wheel))
    }
  }

  var found = List<(Int, Wheel)>()
  for row in @wheels.all().under(town_id) {
    invariant every number: Int {
      if @wheels.row((town_id, number)) is some(wheel) and wheel.owner == owner {
        found.has((number, wheel)) or _rest.rows_left().has((town_id, number))
      }
    }

    if row.value().owner == owner { found.push((row.key().1, row.value())) }
  }

  found
}

// How many wheels a restorer has, including any at the cutter.
pub fn State.rack_size(self, restorer: Str) -> Int {
  claim result == @capped_count(restorer)

  @wheels.count_by(it => it.owner, restorer)
}

pub spec fn State.count_owned(self, restorer: Text) -> Int {
  @wheels.rows_with(it => it.owner, restorer).size()
}

// The store only promises that an index's count is exact up to `1 << 50`. No rack comes near that,
// but a proof starts from any rows at all, so what it knows from `rack_size` is this capped count.
pub spec fn State.capped_count(self, restorer: Text) -> Int { min(@count_owned(restorer), 1 << 50) }

pub fn State.is_in_yard(self, town_id: Str, number: Int) -> Bool {
  @wheels.get((town_id, number)) is some(wheel) and wheel.owner is none
}

pub fn State.yard_numbers(self, town_id: Str) -> List<Int> {
  claim every number: Int { result.has(number) == @is_in_yard(town_id, number) }

  @wheels_of(town_id, none).map(((number, _)) => number)
}

pub fn State.mounts(self, town_id: Str, restorer: Str) -> List<Mount> {
  // A clock is made of just the wheels that its restorer has mounted.
  claim every mount: Mount {
    result.has(mount) == any number: Int {
      @wheels.row((town_id, number)) is some(wheel)
        and wheel.owner == restorer
        and wheel.gear == mount.gear
        and wheel.seat == Seat { at: mount.at, layer: mount.layer }
    }
  }

  @wheels_of(town_id, restorer).filter_map(((_, wheel)) => {
    seat = try wheel.seat
    Mount { gear: wheel.gear, at: seat.at, layer: seat.layer }
  })
}

pub fn State.clock(self, home: Home) -> Works {
  works.turn(home.tower.arbors, @mounts(home.tower.town, home.restorer))
}
