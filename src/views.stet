// What the routes send. A town's view is for every restorer, and a tower's is only for its own.
import error
import format
import json { Json }
import ./commissions { Commission, Verdict }
import ./frame { Layer, Mount, Pitch, Point }
import ./readings { Reading, Spin, TableReading }
import ./runs
import ./sky { Cycle, Dial, Direction, PerDial }
import ./state { Home, max_towers, State, Town, Wheel }
import ./wages
import ./works { Works }
import ./yard

pub data TownSummary is Json { id: Text, name: Text, free_towers: Int }

pub fn summary(id: Str, town: Town) -> TownSummary {
  TownSummary { id, name: town.name, free_towers: max_towers - town.queue.size }
}

pub data CycleView is Json {
  dial: Dial,
  direction: Direction,
  days_per_turn: F64,
  slack_minutes: Int,
  base_wage: Int,
}

pub data Standing is Json { tower: Text, earned: Int, last_wages: PerDial?, draft_place: Int }
pub data Salvage is Json { wheel: Int, teeth: Int, pitch: Pitch, radius: Int, last_day: Int }

pub fn salvage(number: Int, wheel: Wheel) -> Salvage {
  Salvage {
    wheel: number,
    teeth: wheel.gear.teeth,
    pitch: wheel.gear.pitch,
    radius: wheel.gear.radius(),
    last_day: yard.last_day(wheel),
  }
}

pub data TownView is Json {
  id: Text,
  name: Text,
  day: Int,
  next_dawn: Moment,
  sky: List<CycleView>,
  yard: List<Salvage>,
  standings: List<Standing>,
  commission: CommissionView?,
  last_commission: VerdictView?,
}

pub fn town(state: State, id: Str) -> TownView {
  found = error.found(state.towns.get(id))
  standings = rank(found.queue.map(restorer => public_part(state, restorer)))
  TownView {
    id,
    name: found.name,
    day: found.day,
    next_dawn: found.next_dawn,
    sky: Dial.all.map(dial => cycle_view(found, dial)),
    yard: state.wheels_of(id, none).map(((number, wheel)) => salvage(number, wheel)),
    standings,
    commission: found.commission.map(open => commission_view(open)),
    last_commission: found.last_commission.map(verdict => verdict_view(verdict)),
  }
}

// All that a tower's rivals may know of it.
data PublicPart { name: Text, earned: Int, last_wages: PerDial? }

fn public_part(state: State, restorer: Str) -> PublicPart {
  rival = state.towers.get(restorer) else panic("a restorer in a queue has a tower")
  PublicPart { name: rival.name, earned: rival.earned, last_wages: rival.diary.first()?.wages }
}

fn rank(queue: [PublicPart]) -> List<Standing> {
  var standings = List<Standing>()
  for place, rival in queue {
    standings.push(Standing {
      tower: rival.name,
      earned: rival.earned,
      last_wages: rival.last_wages,
      draft_place: place + 1,
    })
  }

  standings.sort_by(standing => -standing.earned)
  standings
}

fn cycle_view(in_town: Town, dial: Dial) -> CycleView {
  cycle = in_town.sky.cycle(dial)
  CycleView {
    dial,
    direction: cycle.direction,
    days_per_turn: days_per_turn(cycle),
    slack_minutes: dial.slack,
    base_wage: dial.base_wage,
  }
}

fn days_per_turn(cycle: Cycle) -> F64 { F64(cycle.millidays) / 1_000.0 }

pub data Terms is Json { days_per_turn: F64, direction: Direction, last_day: Int }
pub data ShaftView is Json { at: Point }

pub data CommissionView is Json {
  terms: format.Flat<Terms>,
  prize: Int,
  drive: DriveView,
  dial: ShaftView,
}

pub data WinnerView is Json { tower: Text, minutes_gained_per_day: F64, wheels: Int }
pub data VerdictView is Json { terms: format.Flat<Terms>, winner: WinnerView? }

fn terms(commission: Commission) -> Terms {
  Terms {
    days_per_turn: days_per_turn(commission.cycle),
    direction: commission.cycle.direction,
    last_day: commission.last_day,
  }
}

fn commission_view(commission: Commission) -> CommissionView {
  CommissionView {
    terms: format.Flat(terms(commission)),
    prize: commissions.prize,
    drive: DriveView { at: commissions.drive.at, turns_per_day: commissions.drive.turns_per_day },
    dial: ShaftView { at: commissions.dial },
  }
}

fn verdict_view(verdict: Verdict) -> VerdictView {
  winner = verdict.winner.map(won => {
    reading = readings.of_table_clock(verdict.commission, commissions.drive.turn(won.mounts))
    WinnerView {
      tower: won.tower,
      minutes_gained_per_day: reading.minutes_gained_per_day,
      wheels: won.mounts.size,
    }
  })

  VerdictView { terms: format.Flat(terms(verdict.commission)), winner }
}

pub data Mounted is Json { x: Int, y: Int, layer: Int, spin: Spin }

pub data WheelView is Json {
  wheel: Int,
  teeth: Int,
  pitch: Pitch,
  radius: Int,
  ready_on: Int,
  salvaged: Bool,
  mounted: Mounted? = none,
  entered: Mounted? = none,  // Its place in the commission's frame.
}

pub fn loose_wheel(number: Int, wheel: Wheel) -> WheelView {
  WheelView {
    wheel: number,
    teeth: wheel.gear.teeth,
    pitch: wheel.gear.pitch,
    radius: wheel.gear.radius(),
    ready_on: wheel.ready_on,
    salvaged: wheel.salvaged,
  }
}

fn place_view(at: Point, layer: Layer, clock: Works) -> Mounted {
  Mounted { x: at.x, y: at.y, layer, spin: readings.spin(clock.rate_at(at)) }
}

fn wheel_view(
  home: Home,
  number: Int,
  wheel: Wheel,
  clock: Works,
  table_clock: Works,
) -> WheelView {
  in_entry: Mount? = home.tower.entry.first_where(each => each.wheel == number)?.mount
  WheelView {
    ..loose_wheel(number, wheel),
    mounted: wheel.seat.map(seat => place_view(seat.at, seat.layer, clock)),
    entered: in_entry.map(mount => place_view(mount.at, mount.layer, table_clock)),
  }
}

fn entry_view(home: Home, table_clock: Works) -> TableReading? {
  if home.tower.entry.is_empty() { return none }
  commission = home.town.commission else panic("an entry is for an open commission")
  readings.of_table_clock(commission, table_clock)
}

// `days_run` and `minutes_ahead` are as they will be if this layout stands at the next dawn, when
// `next_wage` is paid.
pub data DialView is Json {
  reading: format.Flat<Reading>,
  days_run: Int,
  minutes_ahead: F64,
  next_wage: Int,
}

fn dial_view(home: Home, clock: Works, dial: Dial) -> DialView {
  days_run = runs.days_run(home, clock, dial)
  rate = clock.rate_at(home.tower.arbors.of_dial(dial))
  DialView {
    reading: format.Flat(readings.of_dial(home, clock, dial)),
    days_run,
    minutes_ahead: sky.minutes_ahead(home.town.sky.cycle(dial), rate, days_run),
    next_wage: wages.for_dial(home, clock, dial),
  }
}

pub data DayView is Json { day: Int, wages: PerDial, prize: Int?, drafted: Int? }
pub data DriveView is Json { at: Point, turns_per_day: Int }

pub data TowerView is Json {
  town: Text,
  name: Text,
  day: Int,
  coins: Int,
  earned: Int,
  drive: DriveView,
  jam: List<Point>?,
  dials: List<DialView>,
  entry: TableReading?,
  wheels: List<WheelView>,
  wishes: List<Int>,
  diary: List<DayView>,
}

pub fn tower(state: State, restorer: Str) -> TowerView {
  home = state.home(restorer)
  clock = state.clock(home)
  table_clock = commissions.drive.turn(home.tower.entry_mounts())
  in_yard = state.yard_numbers(home.tower.town)
  TowerView {
    town: home.tower.town,
    name: home.tower.name,
    day: home.town.day,
    coins: home.tower.coins,
    earned: home.tower.earned,
    drive: DriveView { at: home.tower.arbors.drive, turns_per_day: home.tower.arbors.drive_turns },
    jam: readings.jam(clock),
    dials: Dial.all.map(dial => dial_view(home, clock, dial)),
    entry: entry_view(home, table_clock),
    wheels: state.wheels_of(home.tower.town, restorer)
      .map(((number, wheel)) => wheel_view(home, number, wheel, clock, table_clock)),
    wishes: home.tower.wishes.filter(number => in_yard.has(number)),
    diary: home.tower.diary.map(entry => DayView {
      day: entry.day,
      wages: entry.wages,
      prize: entry.prize,
      drafted: entry.drafted,
    }),
  }
}
