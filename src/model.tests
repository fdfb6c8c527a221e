// Plays a long, random game against the server and against a plain model of README.md's rules, and
// compares all that each restorer can see after every move. No dial is driven here, so no wages
// are paid: wages.tests follows those.
import json { Json }
import random { Rng }
import server/scenarios { Reply, TestClient, kill, start }
import ./frame { Mount }
import ./helpers {
  cut, found, give_wheel, join, put_entry, put_works, sign_up, wait_for_day, wish_for, with_server,
}
import ./samples { exact_entry, fine_at, idle_pinion, rough_entry }
import ./sky { Cycle }
import ./staging { hold_dawn }

data Wheel {
  number: Int,
  teeth: Int,
  pitch: Text,
  ready_on: Int,
  owner: Int?,
  salvaged: Bool = false,
  x: Int? = none,
  entered: SeatSeen? = none,
}

fn Wheel.radius(self) -> Int {
  @teeth * if @pitch == "fine" { 2 } else { 3 }
}

fn Wheel.reach(self) -> Int {
  @radius() + if @pitch == "fine" { 4 } else { 6 }
}

// Whether the wheel could stand here alone, in a frame with these fixed shafts.
fn Wheel.fits_at(self, x: Int, y: Int, shafts: [PointSeen]) -> Bool {
  reach = @reach()
  reach <= min(min(x, 1_000 - x), min(y, 800 - y)) and shafts.all(shaft => {
    squared = (x - shaft.x) * (x - shaft.x) + (y - shaft.y) * (y - shaft.y)
    squared == 0 or squared >= (reach + 5) * (reach + 5)
  })
}

fn Wheel.has_place(self, shafts: [PointSeen]) -> Bool {
  for x in 0..=1_000 {
    for y in 0..=800 {
      if @fits_at(x, y, shafts) { return true }
    }
  }

  false
}

data Tower {
  name: Text,
  shafts: List<PointSeen>,
  set_on: List<Int>,
  coins: Int = 100,
  earned: Int = 0,
  gain: Int? = none,  // Its entry's, in minutes a day.
  cutter_free_on: Int = 0,
  wishes: List<Int> = [],
  diary: List<DaySeen> = [],
}

// Restorers are numbered from 0. Each move returns "ok", or the code that refuses it.
data Town {
  day: Int = 1,
  wheels_made: Int = 0,
  wheels: List<Wheel> = [],
  queue: List<Int> = [],
  towers: Map<Int, Tower> = Map(),
  commission: CommissionSeen? = none,
  last_commission: CommissionSeen? = none,
}

fn Town.rack(self, owner: Int?) -> List<Wheel> { @wheels.filter(wheel => wheel.owner == owner) }
fn Town.is_in_yard(self, number: Int) -> Bool { @rack(none).any(wheel => wheel.number == number) }

// The names in this game differ only in ASCII.
fn plain(name: Str) -> Text { name.replace(" ", "").lower_ascii() }

// A tower's fixed shafts are random, so the model takes the server's word for them.
fn Town.join(edit self, who: Int, name: Str, client: TestClient) -> Text {
  if @queue.has(who) { return "has_tower" }
  if @queue.size == 6 { return "town_full" }
  if @towers.any((_, tower) => plain(tower.name) == plain(name)) { return "name_taken" }
  @queue.push(who)
  seen = json.decode<ShaftsSeen>(client.get("/tower").body)
  shafts = [seen.drive.at] + seen.dials.map(dial => dial.at)
  @towers[who] = Tower { name, shafts, set_on: [@day, @day, @day] }
  "ok"
}

fn Town.leave(edit self, who: Int) -> Text {
  _ = @towers.swap_remove(who) else return "no_tower"
  @queue.retain(other => other != who)
  @wheels.retain(wheel => wheel.owner != who)
  "ok"
}

fn Town.wish(edit self, who: Int, numbers: [Int]) -> Text {
  are_in_yard = numbers.all(number => @is_in_yard(number))
  edit tower = @towers.get(who) else return "no_tower"
  if not are_in_yard { return "not_in_yard" }
  tower.wishes = Set.of(numbers).keys()
  "ok"
}

fn Town.order(edit self, who: Int, teeth: Int, pitch: Str) -> Text {
  is_full = @rack(who).size == 40
  edit tower = @towers.get(who) else return "no_tower"
  wanted = Wheel { number: 0, teeth, pitch, ready_on: 0, owner: who }
  if not wanted.has_place(tower.shafts) { return "no_place" }
  if is_full { return "rack_full" }
  if tower.coins < 4 + teeth / 4 { return "too_few_coins" }
  tower.coins -= 4 + teeth / 4
  tower.cutter_free_on = max(tower.cutter_free_on, @day) + (teeth + 39) / 40
  @wheels_made += 1
  @wheels.push(Wheel {
    number: @wheels_made,
    teeth,
    pitch,
    ready_on: tower.cutter_free_on,
    owner: who,
  })

  "ok"
}

fn Town.scrap(edit self, who: Int, number: Int) -> Text {
  if not @queue.has(who) { return "no_tower" }
  wheel = @rack(who).first_where(wheel => wheel.number == number) else return "no_wheel"
  if wheel.ready_on > @day { return "not_ready" }
  if wheel.x is not none { return "mounted" }
  if wheel.entered is not none { return "entered" }
  @wheels.retain(other => other.number != number)
  edit tower = @towers.get(who) else panic("they're in the queue")
  tower.coins += 2
  "ok"
}

fn Town.give(edit self, who: Int, number: Int) -> Text {
  var scrapped = copy self
  outcome = scrapped.scrap(who, number)
  if outcome != "ok" { return outcome }
  wheel = @rack(who).first_where(wheel => wheel.number == number) else panic("it could be scrapped")
  if not wheel.salvaged { return "not_salvaged" }
  scrapped.wheels_made += 1
  scrapped.wheels.push(Wheel {
    number: scrapped.wheels_made,
    teeth: wheel.teeth,
    pitch: wheel.pitch,
    ready_on: @day,
    owner: none,
  })

  self = scrapped
  "ok"
}

// Wheels are mounted in a row along the top of the frame, where they're too far apart to mesh.
const row_y = 90

fn row_x(place: Int) -> Int { row_y * (2 * place + 1) }

fn Town.mount(edit self, who: Int, numbers: [Int]) -> Text {
  if not @queue.has(who) { return "no_tower" }
  for place, number in numbers {
    wheel = @rack(who).first_where(wheel => wheel.number == number) else return "no_wheel"
    if wheel.ready_on > @day { return "not_ready" }
    if wheel.entered is not none { return "entered" }
    if numbers[..place].has(number) { return "mounted_twice" }
  }

  if @wheels.any(wheel => numbers.has(wheel.number) and wheel.reach() > row_y) {
    return "does_not_fit"
  }

  for edit wheel in @wheels {
    if wheel.owner == who {
      wheel.x = numbers.find(wheel.number).map(place => row_x(place))
    }
  }

  "ok"
}

// `gain` is what the plan's train is known to gain. With none, it's a row that drives nothing.
fn Town.enter(edit self, who: Int, numbers: [Int], plan: [Mount], gain: Int?) -> Text {
  if not @queue.has(who) { return "no_tower" }
  if @commission is none { return "no_commission" }
  for place, number in numbers {
    wheel = @rack(who).first_where(wheel => wheel.number == number) else return "no_wheel"
    if wheel.ready_on > @day { return "not_ready" }
    if wheel.x is not none { return "mounted" }
    if numbers[..place].has(number) { return "mounted_twice" }
  }

  chosen = @wheels.filter(wheel => numbers.has(wheel.number))
  if chosen.count(wheel => not wheel.salvaged) > 1 { return "too_many_cut" }
  if gain is none and not chosen.is_empty() {
    return if chosen.any(wheel => wheel.reach() > row_y) { "does_not_fit" } else { "too_far" }
  }

  for edit wheel in @wheels {
    if wheel.owner == who {
      wheel.entered = numbers.find(wheel.number)
        .map(i => SeatSeen { x: plan[i].at.x, y: plan[i].at.y, layer: plan[i].layer })
    }
  }

  edit tower = @towers.get(who) else panic("they're in the queue")
  tower.gain = gain
  "ok"
}

// `queue` is as it was before the draft.
fn Town.judge(edit self, queue: [Int]) {
  var ranking = List<(Int, Int, Int)>()
  for place, who in queue {
    gain = @towers.get(who)?.gain else continue
    ranking.push((gain.abs(), @rack(who).count(wheel => wheel.entered is not none), place))
  }

  var winner: WinnerSeen? = none
  if ranking.sorted().first() is some((_, wheels, place)) {
    who = queue[place]
    @wheels.retain(wheel => wheel.owner != who or wheel.entered is none)
    edit tower = @towers.get(who) else panic("they're in the queue")
    tower.coins += 200
    tower.earned += 200
    tower.diary[0].prize = 200
    gain = tower.gain else panic("they entered")
    winner = WinnerSeen { tower: tower.name, minutes_gained_per_day: gain, wheels }
  }

  for edit wheel in @wheels { wheel.entered = none }
  for who in queue {
    edit tower = @towers.get(who) else panic("they're in the queue")
    tower.gain = none
  }

  @last_commission = CommissionSeen { last_day: @day, winner }
  @commission = none
}

fn Town.set_dial(edit self, who: Int, dial: Int) -> Text {
  edit tower = @towers.get(who) else return "no_tower"
  tower.set_on[dial] = @day
  "ok"
}

fn Town.end_day(edit self, seen: TownSeen) {
  var waiting = List<Int>(), served = List<Int>()
  for who in copy @queue {
    var tower = @towers.get(who) else panic("they're in the queue")
    has_room = @rack(who).size < 40
    drafted: Int? = tower.wishes.first_where(number => has_room and @is_in_yard(number))
    for edit wheel in @wheels {
      if wheel.number == drafted {
        wheel.owner = who
        wheel.salvaged = true
      }
    }

    if drafted is none { waiting.push(who) } else { served.insert(0, who) }
    tower.diary.insert(0, DaySeen { day: @day, drafted })
    tower.diary.truncate(14)
    @towers[who] = tower
  }

  if @commission?.last_day == @day { @judge(copy @queue) }
  if @commission is none { @commission = CommissionSeen { last_day: @day + 10 } }
  @queue = waiting + served
  @day += 1
  today = @day
  @wheels.retain(wheel => wheel.owner is not none or today < wheel.ready_on + 3)
  @deliver([3, 3, 4, 4, 5, 5][@queue.size - 1], seen)
}

// The teeth of salvage are random, so the model takes the server's word for them.
fn Town.deliver(edit self, count: Int, seen: TownSeen) {
  for new in seen.yard.last_items(count) {
    @wheels_made += 1
    @wheels.push(Wheel {
      number: @wheels_made,
      teeth: new.teeth,
      pitch: new.pitch,
      ready_on: @day,
      owner: none,
    })
  }
}

// The parts of the server's replies that the model predicts.
data SalvageSeen { wheel: Int, teeth: Int, pitch: Text, radius: Int, last_day: Int }
data StandingSeen { tower: Text, earned: Int, draft_place: Int }
data WinnerSeen { tower: Text, minutes_gained_per_day: Int, wheels: Int }
data CommissionSeen { last_day: Int, winner: WinnerSeen? = none }

data TownSeen is Json {
  day: Int,
  yard: List<SalvageSeen>,
  standings: List<StandingSeen>,
  commission: CommissionSeen?,
  last_commission: CommissionSeen?,
}

data SeatSeen { x: Int, y: Int, layer: Int }

data WheelSeen {
  wheel: Int,
  teeth: Int,
  pitch: Text,
  radius: Int,
  ready_on: Int,
  salvaged: Bool,
  mounted: SeatSeen?,
  entered: SeatSeen?,
}

data DialSeen { days_run: Int }
data EntrySeen { minutes_gained_per_day: Int }
data DaySeen { day: Int, drafted: Int?, prize: Int? = none }

data TowerSeen is Json {
  day: Int,
  coins: Int,
  dials: List<DialSeen>,
  entry: EntrySeen?,
  wheels: List<WheelSeen>,
  wishes: List<Int>,
  diary: List<DaySeen>,
}

fn Town.view(self) -> TownSeen {
  TownSeen {
    day: @day,
    yard: @rack(none).map(wheel => SalvageSeen {
      wheel: wheel.number,
      teeth: wheel.teeth,
      pitch: wheel.pitch,
      radius: wheel.radius(),
      last_day: wheel.ready_on + 2,
    }),
    standings: List
      .filled_by(@queue.size, i => StandingSeen {
        tower: @towers.get(@queue[i])?.name else panic("they're in the queue"),
        earned: @towers.get(@queue[i])?.earned else panic("they're in the queue"),
        draft_place: i + 1,
      })
      .sorted_by(standing => -standing.earned),
    commission: @commission,
    last_commission: @last_commission,
  }
}

fn Town.tower_view(self, who: Int) -> TowerSeen {
  tower = @towers.get(who) else panic("they're in the queue")
  TowerSeen {
    day: @day,
    coins: tower.coins,
    dials: tower.set_on.map(day => DialSeen { days_run: @day - day }),
    entry: tower.gain.map(gain => EntrySeen { minutes_gained_per_day: gain }),
    wheels: @rack(who).map(wheel => WheelSeen {
      wheel: wheel.number,
      teeth: wheel.teeth,
      pitch: wheel.pitch,
      radius: wheel.radius(),
      ready_on: wheel.ready_on,
      salvaged: wheel.salvaged,
      mounted: wheel.x.map(x => SeatSeen { x, y: row_y, layer: 2 }),
      entered: wheel.entered,
    }),
    wishes: tower.wishes.filter(number => @is_in_yard(number)),
    diary: tower.diary,
  }
}

// Usually the number of one of these wheels, and now and then any other.
fn Town.some_number(self, likely: [Wheel], edit rng: Rng) -> Int {
  wheel = rng.choice(if rng.chance(0.9) { likely } else { @wheels }) else return 0
  wheel.number
}

data PointSeen { x: Int, y: Int }
data ShaftSeen { at: PointSeen }
data ShaftsSeen is Json { drive: ShaftSeen, dials: List<ShaftSeen> }

// Wheels of the restorer's with the plan's teeth, if they have enough.
fn Town.wheels_for(self, who: Int, plan: [Mount], edit rng: Rng) -> List<Int>? {
  var numbers = List<Int>()
  for mount in plan {
    suitable = @rack(who).filter(wheel => {
      wheel.teeth == mount.gear.teeth and wheel.pitch == "fine" and not numbers.has(wheel.number)
    })

    numbers.push((try rng.choice(suitable)).number)
  }

  numbers
}

fn Town.play_entry(
  edit self,
  who: Int,
  client: TestClient,
  is_staged: Bool,
  edit rng: Rng,
) -> (Text, Reply) {
  (train, gain) = if rng.chance(0.5) { (rough_entry(), 10) } else { (exact_entry(), 0) }
  plan = train + List.filled(rng.below(2), idle_pinion())
  if is_staged and rng.chance(0.9) and @wheels_for(who, plan, edit rng) is some(numbers) {
    layout = List.filled_by(plan.size, i => (numbers[i], plan[i]))
    return (@enter(who, numbers, plan, gain), put_entry(client, layout))
  }

  row = List.filled_by(
    rng.below(4),
    i => (@some_number(@rack(who), edit rng), fine_at(8, row_x(i), row_y, 2)),
  )
  (@enter(who, row.map(pair => pair.0), [], none), put_entry(client, row))
}

// Makes a random move in both, and returns what the model and the server say to it.
fn Town.play(
  edit self,
  who: Int,
  client: TestClient,
  path: Str,
  is_staged: Bool,
  edit rng: Rng,
) -> (Text, Reply) {
  if rng.chance(if is_staged { 0.3 } else { 0.1 }) {
    return @play_entry(who, client, is_staged, edit rng)
  }

  match rng.below(20) {
    // The founder keeps the town alive. In a staged game, the others stay long enough to enter.
    0 if who != 0 and (not is_staged or rng.chance(0.1)) => (@leave(who), client.delete("/tower"))
    0..=2 => {
      name = if @day % 3 == 0 { "Tower {who / 2}" } else { "tower{who}" }
      reply = join(client, path, name)
      (@join(who, name, client), reply)
    }
    3..=8 => {
      numbers = List.filled_by(rng.below(5), _ => @some_number(@rack(none), edit rng))
      (@wish(who, numbers), wish_for(client, numbers))
    }
    9..=11 => {
      (teeth, pitch) = (rng.between(8, 120), if rng.chance(0.5) { "fine" } else { "coarse" })
      (@order(who, teeth, pitch), cut(client, teeth, pitch))
    }
    12..=14 => {
      number = @some_number(@rack(who), edit rng)
      if rng.chance(0.5) {
        (@scrap(who, number), client.delete("/tower/wheels/{number}"))
      } else {
        (@give(who, number), give_wheel(client, number))
      }
    }
    15..=18 => {
      numbers = List.filled_by(rng.below(3), _ => @some_number(@rack(who), edit rng))
      row = List.filled_by(numbers.size, i => (numbers[i], fine_at(8, row_x(i), row_y, 2)))
      (@mount(who, numbers), put_works(client, row))
    }
    else => {
      dial = rng.below(3)
      (
        @set_dial(who, dial),
        client.post("/tower/dials/{["hours", "moon", "seasons"][dial]}/set", ""),
      )
    }
  }
}

// Random salvage would never suit a random commission. So in a staged game each one is for 7.25
// days, the salvage is wheels for the two sample entries or an idle pinion, and fewer restorers
// make fewer moves a day.
test "a long game agrees with a plain model" with scenarios {
  set_time_limit(120s)
  (is_staged, restorers, moves_a_day) = each((false, 7, 15), (true, 3, 6))
  parts = (rough_entry() + exact_entry() + [idle_pinion()]).map(mount => mount.gear)
  with_server(() => {
    clients = List.filled_by(restorers, who => sign_up("restorer{who}"))
    path = found(clients[0], "tower0")
    var town = Town {}, rng = random.new(1), outcomes = Set<Text>()
    _ = town.join(0, "tower0", clients[0])
    town.deliver(6, json.decode<TownSeen>(clients[0].get(path).body))
    for move in 1..=1_500 {
      if move % moves_a_day == 0 {
        if is_staged {
          salvage = List.filled_by(3, _ => parts[rng.below(parts.size)])
          hold_dawn(clients[0], Cycle { millidays: 7_250, direction: :clockwise }, salvage)
        } else {
          wait_for_day(clients[0], town.day + 1)
        }

        town.end_day(json.decode<TownSeen>(clients[0].get(path).body))
      } else if move % 200 == 100 {
        kill()
        start([])
      } else {
        who = rng.below(clients.size)
        (outcome, reply) = town.play(who, clients[who], path, is_staged, edit rng)
        expect outcome == if reply.status() < 300 { "ok" } else { reply.text_at("error") }
        outcomes.add(outcome)
      }

      expect json.decode<TownSeen>(clients[0].get(path).body) == town.view()
      for who in town.queue {
        expect json.decode<TowerSeen>(clients[who].get("/tower").body) == town.tower_view(who)
      }
    }

    // There are 19 outcomes. Each game met all but these, and only the staged one had winners.
    missed: List<Text> = if is_staged { ["town_full"] } else { ["entered", "rack_full"] }

    expect outcomes.size + missed.size == 19 and not missed.any(code => outcomes.has(code))
    expect (town.view().standings.count(standing => standing.earned > 0) > 1) == is_staged
  })
}
