// Plays a long, random game against the server and against a plain model of README.md's rules, and
// compares all that each restorer can see after every move. No train is built here, so nothing is
// paid: wages.tests follows that.
import json { Json }
import random { Rng }
import server/scenarios { Reply, TestClient, kill, start, wait }
import ./helpers { found, join, sign_up, wish_for, with_server }

data Wheel {
  number: Int,
  teeth: Int,
  pitch: Text,
  ready_on: Int,
  owner: Int?,
  salvaged: Bool = false,
  x: Int? = none,
}

fn Wheel.radius(self) -> Int {
  @teeth * if @pitch == "fine" { 2 } else { 3 }
}

fn Wheel.reach(self) -> Int {
  @radius() + if @pitch == "fine" { 4 } else { 6 }
}

// Whether the wheel could stand here alone, in a frame with these fixed shafts.
fn Wheel.fits_at(self, x: Int, y: Int, shafts: [PointSeen]) -> Bool {
  reach = @reach()
  reach <= min(min(x, 1_000 - x), min(y, 800 - y)) and shafts.all(shaft => {
    squared = (x - shaft.x) * (x - shaft.x) + (y - shaft.y) * (y - shaft.y)
    squared == 0 or squared >= (reach + 5) * (reach + 5)
  })
}

fn Wheel.has_place(self, shafts: [PointSeen]) -> Bool {
  for x in 0..=1_000 {
    for y in 0..=800 {
      if @fits_at(x, y, shafts) { return true }
    }
  }

  false
}

data Tower {
  shafts: List<PointSeen>,
  set_on: List<Int>,
  coins: Int = 100,
  cutter_free_on: Int = 0,
  wishes: List<Int> = [],
  diary: List<DaySeen> = [],
}

// Restorers are numbered from 0. Each move returns "ok", or the code that refuses it.
data Town {
  day: Int = 1,
  wheels_made: Int = 0,
  wheels: List<Wheel> = [],
  queue: List<Int> = [],
  towers: Map<Int, Tower> = Map(),
}

fn Town.rack(self, owner: Int?) -> List<Wheel> { @wheels.filter(wheel => wheel.owner == owner) }
fn Town.is_in_yard(self, number: Int) -> Bool { @rack(none).any(wheel => wheel.number == number) }

// A tower's fixed shafts are random, so the model takes the server's word for them.
fn Town.join(edit self, who: Int, client: TestClient) -> Text {
  if @queue.has(who) { return "has_tower" }
  if @queue.size == 6 { return "town_full" }
  @queue.push(who)
  seen = json.decode<ShaftsSeen>(client.get("/tower").body)
  shafts = [seen.drive.at] + seen.dials.map(dial => dial.at)
  @towers[who] = Tower { shafts, set_on: [@day, @day, @day] }
  "ok"
}

fn Town.leave(edit self, who: Int) -> Text {
  _ = @towers.swap_remove(who) else return "no_tower"
  @queue.retain(other => other != who)
  @wheels.retain(wheel => wheel.owner != who)
  "ok"
}

fn Town.wish(edit self, who: Int, numbers: [Int]) -> Text {
  are_in_yard = numbers.all(number => @is_in_yard(number))
  edit tower = @towers.get(who) else return "no_tower"
  if not are_in_yard { return "not_in_yard" }
  tower.wishes = Set.of(numbers).keys()
  "ok"
}

fn Town.order(edit self, who: Int, teeth: Int, pitch: Str) -> Text {
  is_full = @rack(who).size == 40
  edit tower = @towers.get(who) else return "no_tower"
  wanted = Wheel { number: 0, teeth, pitch, ready_on: 0, owner: who }
  if not wanted.has_place(tower.shafts) { return "no_place" }
  if is_full { return "rack_full" }
  if tower.coins < 4 + teeth / 4 { return "too_few_coins" }
  tower.coins -= 4 + teeth / 4
  tower.cutter_free_on = max(tower.cutter_free_on, @day) + (teeth + 39) / 40
  @wheels_made += 1
  @wheels.push(Wheel {
    number: @wheels_made,
    teeth,
    pitch,
    ready_on: tower.cutter_free_on,
    owner: who,
  })

  "ok"
}

fn Town.scrap(edit self, who: Int, number: Int) -> Text {
  if not @queue.has(who) { return "no_tower" }
  wheel = @rack(who).first_where(wheel => wheel.number == number) else return "no_wheel"
  if wheel.ready_on > @day { return "not_ready" }
  if wheel.x is not none { return "mounted" }
  @wheels.retain(other => other.number != number)
  edit tower = @towers.get(who) else panic("they're in the queue")
  tower.coins += 2
  "ok"
}

// Wheels are mounted in a row along the top of the frame, where they're too far apart to mesh.
const row_y = 90

fn row_x(place: Int) -> Int { row_y * (2 * place + 1) }

fn Town.mount(edit self, who: Int, numbers: [Int]) -> Text {
  if not @queue.has(who) { return "no_tower" }
  for place, number in numbers {
    wheel = @rack(who).first_where(wheel => wheel.number == number) else return "no_wheel"
    if wheel.ready_on > @day { return "not_ready" }
    if numbers[..place].has(number) { return "mounted_twice" }
  }

  if @wheels.any(wheel => numbers.has(wheel.number) and wheel.reach() > row_y) {
    return "does_not_fit"
  }

  for edit wheel in @wheels {
    if wheel.owner == who {
      wheel.x = numbers.find(wheel.number).map(place => row_x(place))
    }
  }

  "ok"
}

fn Town.set_dial(edit self, who: Int, dial: Int) -> Text {
  edit tower = @towers.get(who) else return "no_tower"
  tower.set_on[dial] = @day
  "ok"
}

fn Town.end_day(edit self, seen: TownSeen) {
  var waiting = List<Int>(), served = List<Int>()
  for who in copy @queue {
    var tower = @towers.get(who) else panic("they're in the queue")
    has_room = @rack(who).size < 40
    drafted: Int? = tower.wishes.first_where(number => has_room and @is_in_yard(number))
    for edit wheel in @wheels {
      if wheel.number == drafted {
        wheel.owner = who
        wheel.salvaged = true
      }
    }

    if drafted is none { waiting.push(who) } else { served.insert(0, who) }
    tower.diary.insert(0, DaySeen { day: @day, drafted })
    tower.diary.truncate(14)
    @towers[who] = tower
  }

  @queue = waiting + served
  @day += 1
  today = @day
  @wheels.retain(wheel => wheel.owner is not none or today < wheel.ready_on + 3)
  @deliver([3, 3, 4, 4, 5, 5][@queue.size - 1], seen)
}

// The teeth of salvage are random, so the model takes the server's word for them.
fn Town.deliver(edit self, count: Int, seen: TownSeen) {
  for new in seen.yard.last_items(count) {
    @wheels_made += 1
    @wheels.push(Wheel {
      number: @wheels_made,
      teeth: new.teeth,
      pitch: new.pitch,
      ready_on: @day,
      owner: none,
    })
  }
}

// The parts of the server's replies that the model predicts.
data SalvageSeen { wheel: Int, teeth: Int, pitch: Text, radius: Int, last_day: Int }
data StandingSeen { tower: Text, draft_place: Int }
data TownSeen is Json { day: Int, yard: List<SalvageSeen>, standings: List<StandingSeen> }
data SeatSeen { x: Int, y: Int, layer: Int }

data WheelSeen {
  wheel: Int,
  teeth: Int,
  pitch: Text,
  radius: Int,
  ready_on: Int,
  salvaged: Bool,
  mounted: SeatSeen?,
}

data DialSeen { days_run: Int }
data DaySeen { day: Int, drafted: Int? }

data TowerSeen is Json {
  day: Int,
  coins: Int,
  dials: List<DialSeen>,
  wheels: List<WheelSeen>,
  wishes: List<Int>,
  diary: List<DaySeen>,
}

fn Town.view(self) -> TownSeen {
  TownSeen {
    day: @day,
    yard: @rack(none).map(wheel => SalvageSeen {
      wheel: wheel.number,
      teeth: wheel.teeth,
      pitch: wheel.pitch,
      radius: wheel.radius(),
      last_day: wheel.ready_on + 2,
    }),
    standings: List.filled_by(@queue.size, i => StandingSeen {
      tower: "tower{@queue[i]}",
      draft_place: i + 1,
    }),
  }
}

fn Town.tower_view(self, who: Int) -> TowerSeen {
  tower = @towers.get(who) else panic("they're in the queue")
  TowerSeen {
    day: @day,
    coins: tower.coins,
    dials: tower.set_on.map(day => DialSeen { days_run: @day - day }),
    wheels: @rack(who).map(wheel => WheelSeen {
      wheel: wheel.number,
      teeth: wheel.teeth,
      pitch: wheel.pitch,
      radius: wheel.radius(),
      ready_on: wheel.ready_on,
      salvaged: wheel.salvaged,
      mounted: wheel.x.map(x => SeatSeen { x, y: row_y, layer: 2 }),
    }),
    wishes: tower.wishes.filter(number => @is_in_yard(number)),
    diary: tower.diary,
  }
}

// Usually the number of one of these wheels, and now and then any other.
fn Town.some_number(self, likely: [Wheel], edit rng: Rng) -> Int {
  wheel = rng.choice(if rng.chance(0.9) { likely } else { @wheels }) else return 0
  wheel.number
}

data PointSeen { x: Int, y: Int }
data ShaftSeen { at: PointSeen }
data ShaftsSeen is Json { drive: ShaftSeen, dials: List<ShaftSeen> }
data Calendar is Json { next_dawn: Moment }
data Placed is Json { wheel: Int, x: Int, y: Int, layer: Int }

// Makes a random move in both, and returns what the model and the server say to it.
fn Town.play(edit self, who: Int, client: TestClient, path: Str, edit rng: Rng) -> (Text, Reply) {
  match rng.below(20) {
    0 if who != 0 => (@leave(who), client.delete("/tower"))  // The founder keeps the town alive.
    0..=2 => {
      reply = join(client, path, "tower{who}")
      (@join(who, client), reply)
    }
    3..=8 => {
      numbers = List.filled_by(rng.below(5), _ => @some_number(@rack(none), edit rng))
      (@wish(who, numbers), wish_for(client, numbers))
    }
    9..=11 => {
      (teeth, pitch) = (rng.between(8, 120), if rng.chance(0.5) { "fine" } else { "coarse" })
      order = json.object().put("teeth", teeth).put("pitch", pitch).finish()
      (@order(who, teeth, pitch), client.post("/tower/wheels", order))
    }
    12..=14 => {
      number = @some_number(@rack(who), edit rng)
      (@scrap(who, number), client.delete("/tower/wheels/{number}"))
    }
    15..=18 => {
      numbers = List.filled_by(rng.below(3), _ => @some_number(@rack(who), edit rng))
      mounts = List.filled_by(numbers.size, i => Placed {
        wheel: numbers[i],
        x: row_x(i),
        y: row_y,
        layer: 2,
      })

      (
        @mount(who, numbers),
        client.put("/tower/works", json.object().put("mounts", mounts).finish()),
      )
    }
    else => {
      dial = rng.below(3)
      (
        @set_dial(who, dial),
        client.post("/tower/dials/{["hours", "moon", "seasons"][dial]}/set", ""),
      )
    }
  }
}

test "a long game agrees with a plain model" with scenarios {
  set_time_limit(120s)
  with_server(() => {
    clients = List.filled_by(7, who => sign_up("restorer{who}"))
    path = found(clients[0], "tower0")
    var town = Town {}, rng = random.new(1), outcomes = Set<Text>()
    _ = town.join(0, clients[0])
    town.deliver(6, json.decode<TownSeen>(clients[0].get(path).body))
    for move in 1..=1_500 {
      if move % 15 == 0 {
        wait(json.decode<Calendar>(clients[0].get(path).body).next_dawn - Clock.now() + 100ms)
        town.end_day(json.decode<TownSeen>(clients[0].get(path).body))
      } else if move % 200 == 100 {
        kill()
        start([])
      } else {
        who = rng.below(clients.size)
        (outcome, reply) = town.play(who, clients[who], path, edit rng)
        expect outcome == if reply.status() < 300 { "ok" } else { reply.text_at("error") }
        outcomes.add(outcome)
      }

      expect json.decode<TownSeen>(clients[0].get(path).body) == town.view()
      for who in town.queue {
        expect json.decode<TowerSeen>(clients[who].get("/tower").body) == town.tower_view(who)
      }
    }

    // It met every refusal but `rack_full`, which is in draft.tests.
    expect outcomes.size == 12
  })
}
