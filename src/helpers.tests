// Steps for the tests that run the real server on a simulated network, disk and clock.
import json
import server/scenarios { Reply, TestClient, anonymous, as_user, wait }
import ./frame { Mount, Point }
import ./main
import ./rate { Teeth }
import ./samples { fine_on }

pub const short_day = 20s

pub fn with_server(scenario: fn()) {
  scenarios.run(main.main, settings: ["DAY_SECONDS={short_day.seconds()}"], scenario)
}

// This is the usual way to let days pass, and it sends no request. The extra moment lets the last
// dawn finish, so each call ends a little later in the day.
pub fn pass_days(days: Int) { wait(short_day * days + 100ms) }

// Waits until this day has just begun in the client's town. Use it to reach a given day, or in a
// loop that's so long that the extra moments of `pass_days` would add up to a day.
pub fn wait_for_day(client: TestClient, day: Int) {
  today = calendar(client)
  expect day > today.day
  wait(today.next_dawn - Clock.now() + short_day * (day - today.day - 1) + 100ms)
}

pub data Calendar is json.Json { id: Text, day: Int, next_dawn: Moment }

pub fn calendar(client: TestClient) -> Calendar {
  town = client.get("/towns/{client.get("/tower").text_at("town")}")
  json.try_decode<Calendar>(town.body) else panic("a town shows its next dawn")
}

pub fn sign_up(name: Str) -> TestClient {
  as_user(name).with_login(anonymous().post("/join", "name={name}&password={name}+password", :form))
}

pub fn log_in(name: Str) -> TestClient {
  as_user(name)
    .with_login(anonymous().post("/login", "name={name}&password={name}+password", :form))
}

pub fn with_key(client: TestClient, key: Str) -> TestClient {
  client.with_header("idempotency-key", key)
}

// Returns the new town's path.
pub fn found(client: TestClient, name: Str) -> Text {
  reply = client.post("/towns", json.object().put("town", name).put("tower", name).finish())
  "/towns/{reply.text_at("town")}"
}

pub fn join(client: TestClient, town: Str, name: Str) -> Reply {
  client.post("{town}/towers", json.object().put("tower", name).finish())
}

pub fn cut(client: TestClient, teeth: Int, pitch: Str = "fine") -> Reply {
  client.post("/tower/wheels", json.object().put("teeth", teeth).put("pitch", pitch).finish())
}

// Orders a pinion, under the key with this number.
pub fn order_with_key(client: TestClient, i: Int) -> Reply { cut(with_key(client, "key-{i}"), 8) }

pub fn give_wheel(client: TestClient, number: Int) -> Reply {
  client.post("/tower/wheels/{number}/give", "")
}

pub fn number_at(reply: Reply, path: Str) -> F64 {
  reply.json_at(path).to_float() else panic("{path} isn't a number")
}

pub fn point_at(reply: Reply, path: Str) -> Point {
  Point { x: reply.int_at("{path}.x"), y: reply.int_at("{path}.y") }
}

// The status and the error's code, such as "404 no_wheel".
pub fn refusal(reply: Reply) -> Text { "{reply.status()} {reply.text_at("error")}" }

fn wheel_numbers(reply: Reply, list: Str) -> List<Int> {
  List.filled_by(reply.int_at("{list}.size"), i => reply.int_at("{list}.{i}.wheel"))
}

pub fn rack(client: TestClient) -> List<Int> { wheel_numbers(client.get("/tower"), "wheels") }

pub fn in_yard(client: TestClient, town: Str) -> List<Int> {
  wheel_numbers(client.get(town), "yard")
}

// A pinion, an idler and a wheel that drive the client's hour dial exactly.
pub fn hour_train(client: TestClient, idler: Teeth = 60) -> List<Mount> {
  tower = client.get("/tower")
  (drive, dial) = (point_at(tower, "drive.at"), point_at(tower, "dials.0.at"))
  teeth = 8 * tower.int_at("drive.turns_per_day")
  at = find_spots(client, drive, 2 * (8 + idler), dial, 2 * (idler + teeth))[0]
  [fine_on(8, drive), fine_on(idler, at), fine_on(teeth, dial)]
}

data Spots is json.Json { spots: List<Point> }

pub fn find_spots(client: TestClient, a: Point, r1: Int, b: Point, r2: Int) -> List<Point> {
  reply = client.get("/spots?x1={a.x}&y1={a.y}&r1={r1}&x2={b.x}&y2={b.y}&r2={r2}")
  json.try_decode<Spots>(reply.body)?.spots else panic("/spots lists points")
}

// These give an hour train a second path to its idler, at another ratio.
pub fn jamming_pair(train: [Mount]) -> List<Mount> {
  [fine_on(9, train[0].at, layer: 2), fine_on(59, train[1].at, layer: 2)]
}

// Orders a wheel for each mount and waits for them all. Returns each mount with its wheel's number.
pub fn get_cut(client: TestClient, plan: [Mount]) -> List<(Int, Mount)> {
  var numbered = List<(Int, Mount)>(), ready_on = 0
  for mount in plan {
    ordered = cut(client, mount.gear.teeth)
    numbered.push((ordered.int_at("wheel"), mount))
    ready_on = ordered.int_at("ready_on")
  }

  pass_days(ready_on - client.get("/tower").int_at("day"))
  numbered
}

// Founds a town as "Old Tom", and has wheels 7 to 10 cut, which are a fine 8, 9, 9 and 8. That
// takes until day 5. Returns the town's path.
pub fn found_with_pinions(client: TestClient) -> Text {
  town = found(client, "Old Tom")
  expect [8, 9, 9, 8].map(teeth => cut(client, teeth).int_at("wheel")) == [7, 8, 9, 10]
  pass_days(4)
  town
}

data Placed is json.Json { wheel: Int, x: Int, y: Int, layer: Int }

pub fn put_works(client: TestClient, layout: [(Int, Mount)]) -> Reply {
  client.put("/tower/works", layout_json(layout))
}

pub fn put_entry(client: TestClient, layout: [(Int, Mount)]) -> Reply {
  client.put("/tower/entry", layout_json(layout))
}

fn layout_json(layout: [(Int, Mount)]) -> Text {
  mounts = layout.map(((wheel, mount)) => Placed {
    wheel,
    x: mount.at.x,
    y: mount.at.y,
    layer: mount.layer,
  })

  json.object().put("mounts", mounts).finish()
}

pub fn wish_for(client: TestClient, wheels: List<Int>) -> Reply {
  client.put("/tower/wishes", json.object().put("wheels", wheels).finish())
}
