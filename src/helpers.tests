// Steps for the tests that run the real server on a simulated network, disk and clock.
import json
import server/scenarios { Reply, TestClient, anonymous, as_user, wait }
import ./main

pub const short_day = 20s

pub fn with_server(scenario: fn()) {
  scenarios.run(main.main, settings: ["DAY_SECONDS={short_day.seconds()}"], scenario)
}

// The extra moment lets the last dawn finish.
pub fn pass_days(days: Int) { wait(short_day * days + 100ms) }

pub fn sign_up(name: Str) -> TestClient {
  as_user(name).with_login(anonymous().post("/join", "name={name}&password={name}+password", :form))
}

pub fn log_in(name: Str) -> TestClient {
  as_user(name)
    .with_login(anonymous().post("/login", "name={name}&password={name}+password", :form))
}

// Returns the new town's path.
pub fn found(client: TestClient, name: Str) -> Text {
  reply = client.post("/towns", json.object().put("town", name).put("tower", name).finish())
  "/towns/{reply.text_at("town")}"
}

pub fn join(client: TestClient, town: Str, name: Str) -> Reply {
  client.post("{town}/towers", json.object().put("tower", name).finish())
}

pub fn cut(client: TestClient, teeth: Int) -> Reply {
  client.post("/tower/wheels", json.object().put("teeth", teeth).put("pitch", "fine").finish())
}
