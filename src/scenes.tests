// Helpers for the tests that run the real server on a simulated network, disk and clock.
import json
import time
import server/scenarios { Reply, TestClient, anonymous, as_user }
import ./main

const settings = ["SUPPLY_LIMIT_MA=10000", "ADMIN_NAME=admin", "ADMIN_PASSWORD=admin password"]

pub fn with_server(scene: fn()) { scenarios.run(main.main, settings: settings, scene) }

pub const few_keys = 3

fn main_with_few_keys() -> u8 {
  main.serve(max_daily_keys: few_keys) catch _ { return 1 }
  0
}

// A server that remembers only `few_keys` Idempotency-Keys for each caller.
pub fn with_few_keys(scene: fn()) { scenarios.run(main_with_few_keys, settings: settings, scene) }

pub fn log_in(name: Str) -> TestClient {
  as_user(name)
    .with_login(anonymous().post("/login", "name={name}&password={name}+password", :form))
}

// A command's JSON. `spike` and `running` are each a current in milliamps and a time in ms.
pub fn command_json(axis: Str, spike: (Int, Int), running: (Int, Int)) -> Text {
  json.object()
    .put("axis", axis)
    .put("spike_ma", spike.0)
    .put("spike_ms", spike.1)
    .put("running_ma", running.0)
    .put("duration_ms", running.1)
    .finish()
}

pub fn post_command(
  client: TestClient,
  axis: Str,
  spike: (Int, Int),
  running: (Int, Int),
) -> Reply {
  client.post("/commands", command_json(axis, spike, running))
}

pub fn time_at(reply: Reply, path: Str) -> Moment {
  time.parse(reply.text_at(path)) else panic("that isn't a time")
}

// Has the admin add an operator, and returns their id.
pub fn add_operator(name: Str) -> Text {
  body = json.object().put("name", name).put("password", "{name} password").finish()
  log_in("admin").post("/operators", body).text_at("id")
}

pub fn create_key(operator: TestClient, label: Str) -> Reply {
  body = json.object().put("label", label).put("password", "{operator.name} password").finish()
  operator.post("/keys", body)
}

// A script that signs in with the key in a reply from `create_key`.
pub fn script_with(key: Reply) -> TestClient {
  as_user(key.text_at("label")).with_header("authorization", "Bearer {key.text_at("key")}")
}
