// Helpers for the tests that run the real server on a simulated network, disk and clock.
import json
import time
import server/scenarios { Reply, TestClient, anonymous, as_user }
import ./main

const settings = ["SUPPLY_LIMIT_MA=10000", "ADMIN_NAME=admin", "ADMIN_PASSWORD=admin password"]

pub fn with_server(scene: fn()) { scenarios.run(main.main, settings: settings, scene) }

pub const few_keys = 3

fn main_with_few_keys() -> u8 {
  main.serve(max_daily_keys: few_keys) catch _ { return 1 }
  0
}

// A server that remembers only `few_keys` Idempotency-Keys for each caller.
pub fn with_few_keys(scene: fn()) { scenarios.run(main_with_few_keys, settings: settings, scene) }

pub fn log_in(name: Str) -> TestClient {
  as_user(name)
    .with_login(anonymous().post("/login", "name={name}&password={name}+password", :form))
}

// A command's JSON. `spike` and `running` are each a current in milliamps and a time in ms.
pub fn command_json(axis: Str, spike: (Int, Int), running: (Int, Int)) -> Text {
  json.object()
    .put("axis", axis)
    .put("spike_ma", spike.0)
    .put("spike_ms", spike.1)
    .put("running_ma", running.0)
    .put("duration_ms", running.1)
    .finish()
}

pub fn post_command(
  client: TestClient,
  axis: Str,
  spike: (Int, Int),
  running: (Int, Int),
) -> Reply {
  client.post("/commands", command_json(axis, spike, running))
}

// Queues `count` commands that have no spike, and returns the start that the last is given.
pub fn queue_steady(
  client: TestClient,
  axis: Str,
  running_ma: Int,
  duration_ms: Int,
  count: Int = 1,
) -> ignorable Moment {
  replies =
    List.filled_by(count, _ => post_command(client, axis, (0, 0), (running_ma, duration_ms)))
  expect replies.all(reply => reply.status() == 201)
  time_at(replies[count - 1], "starts_at")
}

pub fn extend(client: TestClient, id: Int, by_ms: Int) -> Reply {
  client.post("/commands/{id}/extend", "\{\"by_ms\": {by_ms}}")
}

pub fn cancel(client: TestClient, id: Int) -> Reply { client.post("/commands/{id}/cancel", "") }

// The three JSON requests that cancel or stop commands, and the page's three buttons.
pub type WayToStop = one | axis | everything | press | press_axis | press_all

// Cancels or stops command `id`, which is on `axis`.
pub fn stop(client: TestClient, way: WayToStop, id: Int, axis: Str) -> Reply {
  match way {
    :one => cancel(client, id)
    :axis => client.post("/cancel", json.object().put("axis", axis).finish())
    :everything => client.post("/cancel", `{"all": true}`)
    :press => client.post("/plan/cancel", "id={id}", :form)
    :press_axis => client.post("/plan/cancel-axis", "axis={axis.percent_encode()}", :form)
    :press_all => client.post("/plan/cancel-all", "", :form)
  }
}

pub fn keyed(client: TestClient, key: Str) -> TestClient {
  client.with_header("idempotency-key", key)
}

pub fn time_at(reply: Reply, path: Str) -> Moment {
  time.parse(reply.text_at(path)) else panic("that isn't a time")
}

pub fn status_of(client: TestClient, id: Int) -> Text {
  client.get("/commands/{id}").text_at("status")
}

pub fn time_of(client: TestClient, id: Int, field: Str) -> Moment {
  time_at(client.get("/commands/{id}"), field)
}

pub fn start_of(client: TestClient, id: Int) -> Moment { time_of(client, id, "starts_at") }

pub fn end_of(client: TestClient, id: Int) -> Moment { time_of(client, id, "ends_at") }

pub fn passed_over(client: TestClient, id: Int) -> Int {
  client.get("/commands/{id}").int_at("passed_over")
}

// The ids of the commands that `path` lists.
pub fn listed(client: TestClient, path: Str) -> List<Int> {
  reply = client.get(path)
  List.filled_by(reply.int_at("commands.size"), i => reply.int_at("commands.{i}.id"))
}

// Has the admin add an operator, and returns their id.
pub fn add_operator(name: Str) -> Text {
  body = json.object().put("name", name).put("password", "{name} password").finish()
  log_in("admin").post("/operators", body).text_at("id")
}

pub fn create_key(operator: TestClient, label: Str) -> Reply {
  body = json.object().put("label", label).put("password", "{operator.name} password").finish()
  operator.post("/keys", body)
}

// A script that signs in with the key in a reply from `create_key`.
pub fn script_with(key: Reply) -> TestClient {
  as_user(key.text_at("label")).with_header("authorization", "Bearer {key.text_at("key")}")
}
