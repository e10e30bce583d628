import server/scenarios { TestClient, anonymous }
import server/two_worlds
import ./scenes { add_operator, create_key, log_in, post_command, script_with, with_server }

with scenarios

// A stranger, an operator who was removed, that operator's script, and a script whose key was
// revoked.
fn outsiders(admin: TestClient) -> List<TestClient> {
  id = add_operator("bo")
  bo = log_in("bo")
  bos_script = script_with(create_key(bo, "bo's scan"))
  expect admin.delete("/operators/{id}").status() == 204

  key = create_key(admin, "old scan")
  expect admin.delete("/keys/{key.text_at("id")}").status() == 204
  [anonymous(), bo, bos_script, script_with(key)]
}

test "nobody outside the lab can tell that a command was queued" {
  set_time_limit(5m)
  two_worlds.run(with_server, worlds => {
    admin = log_in("admin")
    _ = worlds.secretly(
      owner: admin,
      outsiders: outsiders(admin),
      () => post_command(admin, "gantry", (8000, 200), (6000, 3_600_000)),
    )
    worlds.also_get(["/commands/1", "/commands?finished=true", "/?ahead=10", "/plan?ahead=10"])
  })
}

test "nobody else can tell that an operator has a key, until it queues a command" {
  set_time_limit(5m)
  two_worlds.run(with_server, worlds => {
    _ = add_operator("ann")
    (admin, ann) = (log_in("admin"), log_in("ann"))
    script = script_with(create_key(admin, "homing"))
    _ = worlds.secretly(
      owner: ann,
      outsiders: [admin, script, anonymous()],
      () => create_key(ann, "scan"),
    )
  })
}
