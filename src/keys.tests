import server/scenarios { count_writes_containing }
import ./scenes { add_operator, create_key, log_in, post_command, script_with, with_server }

with scenarios

test "each script submits under its own key, until that's revoked" {
  with_server(() => {
    admin = log_in("admin")
    (scan, homing) = (create_key(admin, "scan"), create_key(admin, "homing"))
    for key in [scan, homing] {
      reply = post_command(script_with(key), "x", (0, 0), (1, 1))
      expect reply.text_at("submitted_by.operator") == "admin"
      expect reply.text_at("submitted_by.script") == key.text_at("label")
      expect count_writes_containing(key.text_at("key")) == 0
    }

    expect post_command(admin, "x", (0, 0), (1, 1)).json_at("submitted_by")
      == `{"operator":"admin"}`
    expect admin.delete("/keys/{scan.text_at("id")}").status() == 204
    expect post_command(script_with(scan), "x", (0, 0), (1, 1)).status() == 401
    expect script_with(homing).get("/commands/1").status() == 200
    expect admin.get("/keys").int_at("keys.size") == 1
  })
}

test "a key needs the password, and can't manage keys or operators" {
  with_server(() => {
    admin = log_in("admin")
    expect admin.post("/keys", `{"label":"scan","password":"a wrong guess"}`).status() == 403

    script = script_with(create_key(admin, "scan"))
    expect script.post("/keys", `{"label":"more","password":"admin password"}`).status() == 401
    expect script.get("/keys").status() == 401 and script.get("/operators").status() == 401
  })
}

test "an operator's keys are their own, outlast a new password, and end when they're removed" {
  with_server(() => {
    id = add_operator("ann")
    (admin, ann) = (log_in("admin"), log_in("ann"))
    key = create_key(ann, "scan")
    expect admin.get("/keys").int_at("keys.size") == 0
    expect admin.delete("/keys/{key.text_at("id")}").status() == 404

    expect ann.post("/password", `{"password":"ann password","new_password":"only ann knows"}`)
        .status()
      == 204
    expect post_command(script_with(key), "x", (0, 0), (1, 1)).status() == 201
    expect admin.delete("/operators/{id}").status() == 204
    expect post_command(script_with(key), "x", (0, 0), (1, 1)).status() == 401
  })
}
