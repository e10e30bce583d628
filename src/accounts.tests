import server/scenarios { anonymous, as_user, start, wait }
import ./scenes { create_key, post_command, script_with, with_server }

with scenarios

test "an operator can queue commands until they're removed, and those commands stay" {
  with_server(() => {
    id = scenes.add_operator("ann")
    (admin, ann) = (scenes.log_in("admin"), scenes.log_in("ann"))
    expect admin.get("/operators").text_at("operators.1.name") == "ann"
    expect post_command(ann, "x", (0, 0), (1, 60_000)).status() == 201

    expect admin.delete("/operators/{id}").status() == 204
    expect post_command(ann, "x", (0, 0), (1, 1)).status() == 401
    expect ann.get("/commands").status() == 401
    expect admin.get("/commands").int_at("commands.size") == 1
  })
}

test "only the admin manages operators, and the admin can't be removed" {
  with_server(() => {
    id = scenes.add_operator("ann")
    (admin, ann) = (scenes.log_in("admin"), scenes.log_in("ann"))
    expect ann.post("/operators", `{"name":"bo","password":"bo password"}`).status() == 403
    expect ann.get("/operators").status() == 403
    expect ann.delete("/operators/{id}").status() == 403
    expect admin.delete("/operators/{admin.get("/operators").text_at("operators.0.id")}").status()
      == 403
  })
}

fn restart_as(name: Str) {
  start(["ADMIN_NAME={name}", "ADMIN_PASSWORD={name} password"])
}

fn login_status(name: Str) -> Int {
  anonymous().post("/login", "name={name}&password={name}+password", :form).status()
}

test "a new admin can shut out the first one for good, whose command still runs" {
  with_server(() => {
    admin = scenes.log_in("admin")
    script = script_with(create_key(admin, "scan"))
    queued = post_command(script, "x", (0, 0), (1, 60_000))

    restart_as("bea")
    bea = scenes.log_in("bea")
    listed = bea.get("/operators")
    (admins_id, beas_id) = (listed.text_at("operators.0.id"), listed.text_at("operators.1.id"))
    expect admin.delete("/operators/{beas_id}").status() == 403
    expect bea.delete("/operators/{beas_id}").status() == 403
    expect bea.delete("/operators/{admins_id}").status() == 204

    for _ in 0..2 {
      for client in [admin, script] {
        expect post_command(client, "y", (0, 0), (1, 1)).status() == 401
        expect client.get("/commands").status() == 401 and client.get("/plan").status() == 401
      }

      expect login_status("admin") == 401
      expect bea.get("/operators").int_at("operators.size") == 1
      restart_as("admin")
    }

    expect bea.get("/commands/1").body == queued.body
    wait(60s)
    expect bea.get("/commands/1").text_at("status") == "finished"
  })
}

test "an operator can replace the password that the admin chose" {
  with_server(() => {
    _ = scenes.add_operator("ann")
    ann = scenes.log_in("ann")
    expect ann.post("/password", `{"password":"a wrong guess","new_password":"only ann knows"}`)
        .status()
      == 403
    changed = ann.post("/password", `{"password":"ann password","new_password":"only ann knows"}`)
    expect as_user("ann").with_login(changed).get("/commands").status() == 200
    expect anonymous().post("/login", `{"name":"ann","password":"ann password"}`).status() == 401
    expect anonymous().post("/login", `{"name":"ann","password":"only ann knows"}`).status() == 200
  })
}
