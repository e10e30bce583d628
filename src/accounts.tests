import tasks
import server/scenarios { TestClient, anonymous, as_user, checkpoint, start, wait }
import ./scenes { create_key, post_command, script_with, with_server }

with scenarios

test "an operator can queue commands until they're removed, and those commands stay" {
  with_server(() => {
    id = scenes.add_operator("ann")
    (admin, ann) = (scenes.log_in("admin"), scenes.log_in("ann"))
    expect admin.get("/operators").text_at("operators.1.name") == "ann"
    expect post_command(ann, "x", (0, 0), (1, 60_000)).status() == 201

    expect admin.delete("/operators/{id}").status() == 204
    expect post_command(ann, "x", (0, 0), (1, 1)).status() == 401
    expect ann.get("/commands").status() == 401
    expect admin.get("/commands").int_at("commands.size") == 1
  })
}

test "only an admin manages operators, and an admin can't remove themselves" {
  with_server(() => {
    id = scenes.add_operator("ann")
    (admin, ann) = (scenes.log_in("admin"), scenes.log_in("ann"))
    expect ann.post("/operators", `{"name":"bo","password":"bo password"}`).status() == 403
    expect ann.get("/operators").status() == 403
    expect ann.delete("/operators/{id}").status() == 403
    expect admin.delete("/operators/{admin.get("/operators").text_at("operators.0.id")}").status()
      == 403
  })
}

fn restart_as(name: Str) {
  start(["ADMIN_NAME={name}", "ADMIN_PASSWORD={name} password"])
}

fn warns_at_restart_as(name: Str) -> Bool {
  since = checkpoint()
  restart_as(name)
  since.was_logged("no working admin has the admin's name")
}

test "a restart warns about the admin's name only if no admin has it" {
  with_server(() => {
    _ = scenes.add_operator("ann")
    for name in ["admin", "boss", "boss", "admin", "Admin"] { expect not warns_at_restart_as(name) }

    boss = scenes.log_in("boss")
    admins_id = boss.get("/operators").text_at("operators.0.id")
    expect boss.delete("/operators/{admins_id}").status() == 204
    left = boss.get("/operators").body
    expect warns_at_restart_as("admin") and warns_at_restart_as("ann")
    expect boss.get("/operators").body == left
  })
}

test "a restart doesn't warn of an admin whose name is an address, or has unusual letters or spaces" {
  with_server(() => {
    name = each("lab@example.com", "Zoë Smith", "ΟΔΟΣ")
    for _ in 0..2 { expect not warns_at_restart_as(name) }
    expect scenes.log_in("admin").get("/operators").int_at("operators.size") == 2
  })
}

fn login_status(name: Str) -> Int {
  anonymous().post("/login", "name={name}&password={name}+password", :form).status()
}

test "a new admin can shut out the first one for good, whose command still runs" {
  with_server(() => {
    admin = scenes.log_in("admin")
    script = script_with(create_key(admin, "scan"))
    queued = post_command(script, "x", (0, 0), (1, 60_000))

    restart_as("bea")
    bea = scenes.log_in("bea")
    listed = bea.get("/operators")
    (admins_id, beas_id) = (listed.text_at("operators.0.id"), listed.text_at("operators.1.id"))
    expect admin.delete("/operators/{beas_id}").status() == 403
    expect bea.delete("/operators/{beas_id}").status() == 403
    expect bea.delete("/operators/{admins_id}").status() == 204

    for _ in 0..2 {
      for client in [admin, script] {
        expect post_command(client, "y", (0, 0), (1, 1)).status() == 401
        expect client.get("/commands").status() == 401 and client.get("/plan").status() == 401
      }

      expect login_status("admin") == 401
      expect bea.get("/operators").int_at("operators.size") == 1
      restart_as("admin")
    }

    expect bea.get("/commands/1").body == queued.body
    wait(60s)
    expect bea.get("/commands/1").text_at("status") == "finished"
  })
}

type Name = admin | bea | cy | di

// A removal picks two of the accounts that there are.
type Step = restart_as(Name) | add_operator(Name) | remove(by: u8, whom: u8)

data Account { id: Text, is_admin: Bool, session: TestClient, script: TestClient }

fn sign_in_as(name: Str, is_admin: Bool, seen_by: TestClient?) -> Account {
  session = scenes.log_in(name)
  listed = (seen_by else session).get("/operators")
  newest = "operators.{listed.int_at("operators.size") - 1}"
  expect listed.text_at("{newest}.name") == name
  Account {
    id: listed.text_at("{newest}.id"),
    is_admin,
    session,
    script: script_with(create_key(session, "scan")),
  }
}

test "an admin removes just operators and earlier admins, and whoever is removed stays out" (
  steps: [Step; 10],
) {
  set_time_limit(120s)
  with_server(() => {
    var accounts: List<Account> = [sign_in_as("admin", true, none)]  // Oldest first.
    var names_used = Set.of([Name.admin]), removed = List<Account>()
    for step in steps {
      admin = accounts.last_where(one => one.is_admin)?.session else panic("no admin is left")
      match step {
        :restart_as(name) => {
          warns = warns_at_restart_as(name.name)
          if names_used.add(name) and not accounts.any(one => one.session.name == name.name) {
            accounts.push(sign_in_as(name.name, true, none))
          }

          expect warns != accounts.any(one => one.is_admin and one.session.name == name.name)
        }
        :add_operator(name) => if not accounts.any(one => one.session.name == name.name) {
          body = `{"name":"NAME","password":"NAME password"}`.replace("NAME", name.name)
          expect admin.post("/operators", body).status() == 201
          accounts.push(sign_in_as(name.name, false, admin))
        }
        :remove(by, whom) => {
          (i, j) = (by % accounts.size, whom % accounts.size)
          may = accounts[i].is_admin and (j < i or not accounts[j].is_admin)
          expect accounts[i].session.delete("/operators/{accounts[j].id}").status()
            == if may { 204 } else { 403 }
          if may { removed.push(accounts.remove(j)) }
        }
      }
    }

    for one in accounts {
      expect post_command(one.script, "x", (0, 0), (1, 1)).status() == 201
      expect one.session.get("/operators").status() == if one.is_admin { 200 } else { 403 }
    }

    for client in removed.flat_map(one => [one.session, one.script]) {
      expect post_command(client, "x", (0, 0), (1, 1)).status() == 401
      expect client.get("/commands").status() == 401 and client.get("/plan").status() == 401
    }
  })
}

test "of two admins who remove each other at once, the later one remains" {
  with_server(() => {
    first = sign_in_as("admin", true, none)
    restart_as("bea")
    later = sign_in_as("bea", true, none)
    statuses = simulate(only: [], () => tasks.map_index(3, i => match i {
      0 => later.session.delete("/operators/{first.id}").status()
      1 => first.session.delete("/operators/{later.id}").status()
      else => post_command(first.script, "x", (0, 0), (1, 60_000)).status()
    }))

    // A request gets 403 if its caller is removed while it's under way.
    expect statuses[0] == 204 and statuses[1] is 401 | 403 and statuses[2] is 201 | 401 | 403
    expect later.session.get("/operators").int_at("operators.size") == 1
    expect later.session.get("/commands").int_at("commands.size")
      == if statuses[2] == 201 { 1 } else { 0 }
  })
}

test "an operator can replace the password that the admin chose" {
  with_server(() => {
    _ = scenes.add_operator("ann")
    ann = scenes.log_in("ann")
    expect ann.post("/password", `{"password":"a wrong guess","new_password":"only ann knows"}`)
        .status()
      == 403
    changed = ann.post("/password", `{"password":"ann password","new_password":"only ann knows"}`)
    expect as_user("ann").with_login(changed).get("/commands").status() == 200
    expect anonymous().post("/login", `{"name":"ann","password":"ann password"}`).status() == 401
    expect anonymous().post("/login", `{"name":"ann","password":"only ann knows"}`).status() == 200
  })
}
