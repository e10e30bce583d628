import server/access_test { Customer }
import server/request_search
import server/scenarios { kill, power_loss, run_command, send_sigterm, set_disk_fault, start, wait }
import ./scenes { add_operator, create_key, log_in, post_command, script_with, with_server }

with scenarios

test "the server doesn't start without a limit" {
  scenarios.run(main, autostart: false, () => {
    result = run_command("")
    expect result.exit_code == 2 and result.stderr.contains("SUPPLY_LIMIT_MA")
  })
}

test "the limit can't be lowered under what's already planned" {
  with_server(() => {
    admin = log_in("admin")
    expect post_command(admin, "x", (0, 0), (6000, 60_000)).status() == 201
    start(["SUPPLY_LIMIT_MA=6000"])
    expect post_command(admin, "y", (0, 0), (6001, 1)).status() == 422

    send_sigterm()
    result = run_command("SUPPLY_LIMIT_MA=5999")
    expect result.exit_code == 2 and result.stderr.contains("need 6000 mA")

    wait(60s)
    start(["SUPPLY_LIMIT_MA=5999"])
    expect post_command(admin, "y", (0, 0), (6000, 1)).status() == 422
  })
}

test "the plan can still be read after a restart on a full disk" {
  with_server(() => {
    admin = log_in("admin")
    _ = post_command(admin, "x", (0, 0), (6000, 60_000))
    kill()
    set_disk_fault(:full)
    start([])
    expect admin.get("/commands/1").text_at("status") == "running"
  })
}

type Stop = asked | killed | unplugged

test "on a full disk, the server starts just when it has no new limit to save" {
  with_server(() => {
    admin = log_in("admin")
    _ = post_command(admin, "x", (0, 0), (6000, 60_000))
    match each(Stop.all) {
      :asked => send_sigterm()
      :killed => kill()
      :unplugged => power_loss()
    }

    wait(each(0s, 2m))  // The command is still running, or its end has yet to be saved.
    set_disk_fault(:full)
    limit_ma = each(10_000, 8000, 12_000)
    setting = "SUPPLY_LIMIT_MA={limit_ma}"
    if limit_ma == 10_000 {
      start([setting])
      expect admin.get("/commands/1").status() == 200 and admin.get("/").status() == 200
    } else {
      expect run_command(setting).exit_code == 1
    }

    // Once there's room, the limit in force is the one that was set.
    set_disk_fault(:ok)
    start([setting])
    expect post_command(admin, "y", (0, 0), (limit_ma + 1, 1)).status() == 422
    expect post_command(admin, "y", (0, 0), (limit_ma, 1)).status() == 201
  })
}

// One operator, with a script. The two tests below find each route by themselves.
fn set_up_operator(name: Str) -> Customer {
  _ = add_operator(name)
  operator = log_in(name)
  script = script_with(create_key(operator, "{name} scan"))
  _ = post_command(script, "{name} axis", (8000, 200), (6000, 60_000))
  _ = post_command(operator, "{name} axis", (8000, 200), (6000, 60_000))
  Customer { people: [operator, script], staff: [log_in("admin")], staff_only: ["/operators/*"] }
}

test "strangers get nothing, and operators share the rig but not their keys" {
  set_time_limit(5m)
  access_test.run(with_server, set_up_operator, [
    :shared("/commands/*"),
    :shared("/cancel"),
    :shared("/plan/*"),
    :shared("/"),
  ])
}

test "no sequence of requests breaks a rule or panics" (seed: request_search.Seed) {
  request_search.run(with_server, seed, set_up_operator)
}
