import server/scenarios { run_command, send_sigterm, start, wait }
import ./scenes { log_in, post_command, with_server }

with scenarios

test "the server doesn't start without a limit" {
  scenarios.run(main, autostart: false, () => {
    result = run_command("")
    expect result.exit_code == 2 and result.stderr.contains("SUPPLY_LIMIT_MA")
  })
}

test "the limit can't be lowered under what's already planned" {
  with_server(() => {
    admin = log_in("admin")
    expect post_command(admin, "x", (0, 0), (6000, 60_000)).status() == 201
    start(["SUPPLY_LIMIT_MA=6000"])
    expect post_command(admin, "y", (0, 0), (6001, 1)).status() == 422

    send_sigterm()
    result = run_command("SUPPLY_LIMIT_MA=5999")
    expect result.exit_code == 2 and result.stderr.contains("need 6000 mA")

    wait(60s)
    start(["SUPPLY_LIMIT_MA=5999"])
    expect post_command(admin, "y", (0, 0), (6000, 1)).status() == 422
  })
}
