import server/scenarios { anonymous, kill, start }
import ./scenes { command_json, log_in, post_command, time_at, with_server }

with scenarios

test "a command waits for the one before it on its axis, even across a crash" {
  with_server(() => {
    admin = log_in("admin")
    first = post_command(admin, "x", (2000, 100), (1000, 60_000))
    expect first.status() == 201 and first.int_at("id") == 1
    expect time_at(first, "ends_at") - time_at(first, "starts_at") == 60s

    kill()
    start([])
    second = post_command(admin, "x", (2000, 100), (1000, 500))
    expect second.int_at("id") == 2
    expect time_at(second, "starts_at") == time_at(first, "ends_at")
  })
}

test "a malformed command is refused, and the reply names the field" {
  with_server(() => {
    admin = log_in("admin")
    for (field, body) in [
      ("axis", command_json(" ", (1, 1), (1, 1))),
      ("axis", command_json("a\nb", (1, 1), (1, 1))),
      ("axis", command_json("a".repeat(65), (1, 1), (1, 1))),
      ("spike_ma", command_json("x", (-1, 1), (1, 1))),
      ("spike_ms", command_json("x", (1, -1), (1, 1))),
      ("running_ma", command_json("x", (1, 1), (-1, 1))),
      ("duration_ms", command_json("x", (1, 1), (1, 0))),
      ("duration_ms", command_json("x", (1, 1), (1, Int.max_value()))),
    ] {
      reply = admin.post("/commands", body)
      expect reply.status() == 400 and reply.text_at("field") == field
    }

    expect post_command(admin, "x", (1, 1), (1, 1)).int_at("id") == 1
  })
}

test "a stranger can't queue a command" {
  with_server(() => {
    expect post_command(anonymous(), "x", (1, 1), (1, 1)).status() == 401
  })
}

test "a start is put off until another motor's spike is over" {
  with_server(() => {
    admin = log_in("admin")
    x = post_command(admin, "x", (8000, 5000), (2000, 60_000))
    y = post_command(admin, "y", (8000, 5000), (2000, 60_000))
    expect time_at(y, "starts_at") == time_at(x, "starts_at") + 5s
  })
}

test "a command that's over the limit on its own is refused, and isn't queued" {
  with_server(() => {
    admin = log_in("admin")
    for (spike_ma, running_ma) in [(10_001, 1), (1, 10_001)] {
      reply = post_command(admin, "x", (spike_ma, 1), (running_ma, 1000))
      expect reply.status() == 422 and reply.text_at("error") == "over_limit"
      expect reply.text_at("message").contains("10001 mA")
    }

    expect post_command(admin, "x", (10_000, 1), (10_000, 1000)).int_at("id") == 1
  })
}
