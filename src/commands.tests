import tasks
import server/scenarios {
  TestClient, anonymous, checkpoint, kill, move_clock, set_disk_fault, start, wait,
}
import ./scenes {
  command_json, keyed, log_in, passed_over, post_command, status_of, time_at, time_of, with_server,
}

with scenarios

test "a command waits for the one before it on its axis, even across a crash" {
  with_server(() => {
    admin = log_in("admin")
    first = post_command(admin, "x", (2000, 100), (1000, 60_000))
    expect first.status() == 201 and first.int_at("id") == 1
    expect time_at(first, "ends_at") - time_at(first, "starts_at") == 60s

    kill()
    start([])
    second = post_command(admin, "x", (2000, 100), (1000, 500))
    expect second.int_at("id") == 2
    expect time_at(second, "starts_at") == time_at(first, "ends_at")
  })
}

test "an axis name that starts with a file's byte order mark is the same axis" {
  with_server(() => {
    admin = log_in("admin")
    first = post_command(admin, "\u{feff}x", (0, 0), (1000, 60_000))
    second = post_command(admin, "x", (0, 0), (1000, 500))
    expect time_at(second, "starts_at") == time_at(first, "ends_at")
  })
}

test "a malformed command is refused, and the reply names the field" {
  with_server(() => {
    admin = log_in("admin")
    for (field, body) in [
      ("axis", command_json(" ", (1, 1), (1, 1))),
      ("axis", command_json("a\nb", (1, 1), (1, 1))),
      ("axis", command_json("a".repeat(65), (1, 1), (1, 1))),
      ("spike_ma", command_json("x", (-1, 1), (1, 1))),
      ("spike_ms", command_json("x", (1, -1), (1, 1))),
      ("running_ma", command_json("x", (1, 1), (-1, 1))),
      ("duration_ms", command_json("x", (1, 1), (1, 0))),
      ("duration_ms", command_json("x", (1, 1), (1, Int.max_value()))),
    ] {
      reply = admin.post("/commands", body)
      expect reply.status() == 400 and reply.text_at("field") == field
    }

    expect post_command(admin, "x", (1, 1), (1, 1)).int_at("id") == 1
  })
}

test "an axis with no visible name is refused" {
  with_server(() => {
    admin = log_in("admin")
    for axis in ["\u{200b}", "\u{feff} \u{200b}"] {
      reply = post_command(admin, axis, (0, 0), (1, 60_000))
      expect reply.status() == 400 and reply.text_at("field") == "axis"
    }

    first = post_command(admin, "x", (0, 0), (1, 60_000))
    second = post_command(admin, "x\u{200b}", (0, 0), (1, 60_000))
    expect first.int_at("id") == 1 and time_at(second, "starts_at") == time_at(first, "ends_at")
  })
}

test "a stranger can't queue a command" {
  with_server(() => {
    expect post_command(anonymous(), "x", (1, 1), (1, 1)).status() == 401
  })
}

test "a start is put off until another motor's spike is over" {
  with_server(() => {
    admin = log_in("admin")
    x = post_command(admin, "x", (8000, 5000), (2000, 60_000))
    y = post_command(admin, "y", (8000, 5000), (2000, 60_000))
    expect time_at(y, "starts_at") == time_at(x, "starts_at") + 5s
  })
}

test "a command that's over the limit on its own is refused, and isn't queued" {
  with_server(() => {
    admin = log_in("admin")
    for (spike_ma, running_ma) in [(10_001, 1), (1, 10_001)] {
      reply = post_command(admin, "x", (spike_ma, 1), (running_ma, 1000))
      expect reply.status() == 422 and reply.text_at("error") == "over_limit"
      expect reply.text_at("message").contains("10001 mA")
    }

    expect post_command(admin, "x", (10_000, 1), (10_000, 1000)).int_at("id") == 1
  })
}

test "a command that can never run isn't told to wait for room on its axis" {
  set_time_limit(5m)
  with_server(() => {
    admin = log_in("admin")
    for _ in 0..2000 {
      expect post_command(admin, "m", (0, 0), (1, 60_000)).status() == 201
    }

    over = post_command(admin, "m", (20_000, 10), (1, 1000))
    expect over.status() == 422 and over.text_at("error") == "over_limit"
    full = post_command(admin, "m", (0, 0), (1, 1000))
    expect full.status() == 409 and full.text_at("error") == "axis_full"
  })
}

// Sends the same command `count` times, and returns each one's start.
fn starts_of(
  client: TestClient,
  count: Int,
  axis: Str,
  spike: (Int, Int),
  running: (Int, Int),
) -> List<Moment> {
  List.filled_by(count, _ => time_at(post_command(client, axis, spike, running), "starts_at"))
}

// `count` starts, `gap` apart, from the moment that command `id` was sent.
fn back_to_back(client: TestClient, id: Int, count: Int, gap: Duration) -> List<Moment> {
  sent = time_of(client, id, "submitted_at")
  List.filled_by(count, i => sent + gap * i)
}

test "jogs aren't held up by a spindle run that only waits for the one before it" {
  with_server(() => {
    admin = log_in("admin")
    spindle = starts_of(admin, 2, "spindle", (1500, 200), (500, 3_600_000))
    jogs = starts_of(admin, 12, "x", (2000, 100), (500, 1000))
    expect jogs == back_to_back(admin, 3, 12, 1s)
    expect spindle[1] == spindle[0] + 1h
    expect passed_over(admin, 2) == 0
  })
}

test "a command that waits for current is passed only ten times" {
  with_server(() => {
    admin = log_in("admin")
    a = starts_of(admin, 1, "a", (0, 0), (6000, 60_000))[0]
    b = starts_of(admin, 1, "b", (0, 0), (6000, 60_000))[0]
    x = starts_of(admin, 12, "x", (0, 0), (1000, 1000))
    expect b == a + 60s
    expect x[..10] == back_to_back(admin, 3, 10, 1s) and x[10..] == [b, b + 1s]
    expect passed_over(admin, 2) == 10
  })
}

test "only starts after a command's turn pass it, and an earlier one may run on into its wait" {
  with_server(() => {
    admin = log_in("admin")
    a = starts_of(admin, 1, "a", (0, 0), (6000, 120_000))[0]
    _ = post_command(admin, "b", (0, 0), (1000, 60_000))
    b = starts_of(admin, 1, "b", (0, 0), (6000, 60_000))[0]
    expect b == a + 120s

    // Its turn is saved with it.
    kill()
    start([])
    var x = List<Moment>()
    for sent in 1..=23 {
      x.append(starts_of(admin, 1, "x", (0, 0), (1000, 5000)))
      expect passed_over(admin, 3) == (sent - 12).clamp(0, 10)
    }

    expect x[..22] == back_to_back(admin, 4, 22, 5s) and x[22] == b
    y = post_command(admin, "y", (0, 0), (1000, 90_000))
    expect y.text_at("starts_at") == y.text_at("submitted_at")
    expect passed_over(admin, 3) == 10
    expect admin.get("/plan").body.count("<td>10</td><td>admin</td>") == 1
  })
}

fn statuses(client: TestClient, count: Int) -> List<Text> {
  List.filled_by(count, i => status_of(client, i + 1))
}

test "commands start and finish on time" {
  with_server(() => {
    admin = log_in("admin")
    for _ in 0..2 { _ = post_command(admin, "x", (0, 0), (1000, 2000)) }
    expect statuses(admin, 2) == ["running", "queued"]
    wait(1900ms)
    expect statuses(admin, 2) == ["running", "queued"]
    wait(200ms)
    expect statuses(admin, 2) == ["finished", "running"]
    wait(2s)
    expect statuses(admin, 2) == ["finished", "finished"]
    expect admin.get("/commands/3").status() == 404
  })
}

test "the rig keeps to its plan while the server is down" {
  with_server(() => {
    admin = log_in("admin")
    for _ in 0..3 { _ = post_command(admin, "x", (0, 0), (1000, 20_000)) }
    kill()
    wait(30s)
    start([])
    expect statuses(admin, 3) == ["finished", "running", "queued"]
  })
}

test "commands start and finish on time while the disk is full" {
  with_server(() => {
    admin = log_in("admin")
    for _ in 0..3 { _ = post_command(admin, "x", (0, 0), (1000, 20_000)) }
    set_disk_fault(:full)
    wait(30s)
    expect statuses(admin, 3) == ["finished", "running", "queued"]
  })
}

test "a clock that's set back doesn't plan a command on top of a finished one" {
  with_server(() => {
    admin = log_in("admin")
    first = post_command(admin, "x", (0, 0), (10_000, 300_000))
    wait(301s)
    move_clock(-4m)
    second = post_command(admin, "y", (0, 0), (10_000, 1000))
    expect time_at(second, "starts_at") >= time_at(first, "ends_at")
  })
}

test "unfinished commands are listed in pages, and finished ones newest first" {
  with_server(() => {
    admin = log_in("admin")
    for _ in 0..5 { _ = post_command(admin, "x", (0, 0), (1000, 2000)) }
    wait(5s)
    page = admin.get("/commands?limit=2")
    expect page.int_at("limit_ma") == 10_000
    expect page.int_at("commands.size") == 2 and page.int_at("commands.0.id") == 3
    last = admin.get("/commands?from={page.text_at("next")}")
    expect last.int_at("commands.0.id") == 5 and last.json_at("next") == "null"

    finished = admin.get("/commands?finished=true")
    expect finished.int_at("commands.size") == 2 and finished.int_at("commands.0.id") == 2
  })
}

test "a list's limit is 1 to 1,000" {
  with_server(() => {
    admin = log_in("admin")
    expect [0, 1, 1000, 1001].map(limit => admin.get("/commands?limit={limit}").status())
      == [400, 200, 200, 400]
  })
}

// Each of these needs most of the supply, so no two may overlap.
fn post_large(client: TestClient, i: Int) -> scenarios.Reply {
  post_command(keyed(client, "key-{i}"), "axis {i}", (0, 0), (6000, 3_600_000))
}

fn run_back_to_back(replies: [scenarios.Reply]) -> Bool {
  starts = replies.map(reply => time_at(reply, "starts_at")).sorted()
  every i in 1..starts.size { starts[i] == starts[i - 1] + 1h }
}

test "callers who submit at the same time aren't given the same current" {
  with_server(() => {
    admin = log_in("admin")
    expect run_back_to_back(simulate(only: [], () => tasks.map_index(4, i => post_large(admin, i))))
  })
}

// This runs many times, with a crash, a power loss or a bad disk at each write and sync in turn.
test "whatever fails, an accepted command keeps its start and a retry doesn't queue it twice" {
  set_time_limit(120s)
  with_server(() => {
    admin = log_in("admin")
    replies = simulate(() => tasks.map_index(3, i => post_large(admin, i)))
    for reply in replies {
      if reply.end is not :status(201) { continue }
      saved = admin.get("/commands/{reply.int_at("id")}")
      expect saved.text_at("starts_at") == reply.text_at("starts_at")
    }

    expect run_back_to_back(tasks.map_index(3, i => post_large(admin, i)))
    expect admin.get("/commands").int_at("commands.size") == 3
  })
}

test "commands that fall due together all change, and the log has no complaint" {
  with_server(() => {
    admin = log_in("admin")
    _ = post_command(admin, "large", (0, 0), (10_000, 5000))
    for axis in ["x", "y", "z"] { _ = post_command(admin, axis, (0, 0), (1000, 1000)) }
    since = checkpoint()
    wait(7s)
    expect since.log_lines().filter(line => not line.starts_with("audit:")) == []
    expect statuses(admin, 4).all(status => status == "finished")
  })
}
