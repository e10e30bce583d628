// Extending commands through the JSON route.
import tasks
import server/scenarios {
  Reply, TestClient, anonymous, kill, move_clock, power_loss, set_disk_fault, start, wait,
}
import ./scenes {
  add_operator, cancel, create_key, end_of, extend, keyed, log_in, passed_over, post_command,
  queue_steady, script_with, start_of, time_at, with_server,
}

with scenarios

// A command's status, start, duration and end.
fn timing(reply: Reply) -> (Text, Moment, Int, Moment) {
  (
    reply.text_at("status"),
    time_at(reply, "starts_at"),
    reply.int_at("command.duration_ms"),
    time_at(reply, "ends_at"),
  )
}

fn every_command(client: TestClient) -> Text {
  client.get("/commands").body + client.get("/commands?finished=true").body
}

// The message of an extension that has to get 409, and change nothing.
fn refusal(client: TestClient, id: Int, by_ms: Int) -> Text {
  before = every_command(client)
  reply = extend(client, id, by_ms)
  expect reply.status() == 409 and reply.text_at("error") == "cannot_extend"
  expect every_command(client) == before
  reply.text_at("message")
}

// `wait` drops any part of a millisecond, so this counts in whole ones.
fn wait_until(time: Moment) { wait(Duration.from_ms(time.ms() - Clock.now().ms())) }

test "a running command runs on to its new end with no second spike, even after a crash" {
  with_server(() => {
    admin = log_in("admin")
    script = script_with(create_key(admin, "scan"))
    sent = post_command(admin, "a", (8000, 200), (2000, 60_000))
    s = time_at(sent, "starts_at")
    wait(2s)

    reply = extend(script, 1, 30_000)
    expect reply.status() == 200 and timing(reply) == ("running", s, 90_000, s + 90s)
    expect reply.json_at("command") == sent.json_at("command").replace("60000", "90000")
    for field in ["id", "passed_over", "submitted_at", "submitted_by"] {
      expect reply.json_at(field) == sent.json_at(field)
    }

    for _ in 0..2 {
      expect admin.get("/commands/1").body == reply.body
      expect admin.get("/").contains("Drawing <b>2 A</b> of 10 A, with a planned peak of\n2 A")
      kill()
      start([])
    }

    for (time, status) in [(70s, "running"), (89.9s, "running"), (90s, "finished")] {
      wait_until(s + time)
      expect timing(admin.get("/commands/1")) == (status, s, 90_000, s + 90s)
    }
  })
}

test "another operator extends a queued command twice" {
  with_server(() => {
    _ = add_operator("ann")
    (admin, ann) = (log_in("admin"), log_in("ann"))
    s = queue_steady(admin, "a", 1000, 60_000)
    queue_steady(admin, "a", 1000, 60_000)
    expect extend(ann, 2, 5000).status() == 200

    reply = extend(ann, 2, 5000)
    expect timing(reply) == ("queued", s + 60s, 70_000, s + 130s)
    expect reply.json_at("submitted_by") == `{"operator":"admin"}`
    expect queue_steady(admin, "a", 1000, 1000) == s + 130s
  })
}

test "an extended command is waited for, and stopped, like any other" {
  with_server(() => {
    admin = log_in("admin")
    s = queue_steady(admin, "a", 6000, 60_000)
    expect extend(admin, 1, 60_000).status() == 200
    expect queue_steady(admin, "b", 6000, 1000) == s + 120s

    wait_until(s + 70s)
    stopped = cancel(admin, 1)
    moment = time_at(stopped, "canceled_at")
    expect timing(stopped) == ("stopped", s, 120_000, moment) and 70s <= moment - s < 71s
    expect start_of(admin, 2) == moment
  })
}

test "the end changes only once the duration outgrows the spike" {
  with_server(() => {
    admin = log_in("admin")
    s = time_at(post_command(admin, "a", (3000, 60_000), (1000, 10_000)), "starts_at")
    expect timing(extend(admin, 1, 20_000)) == ("running", s, 30_000, s + 60s)
    expect timing(extend(admin, 1, 40_000)) == ("running", s, 70_000, s + 70s)
  })
}

test "a command lasts at most 30 days in all" {
  with_server(() => {
    admin = log_in("admin")
    queue_steady(admin, "a", 1000, 2_591_999_000)
    expect refusal(admin, 1, each(1001, 2_592_000_000)).contains("more than 30 days")
    expect extend(admin, 1, 1000).int_at("command.duration_ms") == 2_592_000_000
  })
}

test "a command that's over, a bad body and a stranger are refused, and nothing changes" {
  with_server(() => {
    admin = log_in("admin")
    for (axis, duration_ms) in [("a", 100), ("b", 60_000), ("b", 60_000), ("c", 60_000)] {
      queue_steady(admin, axis, 1000, duration_ms)
    }

    wait(1s)
    for id in [3, 2] { _ = cancel(admin, id) }
    before = every_command(admin)
    expect [1, 2, 3].map(id => refusal(admin, id, 1000))
      == ["has already finished", "was stopped", "was canceled"].map(why => "that command {why}")
    expect extend(admin, 99, 1000).status() == 404

    for body in [
      `{}`,
      `{"by_ms": 0}`,
      `{"by_ms": -5}`,
      `{"by_ms": 1.5}`,
      `{"by_ms": 2592000001}`,
      `{"by_ms": "5"}`,
      `{"by_ms": null}`,
      `{"by_ms": 5, "running_ma": 1}`,
      "5",
      "",
    ] {
      expect admin.post("/commands/4/extend", body).status() == 400
    }

    expect admin.post("/commands/4/extend", "by_ms=5", :form).status() == 400
    expect extend(anonymous(), 4, 1000).status() == 401
    expect every_command(admin) == before
  })
}

test "a retry adds nothing, and an open page follows the command to its new end" {
  with_server(() => {
    admin = log_in("admin")
    s = queue_steady(admin, "a", 1000, 60_000)
    live = admin.stream("/plan/events")
    expect live.read_for(1s).size == 1

    retrying = keyed(admin, "longer")
    for events in [1, 0] {
      expect timing(extend(retrying, 1, 60_000)) == ("running", s, 120_000, s + 120s)
      expect live.read_for(1s).size == events
    }

    // Each pixel is a second. Now is at 290, so S is in pixel 285, and S + 120 s is in 405.
    wait_until(s + 4.5s)
    plan = admin.get("/plan?ahead=720").body
    expect plan.contains("class='running' x='285' y='41' width='119'")
    expect plan.contains("H285V194H406V212H1010") and plan.contains("<td>1 A for 2 min</td>")
    expect [110s, 10s].map(time => live.read_for(time).size) == [0, 1]
  })
}

test "open pages hear of each extension while the rig's time stands still, and of no refusal" {
  with_server(() => {
    admin = log_in("admin")
    queue_steady(admin, "a", 1000, 60_000)
    move_clock(-4m)
    live = admin.stream("/plan/events")
    expect live.read_for(1s).size == 1
    for (by_ms, events) in [(1, 1), (1, 1), (2_592_000_000, 0)] {
      _ = extend(admin, 1, by_ms)
      expect live.read_for(1s).size == events
    }
  })
}

test "a command keeps its passed_over, and isn't extended into current that's promised to another" {
  with_server(() => {
    admin = log_in("admin")
    s = queue_steady(admin, "a", 6000, 60_000)
    queue_steady(admin, "b", 6000, 60_000)
    queue_steady(admin, "c", 1000, 1000)
    expect refusal(admin, 1, 1) == "the plan would then draw 12000 mA, and the limit is 10000 mA"

    reply = extend(admin, 2, 1000)
    expect timing(reply) == ("queued", s + 60s, 61_000, s + 121s)
    expect reply.int_at("passed_over") == 1
  })
}

test "a higher limit makes room for an extension and a new command, and moves no start" {
  with_server(() => {
    admin = log_in("admin")
    s = queue_steady(admin, "a", 6000, 600_000)
    queue_steady(admin, "b", 6000, 600_000)
    expect extend(admin, 1, 1000).status() == 409

    start(["SUPPLY_LIMIT_MA=12000"])
    expect extend(admin, 1, 1000).status() == 200
    expect start_of(admin, 1) == s and start_of(admin, 2) == s + 600s
    expect post_command(admin, "c", (0, 0), (6000, 60_000)).text_at("status") == "running"
    expect passed_over(admin, 2) == 1
  })
}

test "a command can't be extended past the next one's turn, until that one is canceled" {
  with_server(() => {
    admin = log_in("admin")
    queue_steady(admin, "a", 1000, 60_000)
    queue_steady(admin, "b", each(1000, 6000), 120_000)  // Command 3 may have to wait for this too.
    queue_steady(admin, "a", 6000, 60_000)
    expect refusal(admin, 1, 1) == "the axis is promised to command 3 before the new end"

    _ = cancel(admin, 3)
    expect extend(admin, 1, 1).status() == 200
  })
}

test "a motor that has come to rest inside its spike isn't started again" {
  with_server(() => {
    admin = log_in("admin")
    _ = post_command(admin, "a", (0, 60_000), (6000, 1000))
    queue_steady(admin, "b", 6000, 1000)
    wait(5s)
    expect refusal(admin, 1, 90_000).contains("running current has ended")
  })
}

test "an extension that can't be saved is refused, and the command ends as planned" {
  with_server(() => {
    admin = log_in("admin")
    s = queue_steady(admin, "a", 1000, 5000)
    set_disk_fault(:full)
    expect extend(admin, 1, 60_000).status() == 507
    wait(6s)
    expect timing(admin.get("/commands/1")) == ("finished", s, 5000, s + 5s)
    expect refusal(admin, 1, 60_000) == "that command has already finished"
  })
}

test "callers who extend one command at the same time each add their time" {
  with_server(() => {
    admin = log_in("admin")
    s = queue_steady(admin, "a", 1000, 3_600_000)
    replies = simulate(only: [], () => tasks.map_index(3, _ => extend(admin, 1, 3_600_000)))
    expect replies.map(reply => time_at(reply, "ends_at")).sorted() == [s + 2h, s + 3h, s + 4h]
    expect timing(admin.get("/commands/1")) == ("running", s, 14_400_000, s + 4h)
  })
}

test "an extension and a new command that come at the same time aren't given the same current" {
  with_server(() => {
    admin = log_in("admin")
    s = queue_steady(admin, "a", 6000, 3_600_000)
    replies = simulate(only: [], () => tasks.map_index(2, i => {
      if i == 0 { extend(admin, 1, 3_600_000) } else { post_command(admin, "b", (0, 0), (6000, 1)) }
    }))

    end = end_of(admin, 1)
    expect (replies[0].status(), end - s) == (200, 2h)
      or (replies[0].status(), end - s) == (409, 1h)
    expect time_at(replies[1], "starts_at") == end
  })
}

test "an extension that comes at the same time as a stop doesn't keep the motor running" {
  with_server(() => {
    admin = log_in("admin")
    queue_steady(admin, "a", 1000, 3_600_000)
    replies = simulate(only: [], () => tasks.map_index(2, i => {
      if i == 0 { extend(admin, 1, 3_600_000) } else { cancel(admin, 1) }
    }))

    (status, _, duration_ms, _) = timing(replies[1])
    expect status == "stopped" and admin.get("/commands/1").body == replies[1].body
    expect (replies[0].status(), duration_ms) is (200, 7_200_000) | (409, 3_600_000)
  })
}

// This runs many times, with a crash, a power loss or a bad disk at each write and sync in turn.
test "whatever fails, an extension is kept once I'm told, and a retry doesn't add it twice" {
  set_time_limit(120s)
  with_server(() => {
    admin = log_in("admin")
    s = queue_steady(admin, "a", 1000, 3_600_000)
    retrying = keyed(admin, "longer")
    reply = simulate(() => extend(retrying, 1, 3_600_000))
    power_loss()
    start([])

    extended = ("running", s, 7_200_000, s + 2h)
    if reply.end is :status(200) { expect timing(admin.get("/commands/1")) == extended }
    expect timing(extend(retrying, 1, 3_600_000)) == extended
    expect timing(admin.get("/commands/1")) == extended
  })
}
