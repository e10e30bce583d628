// Canceling and stopping commands through the JSON routes.
import tasks
import server/scenarios {
  Reply, TestClient, anonymous, kill, move_clock, power_loss, set_disk_fault, start, wait,
}
import ./scenes {
  add_operator, cancel, create_key, end_of, listed, log_in, passed_over, post_command, queue_steady,
  script_with, start_of, status_of, time_at, time_of, with_server,
}

with scenarios

// Waits a little, cancels a command, and returns the moment of that.
fn cancel_soon(client: TestClient, id: Int) -> Moment {
  wait(each(2s, 8s))
  time_at(cancel(client, id), "canceled_at")
}

test "a running command is stopped at once, and stays so after a crash" {
  with_server(() => {
    _ = add_operator("ann")
    (admin, ann) = (log_in("admin"), log_in("ann"))
    sent = post_command(admin, "a", (9000, 60_000), (1000, 120_000))
    expect not sent.contains("canceled")
    wait(3s)

    stopped = cancel(ann, 1)
    expect stopped.status() == 200 and stopped.text_at("status") == "stopped"
    expect stopped.json_at("command") == sent.json_at("command")
    expect stopped.text_at("starts_at") == sent.text_at("starts_at")
    expect stopped.text_at("ends_at") == stopped.text_at("canceled_at")
    expect 3s <= time_at(stopped, "ends_at") - time_at(sent, "starts_at") < 4s
    expect stopped.json_at("canceled_by") == `{"operator":"ann"}`

    kill()
    start([])
    expect admin.get("/commands/1").body == stopped.body
    expect post_command(admin, "a", (0, 0), (10_000, 1000)).text_at("status") == "running"
  })
}

test "the rest move up behind a stopped command, and stay there after a crash" {
  with_server(() => {
    _ = add_operator("ann")
    (admin, ann) = (log_in("admin"), log_in("ann"))
    script = script_with(create_key(admin, "scan"))
    queue_steady(script, "a", 6000, 2_592_000_000)
    queue_steady(script, "a", 6000, 60_000)
    queue_steady(script, "b", 6000, 60_000)
    moment = cancel_soon(ann, 1)
    for _ in 0..2 {
      expect [1, 2, 3].map(id => status_of(admin, id)) == ["stopped", "running", "queued"]
      expect end_of(admin, 1) == moment and time_of(admin, 1, "canceled_at") == moment
      expect admin.get("/commands/1").text_at("canceled_by.operator") == "ann"
      expect start_of(admin, 2) == moment and start_of(admin, 3) == moment + 60s
      kill()
      start([])
    }
  })
}

test "a queued command is canceled, and never runs" {
  with_server(() => {
    admin = log_in("admin")
    script = script_with(create_key(admin, "scan"))
    queue_steady(admin, "a", 1000, 60_000, count: 3)
    wait(3s)

    canceled = cancel(script, 2)
    expect canceled.status() == 200 and canceled.text_at("status") == "canceled"
    expect canceled.json_at("starts_at") == "null" and canceled.json_at("ends_at") == "null"
    expect canceled.json_at("canceled_by") == `{"operator":"admin","script":"scan"}`
    expect start_of(admin, 3) == end_of(admin, 1)
    expect listed(admin, "/commands") == [1, 3] and listed(admin, "/commands?finished=true") == [2]
    expect admin.get("/commands?finished=true").json_at("commands.0") == canceled.body

    wait(1s)
    again = cancel(admin, 2)
    expect again.status() == 200 and again.body == canceled.body
    expect cancel(admin, 99).status() == 404
    expect cancel(anonymous(), 1).status() == 401 and status_of(admin, 1) == "running"

    wait(60s)
    late = cancel(admin, 1)
    expect late.status() == 409 and late.text_at("error") == "already_finished"
    expect admin.get("/commands/2").body == canceled.body
  })
}

test "a stop ends a spike" {
  with_server(() => {
    admin = log_in("admin")
    _ = post_command(admin, "a", (9000, 60_000), (1000, 120_000))
    _ = post_command(admin, "b", (5000, 200), (1000, 60_000))
    _ = post_command(admin, "c", (6000, 200), (1000, 60_000))
    moment = cancel_soon(admin, 1)
    expect start_of(admin, 2) == moment and start_of(admin, 3) == moment + 200ms
  })
}

test "a command doesn't move up by pushing another later" {
  with_server(() => {
    admin = log_in("admin")
    queue_steady(admin, "a", 4000, 600_000)
    queue_steady(admin, "b", 8000, 60_000)
    queue_steady(admin, "c", 1000, 60_000)
    queue_steady(admin, "c", 5000, 120_000)
    expect start_of(admin, 2) == end_of(admin, 1) and start_of(admin, 4) == end_of(admin, 3)
    _ = cancel_soon(admin, 1)
    expect start_of(admin, 4) == end_of(admin, 3) and start_of(admin, 2) == end_of(admin, 4)
    expect passed_over(admin, 2) == 2
  })
}

test "a canceled command's pass goes to the next in line" {
  with_server(() => {
    admin = log_in("admin")
    queue_steady(admin, "a", 6000, 600_000)
    queue_steady(admin, "b", 6000, 60_000)
    queue_steady(admin, "x", 1000, 10_000, count: 12)
    was = List.filled_by(15, id => start_of(admin, max(id, 1)))
    expect was[13] == was[2]
    _ = cancel_soon(admin, 7)
    for id in 8..=12 { expect start_of(admin, id) == was[id] - 10s }
    expect start_of(admin, 13) == end_of(admin, 12) and start_of(admin, 14) == was[2]
    expect start_of(admin, 2) == was[2] and passed_over(admin, 2) == 10
  })
}

test "a turn comes forward only as far as ten passes allow" {
  with_server(() => {
    admin = log_in("admin")
    queue_steady(admin, "a", 1000, 3_600_000)
    queue_steady(admin, "a", 6000, 60_000)
    queue_steady(admin, "x", 6000, 60_000, count: 15)
    was = List.filled_by(15, i => start_of(admin, i + 3))
    _ = cancel_soon(admin, 1)
    expect List.filled_by(15, i => start_of(admin, i + 3)) == was
    expect start_of(admin, 2) == end_of(admin, 17) and passed_over(admin, 2) == 10

    queue_steady(admin, "y", 1000, 300_000)
    queue_steady(admin, "y", 1000, 1000)
    expect start_of(admin, 18) == time_of(admin, 18, "submitted_at")
    expect start_of(admin, 19) == start_of(admin, 2)
  })
}

test "a request that cancels nothing moves nothing, even after the limit is raised" {
  with_server(() => {
    admin = log_in("admin")
    queue_steady(admin, "a", 6000, 60_000, count: 2)
    queue_steady(admin, "b", 6000, 60_000, count: 2)
    _ = cancel(admin, 2)
    start(["SUPPLY_LIMIT_MA=12000"])
    expect cancel(admin, 2).status() == 200
    expect admin.post("/cancel", `{"axis": "z"}`).status() == 200
    expect start_of(admin, 3) == end_of(admin, 1)
    expect cancel_soon(admin, 4) == start_of(admin, 3)
  })
}

test "a command whose end couldn't be saved has still finished" {
  with_server(() => {
    admin = log_in("admin")
    queue_steady(admin, "a", 1000, 1000)
    set_disk_fault(:full)
    wait(2s)
    expect cancel(admin, 1).text_at("error") == "already_finished"
  })
}

test "a cancel that can't be saved is refused, and one that was saved can be repeated" {
  with_server(() => {
    admin = log_in("admin")
    queue_steady(admin, "a", 1000, 60_000, count: 2)
    canceled = cancel(admin, 2)
    set_disk_fault(:full)
    wait(1s)
    expect cancel(admin, 1).status() == 507 and status_of(admin, 1) == "running"
    expect cancel(admin, 2).body == canceled.body
  })
}

test "while the clock is behind, a cancel is at the rig's time, and open pages hear of it" {
  with_server(() => {
    admin = log_in("admin")
    sent = post_command(admin, "a", (0, 0), (1000, 60_000))
    move_clock(-4m)
    live = admin.stream("/plan/events")
    expect live.read_for(1s).size == 1

    stopped = cancel(admin, 1)
    expect stopped.text_at("status") == "stopped"
    expect stopped.text_at("canceled_at") == sent.text_at("starts_at")
    expect live.read_for(1s).size == 1
  })
}

test "callers who cancel one command at the same time all get the same reply" {
  with_server(() => {
    _ = add_operator("ann")
    callers = [log_in("admin"), log_in("ann")]
    queue_steady(callers[0], "a", 1000, 60_000)
    replies = simulate(only: [], () => tasks.map_index(2, i => cancel(callers[i], 1)))
    expect replies[0].status() == 200 and replies[0].body == replies[1].body
  })
}

test "a whole axis is canceled at one moment, and then everything" {
  with_server(() => {
    admin = log_in("admin")
    script = script_with(create_key(admin, "scan"))
    queue_steady(admin, "x", 6000, 60_000, count: 3)
    queue_steady(admin, "y", 6000, 60_000, count: 2)
    wait(3s)

    reply = script.post("/cancel", `{"axis": " X "}`)
    expect reply.status() == 200 and reply.body == `{"canceled":[1,2,3]}`
    expect [1, 2, 3].map(id => status_of(admin, id)) == ["stopped", "canceled", "canceled"]
    moment = time_of(admin, 1, "canceled_at")
    expect [2, 3].all(id => time_of(admin, id, "canceled_at") == moment)
    expect [4, 5].map(id => start_of(admin, id)) == [moment, moment + 60s]

    left = admin.get("/commands").body
    expect script.post("/cancel", `{"axis": " X "}`).body == `{"canceled":[]}`
    for body in [`{}`, `{"all": false}`, `{"axis": " "}`, `{"axis": "y", "all": true}`] {
      expect script.post("/cancel", body).status() == 400
    }

    expect admin.get("/commands").body == left
    expect script.post("/cancel", `{"all": true}`).body == `{"canceled":[4,5]}`
    expect admin.get("/").contains("Drawing <b>0 A</b>")
  })
}

test "no other body cancels anything, and nor does a stranger" {
  with_server(() => {
    admin = log_in("admin")
    queue_steady(admin, "y", 1000, 60_000)
    for body in [
      "",
      "all",
      "null",
      "[]",
      `{"all": "true"}`,
      `{"all": 1}`,
      `{"all": null}`,
      `{"all": true, "axis": null}`,
      `{"all": true, "except": "y"}`,
      `{"all": false, "all": true}`,
      `{"axis": "y", "all": false}`,
      `{"axis": "y", "all": null}`,
      `{"axis": ["y"]}`,
      `{"axis": "\u200b"}`,
    ] {
      expect admin.post("/cancel", body).status() == 400
    }

    expect admin.post("/cancel", "all=true", :form).status() == 400
    expect anonymous().post("/cancel", `{"all": true}`).status() == 401
    expect status_of(admin, 1) == "running"
  })
}

test "callers who cancel and submit at the same time leave no overlap, and no gap" {
  with_server(() => {
    admin = log_in("admin")
    for axis in ["a", "b", "c"] { queue_steady(admin, axis, 6000, 3_600_000) }
    _ = simulate(only: [], () => tasks.map_index(3, i => match i {
      0 => cancel(admin, 1)
      1 => admin.post("/cancel", `{"axis": "b"}`)
      else => post_command(admin, "d", (0, 0), (6000, 3_600_000))
    }))

    expect listed(admin, "/commands") == [3, 4] and status_of(admin, 3) == "running"
    expect start_of(admin, 3) == max(end_of(admin, 1), time_of(admin, 2, "canceled_at"))
    expect start_of(admin, 4) == end_of(admin, 3)
  })
}

// This runs many times, with a crash, a power loss or a bad disk at each write and sync in turn.
test "whatever fails, a cancel and its moves are saved together, and are kept once I'm told" {
  set_time_limit(120s)
  with_server(() => {
    admin = log_in("admin")
    queue_steady(admin, "a", 6000, 3_600_000, count: 2)
    queue_steady(admin, "b", 6000, 3_600_000, count: 2)
    before = admin.get("/commands").body
    reply = simulate(() => admin.post("/cancel", `{"axis": "a"}`))
    power_loss()
    start([])

    if reply.end is not :status(200) and admin.get("/commands").body == before { return }
    expect [1, 2, 3, 4].map(id => status_of(admin, id))
      == ["stopped", "canceled", "running", "queued"]
    expect start_of(admin, 3) == end_of(admin, 1) and start_of(admin, 4) == end_of(admin, 3)
  })
}

test "open pages are told of a start and an end at the times that they've moved to" {
  with_server(() => {
    admin = log_in("admin")
    queue_steady(admin, "a", 6000, 3_600_000)
    queue_steady(admin, "a", 6000, 5000, count: 2)
    _ = cancel(admin, 1)
    live = admin.stream("/plan/events")
    expect [4s, 2s, 3s, 2s].map(time => live.read_for(time).size) == [1, 1, 0, 1]
  })
}

test "of many cancels at once, ten go through, the rest change nothing, and no stop is refused" {
  with_server(() => {
    admin = log_in("admin")
    queue_steady(admin, "a", 1000, 3_600_000, count: 31)
    queue_steady(admin, "b", 1000, 3_600_000)
    set_disk_fault(:slow(300ms))
    from_page = each(false, true)
    (stop_path, stop_body) =
      each(("/commands/32/cancel", ""), ("/cancel", `{"axis": "b"}`), ("/cancel", `{"all": true}`))

    (replies, _) = tasks.all(
      () => tasks.map_index(30, i => {
        if from_page {
          admin.post("/plan/cancel", "id={i + 2}", :form)
        } else {
          cancel(admin, i + 2)
        }
      }),
      () => {
        wait(500ms)
        sent = Clock.now()
        expect admin.post(stop_path, stop_body).status() == 200 and Clock.now() - sent < 2s
      },
    )

    expect status_of(admin, 32) == "stopped"
    expect 10 <= replies.count(reply => reply.status() != 429) < 30
    for i, reply in replies {
      if reply.status() == 429 {
        expect reply.header("retry-after") == "1" and reply.contains("too many cancels")
        expect status_of(admin, i + 2) == "queued" or stop_body.contains("all")
      } else {
        expect reply.status() == (if from_page { 303 } else { 200 })
        expect status_of(admin, i + 2) == "canceled"
      }
    }

    expect cancel(admin, 31).text_at("status") == "canceled"
  })
}

test "stops that are sent at once all go through, even of commands whose start isn't saved yet" {
  with_server(() => {
    admin = log_in("admin")
    queue_steady(admin, "first", 10_000, 1000)
    for i in 0..30 { queue_steady(admin, "axis {i}", 100, 3_600_000) }
    set_disk_fault(:slow(300ms))
    wait(1s)
    replies = tasks.map_index(30, i => cancel(admin.with_timeout(1m), i + 2))
    expect replies.all(reply => reply.text_at("status") == "stopped")
  })
}
