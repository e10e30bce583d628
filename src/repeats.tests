// Requests that have an Idempotency-Key, from a caller who may have used all of theirs.
import runtime
import server/scenarios { Reply, kill, start }
import ./scenes {
  WayToStop, cancel, create_key, extend, few_keys, keyed, listed, log_in, post_command, script_with,
  status_of, stop, with_few_keys, with_server,
}

with scenarios

test "an Idempotency-Key belongs to one script's key, and to one request" {
  with_server(() => {
    admin = log_in("admin")
    first = script_with(create_key(admin, "scan"))
    second = script_with(create_key(admin, "homing"))
    for (script, id) in [(first, 1), (second, 2), (first, 1)] {
      reply = post_command(keyed(script, "k"), "a", (0, 0), (1000, 600_000))
      expect reply.status() == 201 and reply.int_at("id") == id
    }

    other = post_command(keyed(first, "k"), "b", (0, 0), (1000, 600_000))
    expect other.status() == 409 and other.text_at("error") == "key_reused"
    expect listed(admin, "/commands") == [1, 2]
  })
}

test "a stop that's repeated gets the first reply, and stops nothing more" {
  with_server(() => {
    admin = log_in("admin")
    for _ in 0..2 {
      _ = post_command(admin, "a", (0, 0), (1000, 600_000))
      expect keyed(admin, "s").post("/cancel", `{"all": true}`).body == `{"canceled":[1]}`
    }

    expect status_of(admin, 2) == "running"
  })
}

test "once a caller's keys are used up, each kind of stop works, and nothing else does" {
  with_few_keys(() => {
    admin = log_in("admin")
    for i in 0..few_keys {
      _ = post_command(keyed(admin, "{i}"), "a", (0, 0), (3000, 3_600_000))
    }

    expect stop(keyed(admin, "stop"), each(WayToStop.all), 1, "a").status() is 200 | 303
    expect status_of(admin, 1) == "stopped"

    late = keyed(admin, "late")
    expect cancel(late, 99).status() == 404
    expect cancel(late, 3).text_at("status") == "canceled"
    expect post_command(late, "b", (0, 0), (1, 1)).status() == 429
  })
}

test "while memory is short, each kind of stop works, and an earlier one's repeat stops nothing" {
  with_server(() => {
    admin = log_in("admin")
    expect stop(keyed(admin, "early"), :everything, 1, "a").body == `{"canceled":[]}`
    _ = post_command(admin, "a", (0, 0), (3000, 3_600_000))
    runtime.simulate_memory_shortage(true)
    expect post_command(admin, "b", (0, 0), (1, 1)).status() == 507
    expect post_command(admin, "b", (0, 0), (10_001, 1)).status() == 422

    expect stop(keyed(admin, "early"), :everything, 1, "a").body == `{"canceled":[]}`
    expect status_of(admin, 1) == "running"
    expect stop(keyed(admin, "stop"), each(WayToStop.all), 1, "a").status() is 200 | 303
    expect status_of(admin, 1) == "stopped"
  })
}

type Step = stop(WayToStop) | repeat(u8) | queue | extend | restart
data SentStop { key: Text, way: WayToStop, id: Int, reply: Reply, is_remembered: Bool }

test "a stop works however many keys have been used, and is repeated only if its own didn't fit" (
  steps: [Step; 20],
) {
  set_time_limit(120s)
  with_few_keys(() => {
    admin = log_in("admin")
    var sent = List<SentStop>(), keys_left = few_keys, id = 0
    for i, step in steps {
      if id == 0 or status_of(admin, id) != "running" {
        id = post_command(admin, "a", (0, 0), (1000, 3_600_000)).int_at("id")
      }

      (key, has_room) = ("key {i}", keys_left > 0)
      match step {
        :stop(way) => {
          reply = stop(keyed(admin, key), way, id, "a")
          expect reply.status() is 200 | 303 and status_of(admin, id) == "stopped"
          sent.push(SentStop { key, way, id, reply, is_remembered: has_room })
        }
        :repeat(which) => if not sent.is_empty() {
          first = sent[which % sent.size]
          again = stop(keyed(admin, first.key), first.way, first.id, "a")
          stops_more = not first.is_remembered and first.way is not :one | :press
          expect again.status() == first.reply.status()
          expect stops_more or again.body == first.reply.body
          expect status_of(admin, id) == if stops_more { "stopped" } else { "running" }
        }
        :queue => {
          reply = post_command(keyed(admin, key), "b", (0, 0), (1, 1))
          expect reply.status() == if has_room { 201 } else { 429 }
        }
        :extend => {
          reply = extend(keyed(admin, key), id, 1)
          expect reply.status() == if has_room { 200 } else { 429 }
        }
        :restart => {
          kill()
          start([])
        }
      }

      if has_room and step is :stop(_) | :queue | :extend { keys_left -= 1 }
    }
  })
}
