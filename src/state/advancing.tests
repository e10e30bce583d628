import ../samples { ann, at, steady }

test "only the commands that finished last are kept" {
  var state = rig()
  for (axis, duration_ms) in [("x", 30), ("y", 10), ("z", 20), ("w", 99)] {
    _ = state.submit(steady(axis, 1, duration_ms), ann, at(0))
  }

  state.advance(at(30), keep_finished: 2)
  expect state.finished.all().keys() == [1, 3] and state.queue.all().keys() == [4]
}

test "a full history makes room by dropping the command that finished first, and no other" {
  set_time_limit(120s)
  var before = busy_rig()
  var done = Entry { ..before.find(1) else panic("it's running"), status: :finished }
  for age in 1..=100_000 {
    done.run.start = -100 - age
    before.finished.insert(-age, done)
  }

  expect rule_broken_from(before, 100, "", state => {
    state.advance(at(100))
    expect state.finished.size() == 100_000 and not state.finished.has(-100_000)
  }) is none

  expect rule_broken_from(before, 100, "", state => {
    state.advance(at(100), keep_finished: 100_001)
    state.finished.remove(-99_999)
  }) == "a finished command is kept as it was"
}
