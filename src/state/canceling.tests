import ../samples { ann, at, steady }

test "a cancel in a full history drops the commands that left first, and never its own" {
  set_time_limit(120s)
  var before = busy_rig()
  _ = before.submit(steady("y", 1, 1), ann, at(50))
  _ = before.cancel(:one(3), ann, at(50))
  done = before.find(3) else panic("it was stopped")
  for id in 4..100_003 { before.finished.insert(id, done) }
  before.submitted = 100_002

  expect rule_broken_from(before, 50, "ann", state => {
    expect state.cancel(:all, ann, at(50)) == [1, 2]
    expect state.finished.size() == 100_000 and state.finished.all().limit(3).keys() == [1, 2, 5]
  }) is none
}

// An upgrade gave some names one axis key, after their commands had been planned side by side.
test "saved commands that overlap on one axis don't prevent a cancel, and none gets later" {
  var before = rig()
  for (axis, running_ma, duration_ms) in [
    ("z", 6, 30),
    ("x", 1, 100),
    ("x1", 1, 60),
    ("x2", 6, 20),
    ("x", 1, 5),
    ("w", 1, 99),
  ] {
    _ = before.submit(steady(axis, running_ma, duration_ms), ann, at(0))
  }

  for id in 1..=6 {
    _ = before.queue.update(id, entry => {
      entry.run.turn = 0
      entry.run.passed_over = [0, 0, 0, 1, 1, 0][id - 1]
      if id is 3 | 4 { entry.run.axis_key = "x" }
    })
  }

  expect rule_broken_from(before, 10, "ann", state => {
    _ = state.cancel(:one(1), ann, at(10))
    expect state.unfinished_runs().map(run => run.start) == [0, 0, 30, 100, 0]
  }) is none
}
