// The tests of safeguards.stet. The routes never break a safeguard, so these do it on purpose,
// which only the state's own tests have the right to.
import ../samples { ann, at, motor, steady }

// The rule that ann breaks by a change to `busy_rig()`.
fn broken_rule(make_edit: fn(edit State), now: Int = 50) -> Text? {
  rule_broken_from(busy_rig(), now, "ann", make_edit)
}

fn State.set_status(edit self, id: Int, status: Status) {
  _ = @queue.update(id, entry => { entry.status = status })
  _ = @finished.update(id, entry => { entry.status = status })
}

fn State.force_extension(edit self, id: Int, by_ms: Int) {
  _ = @queue.update(id, entry => { entry.run.command.duration_ms += by_ms })
  @extensions += 1
}

// Cancels command 2 of `busy_rig()`, and changes the row that's kept for it.
fn rule_broken_by_canceling(change: fn(edit Entry)) -> Text? {
  broken_rule(state => {
    _ = state.cancel(:one(2), ann, at(50))
    _ = state.finished.update(2, entry => change(edit entry))
  })
}

// At time 50, 1 is running on x, and 2 on y. Once 1 is stopped, 3 starts at 50, 4 at 150, and 5 and
// 6 at 70 and 80. Those two pass 4.
fn rule_broken_by_moving(id: Int, change: fn(edit Run)) -> Text? {
  var before = rig()
  for (axis, running_ma, duration_ms) in [
    ("x", 6, 1000),
    ("y", 1, 70),
    ("x", 6, 100),
    ("z", 6, 100),
    ("y", 1, 10),
    ("y", 1, 10),
  ] {
    _ = before.submit(steady(axis, running_ma, duration_ms), ann, at(0))
  }

  rule_broken_from(before, 50, "ann", state => {
    _ = state.cancel(:one(1), ann, at(50))
    _ = state.queue.update(id, entry => change(edit entry.run))
  })
}

// The clock, and who may make a change.

test "the safeguards allow what the rig does" {
  expect broken_rule(state => { _ = state.submit(steady("y", 4, 500), ann, at(60)) }, now: 60)
    is none
  expect broken_rule(state => state.set_limit(6, at(60)), now: 60) is none
  now = each(0, 99, 100, 199, 200)
  expect broken_rule(state => state.advance(at(now)), now: now) is none
}

test "the safeguards hold the rig to the clock" {
  expect broken_rule(state => state.advance(at(51)))
    == "the rig's time never runs ahead of the clock"
  expect broken_rule(state => state.force(steady("y", 1, 1), 100), now: 101)
    == "no command starts in the past"
}

test "the safeguards refuse a cancel behind the clock" {
  expect broken_rule(state => { _ = state.cancel(:one(1), ann, at(50)) }, now: 51)
    == "no cancel is made in the past"
}

test "the safeguards refuse a command from a public route or a job" {
  expect rule_broken_from(busy_rig(), 50, "", state => {
    _ = state.submit(steady("y", 1, 1), ann, at(50))
  }) == "only a caller who is signed in queues a command"
}

test "the safeguards allow a cancel, but only from a caller who is signed in" {
  (id, now, caller) = (each(1, 2), each(50, 99), each("ann", ""))
  expect rule_broken_from(busy_rig(), now, caller, state => {
    _ = state.cancel(:one(id), ann, at(now))
  }) == if caller == "" { "only a caller who is signed in cancels a command" } else { none }
}

// What a command in the queue has been promised.

test "the safeguards refuse to put a canceled command back in the queue" {
  var before = busy_rig()
  queued = before.find(2) else panic("it's queued")
  _ = before.cancel(:one(2), ann, at(50))
  expect rule_broken_from(before, 50, "ann", state => {
    state.finished.remove(2)
    state.queue.insert(2, queued)
  }) == "a command joins the queue only with a new number"
}

test "the safeguards refuse to give a number again" {
  expect broken_rule(state => { state.submitted = 1 }) == "no number is used twice"
}

test "the safeguards refuse to change who submitted a command" {
  expect broken_rule(state => {
    _ = state.queue.update(2, entry => { entry.submitted_by.operator = "bo" })
  }) == "a command keeps who submitted it, and when"
}

test "the safeguards refuse an axis key that isn't the command's" {
  expect broken_rule(state => {
    state.force(steady("x", 1, 1), 100)
    _ = state.queue.update(3, entry => { entry.run.axis_key = "y" })
  }) == "an axis runs its commands in order"

  expect broken_rule(state => {
    _ = state.queue.update(2, entry => { entry.run.axis_key = "y" })
  }) == "a command keeps its axis"
}

test "the safeguards refuse any change to what was asked, but a longer duration" {
  rule = "what was asked changes only by a longer duration"
  expect broken_rule(state => state.force_extension(2, -1)) == rule
  expect broken_rule(state => {
    state.force_extension(2, 1)
    _ = state.queue.update(2, entry => { entry.run.command.spike_ms += 1 })
  }) == rule
}

test "the safeguards refuse an extension that isn't counted" {
  expect broken_rule(state => {
    state.force_extension(2, 1)
    state.extensions -= 1
  }) == "each extension is counted"
}

test "the safeguards refuse to put off a start or a turn" {
  rule = "a command moves only while it's queued, only earlier, and not into the past"
  expect broken_rule(state => {
    _ = state.queue.update(2, entry => { entry.run.start += 1 })
  }) == rule

  expect broken_rule(state => {
    _ = state.queue.update(2, entry => { entry.run.turn += 1 })
  }) == rule
}

test "the safeguards refuse a move without a cancel" {
  expect broken_rule(state => {
    _ = state.queue.update(2, entry => { entry.run.start -= 1 })
  }) == "only a cancel moves a command or takes a pass back"
}

test "the safeguards refuse to drop or cut short a command" {
  expect broken_rule(state => state.queue.remove(2)) == "no command is lost"
  expect broken_rule(state => {
    state.finished.insert(1, state.queue.get(1) else panic("it's running"))
    state.queue.remove(1)
  }) == "a command leaves the queue early only by a cancel at the rig's time"
}

test "the safeguards refuse to edit a command as it leaves the queue" {
  rule = "a command leaves the queue as it was last planned"
  expect rule_broken_by_canceling(entry => { entry.run.start -= 1 }) == rule
  expect rule_broken_by_canceling(entry => { entry.run.command.duration_ms += 1 }) == rule
  expect rule_broken_by_canceling(entry => { entry.submitted_at = at(1) })
    == "a command keeps who submitted it, and when"
}

test "the safeguards refuse a cancel at another time, or with the wrong status" {
  id = each(1, 2)
  for time in [49, 51] {
    expect broken_rule(state => {
      _ = state.cancel(:all, ann, at(50))
      _ = state.finished.update(id, entry => {
        entry.cancellation = Cancellation { at: time, by: ann }
      })
    }) == "a command leaves the queue early only by a cancel at the rig's time"
  }

  for status in [Status.finished, if id == 1 { :canceled } else { :stopped }] {
    expect broken_rule(state => {
      _ = state.cancel(:all, ann, at(50))
      state.set_status(id, status)
    }) == "a command's status is what the rig is doing"
  }
}

// The plan, after a new command, a cancel or an extension.

test "the safeguards refuse an unsafe or unfair start" {
  for (command, start, rule) in [
    (steady("y", 5, 1), 199, "the supply is never overloaded"),
    (steady("y", 1, 1), 49, "no command starts in the past"),
    (steady("X", 1, 1), 199, "an axis runs its commands in order"),
  ] {
    expect broken_rule(state => state.force(command, start)) == rule
  }

  expect broken_rule(state => { state.limit_ma = 5 }) == "the supply is never overloaded"
  expect broken_rule(state => { state.rig_time = 49 }) == "the rig's time never goes back"
}

test "the safeguards refuse a pass that isn't counted, and no other start" {
  var before = rig()  // Command 3 has its turn at 60, and starts at 100.
  for command in [steady("x", 6, 100), steady("y", 1, 60), steady("y", 6, 100)] {
    _ = before.submit(command, ann, at(0))
  }

  start = each(59, 60, 99, 100)
  expect rule_broken_from(before, 0, "ann", state => state.force(steady("z", 1, 1), start))
    == if start is 60 | 99 { "each pass is counted" } else { none }
}

test "the safeguards refuse a turn that's early or late" {
  (axis, error_ms) = (each("x", "y"), each(-1, 0, 1))
  expect broken_rule(state => {
    state.force(steady(axis, 1, 1), 300)
    _ = state.queue.update(3, entry => { entry.run.turn += error_ms })
  }) == if error_ms == 0 { none } else { "a turn comes once the axis is free" }
}

test "the safeguards refuse a move that's late, unsafe or unfair" {
  expect rule_broken_by_moving(4, _ => {}) is none
  expect rule_broken_by_moving(4, run => { run.start = 149 }) == "the supply is never overloaded"
  expect rule_broken_by_moving(6, run => { run.start = 79 }) == "an axis runs its commands in order"
  expect rule_broken_by_moving(4, run => { run.passed_over = each(1, 3) }) == "each pass is counted"

  rule = "a command moves only while it's queued, only earlier, and not into the past"
  expect rule_broken_by_moving(6, run => { run.start = 81 }) == rule
  expect rule_broken_by_moving(6, run => { run.turn = 81 }) == rule
  expect rule_broken_by_moving(3, run => { run.start = 49 }) == rule
  expect rule_broken_by_moving(3, run => { run.turn = 49 }) == rule
  expect rule_broken_by_moving(2, run => { run.start = -1 }) == rule
}

test "the safeguards refuse an extension that's unsafe, unfair or too late" {
  dropped = motor("x", (4, 100), (5, 10))
  for (before, now, rule) in [
    (rig_with([steady("x", 6, 100), steady("y", 5, 1)]), 0, "the supply is never overloaded"),
    (rig_with([steady("x", 1, 100), steady("x", 1, 1)]), 0, "an axis runs its commands in order"),
    (rig_with_gap(), 0, "a turn comes once the axis is free"),
    (rig_with([steady("x", 1, 100)]), 100, "an extended command has had no break"),
    (rig_with([dropped]), 11, "an extended command has had no break"),
  ] {
    expect rule_broken_from(before, now, "ann", state => state.force_extension(1, 1)) == rule
  }

  expect rule_broken_from(busy_rig(), 50, "", state => state.force_extension(2, 1))
    == "only a caller who is signed in extends a command"
}

// Statuses, and finished commands.

test "the safeguards refuse a status that isn't what the rig is doing" {
  rule = "a command's status is what the rig is doing"
  for (id, status) in [(1, Status.queued), (1, :finished), (2, :running), (2, :finished)] {
    expect broken_rule(state => state.set_status(id, status)) == rule
  }

  // The time moves on, and the commands don't.
  expect broken_rule(state => { state.rig_time = 100 }, now: 100) == rule
  expect broken_rule(now: 100, make_edit: state => {
    state.advance(at(100))
    state.set_status(1, :running)
  }) == rule
}

test "the safeguards refuse to invent, edit or drop a finished command" {
  var before = busy_rig()
  before.advance(at(100))
  done = before.find(1) else panic("it has finished")
  rule = "a finished command is kept as it was"
  expect rule_broken_from(before, 100, "", state => state.finished.insert(each(2, 3), done)) == rule
  expect rule_broken_from(before, 100, "", state => state.set_status(1, :running)) == rule
  expect rule_broken_from(before, 100, "", state => state.finished.remove(1)) == rule
}
