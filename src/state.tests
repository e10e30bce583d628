import ./samples { ann, at, motor, steady }

pub fn rig() -> State { State { limit_ma: 10 } }

test "only the commands that finished last are kept" {
  var state = rig()
  for (axis, duration_ms) in [("x", 30), ("y", 10), ("z", 20), ("w", 99)] {
    _ = state.submit(steady(axis, 1, duration_ms), ann, at(0))
  }

  state.advance(at(30), keep_finished: 2)
  expect state.finished.all().keys() == [1, 3] and state.queue.all().keys() == [4]
}

test "a pass still counts once the command that passed has finished" {
  var state = rig()
  _ = state.submit(steady("x", 1, 100), ann, at(0))
  _ = state.submit(steady("large", 10, 5), ann, at(0))
  starts = List.filled_by(11, i => state.submit(steady("small", 1, 1), ann, at(i * 2)).1.run.start)
  expect starts == [0, 2, 4, 6, 8, 10, 12, 14, 16, 18, 105]
}

// The rule that a change from `before` breaks, if `caller` makes it when the clock says `now`.
pub fn rule_broken_from(before: State, now: Int, caller: Str, make_edit: fn(edit State)) -> Text? {
  var after = copy before, tx = saved_state.fake_tx(caller, at(now))
  make_edit(edit after)
  saved_state.run_rules(before, after, edit tx)
  tx.broken_rule.map(e => "{e.text()}")
}

// At time 50, command 1 is running on x until 100, and command 2 waits for it.
fn busy_rig() -> State {
  var state = rig()
  for _ in 0..2 { _ = state.submit(steady("x", 6, 100), ann, at(0)) }
  state.advance(at(50))
  state
}

// The routes never break a safeguard, so these do it on purpose.
fn broken_rule(make_edit: fn(edit State), now: Int = 50) -> Text? {
  rule_broken_from(busy_rig(), now, "ann", make_edit)
}

fn State.force(edit self, command: Command, start: Int) {
  on_axis = @queue.all_with_key(it => it.axis, command.axis_key())
  turn = on_axis.reversed().limit(1).values().first()?.run.end() else @rig_time
  @submitted += 1
  @queue.insert(@submitted, Entry {
    run: Run { ..Run(command, start), turn },
    status: :queued,
    submitted_at: at(50),
    submitted_by: ann,
  })
}

test "a full axis leaves room for the others, until the whole queue is full" {
  set_time_limit(120s)
  var state = rig()
  for i in 0..1_999 { state.force(steady("x", 1, 1), i) }
  _ = state.submit(steady("x", 1, 1), ann, at(0))
  expect state.submit(steady("X", 1, 1), ann, at(0)) fails NoRoom.axis_full

  for i in 0..7_999 { state.force(steady("axis {i}", 1, 1), i + 1) }
  _ = state.submit(steady("y", 1, 1), ann, at(0))
  expect state.submit(steady("y", 1, 1), ann, at(0)) fails NoRoom.queue_full
  expect state.submit(steady("y", 11, 1), ann, at(0)) fails plan.OverLimit { .. }
  expect state.submit(steady("x", 1, 1), ann, at(1)).0 == 10_001
}

test "the safeguards allow what the rig does" {
  expect broken_rule(state => { _ = state.submit(steady("y", 4, 500), ann, at(60)) }, now: 60)
    is none
  expect broken_rule(state => state.set_limit(6, at(60)), now: 60) is none
  now = each(0, 99, 100, 199, 200)
  expect broken_rule(state => state.advance(at(now)), now: now) is none
}

test "the safeguards refuse an unsafe or unfair start" {
  for (command, start, rule) in [
    (steady("y", 5, 1), 199, "the supply is never overloaded"),
    (steady("y", 1, 1), 49, "no command starts in the past"),
    (steady("X", 1, 1), 199, "an axis runs its commands in order"),
  ] {
    expect broken_rule(state => state.force(command, start)) == rule
  }

  expect broken_rule(state => { state.limit_ma = 5 }) == "the supply is never overloaded"
  expect broken_rule(state => { state.rig_time = 49 }) == "the rig's time never goes back"
}

test "the safeguards refuse a pass that isn't counted, and no other start" {
  var before = rig()  // Command 3 has its turn at 60, and starts at 100.
  for command in [steady("x", 6, 100), steady("y", 1, 60), steady("y", 6, 100)] {
    _ = before.submit(command, ann, at(0))
  }

  start = each(59, 60, 99, 100)
  expect rule_broken_from(before, 0, "ann", state => state.force(steady("z", 1, 1), start))
    == if start is 60 | 99 { "each pass is counted" } else { none }
}

test "the safeguards refuse a turn that's early or late" {
  (axis, error_ms) = (each("x", "y"), each(-1, 0, 1))
  expect broken_rule(state => {
    state.force(steady(axis, 1, 1), 300)
    _ = state.queue.update(3, entry => { entry.run.turn += error_ms })
  }) == if error_ms == 0 { none } else { "a turn comes once the axis is free" }
}

test "the safeguards refuse to drop, move or cut short a command" {
  rule = "a command keeps its start until it has finished"
  expect broken_rule(state => state.queue.remove(2)) == rule
  expect broken_rule(state => {
    _ = state.queue.update(2, entry => { entry.run.start += 1 })
  }) == rule

  expect broken_rule(state => {
    _ = state.queue.update(2, entry => { entry.run.turn += 1 })
  }) == rule

  expect broken_rule(state => {
    state.finished.insert(1, state.queue.get(1) else panic("it's running"))
    state.queue.remove(1)
  }) == rule
}

test "the safeguards refuse to change who submitted a command, or to give its number again" {
  expect broken_rule(state => {
    _ = state.queue.update(2, entry => { entry.submitted_by.operator = "bo" })
  }) == "a command keeps its start until it has finished"

  expect broken_rule(state => { state.submitted = 1 }) == "no number is used twice"
}

test "the safeguards refuse an axis key that isn't the command's" {
  expect broken_rule(state => {
    state.force(steady("x", 1, 1), 100)
    _ = state.queue.update(3, entry => { entry.run.axis_key = "y" })
  }) == "an axis runs its commands in order"

  expect broken_rule(state => {
    _ = state.queue.update(2, entry => { entry.run.axis_key = "y" })
  }) == "a command keeps its start until it has finished"
}

test "the safeguards refuse a command from a public route or a job" {
  expect rule_broken_from(busy_rig(), 50, "", state => {
    _ = state.submit(steady("y", 1, 1), ann, at(50))
  }) == "only a caller who is signed in queues a command"
}

test "the safeguards hold the rig to the clock" {
  expect broken_rule(state => state.advance(at(51)))
    == "the rig's time never runs ahead of the clock"
  expect broken_rule(state => state.force(steady("y", 1, 1), 100), now: 101)
    == "no command starts in the past"
}

fn State.set_status(edit self, id: Int, status: Status) {
  _ = @queue.update(id, entry => { entry.status = status })
  _ = @finished.update(id, entry => { entry.status = status })
}

test "the safeguards refuse a status that isn't what the rig is doing" {
  rule = "a command's status is what the rig is doing"
  for (id, status) in [(1, Status.queued), (1, :finished), (2, :running), (2, :finished)] {
    expect broken_rule(state => state.set_status(id, status)) == rule
  }

  // The time moves on, and the commands don't.
  expect broken_rule(state => { state.rig_time = 100 }, now: 100) == rule
  expect broken_rule(now: 100, make_edit: state => {
    state.advance(at(100))
    state.set_status(1, :running)
  }) == rule
}

test "the safeguards refuse to invent, edit or drop a finished command" {
  var before = busy_rig()
  before.advance(at(100))
  done = before.find(1) else panic("it has finished")
  rule = "a finished command is kept as it was"
  expect rule_broken_from(before, 100, "", state => state.finished.insert(each(2, 3), done)) == rule
  expect rule_broken_from(before, 100, "", state => state.set_status(1, :running)) == rule
  expect rule_broken_from(before, 100, "", state => state.finished.remove(1)) == rule
}

test "a full history makes room by dropping the command that finished first, and no other" {
  set_time_limit(120s)
  var before = busy_rig()
  var done = Entry { ..before.find(1) else panic("it's running"), status: :finished }
  for age in 1..=100_000 {
    done.run.start = -100 - age
    before.finished.insert(-age, done)
  }

  expect rule_broken_from(before, 100, "", state => {
    state.advance(at(100))
    expect state.finished.size() == 100_000 and not state.finished.has(-100_000)
  }) is none

  expect rule_broken_from(before, 100, "", state => {
    state.advance(at(100), keep_finished: 100_001)
    state.finished.remove(-99_999)
  }) == "a finished command is kept as it was"
}

test "a cancel in a full history drops the commands that left first, and never its own" {
  set_time_limit(120s)
  var before = busy_rig()
  _ = before.submit(steady("y", 1, 1), ann, at(50))
  _ = before.cancel(:one(3), ann, at(50))
  done = before.find(3) else panic("it was stopped")
  for id in 4..100_003 { before.finished.insert(id, done) }
  before.submitted = 100_002

  expect rule_broken_from(before, 50, "ann", state => {
    expect state.cancel(:all, ann, at(50)) == [1, 2]
    expect state.finished.size() == 100_000 and state.finished.all().limit(3).keys() == [1, 2, 5]
  }) is none
}

test "the safeguards allow a cancel, but only from a caller who is signed in" {
  (id, now, caller) = (each(1, 2), each(50, 99), each("ann", ""))
  expect rule_broken_from(busy_rig(), now, caller, state => {
    _ = state.cancel(:one(id), ann, at(now))
  }) == if caller == "" { "only a caller who is signed in cancels a command" } else { none }
}

test "the safeguards refuse a cancel at another time, or with the wrong status" {
  id = each(1, 2)
  for time in [49, 51] {
    expect broken_rule(state => {
      _ = state.cancel(:all, ann, at(50))
      _ = state.finished.update(id, entry => {
        entry.cancellation = Cancellation { at: time, by: ann }
      })
    }) == "a command keeps its start until it has finished"
  }

  for status in [Status.finished, if id == 1 { :canceled } else { :stopped }] {
    expect broken_rule(state => {
      _ = state.cancel(:all, ann, at(50))
      state.set_status(id, status)
    }) == "a command's status is what the rig is doing"
  }
}

// At time 50, 1 is running on x, and 2 on y. Once 1 is stopped, 3 starts at 50, 4 at 150, and 5 and
// 6 at 70 and 80. Those two pass 4.
fn rule_broken_by_moving(id: Int, change: fn(edit Run)) -> Text? {
  var before = rig()
  for (axis, running_ma, duration_ms) in [
    ("x", 6, 1000),
    ("y", 1, 70),
    ("x", 6, 100),
    ("z", 6, 100),
    ("y", 1, 10),
    ("y", 1, 10),
  ] {
    _ = before.submit(steady(axis, running_ma, duration_ms), ann, at(0))
  }

  rule_broken_from(before, 50, "ann", state => {
    _ = state.cancel(:one(1), ann, at(50))
    _ = state.queue.update(id, entry => change(edit entry.run))
  })
}

test "the safeguards refuse a move that's late, unsafe or unfair" {
  expect rule_broken_by_moving(4, _ => {}) is none
  expect rule_broken_by_moving(4, run => { run.start = 149 }) == "the supply is never overloaded"
  expect rule_broken_by_moving(6, run => { run.start = 79 }) == "an axis runs its commands in order"
  expect rule_broken_by_moving(4, run => { run.passed_over = each(1, 3) }) == "each pass is counted"

  rule = "a command keeps its start until it has finished"
  expect rule_broken_by_moving(6, run => { run.start = 81 }) == rule
  expect rule_broken_by_moving(6, run => { run.turn = 81 }) == rule
  expect rule_broken_by_moving(3, run => { run.start = 49 }) == rule
  expect rule_broken_by_moving(3, run => { run.turn = 49 }) == rule
  expect rule_broken_by_moving(2, run => { run.start = -1 }) == rule
}

test "the safeguards refuse a move without a cancel, and a cancel behind the clock" {
  expect broken_rule(state => {
    _ = state.queue.update(2, entry => { entry.run.start -= 1 })
  }) == "a command keeps its start until it has finished"

  expect broken_rule(state => { _ = state.cancel(:one(1), ann, at(50)) }, now: 51)
    == "no cancel is made in the past"
}

// An upgrade gave some names one axis key, after their commands had been planned side by side.
test "saved commands that overlap on one axis don't prevent a cancel, and none gets later" {
  var before = rig()
  for (axis, running_ma, duration_ms) in [
    ("z", 6, 30),
    ("x", 1, 100),
    ("x1", 1, 60),
    ("x2", 6, 20),
    ("x", 1, 5),
    ("w", 1, 99),
  ] {
    _ = before.submit(steady(axis, running_ma, duration_ms), ann, at(0))
  }

  for id in 1..=6 {
    _ = before.queue.update(id, entry => {
      entry.run.turn = 0
      entry.run.passed_over = [0, 0, 0, 1, 1, 0][id - 1]
      if id is 3 | 4 { entry.run.axis_key = "x" }
    })
  }

  expect rule_broken_from(before, 10, "ann", state => {
    _ = state.cancel(:one(1), ann, at(10))
    expect state.unfinished_runs().map(run => run.start) == [0, 0, 30, 100, 0]
  }) is none
}

test "the safeguards refuse to put a canceled command back in the queue" {
  var before = busy_rig()
  queued = before.find(2) else panic("it's queued")
  _ = before.cancel(:one(2), ann, at(50))
  expect rule_broken_from(before, 50, "ann", state => {
    state.finished.remove(2)
    state.queue.insert(2, queued)
  }) == "a command keeps its start until it has finished"
}

// A rig that was sent `commands` at time 0.
fn rig_with(commands: [Command]) -> State {
  var state = rig()
  for command in commands { _ = state.submit(command, ann, at(0)) }
  state
}

fn State.rows(self) -> List<(Int, Entry)> { @queue.all().to_list() + @finished.all().to_list() }

// Why an extension is refused, if it is. Either way, nothing else may change. The safeguards have
// to allow one that isn't.
pub fn why_not_extended(state: State, id: Int, by_ms: RunLength, now: Int) -> CannotExtend? {
  var after = copy state
  _ = after.extend(id, by_ms, at(now)) catch e {
    expect after.rows() == state.rows() and after.rig_time == state.rig_time
    return e
  }

  var expected = state.as_of(at(now))
  _ = expected.queue.update(id, entry => { entry.run.command.duration_ms += by_ms })
  expect after.rows() == expected.rows()
  expect rule_broken_from(state, now, "ann", trial => { _ = trial.extend(id, by_ms, at(now)) })
    is none
  none
}

test "a command can be extended until the millisecond that it ends, and to 30 days" {
  state = rig_with([steady("x", 1, 100)])
  expect why_not_extended(state, 1, 1, 99) is none
  expect why_not_extended(state, 1, 1, 100) == :has_left(:finished)
  expect why_not_extended(state, 2, 1, 0) == :unknown
  expect why_not_extended(state, 1, 2_591_999_900, 0) is none
  expect why_not_extended(state, 1, each(2_591_999_901, 2_592_000_000), 0) == :too_long
}

test "an extension may fill the supply, up to a spike that's planned later" {
  spike = motor("y", (5, 1), (1, 50))
  state = rig_with([steady("x", 6, 100), steady("y", 4, 200), spike])
  expect why_not_extended(state, 1, 100, 50) is none
  expect why_not_extended(state, 1, 101, 50) == :overloads(11)
}

test "an extension doesn't run into the next command on its axis, even with no current" {
  state = rig_with([steady("x", 0, 100), steady(" X", 0, 100), steady("x", 0, 100)])
  expect [1, 2, 3].map(id => why_not_extended(state, id, 1, 0))
    == [:axis_needed(2), :axis_needed(3), none]
}

test "a duration may grow inside its spike, if the supply has room for its current" {
  first = motor("x", (2, 100), (5, 10))
  expect why_not_extended(rig_with([first, steady("x", 9, 5)]), 1, 90, 0) is none
  expect why_not_extended(rig_with([first, steady("x", 9, 5)]), 1, 91, 0) == :axis_needed(2)
  expect why_not_extended(rig_with([first, steady("y", 8, 5)]), 1, 1, 0) == :overloads(13)
}

test "a running current that has dropped to a lower spike's isn't taken up again" {
  spike_ma = each(0, 4, 5, 6)
  state = rig_with([motor("x", (spike_ma, 100), (5, 10))])
  expect why_not_extended(state, 1, 200, 10) is none
  expect why_not_extended(state, 1, 200, 11)
    == if spike_ma < 5 { :current_has_dropped } else { none }
}

// Command 3 has its turn at 100, and waits for current until 200.
fn rig_with_gap() -> State {
  rig_with([steady("x", 1, 100), steady("y", 6, 200), steady("x", 6, 10)])
}

test "an extension may reach the next command's turn, but not pass it" {
  var state = rig_with_gap()
  expect why_not_extended(state, 1, 1, 0) == :axis_needed(3)

  _ = state.queue.update(3, entry => { entry.run.turn = 150 })  // A cancel can leave it so.
  expect why_not_extended(state, 1, 50, 0) is none
  expect why_not_extended(state, 1, 51, 0) == :axis_needed(3)
}

test "an extension may reach the start of a command that was saved without a turn" {
  var state = rig_with_gap()
  _ = state.queue.update(3, entry => { entry.run.turn = 0 })
  expect why_not_extended(state, 1, 100, 0) is none
    and why_not_extended(state, 1, 101, 0) == :axis_needed(3)
}

test "saved commands that overlap on one axis can't be made to overlap more" {
  var state = rig_with([steady("x", 1, each(50, 150)), steady("y", 1, 100)])
  _ = state.queue.update(2, entry => { entry.run.axis_key = "x" })
  (shorter, longer) = if state.find(1)?.end() == 50 { (1, 2) } else { (2, 1) }
  expect why_not_extended(state, shorter, 1, 0) == :axis_needed(longer)
  expect why_not_extended(state, longer, 1, 0) is none
}

fn State.force_extension(edit self, id: Int, by_ms: Int) {
  _ = @queue.update(id, entry => { entry.run.command.duration_ms += by_ms })
  @extensions += 1
}

test "the safeguards refuse an extension that's unsafe, unfair or too late" {
  dropped = motor("x", (4, 100), (5, 10))
  for (before, now, rule) in [
    (rig_with([steady("x", 6, 100), steady("y", 5, 1)]), 0, "the supply is never overloaded"),
    (rig_with([steady("x", 1, 100), steady("x", 1, 1)]), 0, "an axis runs its commands in order"),
    (rig_with_gap(), 0, "a turn comes once the axis is free"),
    (rig_with([steady("x", 1, 100)]), 100, "an extended command has had no break"),
    (rig_with([dropped]), 11, "an extended command has had no break"),
  ] {
    expect rule_broken_from(before, now, "ann", state => state.force_extension(1, 1)) == rule
  }

  expect rule_broken_from(busy_rig(), 50, "", state => state.force_extension(2, 1))
    == "only a caller who is signed in extends a command"
}

test "the safeguards refuse any other change to what was asked, and an extension that isn't counted" {
  rule = "a command keeps its start until it has finished"
  expect broken_rule(state => state.force_extension(2, -1)) == rule
  expect broken_rule(state => {
    state.force_extension(2, 1)
    _ = state.queue.update(2, entry => { entry.run.command.spike_ms += 1 })
  }) == rule

  expect broken_rule(state => {
    state.force_extension(2, 1)
    state.extensions -= 1
  }) == rule
}
