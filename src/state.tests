import random
import ./samples { ann, at, motor, steady }

fn rig() -> State { State { limit_ma: 10 } }

test "only the commands that finished last are kept" {
  var state = rig()
  for (axis, duration_ms) in [("x", 30), ("y", 10), ("z", 20), ("w", 99)] {
    _ = state.submit(steady(axis, 1, duration_ms), ann, at(0))
  }

  state.advance(at(30), keep_finished: 2)
  expect state.finished.all().keys() == [1, 3] and state.queue.all().keys() == [4]
}

test "a pass still counts once the command that passed has finished" {
  var state = rig()
  _ = state.submit(steady("x", 1, 100), ann, at(0))
  _ = state.submit(steady("large", 10, 5), ann, at(0))
  starts = List.filled_by(11, i => state.submit(steady("small", 1, 1), ann, at(i * 2)).1.run.start)
  expect starts == [0, 2, 4, 6, 8, 10, 12, 14, 16, 18, 105]
}

// The rule that a change from `before` breaks, if `caller` makes it when the clock says `now`.
fn rule_broken_from(before: State, now: Int, caller: Str, make_edit: fn(edit State)) -> Text? {
  var after = copy before, tx = saved_state.fake_tx(caller, at(now))
  make_edit(edit after)
  saved_state.run_rules(before, after, edit tx)
  tx.broken_rule.map(e => "{e.text()}")
}

// At time 50, command 1 is running on x until 100, and command 2 waits for it.
fn busy_rig() -> State {
  var state = rig()
  for _ in 0..2 { _ = state.submit(steady("x", 6, 100), ann, at(0)) }
  state.advance(at(50))
  state
}

// The routes never break a safeguard, so these do it on purpose.
fn broken_rule(make_edit: fn(edit State), now: Int = 50) -> Text? {
  rule_broken_from(busy_rig(), now, "ann", make_edit)
}

fn State.force(edit self, command: Command, start: Int) {
  on_axis = @queue.all_with_key(it => it.axis, command.axis_key())
  turn = on_axis.reversed().limit(1).values().first()?.run.end() else @rig_time
  @submitted += 1
  @queue.insert(@submitted, Entry {
    run: Run { ..Run(command, start), turn },
    status: :queued,
    submitted_at: at(50),
    submitted_by: ann,
  })
}

test "a full axis leaves room for the others, until the whole queue is full" {
  set_time_limit(120s)
  var state = rig()
  for i in 0..1_999 { state.force(steady("x", 1, 1), i) }
  _ = state.submit(steady("x", 1, 1), ann, at(0))
  expect state.submit(steady("X", 1, 1), ann, at(0)) fails NoRoom.axis_full

  for i in 0..7_999 { state.force(steady("axis {i}", 1, 1), i + 1) }
  _ = state.submit(steady("y", 1, 1), ann, at(0))
  expect state.submit(steady("y", 1, 1), ann, at(0)) fails NoRoom.queue_full
  expect state.submit(steady("y", 11, 1), ann, at(0)) fails plan.OverLimit { .. }
  expect state.submit(steady("x", 1, 1), ann, at(1)).0 == 10_001
}

test "the safeguards allow what the rig does" {
  expect broken_rule(state => { _ = state.submit(steady("y", 4, 500), ann, at(60)) }, now: 60)
    is none
  expect broken_rule(state => state.set_limit(6, at(60)), now: 60) is none
  now = each(0, 99, 100, 199, 200)
  expect broken_rule(state => state.advance(at(now)), now: now) is none
}

test "the safeguards refuse an unsafe or unfair start" {
  for (command, start, rule) in [
    (steady("y", 5, 1), 199, "the supply is never overloaded"),
    (steady("y", 1, 1), 49, "no command starts in the past"),
    (steady("X", 1, 1), 199, "an axis runs its commands in order"),
  ] {
    expect broken_rule(state => state.force(command, start)) == rule
  }

  expect broken_rule(state => { state.limit_ma = 5 }) == "the supply is never overloaded"
  expect broken_rule(state => { state.rig_time = 49 }) == "the rig's time never goes back"
}

test "the safeguards refuse a pass that isn't counted, and no other start" {
  var before = rig()  // Command 3 has its turn at 60, and starts at 100.
  for command in [steady("x", 6, 100), steady("y", 1, 60), steady("y", 6, 100)] {
    _ = before.submit(command, ann, at(0))
  }

  start = each(59, 60, 99, 100)
  expect rule_broken_from(before, 0, "ann", state => state.force(steady("z", 1, 1), start))
    == if start is 60 | 99 { "each pass is counted" } else { none }
}

test "the safeguards refuse a turn that's early or late" {
  (axis, error_ms) = (each("x", "y"), each(-1, 0, 1))
  expect broken_rule(state => {
    state.force(steady(axis, 1, 1), 300)
    _ = state.queue.update(3, entry => { entry.run.turn += error_ms })
  }) == if error_ms == 0 { none } else { "a turn comes once the axis is free" }
}

test "the safeguards refuse to drop, move or cut short a command" {
  rule = "a command keeps its start until it has finished"
  expect broken_rule(state => state.queue.remove(2)) == rule
  expect broken_rule(state => {
    _ = state.queue.update(2, entry => { entry.run.start += 1 })
  }) == rule

  expect broken_rule(state => {
    _ = state.queue.update(2, entry => { entry.run.turn += 1 })
  }) == rule

  expect broken_rule(state => {
    state.finished.insert(1, state.queue.get(1) else panic("it's running"))
    state.queue.remove(1)
  }) == rule
}

test "the safeguards refuse to change who submitted a command, or to give its number again" {
  expect broken_rule(state => {
    _ = state.queue.update(2, entry => { entry.submitted_by.operator = "bo" })
  }) == "a command keeps its start until it has finished"

  expect broken_rule(state => { state.submitted = 1 }) == "no number is used twice"
}

test "the safeguards refuse an axis key that isn't the command's" {
  expect broken_rule(state => {
    state.force(steady("x", 1, 1), 100)
    _ = state.queue.update(3, entry => { entry.run.axis_key = "y" })
  }) == "an axis runs its commands in order"

  expect broken_rule(state => {
    _ = state.queue.update(2, entry => { entry.run.axis_key = "y" })
  }) == "a command keeps its start until it has finished"
}

test "the safeguards refuse a command from a public route or a job" {
  expect rule_broken_from(busy_rig(), 50, "", state => {
    _ = state.submit(steady("y", 1, 1), ann, at(50))
  }) == "only a caller who is signed in queues a command"
}

test "the safeguards hold the rig to the clock" {
  expect broken_rule(state => state.advance(at(51)))
    == "the rig's time never runs ahead of the clock"
  expect broken_rule(state => state.force(steady("y", 1, 1), 100), now: 101)
    == "no command starts in the past"
}

fn State.set_status(edit self, id: Int, status: Status) {
  _ = @queue.update(id, entry => { entry.status = status })
  _ = @finished.update(id, entry => { entry.status = status })
}

test "the safeguards refuse a status that isn't what the rig is doing" {
  rule = "a command's status is what the rig is doing"
  for (id, status) in [(1, Status.queued), (1, :finished), (2, :running), (2, :finished)] {
    expect broken_rule(state => state.set_status(id, status)) == rule
  }

  // The time moves on, and the commands don't.
  expect broken_rule(state => { state.rig_time = 100 }, now: 100) == rule
  expect broken_rule(now: 100, make_edit: state => {
    state.advance(at(100))
    state.set_status(1, :running)
  }) == rule
}

test "the safeguards refuse to invent, edit or drop a finished command" {
  var before = busy_rig()
  before.advance(at(100))
  done = before.find(1) else panic("it has finished")
  rule = "a finished command is kept as it was"
  expect rule_broken_from(before, 100, "", state => state.finished.insert(each(2, 3), done)) == rule
  expect rule_broken_from(before, 100, "", state => state.set_status(1, :running)) == rule
  expect rule_broken_from(before, 100, "", state => state.finished.remove(1)) == rule
}

test "a full history makes room by dropping the command that finished first, and no other" {
  set_time_limit(120s)
  var before = busy_rig()
  var done = Entry { ..before.find(1) else panic("it's running"), status: :finished }
  for age in 1..=100_000 {
    done.run.start = -100 - age
    before.finished.insert(-age, done)
  }

  expect rule_broken_from(before, 100, "", state => {
    state.advance(at(100))
    expect state.finished.size() == 100_000 and not state.finished.has(-100_000)
  }) is none

  expect rule_broken_from(before, 100, "", state => {
    state.advance(at(100), keep_finished: 100_001)
    state.finished.remove(-99_999)
  }) == "a finished command is kept as it was"
}

test "a cancel in a full history drops the commands that left first, and never its own" {
  set_time_limit(120s)
  var before = busy_rig()
  _ = before.submit(steady("y", 1, 1), ann, at(50))
  _ = before.cancel(:one(3), ann, at(50))
  done = before.find(3) else panic("it was stopped")
  for id in 4..100_003 { before.finished.insert(id, done) }
  before.submitted = 100_002

  expect rule_broken_from(before, 50, "ann", state => {
    expect state.cancel(:all, ann, at(50)) == [1, 2]
    expect state.finished.size() == 100_000 and state.finished.all().limit(3).keys() == [1, 2, 5]
  }) is none
}

test "the safeguards allow a cancel, but only from a caller who is signed in" {
  (id, now, caller) = (each(1, 2), each(50, 99), each("ann", ""))
  expect rule_broken_from(busy_rig(), now, caller, state => {
    _ = state.cancel(:one(id), ann, at(now))
  }) == if caller == "" { "only a caller who is signed in cancels a command" } else { none }
}

test "the safeguards refuse a cancel at another time, or with the wrong status" {
  id = each(1, 2)
  for time in [49, 51] {
    expect broken_rule(state => {
      _ = state.cancel(:all, ann, at(50))
      _ = state.finished.update(id, entry => {
        entry.cancellation = Cancellation { at: time, by: ann }
      })
    }) == "a command keeps its start until it has finished"
  }

  for status in [Status.finished, if id == 1 { :canceled } else { :stopped }] {
    expect broken_rule(state => {
      _ = state.cancel(:all, ann, at(50))
      state.set_status(id, status)
    }) == "a command's status is what the rig is doing"
  }
}

// At time 50, 1 is running on x, and 2 on y. Once 1 is stopped, 3 starts at 50, 4 at 150, and 5 and
// 6 at 70 and 80. Those two pass 4.
fn rule_broken_by_moving(id: Int, change: fn(edit Run)) -> Text? {
  var before = rig()
  for (axis, running_ma, duration_ms) in [
    ("x", 6, 1000),
    ("y", 1, 70),
    ("x", 6, 100),
    ("z", 6, 100),
    ("y", 1, 10),
    ("y", 1, 10),
  ] {
    _ = before.submit(steady(axis, running_ma, duration_ms), ann, at(0))
  }

  rule_broken_from(before, 50, "ann", state => {
    _ = state.cancel(:one(1), ann, at(50))
    _ = state.queue.update(id, entry => change(edit entry.run))
  })
}

test "the safeguards refuse a move that's late, unsafe or unfair" {
  expect rule_broken_by_moving(4, _ => {}) is none
  expect rule_broken_by_moving(4, run => { run.start = 149 }) == "the supply is never overloaded"
  expect rule_broken_by_moving(6, run => { run.start = 79 }) == "an axis runs its commands in order"
  expect rule_broken_by_moving(4, run => { run.passed_over = each(1, 3) }) == "each pass is counted"

  rule = "a command keeps its start until it has finished"
  expect rule_broken_by_moving(6, run => { run.start = 81 }) == rule
  expect rule_broken_by_moving(6, run => { run.turn = 81 }) == rule
  expect rule_broken_by_moving(3, run => { run.start = 49 }) == rule
  expect rule_broken_by_moving(3, run => { run.turn = 49 }) == rule
  expect rule_broken_by_moving(2, run => { run.start = -1 }) == rule
}

test "the safeguards refuse a move without a cancel, and a cancel behind the clock" {
  expect broken_rule(state => {
    _ = state.queue.update(2, entry => { entry.run.start -= 1 })
  }) == "a command keeps its start until it has finished"

  expect broken_rule(state => { _ = state.cancel(:one(1), ann, at(50)) }, now: 51)
    == "no cancel is made in the past"
}

// An upgrade gave some names one axis key, after their commands had been planned side by side.
test "saved commands that overlap on one axis don't prevent a cancel, and none gets later" {
  var before = rig()
  for (axis, running_ma, duration_ms) in [
    ("z", 6, 30),
    ("x", 1, 100),
    ("x1", 1, 60),
    ("x2", 6, 20),
    ("x", 1, 5),
    ("w", 1, 99),
  ] {
    _ = before.submit(steady(axis, running_ma, duration_ms), ann, at(0))
  }

  for id in 1..=6 {
    _ = before.queue.update(id, entry => {
      entry.run.turn = 0
      entry.run.passed_over = [0, 0, 0, 1, 1, 0][id - 1]
      if id is 3 | 4 { entry.run.axis_key = "x" }
    })
  }

  expect rule_broken_from(before, 10, "ann", state => {
    _ = state.cancel(:one(1), ann, at(10))
    expect state.unfinished_runs().map(run => run.start) == [0, 0, 30, 100, 0]
  }) is none
}

test "the safeguards refuse to put a canceled command back in the queue" {
  var before = busy_rig()
  queued = before.find(2) else panic("it's queued")
  _ = before.cancel(:one(2), ann, at(50))
  expect rule_broken_from(before, 50, "ann", state => {
    state.finished.remove(2)
    state.queue.insert(2, queued)
  }) == "a command keeps its start until it has finished"
}

// A rig that was sent `commands` at time 0.
fn rig_with(commands: [Command]) -> State {
  var state = rig()
  for command in commands { _ = state.submit(command, ann, at(0)) }
  state
}

fn State.rows(self) -> List<(Int, Entry)> { @queue.all().to_list() + @finished.all().to_list() }

// Why an extension is refused, if it is. Either way, nothing else may change. The safeguards have
// to allow one that isn't.
fn State.refusal(self, id: Int, by_ms: RunLength, now: Int) -> CannotExtend? {
  var after = copy self
  _ = after.extend(id, by_ms, at(now)) catch e {
    expect after.rows() == @rows() and after.rig_time == @rig_time
    return e
  }

  var expected = @as_of(at(now))
  _ = expected.queue.update(id, entry => { entry.run.command.duration_ms += by_ms })
  expect after.rows() == expected.rows()
  expect rule_broken_from(self, now, "ann", state => { _ = state.extend(id, by_ms, at(now)) })
    is none
  none
}

test "a command can be extended until the millisecond that it ends, and to 30 days" {
  state = rig_with([steady("x", 1, 100)])
  expect state.refusal(1, 1, 99) is none
  expect state.refusal(1, 1, 100) == :has_left(:finished)
  expect state.refusal(2, 1, 0) == :unknown
  expect state.refusal(1, 2_591_999_900, 0) is none
  expect state.refusal(1, each(2_591_999_901, 2_592_000_000), 0) == :too_long
}

test "an extension may fill the supply, up to a spike that's planned later" {
  spike = motor("y", (5, 1), (1, 50))
  state = rig_with([steady("x", 6, 100), steady("y", 4, 200), spike])
  expect state.refusal(1, 100, 50) is none
  expect state.refusal(1, 101, 50) == :overloads(11)
}

test "an extension doesn't run into the next command on its axis, even with no current" {
  state = rig_with([steady("x", 0, 100), steady(" X", 0, 100), steady("x", 0, 100)])
  expect [1, 2, 3].map(id => state.refusal(id, 1, 0)) == [:axis_needed(2), :axis_needed(3), none]
}

test "a duration may grow inside its spike, if the supply has room for its current" {
  first = motor("x", (2, 100), (5, 10))
  expect rig_with([first, steady("x", 9, 5)]).refusal(1, 90, 0) is none
  expect rig_with([first, steady("x", 9, 5)]).refusal(1, 91, 0) == :axis_needed(2)
  expect rig_with([first, steady("y", 8, 5)]).refusal(1, 1, 0) == :overloads(13)
}

test "a running current that has dropped to a lower spike's isn't taken up again" {
  spike_ma = each(0, 4, 5, 6)
  state = rig_with([motor("x", (spike_ma, 100), (5, 10))])
  expect state.refusal(1, 200, 10) is none
  expect state.refusal(1, 200, 11) == if spike_ma < 5 { :current_has_dropped } else { none }
}

// Command 3 has its turn at 100, and waits for current until 200.
fn rig_with_gap() -> State {
  rig_with([steady("x", 1, 100), steady("y", 6, 200), steady("x", 6, 10)])
}

test "an extension may reach the next command's turn, but not pass it" {
  var state = rig_with_gap()
  expect state.refusal(1, 1, 0) == :axis_needed(3)

  _ = state.queue.update(3, entry => { entry.run.turn = 150 })  // A cancel can leave it so.
  expect state.refusal(1, 50, 0) is none and state.refusal(1, 51, 0) == :axis_needed(3)
}

test "an extension may reach the start of a command that was saved without a turn" {
  var state = rig_with_gap()
  _ = state.queue.update(3, entry => { entry.run.turn = 0 })
  expect state.refusal(1, 100, 0) is none and state.refusal(1, 101, 0) == :axis_needed(3)
}

test "saved commands that overlap on one axis can't be made to overlap more" {
  var state = rig_with([steady("x", 1, each(50, 150)), steady("y", 1, 100)])
  _ = state.queue.update(2, entry => { entry.run.axis_key = "x" })
  (shorter, longer) = if state.find(1)?.end() == 50 { (1, 2) } else { (2, 1) }
  expect state.refusal(shorter, 1, 0) == :axis_needed(longer)
  expect state.refusal(longer, 1, 0) is none
}

fn State.force_extension(edit self, id: Int, by_ms: Int) {
  _ = @queue.update(id, entry => { entry.run.command.duration_ms += by_ms })
  @extensions += 1
}

test "the safeguards refuse an extension that's unsafe, unfair or too late" {
  dropped = motor("x", (4, 100), (5, 10))
  for (before, now, rule) in [
    (rig_with([steady("x", 6, 100), steady("y", 5, 1)]), 0, "the supply is never overloaded"),
    (rig_with([steady("x", 1, 100), steady("x", 1, 1)]), 0, "an axis runs its commands in order"),
    (rig_with_gap(), 0, "a turn comes once the axis is free"),
    (rig_with([steady("x", 1, 100)]), 100, "an extended command has had no break"),
    (rig_with([dropped]), 11, "an extended command has had no break"),
  ] {
    expect rule_broken_from(before, now, "ann", state => state.force_extension(1, 1)) == rule
  }

  expect rule_broken_from(busy_rig(), 50, "", state => state.force_extension(2, 1))
    == "only a caller who is signed in extends a command"
}

test "the safeguards refuse any other change to what was asked, and an extension that isn't counted" {
  rule = "a command keeps its start until it has finished"
  expect broken_rule(state => state.force_extension(2, -1)) == rule
  expect broken_rule(state => {
    state.force_extension(2, 1)
    _ = state.queue.update(2, entry => { entry.run.command.spike_ms += 1 })
  }) == rule

  expect broken_rule(state => {
    state.force_extension(2, 1)
    state.extensions -= 1
  }) == rule
}

// A slow model of the spec, which steps through time a millisecond at a time. It calls none of the
// code, and forgets no command. One that's cut short has only the draws that it made.
data Planned {
  asked: Command,
  axis: Int,
  draws: List<Int>,
  turn: Int,
  start: Int,
  canceled_at: Int? = none,
  passed_by_then: Int = 0,
}

fn Planned.never_runs(self) -> Bool { @canceled_at is some(time) and time < @start }

fn Planned.end(self) -> Int { @canceled_at else (@start + @draws.size) }

fn Planned.status(self, now: Int) -> Status {
  if @canceled_at is not none {
    return if @never_runs() { :canceled } else { :stopped }
  }

  if now < @start { :queued } else if now < @end() { :running } else { :finished }
}

fn times_passed(history: [Planned], i: Int) -> Int {
  one = history[i]
  if one.canceled_at is not none { return one.passed_by_then }
  history[i + 1..].count(later => one.turn <= later.start < one.start and not later.never_runs())
}

// When the last of `earlier` on this axis ends, or `now` if that's later.
fn axis_free(earlier: [Planned], axis: Int, now: Int) -> Int {
  max(
    now,
    earlier.last_where(other => other.axis == axis and not other.never_runs())?.end() else now,
  )
}

// Whether the rules are kept, now that command `placed` has been given a start.
fn is_legal(history: [Planned], placed: Int, limit_ma: Int) -> Bool {
  new = history[placed]
  for i, other in history {
    if other.axis != new.axis or other.never_runs() { continue }
    if i < placed and new.start < other.end() { return false }
    if i > placed and other.start < new.end() { return false }
  }

  for time in new.start..new.end() {
    if history.sum(one => one.draws.get(time - one.start) else 0) > limit_ma { return false }
  }

  every i in 0..history.size { times_passed(history, i) <= 10 }
}

fn give_first_start(edit history: List<Planned>, i: Int, now: Int) {
  history[i].start = now
  while not is_legal(history, i, 10) { history[i].start += 1 }
}

// Returns the numbers of the commands that it cancels or stops.
fn cancel_where(
  edit history: List<Planned>,
  now: Int,
  is_meant: fn(Int, Planned) -> Bool,
) -> List<Int> {
  all = List.filled_by(history.size, i => i)
  gone =
    all.filter(i => history[i].status(now) is :queued | :running and is_meant(i + 1, history[i]))
  for i in gone { history[i].passed_by_then = times_passed(history, i) }
  for i in gone {
    history[i].canceled_at = now
    history[i].draws.truncate(max(now - history[i].start, 0))
  }

  if gone.is_empty() { return [] }
  queued = all.filter(i => history[i].status(now) is :queued)
  for i in queued.sorted_by(i => (history[i].start, i)) {
    give_first_start(edit history, i, now)
    history[i].turn = min(history[i].turn, axis_free(history[..i], history[i].axis, now))
    while times_passed(history, i) > 10 { history[i].turn += 1 }
  }

  gone.map(i => i + 1)
}

// Returns whether the command, which is `by_ms` longer if so, still keeps every rule.
fn extend_if_legal(edit history: List<Planned>, i: Int, by_ms: Int, now: Int) -> Bool {
  var trial = copy history
  trial[i].asked.duration_ms += by_ms
  trial[i].draws = draws_of(trial[i].asked)
  (was, longer) = (history[i], trial[i])
  elapsed = max(now - was.start, 0)
  is_allowed = was.status(now) is :queued | :running
    and longer.draws.first_items(elapsed) == was.draws.first_items(elapsed)
    and is_legal(trial, i, 10)
    and trial[i + 1..].all(later => {
      later.axis != was.axis or later.never_runs() or longer.end() <= later.turn
    })

  if is_allowed { history = trial }
  is_allowed
}

type Axis = Int where 0 <= it <= 3
type Current = Int where 0 <= it <= 11
type Length = Int where 1 <= it <= 24
type Pause = Int where -3 <= it <= 12   // A negative one sets the clock back.
type Repeats = Int where 1 <= it <= 12  // Enough to reach the bound on passing.

data Burst {
  pause: Pause,
  repeats: Repeats,
  axis: Axis,
  spike_ma: Current,
  spike_ms: Length?,
  running_ma: Current,
  duration_ms: Length,
}

fn draws_of(asked: Command) -> List<Int> {
  var draws = List.filled(asked.duration_ms, Int(asked.running_ma))
  for i in 0..asked.spike_ms {
    if i == draws.size { draws.push(0) }
    draws[i] = max(draws[i], asked.spike_ma)
  }

  draws
}

fn Burst.command(self) -> Command {
  motor("axis {@axis}", (@spike_ma, @spike_ms else 0), (@running_ma, @duration_ms))
}

// The rig beside its model. Each step is also put to the safeguards.
type Pair { state: State = rig(), history: List<Planned> = [], clock: Int = 0, now: Int = 0 }

fn Pair.pause(edit self, pause: Int) {
  @clock += pause
  @now = max(@now, @clock)
  expect rule_broken_from(@state, @clock, "", after => after.advance(at(@clock))) is none
  @state.advance(at(@clock))
}

fn Pair.submit(edit self, burst: Burst) {
  @pause(burst.pause)
  asked = burst.command()
  if draws_of(asked).any(draw => draw > 10) {
    expect @state.submit(burst.command(), ann, at(@clock)) fails plan.OverLimit { .. }
    return
  }

  for _ in 0..burst.repeats {
    turn = axis_free(@history, burst.axis, @now)
    @history.push(Planned { asked, axis: burst.axis, draws: draws_of(asked), turn, start: @now })
    give_first_start(edit @history, @history.size - 1, @now)
    expect rule_broken_from(@state, @clock, "ann", after => {
      _ = after.submit(burst.command(), ann, at(@clock))
    }) is none

    expect @state.submit(burst.command(), ann, at(@clock)).0 == @history.size
  }

  @compare()
}

fn Pair.cancel(edit self, target: Target) {
  ids = cancel_where(edit @history, @now, (id, planned) => match target {
    :one(meant) => id == meant
    :axis(key) => key == "axis {planned.axis}"
    :all => true
  })

  before = copy @state
  expect rule_broken_from(before, @clock, "ann", after => {
    _ = after.cancel(target, ann, at(@clock))
  }) is none

  expect @state.cancel(target, ann, at(@clock)) == ids
  @compare()
}

fn Pair.extend(edit self, id: Int, by_ms: RunLength) {
  is_allowed = extend_if_legal(edit @history, id - 1, by_ms, @now)
  expect (@state.refusal(id, by_ms, @clock) is none) == is_allowed
  if is_allowed { _ = @state.extend(id, by_ms, at(@clock)) }
  @compare()
}

fn Pair.compare(self) {
  for i, planned in @history {
    entry = @state.find(i + 1) else panic("a command is lost")
    expect (entry.run.turn, entry.run.start, entry.end())
      == (planned.turn, planned.start, planned.end())
    expect entry.run.passed_over == times_passed(@history, i)
    expect entry.status == planned.status(@now) and entry.run.command == planned.asked
  }
}

test "each command gets the first start at which a slow model finds every rule kept" (
  bursts: [Burst; 6],
) {
  set_time_limit(120s)
  var pair = Pair {}
  for burst in bursts { pair.submit(burst) }
}

// Bursts of short, small commands among a few long or large ones, so that passes reach their bound.
fn crowded_burst(edit rng: random.Rng) -> Burst {
  is_small = rng.below(3) == 0
  Burst {
    pause: max(rng.below(7) - 4, 0),
    repeats: if is_small { 4 + rng.below(9) } else { 1 },
    axis: rng.below(4),
    spike_ma: rng.below(if is_small { 4 } else { 11 }),
    spike_ms: if rng.below(2) == 0 { 1 + rng.below(3) } else { none },
    running_ma: rng.below(if is_small { 7 } else { 11 }),
    duration_ms: 1 + rng.below(if is_small { 2 } else { 24 }),
  }
}

test "whatever is canceled, the rest move up as in a slow model" (seed: u64) {
  set_time_limit(120s)
  var pair = Pair {}, rng = random.new(seed)
  for _ in 0..5 {
    for _ in 0..4 { pair.submit(crowded_burst(edit rng)) }
    for _ in 0..3 {
      pair.pause(rng.below(7) - 3)
      pair.cancel(match rng.below(20) {
        0 => :all
        1 | 2 => :axis("axis {rng.below(4)}")
        3..=9 => :one(1 + rng.below(pair.history.size))
        else => :one(rng.choice(pair.state.queue.all().limit(4).keys()) else 0)
      })
    }
  }
}

test "an extension is allowed just when a slow model finds every rule kept" (seed: u64) {
  set_time_limit(120s)
  var pair = Pair {}, rng = random.new(seed)
  for _ in 0..8 {
    for _ in 0..2 {
      var burst = crowded_burst(edit rng)
      if rng.below(3) == 0 {
        burst = Burst { ..burst, repeats: 1, spike_ms: 24, duration_ms: 1 + rng.below(6) }
      }

      pair.submit(burst)
    }

    for _ in 0..4 {
      pair.pause(rng.below(9) - 3)
      any_id = 1 + rng.below(pair.history.size)
      oldest = pair.state.queue.all().limit(if rng.below(2) == 0 { 3 } else { 99 }).keys()
      id = rng.choice(oldest + [any_id]) else any_id
      if rng.below(6) == 0 { pair.cancel(:one(id)) } else { pair.extend(id, 1 + rng.below(8)) }
    }
  }
}
