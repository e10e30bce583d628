// A slow model of the spec, which steps through time a millisecond at a time. It calls none of the
// code, and forgets no command. against_model.tests compares the rig with it.
import ./command { Command }
import ./state { Status }

// A command that's cut short has only the draws that it made.
pub data Planned {
  asked: Command,
  axis: Int,
  draws: List<Int>,
  turn: Int,
  start: Int,
  canceled_at: Int? = none,
  passed_by_then: Int = 0,
}

pub fn draws_of(asked: Command) -> List<Int> {
  var draws = List.filled(asked.duration_ms, Int(asked.running_ma))
  for i in 0..asked.spike_ms {
    if i == draws.size { draws.push(0) }
    draws[i] = max(draws[i], asked.spike_ma)
  }

  draws
}

fn Planned.never_runs(self) -> Bool { @canceled_at is some(time) and time < @start }

pub fn Planned.end(self) -> Int { @canceled_at else (@start + @draws.size) }

pub fn Planned.status(self, now: Int) -> Status {
  if @canceled_at is not none {
    return if @never_runs() { :canceled } else { :stopped }
  }

  if now < @start { :queued } else if now < @end() { :running } else { :finished }
}

pub fn times_passed(history: [Planned], i: Int) -> Int {
  one = history[i]
  if one.canceled_at is not none { return one.passed_by_then }
  history[i + 1..].count(later => one.turn <= later.start < one.start and not later.never_runs())
}

// When the last of `earlier` on this axis ends, or `now` if that's later.
pub fn axis_free(earlier: [Planned], axis: Int, now: Int) -> Int {
  max(
    now,
    earlier.last_where(other => other.axis == axis and not other.never_runs())?.end() else now,
  )
}

// Whether the rules are kept, now that command `placed` has been given a start.
fn is_legal(history: [Planned], placed: Int, limit_ma: Int) -> Bool {
  new = history[placed]
  for i, other in history {
    if other.axis != new.axis or other.never_runs() { continue }
    if i < placed and new.start < other.end() { return false }
    if i > placed and other.start < new.end() { return false }
  }

  for time in new.start..new.end() {
    if history.sum(one => one.draws.get(time - one.start) else 0) > limit_ma { return false }
  }

  every i in 0..history.size { times_passed(history, i) <= 10 }
}

pub fn give_first_start(edit history: List<Planned>, i: Int, now: Int) {
  history[i].start = now
  while not is_legal(history, i, 10) { history[i].start += 1 }
}

// Returns the numbers of the commands that it cancels or stops.
pub fn cancel_where(
  edit history: List<Planned>,
  now: Int,
  is_meant: fn(Int, Planned) -> Bool,
) -> List<Int> {
  all = List.filled_by(history.size, i => i)
  gone =
    all.filter(i => history[i].status(now) is :queued | :running and is_meant(i + 1, history[i]))
  for i in gone { history[i].passed_by_then = times_passed(history, i) }
  for i in gone {
    history[i].canceled_at = now
    history[i].draws.truncate(max(now - history[i].start, 0))
  }

  if gone.is_empty() { return [] }
  queued = all.filter(i => history[i].status(now) is :queued)
  for i in queued.sorted_by(i => (history[i].start, i)) {
    give_first_start(edit history, i, now)
    history[i].turn = min(history[i].turn, axis_free(history[..i], history[i].axis, now))
    while times_passed(history, i) > 10 { history[i].turn += 1 }
  }

  gone.map(i => i + 1)
}

// Returns whether the command, which is `by_ms` longer if so, still keeps every rule.
pub fn extend_if_legal(edit history: List<Planned>, i: Int, by_ms: Int, now: Int) -> Bool {
  var trial = copy history
  trial[i].asked.duration_ms += by_ms
  trial[i].draws = draws_of(trial[i].asked)
  (was, longer) = (history[i], trial[i])
  elapsed = max(now - was.start, 0)
  is_allowed = was.status(now) is :queued | :running
    and longer.draws.first_items(elapsed) == was.draws.first_items(elapsed)
    and is_legal(trial, i, 10)
    and trial[i + 1..].all(later => {
      later.axis != was.axis or later.never_runs() or longer.end() <= later.turn
    })

  if is_allowed { history = trial }
  is_allowed
}
