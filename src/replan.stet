// Moves the queued commands up after a cancel. Times are milliseconds since 1970.
//
// They're taken in order of planned start, and each is fitted among those that were taken before
// it. The rest can't be in its way. They start no sooner than it was to, and from then on it draws
// no more than it would have. Nor can it pass one of them that it wasn't passing already.
import ./command { Milliamps, Run, max_passes }
import ./plan { Closed }
import ./supply { Span }

// When command `id` starts, or did.
pub data Start { id: Int, at: Int }

// `runs` are the unfinished commands in order of start, and `ids` are their numbers. `counted` is
// every start from `now` on that their `passed_over` allows for, including any that was just
// canceled. Returns the runs in the same order.
pub fn move_up(
  ids: [Int],
  runs: [Run],
  counted: [Start],
  now: Int,
  limit_ma: Milliamps,
) -> List<Run> {
  var draft = Draft { now, limit_ma, starts: counted.filter(start => start.at == now) }
  for i, run in runs {
    if run.start <= now {
      draft.add(ids[i], run)
    } else {
      passed_earlier = run.passed_over - times_passed(counted, ids[i], run.turn, run.start)
      draft.move_up(ids[i], run, passed_earlier)
    }
  }

  draft.runs
}

fn times_passed(starts: [Start], id: Int, turn: Int, start: Int) -> Int {
  starts.count(later => later.id > id and turn <= later.at < start)
}

// The part of the plan that has been gone through.
type Draft {
  now: Int,
  limit_ma: Milliamps,
  ids: List<Int> = [],
  runs: List<Run> = [],

  // These are from `now` on. A start at `now` counts even if that command has been stopped.
  starts: List<Start>,
  spans: List<Span> = [],
  axis_ends: Map<Text, Int> = Map(),
}

fn Draft.add(edit self, id: Int, run: Run) {
  supply.add(edit @spans, @now, run)
  @axis_ends[run.axis_key] = run.end()
  @ids.push(id)
  @runs.push(run)
}

// `passed_earlier` is how many commands passed this one before `now`.
fn Draft.move_up(edit self, id: Int, run: Run, passed_earlier: Int) {
  axis_free = @axis_ends.get(run.axis_key) else @now
  closed = @closed_to(id)
  start = plan.first_fit(@spans, closed, run.command, axis_free, @limit_ma, proof_only(@runs))
  room = max_passes - passed_earlier - times_passed(@starts, id, run.turn, start)
  turn = earliest_turn(@starts, id, min(axis_free, run.turn), min(start, run.turn), room)
  passed_over = passed_earlier + times_passed(@starts, id, turn, start)

  @count_passes(id, start)
  @starts.push(Start { id, at: start })
  @add(id, Run { ..run, start, turn, passed_over })
}

// The waits of the commands that were submitted before `id`, and can't be passed again.
fn Draft.closed_to(self, id: Int) -> List<Closed> {
  var stretches = List<Closed>()
  for i, run in @runs {
    if run.passed_over == max_passes and @ids[i] < id {
      stretches.push(Closed { from: run.turn, to: run.start })
    }
  }

  stretches.sort_by_int(stretch => stretch.from)
  stretches
}

fn Draft.count_passes(edit self, id: Int, start: Int) {
  for i, edit run in @runs {
    if run.is_passed_by(start) and @ids[i] < id { run.passed_over += 1 }
  }
}

// The first instant from `from` on that has at most `room` later commands' starts between it and
// `to`.
fn earliest_turn(starts: [Start], id: Int, from: Int, to: Int, room: Int) -> Int {
  var passes = starts.filter(later => later.id > id and from <= later.at < to)
  if passes.size <= room { return from }
  passes.sort_by_int(pass => pass.at)
  passes[passes.size - room - 1].at + 1
}
