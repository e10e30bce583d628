// Decides when each command starts. A new command takes the earliest start that the rules allow,
// and moves none that are already planned. Only a cancel does that (replan.stet). Times are
// milliseconds since 1970.
import ./command { Command, Milliamps, Run, max_passes }
import ./guarantees { over_at }
import ./supply { Span, drawn, end_of, is_profile, total_drawn }

// The command would overload the supply with nothing else running.
pub data OverLimit { needs_ma: Int, limit_ma: Int }

pub fn check_limit(command: Command, limit_ma: Milliamps) {
  if command.peak_ma() > limit_ma { fail OverLimit { needs_ma: command.peak_ma(), limit_ma } }
}

// Whether the supply can carry `command` from `start`, on top of `runs`.
pub spec fn fits(runs: [Run], command: Command, start: Int, limit_ma: Int) -> Bool {
  every at in start..start + max(command.spike_ms, command.duration_ms) {
    total_drawn(runs, at) + drawn(command, start, at) <= limit_ma
  }
}

pub spec fn is_within_limit(runs: [Run], from: Int, limit_ma: Int) -> Bool {
  every at: Int {
    if at >= from { total_drawn(runs, at) <= limit_ma }
  }
}

// Whether a later command that starts at `start` passes `run` over.
pub spec fn passes(start: Int, run: Run) -> Bool { run.turn <= start and start < run.start }

// Whether `run` is what `was` becomes once another command is given `start`. It stays where it is,
// and its count goes up if that's a pass.
pub spec fn is_after_start(run: Run, was: Run, start: Int, is_of_later_command: Bool) -> Bool {
  run.command == was.command
    and run.axis_key == was.axis_key
    and run.start == was.start
    and run.turn == was.turn
    and run.passed_over
      == was.passed_over + (if is_of_later_command and passes(start, was) { 1 } else { 0 })
}

// Whether `turn` is the later of `now` and the end of the last run on the command's axis.
spec fn is_turn(runs: [Run], command: Command, now: Int, turn: Int) -> Bool {
  turn >= now
    and every run in runs { run.axis_key != command.axis_key() or over_at(run) <= turn }
    and (turn == now
      or any run in runs { run.axis_key == command.axis_key() and over_at(run) == turn })
}

// Whether starting `command` at `start` is fair to `run`, which was submitted before it.
pub spec fn keeps_its_turn(run: Run, command: Command, start: Int) -> Bool {
  if run.axis_key == command.axis_key() {
    start >= run.start + max(run.command.spike_ms, run.command.duration_ms)
  } else {
    not passes(start, run) or run.passed_over < 10
  }
}

// Adds `command` to the end of `runs`, which are the unfinished commands in the order they were
// submitted.
pub fn add(edit runs: List<Run>, command: Command, now: Int, limit_ma: Milliamps) {
  // A command is refused just when it's over the limit on its own, and then nothing changes.
  claim fails == any at: Int { drawn(command, 0, at) > limit_ma }
  claim if fails { runs == old runs }

  spec size = (old runs).size
  claim if succeeds {
    runs.size == size + 1
      and runs[size].command == command
      and runs[size].axis_key == command.axis_key()
      and is_turn(old runs, command, now, runs[size].turn)
      and runs[size].start >= runs[size].turn
      and runs[size].passed_over == 0
  }

  // A plan that's within the limit stays so, at every instant.
  claim if is_within_limit(old runs, now, limit_ma) { is_within_limit(runs, now, limit_ma) }

  // No earlier command moves or loses its turn, and each time that one is passed is counted.
  claim if succeeds {
    every i, earlier in old runs {
      runs[i].command == earlier.command
        and runs[i].axis_key == earlier.axis_key
        and runs[i].start == earlier.start
        and runs[i].turn == earlier.turn
        and keeps_its_turn(earlier, command, runs[size].start)
        and runs[i].passed_over
          == earlier.passed_over + (if passes(runs[size].start, earlier) { 1 } else { 0 })
        and runs[i].passed_over <= 10
    }
  }

  // The command waits no longer than it has to.
  claim if succeeds {
    every sooner in now..runs[size].start {
      not fits(old runs, command, sooner, limit_ma)
        or any earlier in old runs { not keeps_its_turn(earlier, command, sooner) }
    }
  }

  check_limit(command, limit_ma)

  turn = turn_of(runs, command, now)
  start = earliest_start(runs, command, turn, limit_ma)
  count_passes(edit runs, start)
  runs.push(Run { ..Run(command, start), turn })
}

fn count_passes(edit runs: List<Run>, start: Int) {
  proved require not is_closed(runs, start)
  claim every at: Int { total_drawn(runs, at) == total_drawn(old runs, at) }
  claim runs.size == (old runs).size
  claim every i, run in old runs {
    runs[i].command == run.command
      and runs[i].axis_key == run.axis_key
      and runs[i].start == run.start
      and runs[i].turn == run.turn
      and runs[i].passed_over == run.passed_over + (if passes(start, run) { 1 } else { 0 })
  }

  for edit run in runs {
    if run.is_passed_by(start) { run.passed_over += 1 }
  }
}

// When `command` is free of its own axis.
fn turn_of(runs: [Run], command: Command, now: Int) -> Int {
  claim is_turn(runs, command, now, result)

  axis = command.axis_key()
  var turn = now
  for run in runs {
    if run.axis_key == axis { turn = max(turn, run.end()) }
  }

  turn
}

// The wait of a run that has been passed as often as it may be. No new command starts in it. It
// doesn't include `to`.
pub data Closed { from: Int, to: Int }

pub spec fn is_in(stretches: [Closed], at: Int) -> Bool {
  any stretch in stretches { stretch.from <= at < stretch.to }
}

spec fn is_closed(runs: [Run], at: Int) -> Bool {
  any run in runs { run.passed_over >= 10 and passes(at, run) }
}

pub spec fn is_in_order(stretches: [Closed]) -> Bool {
  every j in 0..stretches.size {
    every i in 0..j { stretches[i].from <= stretches[j].from }
  }
}

fn closed_stretches(runs: [Run]) -> List<Closed> {
  claim is_in_order(result)
  claim every at: Int { is_in(result, at) == is_closed(runs, at) }

  var stretches = List<Closed>()
  for run in runs {
    if run.passed_over == max_passes { stretches.push(Closed { from: run.turn, to: run.start }) }
  }

  stretches.sort_by_int(stretch => stretch.from)
  stretches
}

// The first instant from `from` on that's in no stretch. The first `behind` of them are known to be
// over by then, so a search that only goes forward reads each one once.
fn first_open(stretches: [Closed], edit behind: Int, from: Int) -> Int {
  proved require is_in_order(stretches) and 0 <= behind <= stretches.size
  proved require every i in 0..behind { stretches[i].to <= from }
  claim result >= from and not is_in(stretches, result)
  claim every at in from..result { is_in(stretches, at) }
  claim 0 <= behind <= stretches.size and every i in 0..behind { stretches[i].to <= result }

  var open = from
  while behind < stretches.size and stretches[behind].from <= open {
    open = max(open, stretches[behind].to)
    behind += 1
  }

  open
}

fn earliest_start(runs: [Run], command: Command, from: Int, limit_ma: Milliamps) -> Int {
  proved require command.peak_ma() <= limit_ma
  claim result >= from and fits(runs, command, result, limit_ma) and not is_closed(runs, result)
  claim every earlier in from..result {
    not fits(runs, command, earlier, limit_ma) or is_closed(runs, earlier)
  }

  first_fit(
    supply.profile(runs, from),
    closed_stretches(runs),
    command,
    from,
    limit_ma,
    proof_only(runs),
  )
}

// The first start from `from` on that's in no closed stretch, and at which the command fits on top
// of `spans`, which are the profile of `runs`.
//
// A command never draws more than it did earlier on. So if it overloads a span, any later start
// before that span's end would too, and one pass over the spans is enough.
pub fn first_fit(
  spans: [Span],
  closed: [Closed],
  command: Command,
  from: Int,
  limit_ma: Milliamps,
  runs: ProofOnly<List<Run>>,
) -> Int {
  spec origin = if spans.size == 0 { from } else { spans[0].from }
  proved require origin <= from and is_profile(spans, runs, origin)
  proved require is_in_order(closed) and command.peak_ma() <= limit_ma
  claim result >= from and fits(runs, command, result, limit_ma) and not is_in(closed, result)
  claim every earlier in from..result {
    not fits(runs, command, earlier, limit_ma) or is_in(closed, earlier)
  }

  var behind = 0
  var start = first_open(closed, edit behind, from)
  over = spans.partition_point(span => span.to <= start)
  for done in over..spans.size {
    invariant from <= start
    invariant every at in start..end_of(spans[..done], origin) {
      if at < start + command.length_ms() {
        total_drawn(runs, at) + drawn(command, start, at) <= limit_ma
      }
    }

    span = spans[done]
    if span.to <= start { continue }
    elapsed = max(span.from - start, 0)
    if elapsed < command.length_ms() and span.total_ma + command.draw_after(elapsed) > limit_ma {
      prove every earlier in start..span.to { not fits(runs, command, earlier, limit_ma) } by {
        spec at = max(earlier, span.from)
        prove total_drawn(runs, at) + drawn(command, earlier, at) > limit_ma
      }

      start = first_open(closed, edit behind, span.to)
    }
  }

  start
}
