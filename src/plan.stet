// Decides when each command starts. A new command takes the earliest start that the rules allow,
// and commands that are already planned never move. Times are milliseconds since 1970.
import ./command { Command, Milliamps, Run, max_passes }
import ./supply { drawn, end_of, total_drawn }

// The command would overload the supply with nothing else running.
pub data OverLimit { needs_ma: Int, limit_ma: Int }

// Whether the supply can carry `command` from `start`, on top of `runs`.
spec fn fits(runs: [Run], command: Command, start: Int, limit_ma: Int) -> Bool {
  every at in start..start + max(command.spike_ms, command.duration_ms) {
    total_drawn(runs, at) + drawn(command, start, at) <= limit_ma
  }
}

spec fn is_within_limit(runs: [Run], from: Int, limit_ma: Int) -> Bool {
  every at: Int {
    if at >= from { total_drawn(runs, at) <= limit_ma }
  }
}

// Whether starting `command` at `start` is fair to `run`, which was submitted before it.
pub spec fn keeps_its_turn(run: Run, command: Command, start: Int) -> Bool {
  if run.axis_key == command.axis_key() {
    start >= run.start + max(run.command.spike_ms, run.command.duration_ms)
  } else {
    start >= run.start or run.passed_over < 10
  }
}

// Adds `command` to the end of `runs`, which are the unfinished commands in the order they were
// submitted.
pub fn add(edit runs: List<Run>, command: Command, now: Int, limit_ma: Milliamps) {
  // A command is refused just when it's over the limit on its own, and then nothing changes.
  claim fails == any at: Int { drawn(command, 0, at) > limit_ma }
  claim if fails { runs == old runs }

  spec size = (old runs).size
  claim if succeeds {
    runs.size == size + 1
      and runs[size].command == command
      and runs[size].axis_key == command.axis_key()
      and runs[size].start >= now
      and runs[size].passed_over == 0
  }

  // A plan that's within the limit stays so, at every instant.
  claim if is_within_limit(old runs, now, limit_ma) { is_within_limit(runs, now, limit_ma) }

  // No earlier command moves or loses its turn, and each time that one is passed is counted.
  claim if succeeds {
    every i, earlier in old runs {
      runs[i].command == earlier.command
        and runs[i].axis_key == earlier.axis_key
        and runs[i].start == earlier.start
        and keeps_its_turn(earlier, command, runs[size].start)
        and runs[i].passed_over
          == earlier.passed_over + (if runs[size].start < earlier.start { 1 } else { 0 })
        and runs[i].passed_over <= 10
    }
  }

  // The command waits no longer than it has to.
  claim if succeeds {
    every sooner in now..runs[size].start {
      not fits(old runs, command, sooner, limit_ma)
        or any earlier in old runs { not keeps_its_turn(earlier, command, sooner) }
    }
  }

  if command.peak_ma() > limit_ma { fail OverLimit { needs_ma: command.peak_ma(), limit_ma } }

  start = earliest_fit(runs, command, first_turn(runs, command, now), limit_ma)
  count_passes(edit runs, start)
  runs.push(Run(command, start))
}

fn count_passes(edit runs: List<Run>, start: Int) {
  proved require every run in runs { run.start <= start or run.passed_over < max_passes }
  claim every at: Int { total_drawn(runs, at) == total_drawn(old runs, at) }
  claim runs.size == (old runs).size
  claim every i, run in old runs {
    runs[i].command == run.command
      and runs[i].axis_key == run.axis_key
      and runs[i].start == run.start
      and runs[i].passed_over == run.passed_over + (if start < run.start { 1 } else { 0 })
  }

  for edit run in runs {
    if start < run.start { run.passed_over += 1 }
  }
}

// The earliest start that's fair to `runs`, whatever the current.
fn first_turn(runs: [Run], command: Command, now: Int) -> Int {
  claim result >= now
  claim every run in runs { keeps_its_turn(run, command, result) }
  claim result == now or any run in runs { not keeps_its_turn(run, command, result - 1) }

  axis = command.axis_key()
  var turn = now
  for run in runs {
    if run.axis_key == axis { turn = max(turn, run.end()) }
    if run.passed_over == max_passes { turn = max(turn, run.start) }
  }

  turn
}

// A command never draws more than it did earlier on. So if it overloads a span, any later start
// before that span's end would too, and one pass over the spans is enough.
fn earliest_fit(runs: [Run], command: Command, from: Int, limit_ma: Milliamps) -> Int {
  proved require command.peak_ma() <= limit_ma
  claim result >= from and fits(runs, command, result, limit_ma)
  claim every earlier in from..result { not fits(runs, command, earlier, limit_ma) }

  spans = supply.profile(runs, from)
  var start = from
  for done, span in spans {
    invariant from <= start <= end_of(spans[..done], from)
    invariant every at in start..end_of(spans[..done], from) {
      if at < start + command.length_ms() {
        total_drawn(runs, at) + drawn(command, start, at) <= limit_ma
      }
    }

    elapsed = span.from - start
    if elapsed < command.length_ms() and span.total_ma + command.draw_after(elapsed) > limit_ma {
      prove every earlier in start..span.to { not fits(runs, command, earlier, limit_ma) } by {
        spec at = max(earlier, span.from)
        prove total_drawn(runs, at) + drawn(command, earlier, at) > limit_ma
      }

      start = span.to
    }
  }

  start
}
