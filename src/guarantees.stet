// What's proved of the stored rig, whichever route or job changes it. A new rig is valid, and
// `State.rules` has every change prove that it stays so. None of this runs.
import ./command { Command, Run }
import ./plan { keeps_its_turn, passes }
import ./state { Entry, State, Status }
import ./supply { drawn }

pub spec fn is_valid(state: State) -> Bool {
  has_true_statuses(state)
    and is_within_limit(state)
    and is_numbered(state)
    and has_true_axis_keys(state)
    and keeps_axes_in_order(state)
}

// The instant at which a run's spike and its duration are both over.
pub spec fn over_at(run: Run) -> Int {
  run.start + max(run.command.spike_ms, run.command.duration_ms)
}

pub spec fn is_doing(run: Run, status: Status, at: Int) -> Bool {
  match status {
    :queued => at < run.start
    :running => run.start <= at < over_at(run)
    :finished => over_at(run) <= at
    :canceled | :stopped => false
  }
}

// Each command's status is true at the rig's time, and it's in the table for that status.
pub spec fn has_true_statuses(state: State) -> Bool {
  every id: Int {
    if state.queue.row(id) is some(entry) {
      is_doing(entry.run, entry.status, state.rig_time) and entry.status is not :finished
    }
  }
    and every id: Int {
      if state.finished.row(id) is some(entry) {
        is_doing(entry.run, entry.status, state.rig_time) and entry.status is :finished
      }
    }
}

// What the unfinished commands draw at an instant. The others are over by the rig's time.
pub spec fn load(state: State, at: Int) -> Int {
  state.queue.entries().sum(((_, entry)) => drawn(entry.run.command, entry.run.start, at))
}

pub spec fn is_within_limit(state: State) -> Bool {
  every at: Int {
    if at >= state.rig_time { load(state, at) <= state.limit_ma }
  }
}

// A new command's number is above all the others, so the numbers give the order of submission.
pub spec fn is_numbered(state: State) -> Bool {
  every id: Int {
    if state.queue.row(id) is not none { id <= state.submitted and state.finished.row(id) is none }
  }
    and every id: Int {
      if state.finished.row(id) is not none { id <= state.submitted }
    }
}

pub spec fn has_true_axis_keys(state: State) -> Bool {
  every id: Int {
    if state.queue.row(id) is some(entry) {
      if entry.run.command.axis_key() returns key { entry.run.axis_key == key }
    }
  }
}

// A command starts only once the earlier ones on its axis are over.
pub spec fn keeps_axes_in_order(state: State) -> Bool {
  every id: Int {
    every later_id: Int {
      if id < later_id
          and state.queue.row(id) is some(entry)
          and state.queue.row(later_id) is some(later) {
        entry.run.axis_key != later.run.axis_key or over_at(entry.run) <= later.run.start
      }
    }
  }
}

// What one change may do to a valid rig. A change that queued several commands would need the last
// three parts to cover them all.
pub spec fn follows(after: State, before: State) -> Bool {
  after.rig_time >= before.rig_time
    and keeps_promises(after, before)
    and keeps_history(after, before)
    and adds_at_most_one(after, before)
    and gives_true_turn(after, before)
    and counts_passes(after, before)
}

pub spec fn is_as_promised(entry: Entry, was: Entry) -> Bool {
  entry.run.command == was.run.command
    and entry.run.axis_key == was.run.axis_key
    and entry.run.start == was.run.start
    and entry.run.turn == was.run.turn
    and entry.submitted_at == was.submitted_at
    and entry.submitted_by == was.submitted_by
}

// A command keeps its start, and stays in the queue until it's over.
spec fn keeps_promises(after: State, before: State) -> Bool {
  every id: Int {
    if before.queue.row(id) is some(was) {
      if after.queue.row(id) is some(entry) {
        is_as_promised(entry, was)
      } else {
        over_at(was.run) <= after.rig_time
      }
    }
  }
}

// A finished command may be forgotten, but not invented or edited.
spec fn keeps_history(after: State, before: State) -> Bool {
  every id: Int {
    if after.finished.row(id) is some(entry) {
      (before.queue.row(id) else before.finished.row(id)) is some(was)
        and is_as_promised(entry, was)
        and entry.run.passed_over == was.run.passed_over
    }
  }
}

// A new command has the next number, and doesn't start in the past.
spec fn adds_at_most_one(after: State, before: State) -> Bool {
  (after.submitted == before.submitted
      or (after.submitted == before.submitted + 1
        and after.queue.row(after.submitted) is some(entry)
        and entry.run.start >= after.rig_time))
    and every id: Int {
      if after.queue.row(id) is not none {
        before.queue.row(id) is not none or id > before.submitted
      }
    }
}

// A new command's turn is the later of the rig's time and the end of the last one on its axis.
spec fn gives_true_turn(after: State, before: State) -> Bool {
  if after.submitted == before.submitted { return true }
  newest = after.queue.row(after.submitted) else return false
  turn = newest.run.turn
  turn >= after.rig_time
    and every id: Int {
      if id < after.submitted
          and after.queue.row(id) is some(entry)
          and entry.run.axis_key == newest.run.axis_key {
        over_at(entry.run) <= turn
      }
    }
    and (turn == after.rig_time or any id: Int {
      id < after.submitted
        and after.queue.row(id) is some(entry)
        and entry.run.axis_key == newest.run.axis_key
        and over_at(entry.run) == turn
    })
}

// A count starts at 0, and goes up just when a new command starts between the turn and the start.
spec fn counts_passes(after: State, before: State) -> Bool {
  every id: Int {
    if after.queue.row(id) is some(entry) {
      is_passed = after.submitted > before.submitted
        and after.queue.row(after.submitted) is some(newest)
        and passes(newest.run.start, entry.run)
      so_far = before.queue.row(id)?.run.passed_over else 0
      entry.run.passed_over == so_far + (if is_passed { 1 } else { 0 })
        and entry.run.passed_over <= 10
    }
  }
}

pub spec fn is_over_limit(command: Command, limit_ma: Int) -> Bool {
  any at: Int { drawn(command, 0, at) > limit_ma }
}

spec fn overloads(state: State, command: Command, start: Int) -> Bool {
  any at in start..start + max(command.spike_ms, command.duration_ms) {
    load(state, at) + drawn(command, start, at) > state.limit_ma
  }
}

// Whether starting `command` at `start` would overload the supply or be unfair.
pub spec fn is_too_soon(state: State, command: Command, start: Int) -> Bool {
  overloads(state, command, start) or any id: Int {
    state.queue.row(id) is some(earlier) and not keeps_its_turn(earlier.run, command, start)
  }
}

// Moving the rig along doesn't rule out a start that was allowed.
pub proof fn was_too_soon(after: State, before: State, command: Command, start: Int) {
  require after.limit_ma == before.limit_ma
  require every at: Int {
    if at >= after.rig_time { load(after, at) == load(before, at) }
  }

  require every id: Int {
    if after.queue.row(id) is some(entry) {
      before.queue.row(id) is some(was) and entry.run == was.run
    }
  }

  claim if start >= after.rig_time and is_too_soon(after, command, start) {
    is_too_soon(before, command, start)
  }
}

// The harm that all this is to rule out: two commands that drive one motor at the same instant.
pub proof fn no_motor_is_driven_twice(state: State, one: Int, other: Int, at: Int) {
  require is_valid(state), one != other
  claim if state.queue.row(one) is some(a) and state.queue.row(other) is some(b) {
    if drawn(a.run.command, a.run.start, at) > 0 and drawn(b.run.command, b.run.start, at) > 0 {
      a.run.command.axis_key() != b.run.command.axis_key()
    }
  }
}

// Nor does a motor draw current while its command is shown as queued or finished.
pub proof fn only_running_commands_draw(state: State, id: Int) {
  require is_valid(state)
  claim if (state.queue.row(id) else state.finished.row(id)) is some(entry) {
    entry.status is :running or drawn(entry.run.command, entry.run.start, state.rig_time) == 0
  }
}

// Nor is an idle axis held up, with current to spare, by commands that only wait for their own
// axes.
pub proof fn no_idle_axis_is_held_up(state: State, command: Command, at: Int) {
  require not overloads(state, command, at)
  require every id: Int {
    if state.queue.row(id) is some(entry) {
      if entry.run.axis_key == command.axis_key() {
        over_at(entry.run) <= at
      } else {
        at < entry.run.turn or entry.run.start <= at
      }
    }
  }

  claim not is_too_soon(state, command, at)
}
