// What's proved of the stored rig, whichever route or job changes it. A new rig is valid, and
// `State.rules` has every change prove that it stays so. None of this runs.
import ./command { Command, Run }
import ./plan { keeps_its_turn, passes }
import ./state { Entry, State, Status }
import ./supply { drawn }

pub spec fn is_valid(state: State) -> Bool {
  has_true_statuses(state)
    and is_within_limit(state)
    and is_numbered(state)
    and has_true_axis_keys(state)
    and keeps_axes_in_order(state)
}

// The instant at which a run's spike and its duration are both over.
pub spec fn over_at(run: Run) -> Int {
  run.start + max(run.command.spike_ms, run.command.duration_ms)
}

pub spec fn is_doing(run: Run, status: Status, at: Int) -> Bool {
  match status {
    :queued => at < run.start
    :running => run.start <= at < over_at(run)
    :finished => over_at(run) <= at
    :canceled | :stopped => false
  }
}

// Whether a command has left the queue by `at`, in the way that its status says.
pub spec fn has_left(entry: Entry, at: Int) -> Bool {
  cancellation =
    entry.cancellation else return entry.status is :finished and over_at(entry.run) <= at
  cancellation.at <= at
    and cancellation.at < over_at(entry.run)
    and if cancellation.at < entry.run.start {
      entry.status is :canceled
    } else {
      entry.status is :stopped
    }
}

// Each command's status is true at the rig's time, and it's in the table for that status.
pub spec fn has_true_statuses(state: State) -> Bool {
  every id: Int {
    if state.queue.row(id) is some(entry) {
      is_doing(entry.run, entry.status, state.rig_time)
        and entry.status is not :finished
        and entry.cancellation is none
    }
  }
    and every id: Int {
      if state.finished.row(id) is some(entry) { has_left(entry, state.rig_time) }
    }
}

// What the unfinished commands draw at an instant. The others are over by the rig's time.
pub spec fn load(state: State, at: Int) -> Int {
  state.queue.entries().sum(((_, entry)) => drawn(entry.run.command, entry.run.start, at))
}

pub spec fn is_within_limit(state: State) -> Bool {
  every at: Int {
    if at >= state.rig_time { load(state, at) <= state.limit_ma }
  }
}

// A new command's number is above all the others, so the numbers give the order of submission.
pub spec fn is_numbered(state: State) -> Bool {
  every id: Int {
    if state.queue.row(id) is not none { id <= state.submitted and state.finished.row(id) is none }
  }
    and every id: Int {
      if state.finished.row(id) is not none { id <= state.submitted }
    }
}

pub spec fn has_true_axis_keys(state: State) -> Bool {
  every id: Int {
    if state.queue.row(id) is some(entry) {
      if entry.run.command.axis_key() returns key { entry.run.axis_key == key }
    }
  }
}

// A command starts only once the earlier ones on its axis are over.
pub spec fn keeps_axes_in_order(state: State) -> Bool {
  every id: Int {
    every later_id: Int {
      if id < later_id
          and state.queue.row(id) is some(entry)
          and state.queue.row(later_id) is some(later) {
        entry.run.axis_key != later.run.axis_key or over_at(entry.run) <= later.run.start
      }
    }
  }
}

// What one change may do to a valid rig.
pub spec fn follows(after: State, before: State) -> Bool {
  keeps_to_plan(after, before)
    or is_cancel(after, before)
    or any id: Int { is_extension(after, before, id) }
}

// A change that cancels and extends nothing. One that queued several commands would need the last
// three parts to cover them all.
pub spec fn keeps_to_plan(after: State, before: State) -> Bool {
  after.rig_time >= before.rig_time
    and keeps_promises(after, before)
    and keeps_history(after, before)
    and adds_at_most_one(after, before)
    and gives_true_turn(after, before)
    and counts_passes(after, before)
}

pub spec fn is_as_promised(entry: Entry, was: Entry) -> Bool {
  entry.run.command == was.run.command
    and entry.run.axis_key == was.run.axis_key
    and entry.run.start == was.run.start
    and entry.run.turn == was.run.turn
    and entry.submitted_at == was.submitted_at
    and entry.submitted_by == was.submitted_by
    and entry.cancellation == was.cancellation
}

// A command keeps its start, and stays in the queue until it's over.
spec fn keeps_promises(after: State, before: State) -> Bool {
  every id: Int {
    if before.queue.row(id) is some(was) {
      if after.queue.row(id) is some(entry) {
        is_as_promised(entry, was)
      } else {
        over_at(was.run) <= after.rig_time
      }
    }
  }
}

// A finished command may be forgotten, but not invented or edited.
spec fn keeps_history(after: State, before: State) -> Bool {
  every id: Int {
    if after.finished.row(id) is some(entry) {
      (before.queue.row(id) else before.finished.row(id)) is some(was)
        and is_as_promised(entry, was)
        and entry.run.passed_over == was.run.passed_over
    }
  }
}

// A new command has the next number, and doesn't start in the past.
spec fn adds_at_most_one(after: State, before: State) -> Bool {
  (after.submitted == before.submitted
      or (after.submitted == before.submitted + 1
        and after.queue.row(after.submitted) is some(entry)
        and entry.run.start >= after.rig_time))
    and every id: Int {
      if after.queue.row(id) is not none {
        before.queue.row(id) is not none or id > before.submitted
      }
    }
}

// A new command's turn is the later of the rig's time and the end of the last one on its axis.
spec fn gives_true_turn(after: State, before: State) -> Bool {
  if after.submitted == before.submitted { return true }
  newest = after.queue.row(after.submitted) else return false
  turn = newest.run.turn
  turn >= after.rig_time
    and every id: Int {
      if id < after.submitted
          and after.queue.row(id) is some(entry)
          and entry.run.axis_key == newest.run.axis_key {
        over_at(entry.run) <= turn
      }
    }
    and (turn == after.rig_time or any id: Int {
      id < after.submitted
        and after.queue.row(id) is some(entry)
        and entry.run.axis_key == newest.run.axis_key
        and over_at(entry.run) == turn
    })
}

// A count starts at 0, and goes up just when a new command starts between the turn and the start.
spec fn counts_passes(after: State, before: State) -> Bool {
  every id: Int {
    if after.queue.row(id) is some(entry) {
      is_passed = after.submitted > before.submitted
        and after.queue.row(after.submitted) is some(newest)
        and passes(newest.run.start, entry.run)
      so_far = before.queue.row(id)?.run.passed_over else 0
      entry.run.passed_over == so_far + (if is_passed { 1 } else { 0 })
        and entry.run.passed_over <= 10
    }
  }
}

// A change that really cancels or stops something, at the rig's time, and queues nothing.
pub spec fn is_cancel(after: State, before: State) -> Bool {
  after.rig_time >= before.rig_time
    and after.submitted == before.submitted
    and (any id: Int {
      before.queue.row(id) is not none and is_canceled_now(after, id)
    })
    and only_moves_up(after, before)
    and keeps_history_of_cancel(after, before)
}

pub spec fn is_canceled_now(state: State, id: Int) -> Bool {
  state.finished.row(id) is some(entry)
    and entry.cancellation is some(cancellation)
    and cancellation.at == state.rig_time
}

pub spec fn is_same_request(entry: Entry, was: Entry) -> Bool {
  entry.run.command == was.run.command
    and entry.submitted_at == was.submitted_at
    and entry.submitted_by == was.submitted_by
}

// A running command stays as it is. A queued one's start and turn may come earlier, as far as
// `now`.
pub spec fn has_moved_up(run: Run, was: Run, now: Int) -> Bool {
  if was.start <= now { return run == was }
  run.command == was.command
    and run.axis_key == was.axis_key
    and now <= run.start <= was.start
    and min(now, was.turn) <= run.turn <= was.turn
}

// A command stays in the queue until it's over or canceled, and none joins it.
pub spec fn only_moves_up(after: State, before: State) -> Bool {
  every id: Int {
    if after.queue.row(id) is some(entry) {
      before.queue.row(id) is some(was)
        and is_same_request(entry, was)
        and has_moved_up(entry.run, was.run, after.rig_time)
    } else if before.queue.row(id) is some(was) {
      over_at(was.run) <= after.rig_time or is_canceled_now(after, id)
    }
  }
}

// A command leaves the queue with its run as it stood, and one that had left isn't edited.
pub spec fn keeps_history_of_cancel(after: State, before: State) -> Bool {
  every id: Int {
    if after.finished.row(id) is some(entry) {
      (before.queue.row(id) else before.finished.row(id)) is some(was)
        and is_same_request(entry, was)
        and entry.run == was.run
        and (entry.cancellation == was.cancellation
          or (before.queue.row(id) is not none and is_canceled_now(after, id)))
    }
  }
}

// A change that gives one unfinished command more time, and queues and moves nothing.
pub spec fn is_extension(after: State, before: State, id: Int) -> Bool {
  after.rig_time >= before.rig_time
    and after.submitted == before.submitted
    and before.queue.row(id) is some(was)
    and after.queue.row(id) is some(entry)
    and is_extended(entry, was, after.rig_time)
    and every other: Int {
      if other != id
          and after.queue.row(other) is some(next)
          and next.run.axis_key == was.run.axis_key {
        is_clear_of(next.run, over_at(was.run), over_at(entry.run))
      }
    }
    and keeps_the_others(after, before, id)
    and keeps_history(after, before)
}

pub spec fn is_same_or_longer(command: Command, was: Command) -> Bool {
  command.duration_ms >= was.duration_ms
    and command == Command { ..was, duration_ms: command.duration_ms }
}

// Only its duration has changed, before it was over, and not what it had drawn by `now`.
spec fn is_extended(entry: Entry, was: Entry, now: Int) -> Bool {
  is_same_or_longer(entry.run.command, was.run.command)
    and entry.run == Run { ..was.run, command: entry.run.command }
    and entry.submitted_at == was.submitted_at
    and entry.submitted_by == was.submitted_by
    and now < over_at(was.run)
    and every at: Int {
      if at < now { drawn_by(entry, at) == drawn_by(was, at) }
    }
}

// Whether `run` neither runs nor has its turn come from `from` until `to`.
pub spec fn is_clear_of(run: Run, from: Int, to: Int) -> Bool {
  not (from <= run.turn < to) and (to <= from or to <= run.start or over_at(run) <= from)
}

spec fn keeps_the_others(after: State, before: State, id: Int) -> Bool {
  every other: Int {
    if after.queue.row(other) is some(entry) {
      other == id
        or (before.queue.row(other) is some(was)
          and is_as_promised(entry, was)
          and entry.run.passed_over == was.run.passed_over)
    } else if before.queue.row(other) is some(was) {
      over_at(was.run) <= after.rig_time
    }
  }
}

// What `run` would draw at an instant on top of what it does, if its duration were `by_ms` longer.
pub spec fn added_draw(run: Run, by_ms: Int, at: Int) -> Int {
  old_end = run.start + run.command.duration_ms
  if not (old_end <= at < old_end + by_ms) { return 0 }
  max(run.command.running_ma - drawn(run.command, run.start, at), 0)
}

// Whether the rules let command `id` have `by_ms` more, at the rig's time.
pub spec fn may_extend(state: State, id: Int, by_ms: Int) -> Bool {
  run = state.queue.row(id)?.run else return false
  duration_ms = run.command.duration_ms + by_ms
  end = run.start + max(run.command.spike_ms, duration_ms)
  duration_ms <= 2_592_000_000
    and every at: Int {
      if at < state.rig_time {
        added_draw(run, by_ms, at) == 0
      } else {
        load(state, at) + added_draw(run, by_ms, at) <= state.limit_ma
      }
    }
    and every other: Int {
      if state.queue.row(other) is some(entry) and entry.run.axis_key == run.axis_key {
        is_clear_of(entry.run, over_at(run), end)
      }
    }
}

pub spec fn is_over_limit(command: Command, limit_ma: Int) -> Bool {
  any at: Int { drawn(command, 0, at) > limit_ma }
}

spec fn overloads(state: State, command: Command, start: Int) -> Bool {
  any at in start..start + max(command.spike_ms, command.duration_ms) {
    load(state, at) + drawn(command, start, at) > state.limit_ma
  }
}

// Whether starting `command` at `start` would overload the supply or be unfair.
pub spec fn is_too_soon(state: State, command: Command, start: Int) -> Bool {
  overloads(state, command, start) or any id: Int {
    state.queue.row(id) is some(earlier) and not keeps_its_turn(earlier.run, command, start)
  }
}

// Moving the rig along doesn't rule out a start that was allowed.
pub proof fn was_too_soon(after: State, before: State, command: Command, start: Int) {
  require after.limit_ma == before.limit_ma
  require every at: Int {
    if at >= after.rig_time { load(after, at) == load(before, at) }
  }

  require every id: Int {
    if after.queue.row(id) is some(entry) {
      before.queue.row(id) is some(was) and entry.run == was.run
    }
  }

  claim if start >= after.rig_time and is_too_soon(after, command, start) {
    is_too_soon(before, command, start)
  }
}

// The harm that all this is to rule out: two commands that drive one motor at the same instant.
pub proof fn no_motor_is_driven_twice(state: State, one: Int, other: Int, at: Int) {
  require is_valid(state), one != other
  claim if state.queue.row(one) is some(a) and state.queue.row(other) is some(b) {
    if drawn(a.run.command, a.run.start, at) > 0 and drawn(b.run.command, b.run.start, at) > 0 {
      a.run.command.axis_key() != b.run.command.axis_key()
    }
  }
}

// What a command draws, allowing for a cancel.
pub spec fn drawn_by(entry: Entry, at: Int) -> Int {
  is_cut_off = entry.cancellation is some(cancellation) and cancellation.at <= at
  if is_cut_off { 0 } else { drawn(entry.run.command, entry.run.start, at) }
}

// Nor does a motor draw current while its command is shown as anything but running.
pub proof fn only_running_commands_draw(state: State, id: Int) {
  require is_valid(state)
  claim if (state.queue.row(id) else state.finished.row(id)) is some(entry) {
    entry.status is :running or drawn_by(entry, state.rig_time) == 0
  }
}

// Nor does a command that has left the queue come back, or have its cancel undone or put off.
pub proof fn a_cancel_is_final(after: State, before: State, id: Int) {
  require is_valid(before), follows(after, before)
  require id <= before.submitted and before.queue.row(id) is none
  claim id <= after.submitted and after.queue.row(id) is none
  claim if after.finished.row(id) is some(entry) {
    before.finished.row(id) is some(was) and entry.cancellation == was.cancellation
  }
}

// Nor is a command that nobody cancels put off, cut short or dropped.
pub proof fn no_command_is_put_off(after: State, before: State, id: Int) {
  require follows(after, before)
  claim if before.queue.row(id) is some(was) and not is_canceled_now(after, id) {
    if after.queue.row(id) is some(entry) {
      is_same_or_longer(entry.run.command, was.run.command) and entry.run.start <= was.run.start
    } else {
      over_at(was.run) <= after.rig_time
    }
  }
}

// Nor does a motor that's running spike again, or pick up after a break, whatever is changed.
pub proof fn no_motor_starts_twice(after: State, before: State, id: Int, past: Int, to_come: Int) {
  require is_valid(before), is_valid(after), follows(after, before)
  claim if before.queue.row(id) is some(was) and after.queue.row(id) is some(entry) {
    if was.run.start <= past < after.rig_time <= to_come {
      drawn_by(entry, to_come) <= drawn_by(was, past)
    }
  }
}

// Nor does an extension leave a command waiting for its own axis once its turn has come.
pub proof fn no_turn_is_overrun(after: State, before: State, id: Int, next_id: Int) {
  require is_extension(after, before, id), next_id != id
  claim if before.queue.row(id) is some(was)
      and after.queue.row(id) is some(entry)
      and after.queue.row(next_id) is some(next) {
    if next.run.axis_key == entry.run.axis_key and over_at(was.run) <= next.run.turn {
      over_at(entry.run) <= next.run.turn
    }
  }
}

// Nor is an idle axis held up, with current to spare, by commands that only wait for their own
// axes.
pub proof fn no_idle_axis_is_held_up(state: State, command: Command, at: Int) {
  require not overloads(state, command, at)
  require every id: Int {
    if state.queue.row(id) is some(entry) {
      if entry.run.axis_key == command.axis_key() {
        over_at(entry.run) <= at
      } else {
        at < entry.run.turn or entry.run.start <= at
      }
    }
  }

  claim not is_too_soon(state, command, at)
}
