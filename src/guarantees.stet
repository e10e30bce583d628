// What's proved of the stored rig, whichever route or job changes it. A new rig is valid, and
// `State.rules` has every change prove that it stays so. None of this runs.
import ./command { Run }
import ./state { Entry, State, Status }
import ./supply { drawn }

pub spec fn is_valid(state: State) -> Bool { has_true_statuses(state) and is_within_limit(state) }

// The instant at which a run's spike and its duration are both over.
pub spec fn over_at(run: Run) -> Int {
  run.start + max(run.command.spike_ms, run.command.duration_ms)
}

pub spec fn is_doing(run: Run, status: Status, at: Int) -> Bool {
  match status {
    :queued => at < run.start
    :running => run.start <= at < over_at(run)
    :finished => over_at(run) <= at
  }
}

// Each command's status is true at the rig's time, and it's in the table for that status.
pub spec fn has_true_statuses(state: State) -> Bool {
  every id: Int {
    if state.queue.row(id) is some(entry) {
      is_doing(entry.run, entry.status, state.rig_time) and entry.status is not :finished
    }
  }
    and every id: Int {
      if state.finished.row(id) is some(entry) {
        is_doing(entry.run, entry.status, state.rig_time) and entry.status is :finished
      }
    }
}

// What the unfinished commands draw at an instant. The others are over by the rig's time.
pub spec fn load(state: State, at: Int) -> Int {
  state.queue.entries().sum(((_, entry)) => drawn(entry.run.command, entry.run.start, at))
}

pub spec fn is_within_limit(state: State) -> Bool {
  every at: Int {
    if at >= state.rig_time { load(state, at) <= state.limit_ma }
  }
}
