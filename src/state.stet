// The stored data. Each change is synced to disk before its response is sent.
import server/saved_state { Tx }
import server/store
import ./command { Command, Milliamps, Run }
import ./plan
import ./supply

// Commands are numbered from 1 in the order they were submitted, and that number is their key.
pub type State {
  pub readonly queue: store.Table<Int, Run> = store.Table(),
  pub readonly submitted: Int = 0,
  pub readonly limit_ma: Milliamps = 0,
}

pub State is store.Tables

pub const database = saved_state.Database<State>.new()

// Plans and queues a command, and returns it with its number.
pub fn State.submit(edit self, command: Command, now: Moment) -> (Int, Run) {
  var runs = @queue.all().values()
  plan.add(edit runs, command, now.ms(), @limit_ma)
  run = runs.pop() else panic("the new run is the last")

  // Only those that it passes have changed.
  for i, id in @queue.all().keys() {
    if run.start < runs[i].start { @queue.put(id, runs[i]) }
  }

  @submitted += 1
  @queue.insert(@submitted, run)
  (@submitted, run)
}

// The commands that were already accepted need this much current.
pub data LimitTooLow { needs_ma: Int }

// Starts have been promised, so a limit that the plan would exceed is refused.
pub fn State.set_limit(edit self, limit_ma: Milliamps, now: Moment) {
  needs_ma = supply.peak_ma(@queue.all().values(), now.ms())
  if needs_ma > limit_ma { fail LimitTooLow { needs_ma } }
  @limit_ma = limit_ma
}

pub State is saved_state.Stored {
  keeps_members = true

  fn rules(before: State, after: State, edit tx: Tx) {
    is_unchanged = after.queue.all_changes(
      before.queue,
      (_, was, is_now) => was is none or was?.start == is_now?.start,
    )
    tx.guard_rule("a planned command keeps its start", is_unchanged)
  }
}
