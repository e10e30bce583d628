// The stored data. Each change is synced to disk before its response is sent.
import server/saved_state { Tx }
import server/store
import ./command { Command, Milliamps, Run }
import ./plan
import ./supply

// Commands are numbered from 1 in the order they were submitted, and that number is their key.
pub type State {
  pub readonly queue: store.Table<Int, Run> = store.Table(),
  pub readonly submitted: Int = 0,
  pub readonly limit_ma: Milliamps = 0,
}

pub State is store.Tables

pub const database = saved_state.Database<State>.new()

// Plans and queues a command, and returns it with its number.
pub fn State.submit(edit self, command: Command, now: Moment) -> (Int, Run) {
  run = plan.place(@queue.all().values(), command, now.ms(), @limit_ma)
  @submitted += 1
  @queue.insert(@submitted, run)
  (@submitted, run)
}

// The commands that were already accepted need this much current.
pub data LimitTooLow { needs_ma: Int }

// Starts have been promised, so a limit that the plan would exceed is refused.
pub fn State.set_limit(edit self, limit_ma: Milliamps, now: Moment) {
  needs_ma = supply.peak_ma(@queue.all().values(), now.ms())
  if needs_ma > limit_ma { fail LimitTooLow { needs_ma } }
  @limit_ma = limit_ma
}

pub State is saved_state.Stored {
  keeps_members = true

  fn rules(before: State, after: State, edit tx: Tx) {
    is_unchanged = after.queue.all_old_rows(before.queue, _ => false)
    tx.guard_rule("a planned command keeps its start", is_unchanged)
  }
}
