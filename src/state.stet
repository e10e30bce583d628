// The stored data. Each change is synced to disk before its response is sent.
import server/saved_state { Tx }
import server/store
import ./command { Command, Run }
import ./plan

// Commands are numbered from 1 in the order they were submitted, and that number is their key.
pub type State {
  pub readonly queue: store.Table<Int, Run> = store.Table(),
  pub readonly submitted: Int = 0,
}

pub State is store.Tables

pub const database = saved_state.Database<State>.new()

// Plans and queues a command, and returns it with its number.
pub fn State.submit(edit self, command: Command, now: Moment) -> (Int, Run) {
  run = plan.place(@queue.all().values(), command, now.ms())
  @submitted += 1
  @queue.insert(@submitted, run)
  (@submitted, run)
}

pub State is saved_state.Stored {
  keeps_members = true

  fn rules(before: State, after: State, edit tx: Tx) {
    is_unchanged = after.queue.all_old_rows(before.queue, _ => false)
    tx.guard_rule("a planned command keeps its start", is_unchanged)
  }
}
