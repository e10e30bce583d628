// The rules that every saved change has to pass. The planner is proved to keep the ones about the
// plan, but only for the runs that it's given. These look at what's really stored.
import server/saved_state { Tx }
import ./state { Entry, State }
import ./supply

pub fn enforce(before: State, after: State, edit tx: Tx) {
  tx.guard_rule("the rig's time never goes back", after.rig_time >= before.rig_time)
  tx.guard_rule("a command keeps its start until it has finished", keeps_promises(before, after))

  added = after.queue.all().after(before.submitted).to_list()
  if added.is_empty() and after.limit_ma == before.limit_ma { return }

  peak_ma = supply.peak_ma(after.unfinished_runs(), after.rig_time)
  tx.guard_rule("the supply is never overloaded", peak_ma <= after.limit_ma)

  for (id, entry) in added {
    tx.guard_rule("no command starts in the past", entry.run.start >= after.rig_time)
    tx.guard_rule("an axis runs its commands in order", waits_for_its_axis(after, id, entry))
  }

  tx.guard_rule("each pass is counted", counts_passes(before, after, added))
}

fn keeps_promises(before: State, after: State) -> Bool {
  after.queue.all_changes(before.queue, (id, old_entry, new_entry) => {
    // A new command has to come after all the others, or `enforce` wouldn't see it.
    was = old_entry else return before.submitted < id <= after.submitted
    kept = after.find(id) else return false
    kept.run.command == was.run.command
      and kept.run.axis_key == was.run.axis_key
      and kept.run.start == was.run.start
      and kept.run.passed_over >= was.run.passed_over
      and (new_entry is not none or was.run.end() <= after.rig_time)
  })
}

fn waits_for_its_axis(state: State, id: Int, entry: Entry) -> Bool {
  earlier = state.queue.all_with_key(it => it.axis, entry.run.axis_key).before(id)
  entry.run.axis_key == entry.run.command.axis_key()
    and earlier.all(row => row.value().run.end() <= entry.run.start)
}

// The count's type then bounds the passes.
fn counts_passes(before: State, after: State, added: [(Int, Entry)]) -> Bool {
  after.queue.all().all(row => {
    (id, run) = (row.key(), row.value().run)
    passes = added.count(((later_id, later)) => later_id > id and later.run.start < run.start)
    passes == 0 or run.passed_over >= (before.queue.get(id)?.run.passed_over else 0) + passes
  })
}
