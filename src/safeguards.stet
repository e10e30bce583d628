// The rules that every saved change has to pass as the server runs. Most are also proved, as
// guarantees.stet words them. These are written apart from that, and don't assume a valid start.
// Their tests are in state/rules.tests.
import server/saved_state { Tx }
import ./command { Command, Run }
import ./state { Entry, State, max_finished }
import ./supply

pub fn enforce(before: State, after: State, edit tx: Tx) {
  tx.guard_rule("the rig's time never goes back", after.rig_time >= before.rig_time)
  keeps_to_clock = tx.keeps_rule(
    "the rig's time never runs ahead of the clock",
    after.rig_time <= max(before.rig_time, tx.now.ms()),
  )
  proved require keeps_to_clock

  tx.guard_rule("no number is used twice", after.submitted >= before.submitted)
  tx.guard_rule(
    "only a caller who is signed in queues a command",
    after.submitted == before.submitted or tx.user_id != "",
  )

  cancels = has_new_cancel(before, after)
  tx.guard_rule("only a caller who is signed in cancels a command", not cancels or tx.user_id != "")
  extends = after.extensions > before.extensions
  tx.guard_rule("only a caller who is signed in extends a command", not extends or tx.user_id != "")

  edits = enforce_promises(before, after, edit tx)
  tx.guard_rule("only a cancel moves a command or takes a pass back", cancels or not edits.has_move)
  tx.guard_rule("each extension is counted", extends or not edits.has_extension)
  tx.guard_rule("a finished command is kept as it was", keeps_history(before, after))

  // The passing of time can't overload the supply, and this check reads the whole queue.
  added = after.queue.all().after(before.submitted).to_list()
  if not added.is_empty() or cancels or extends or after.limit_ma != before.limit_ma {
    peak_ma = supply.peak_ma(after.unfinished_runs(), after.rig_time)
    tx.guard_rule("the supply is never overloaded", peak_ma <= after.limit_ma)
  }

  if not added.is_empty() { enforce_additions(before, after, added, edit tx) }
  if cancels { enforce_moves(before, after, edit tx) }
  if extends { enforce_extensions(before, after, edit tx) }
  tx.guard_rule("a command's status is what the rig is doing", has_true_statuses(before, after))
}

fn has_new_cancel(before: State, after: State) -> Bool {
  not after.finished.all_new_values(
    before.finished,
    entry => entry.cancellation,
    cancellation => cancellation is none,
  )
}

// What a change did to the commands that are still in the queue.
data Edits { has_move: Bool = false, has_extension: Bool = false }

// Checks each command that joins the queue, is edited in it or leaves it. That can be all of them,
// so it goes through them only once.
fn enforce_promises(before: State, after: State, edit tx: Tx) -> Edits {
  var edits = Edits {}
  _ = after.queue.all_changes(before.queue, (id, old_entry, new_entry) => {
    was = old_entry else {
      // It has to come after all the others, or `enforce_additions` wouldn't see it.
      is_new = before.submitted < id <= after.submitted
      tx.guard_rule("a command joins the queue only with a new number", is_new)
      return true
    }

    if new_entry is some(entry) {
      enforce_edit(entry, was, after.rig_time, edit tx)
      if not keeps_place(entry.run, was.run) { edits.has_move = true }
      if entry.run.command != was.run.command { edits.has_extension = true }
    } else {
      enforce_leaving(after.finished.get(id), was, after.rig_time, edit tx)
    }

    true
  })

  edits
}

fn enforce_edit(entry: Entry, was: Entry, now: Int, edit tx: Tx) {
  enforce_identity(entry, was, edit tx)
  tx.guard_rule(
    "what was asked changes only by a longer duration",
    entry.run.command == was.run.command or is_extension_of(entry.run.command, was.run.command),
  )
  tx.guard_rule(
    "a command moves only while it's queued, only earlier, and not into the past",
    keeps_place(entry.run, was.run) or is_move_up(entry.run, was.run, now),
  )
}

// `kept` is the command's row among the finished ones.
fn enforce_leaving(kept: Entry?, was: Entry, now: Int, edit tx: Tx) {
  tx.guard_rule("no command is lost", kept is not none)
  entry = kept else return
  enforce_identity(entry, was, edit tx)
  tx.guard_rule(
    "a command leaves the queue as it was last planned",
    entry.run.command == was.run.command and keeps_place(entry.run, was.run),
  )
  tx.guard_rule(
    "a command leaves the queue early only by a cancel at the rig's time",
    was.run.end() <= now or entry.cancellation?.at == now,
  )
}

fn enforce_identity(entry: Entry, was: Entry, edit tx: Tx) {
  tx.guard_rule("a command keeps its axis", entry.run.axis_key == was.run.axis_key)
  tx.guard_rule(
    "a command keeps who submitted it, and when",
    entry.submitted_by == was.submitted_by and entry.submitted_at == was.submitted_at,
  )
}

fn keeps_place(run: Run, was: Run) -> Bool {
  run.start == was.start and run.turn == was.turn and run.passed_over >= was.passed_over
}

fn is_move_up(run: Run, was: Run, now: Int) -> Bool {
  now < was.start and now <= run.start <= was.start and min(now, was.turn) <= run.turn <= was.turn
}

fn is_extension_of(command: Command, was: Command) -> Bool {
  command.duration_ms > was.duration_ms
    and command == Command { ..was, duration_ms: command.duration_ms }
}

fn enforce_additions(before: State, after: State, added: [(Int, Entry)], edit tx: Tx) {
  now = max(after.rig_time, tx.now.ms())
  for (id, entry) in added {
    tx.guard_rule("no command starts in the past", entry.run.start >= now)
    tx.guard_rule("an axis runs its commands in order", waits_for_its_axis(after, id, entry))
    tx.guard_rule("a turn comes once the axis is free", has_true_turn(after, id, entry))
  }

  tx.guard_rule("each pass is counted", counts_passes(before, after, added))
}

// A cancel may move any queued command, so the whole plan is checked again.
fn enforce_moves(before: State, after: State, edit tx: Tx) {
  now = after.rig_time
  tx.guard_rule("no cancel is made in the past", now >= tx.now.ms())
  keeps_order = out_of_order(before).has_all(out_of_order(after))
  tx.guard_rule("an axis runs its commands in order", keeps_order)

  just_left = after.finished.all_by(it => it.end).from(now).to_list()
  stopped = just_left.filter(((_, entry)) => entry.status is :stopped)
  (was, kept) = (passes_before(now, before, stopped), passes_before(now, after, stopped))
  tx.guard_rule("each pass is counted", kept.all((id, count) => was.get(id) == count))
}

fn enforce_extensions(before: State, after: State, edit tx: Tx) {
  now = max(after.rig_time, tx.now.ms())
  for (id, entry) in after.queue.all().to_list() {
    was = before.queue.get(id)?.run else continue
    if entry.run.command == was.command { continue }

    // If the extension changes what it draws at all, it does so as the old duration runs out.
    old_ms = was.command.duration_ms
    keeps_past = now <= was.start + old_ms
      or entry.run.command.draw_after(old_ms) == was.command.draw_after(old_ms)
    tx.guard_rule("an extended command has had no break", now < was.end() and keeps_past)

    (from, to) = (was.end(), entry.run.end())
    if from == to { continue }
    for (other_id, other) in after.queue.all_with_key(it => it.axis, was.axis_key).to_list() {
      is_clear = other_id == id or other.run.end() <= from or to <= other.run.start
      tx.guard_rule("an axis runs its commands in order", is_clear)
      tx.guard_rule("a turn comes once the axis is free", not (from <= other.run.turn < to))
    }
  }
}

// A command gets there from the queue, and is dropped only once enough others have finished since.
fn keeps_history(before: State, after: State) -> Bool {
  after.finished.all_changes(before.finished, (id, old_entry, new_entry) => {
    was = old_entry else return before.queue.has(id) and not after.queue.has(id)
    oldest = after.finished.all_by(it => it.end).limit(1).values()
    new_entry is none
      and after.finished.size() >= max_finished
      and oldest.all(kept => was.end() <= kept.end())
  })
}

fn has_true_statuses(before: State, after: State) -> Bool {
  now = after.rig_time
  overdue = after.queue.all_by(it => it.next_status.index).through(Moment.from_ms(now))
  overdue.count() == 0
    and after.queue.all_changes(before.queue, (_, _, new_entry) => {
      entry = new_entry else return true
      entry.cancellation is none
        and entry.status == if entry.run.start <= now { :running } else { :queued }
    })
    and after.finished.all_changes(before.finished, (_, _, new_entry) => {
      entry = new_entry else return true
      canceled_at = entry.cancellation?.at else return entry.status is :finished
      canceled_at < entry.run.end()
        and entry.status == if entry.run.start <= canceled_at { :stopped } else { :canceled }
    })
}

fn waits_for_its_axis(state: State, id: Int, entry: Entry) -> Bool {
  earlier = state.queue.all_with_key(it => it.axis, entry.run.axis_key).before(id)
  entry.run.axis_key == entry.run.command.axis_key()
    and earlier.all(row => row.value().run.end() <= entry.run.start)
}

// The commands that start before an earlier one on their axis ends. An upgrade may have left some.
fn out_of_order(state: State) -> Set<Int> {
  var ids = Set<Int>(), ends = Map<Text, Int>()
  for (id, entry) in state.queue.all().to_list() {
    run = entry.run
    edit end = ends.get_or_insert(run.axis_key, run.start)
    if run.start < end { ids.add(id) }
    end = max(end, run.end())
  }

  ids
}

fn has_true_turn(state: State, id: Int, entry: Entry) -> Bool {
  earlier = state.queue.all_with_key(it => it.axis, entry.run.axis_key).before(id)
  var turn = state.rig_time
  for row in earlier { turn = max(turn, row.read(it => it.run.end())) }
  entry.run.turn == turn
}

// The count's type then bounds the passes.
fn counts_passes(before: State, after: State, added: [(Int, Entry)]) -> Bool {
  after.queue.all().all(row => {
    id = row.key()
    (turn, start, passed_over) = row.read(it => (it.run.turn, it.run.start, it.run.passed_over))
    passes = added.count(((later_id, later)) => later_id > id and turn <= later.run.start < start)
    passes == 0 or passed_over >= (before.queue.get(id)?.run.passed_over else 0) + passes
  })
}

// What's left of each command's count without the starts from `now` on, which a cancel can't
// change.
fn passes_before(now: Int, state: State, stopped: [(Int, Entry)]) -> Map<Int, Int> {
  var rows = state.queue.all().to_list() + stopped.filter(((id, _)) => not state.queue.has(id))
  rows.sort_by_int(row => row.0)

  var counts = Map<Int, Int>(), later_starts = List<Int>()
  for (id, entry) in reverse rows {
    run = entry.run
    before_start = later_starts.partition_point(start => start < run.start)
    too_early = later_starts[..before_start].partition_point(start => start < max(run.turn, now))
    counts[id] = run.passed_over - (before_start - too_early)
    later_starts.insert(before_start, run.start)
  }

  counts
}
