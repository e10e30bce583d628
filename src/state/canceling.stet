// Canceling and stopping commands, and storing the moves that replan.stet then makes.
part of state

// The commands that a cancel is for.
pub type Target = one(id: Int) | axis(key: Text) | all

spec fn is_meant(target: Target, id: Int, entry: Entry) -> Bool {
  match target {
    :one(meant) => id == meant
    :axis(key) => entry.run.axis_key == key
    :all => true
  }
}

// Cancels or stops the target's unfinished commands, all at one moment, and moves the rest up.
// Returns their numbers, lowest first. If there are none, nothing changes.
pub fn State.cancel(edit self, target: Target, by: Submitter, now: Moment) -> List<Int> {
  claim if is_valid(old self) { is_valid(self) and follows(self, old self) }
  claim @limit_ma == old @limit_ma
  claim if result.is_empty() {
    identical(self, old self)
  } else {
    @rig_time == max(old @rig_time, now.ms())
  }

  // It's for just the commands that were meant, and aren't over.
  claim if is_valid(old self) {
    every id: Int {
      result.has(id)
        == ((old @queue).row(id) is some(was)
          and is_meant(target, id, was)
          and over_at(was.run) > max(old @rig_time, now.ms()))
    }
  }

  // Each of those leaves the queue now, in the caller's name, and no other leaves it early.
  claim if is_valid(old self) {
    every id in result {
      @queue.row(id) is none
        and is_canceled_now(self, id)
        and @finished.row(id)?.cancellation?.by == by
    }
  }

  claim if is_valid(old self) {
    every id: Int {
      if (old @queue).row(id) is some(was) and not result.has(id) {
        @queue.row(id) is not none or over_at(was.run) <= @rig_time
      }
    }
  }

  ids = @as_of(now).unfinished_in(target)
  if ids.is_empty() { return ids }

  @advance(now)
  @forget_all_but(max_finished - ids.size)
  prove if is_valid(old self) { is_valid(self) and keeps_to_plan(self, old self) }

  counted = @starts_from_now()
  @cut_short(ids, by)
  @move_up(counted)
  prove if is_valid(old self) { is_cancel(self, old self) } by {
    prove (old @queue).row(ids[0]) is not none and is_canceled_now(self, ids[0])
    prove guarantees.only_moves_up(self, old self)
    prove guarantees.keeps_history_of_cancel(self, old self)
  }

  ids
}

fn State.unfinished_in(self, target: Target) -> List<Int> {
  claim every id: Int {
    result.has(id) == (@queue.row(id) is some(entry) and is_meant(target, id, entry))
  }

  match target {
    :one(id) => if @queue.has(id) { [id] } else { [] }
    :axis(key) => @queue.all_with_key(it => it.axis, key).keys()
    :all => @queue.all().keys()
  }
}

// Whether a command has gone from `before`'s queue to `after`'s history, or else is as it was.
spec fn is_cut_if(is_cut: Bool, after: State, before: State, id: Int, by: Submitter) -> Bool {
  if not is_cut {
    return after.queue.row(id) == before.queue.row(id)
      and after.finished.row(id) == before.finished.row(id)
  }

  after.queue.row(id) is none
    and before.queue.row(id) is some(was)
    and after.finished.row(id) is some(entry)
    and is_same_request(entry, was)
    and entry.run == was.run
    and entry.cancellation is some(cancellation)
    and cancellation.at == before.rig_time
    and cancellation.by == by
    and if was.run.start <= before.rig_time {
      entry.status is :stopped
    } else {
      entry.status is :canceled
    }
}

fn State.cut_short(edit self, ids: [Int], by: Submitter) {
  claim identical(self, State { ..old self, queue: @queue, finished: @finished })
  claim every id: Int { is_cut_if(ids.has(id), self, old self, id, by) }
  claim if is_valid(old self) { is_valid(self) }

  for done, id in ids {
    invariant every other: Int { is_cut_if(ids[..done].has(other), self, old self, other, by) }
    invariant every at: Int { load(self, at) <= load(old self, at) }

    var entry = @queue.get(id) else panic("it was found in the queue")
    entry.status = if entry.run.start <= @rig_time { :stopped } else { :canceled }
    entry.cancellation = Cancellation { at: @rig_time, by }
    @queue.remove(id)
    @finished.insert(id, entry)
  }
}

// A command that was stopped in the millisecond that it started has a start among these.
fn State.starts_from_now(self) -> List<Start> {
  just_left = @finished.all_by(it => it.end).from(@rig_time).to_list()
  (@queue.all().to_list() + just_left)
    .filter(((_, entry)) => entry.run.start >= @rig_time and entry.status is not :canceled)
    .map(((id, entry)) => Start { id, at: entry.run.start })
}

fn State.move_up(edit self, counted: [Start]) {
  claim identical(self, State { ..old self, queue: @queue })
  claim if is_valid(old self) { is_valid(self) }
  claim if is_valid(old self) {
    every id: Int {
      if (old @queue).row(id) is some(was) {
        @queue.row(id) is some(entry)
          and is_same_request(entry, was)
          and has_moved_up(entry.run, was.run, @rig_time)
      } else {
        @queue.row(id) is none
      }
    }
  }

  (ids, planned) = @in_order_of_start()
  prove if is_valid(self) {
    replan.is_safe_in_order_of_start(planned, @rig_time, @limit_ma)
  }

  runs = replan.move_up(ids, planned, counted, @rig_time, @limit_ma)
  @save_moves(ids, planned, runs)
  prove if is_valid(old self) { is_within_limit(self) }
  prove if is_valid(old self) { has_true_statuses(self) }
  prove if is_valid(old self) { keeps_axes_in_order(self) }
}

// Whether `ids` has the number of each command in the queue once, and `runs` has their runs.
spec fn State.is_listed_by(self, ids: [Int], runs: [Run]) -> Bool {
  ids.size == runs.size
    and every i in 0..ids.size { @queue.row(ids[i]) is some(entry) and entry.run == runs[i] }
    and every i in 0..ids.size {
      every j in 0..i { ids[j] != ids[i] }
    }
    and every id: Int {
      if @queue.row(id) is not none { ids.has(id) }
    }
    and every at: Int { total_drawn(runs, at) == load(self, at) }
}

// The numbers and the runs of the unfinished commands, with the lowest number first in a tie.
fn State.in_order_of_start(self) -> (List<Int>, List<Run>) {
  claim @is_listed_by(result.0, result.1)
  claim every i in 0..result.1.size {
    every j in 0..i {
      result.1[j].start < result.1[i].start
        or (result.1[j].start == result.1[i].start and result.0[j] < result.0[i])
    }
  }

  var rows = @queue.all().to_list()
  rows.sort_by_int(row => row.1.run.start)
  (rows.map(row => row.0), rows.map(row => row.1.run))
}

spec fn has_run(row: Entry?, old_row: Entry?, run: Run, now: Int) -> Bool {
  row is some(entry)
    and old_row is some(was)
    and entry.run == run
    and entry.submitted_at == was.submitted_at
    and entry.submitted_by == was.submitted_by
    and entry.cancellation == was.cancellation
    and if run == was.run { entry.status == was.status } else { is_doing(run, entry.status, now) }
}

// Only the rows that differ are written.
fn State.save_moves(edit self, ids: [Int], planned: [Run], runs: [Run]) {
  proved require @is_listed_by(ids, planned) and runs.size == ids.size
  claim identical(self, State { ..old self, queue: @queue })
  claim every i in 0..ids.size {
    has_run(@queue.row(ids[i]), (old @queue).row(ids[i]), runs[i], @rig_time)
  }

  claim every id: Int { (@queue.row(id) is none) == ((old @queue).row(id) is none) }
  claim every at: Int { load(self, at) == total_drawn(runs, at) }

  now = @rig_time
  for i, id in ids {
    invariant every j in 0..i {
      has_run(@queue.row(ids[j]), (old @queue).row(ids[j]), runs[j], now)
    }

    invariant every j in i..ids.size { @queue.row(ids[j]) == (old @queue).row(ids[j]) }
    invariant every other: Int {
      (@queue.row(other) is none) == ((old @queue).row(other) is none)
    }

    invariant every at: Int {
      load(self, at)
        == load(old self, at) - total_drawn(planned[..i], at) + total_drawn(runs[..i], at)
    }

    run = runs[i]
    if run == planned[i] { continue }
    entry = @queue.get(id) else panic("it was found in the queue")
    @queue.put(id, Entry { ..entry, run, status: status_at(run, now) })
  }
}
