// Moving the rig along with the clock.
part of state

// Starts and finishes every command whose time has come. They all change together, so that nobody
// sees a command running beside the one that it waited for.
pub fn State.advance(edit self, now: Moment, keep_finished: Size = max_finished) {
  claim @rig_time == max(old @rig_time, now.ms())
  claim if is_valid(old self) { is_valid(self) and keeps_to_plan(self, old self) }
  claim every id: Int {
    if @queue.row(id) is some(entry) { (old @queue).row(id) is some(was) and entry.run == was.run }
  }

  claim if is_numbered(old self) {
    every id: Int {
      if @finished.row(id) is some(entry) {
        ((old @queue).row(id) else (old @finished).row(id)) is some(was) and entry.run == was.run
      }
    }
  }

  claim @limit_ma == old @limit_ma and @submitted == old @submitted
  claim every at: Int {
    if at >= @rig_time { load(self, at) == load(old self, at) }
  }

  @rig_time = max(@rig_time, now.ms())
  due = @queue.all_by(it => it.next_status.index).through(Moment.from_ms(@rig_time)).keys()
  for done, id in due {
    invariant @rig_time == max(old @rig_time, now.ms())
    invariant if is_numbered(old self) { is_numbered(self) and keeps_to_plan(self, old self) }
    invariant every other: Int {
      if @queue.row(other) is some(entry) {
        (old @queue).row(other) is some(was) and entry.run == was.run
      }
    }

    invariant every at: Int {
      if at >= @rig_time { load(self, at) == load(old self, at) }
    }

    // A status is out of date only if the loop has yet to reach it.
    invariant if has_true_statuses(old self) {
      every other: Int {
        if @queue.row(other) is some(entry) {
          entry.status is not :finished
            and entry.cancellation is none
            and (is_doing(entry.run, entry.status, @rig_time) or due[done..].has(other))
        }
      }
    }

    invariant if has_true_statuses(old self) {
      every other: Int {
        if @finished.row(other) is some(entry) { has_left(entry, @rig_time) }
      }
    }

    var entry = @queue.get(id) else panic("a command is due at one time")
    entry.status = status_at(entry.run, @rig_time)
    if entry.status is :finished {
      @queue.remove(id)
      @finished.insert(id, entry)
    } else {
      @queue.put(id, entry)
    }
  }

  @forget_all_but(keep_finished)
}

fn State.forget_all_but(edit self, keep_finished: Int) {
  excess = @finished.size() - keep_finished
  if excess > 0 { _ = @finished.remove_range_by(it => it.end, :all, excess) }
}

fn State.as_of(self, now: Moment) -> State {
  claim result.rig_time == max(@rig_time, now.ms())
  claim if is_valid(self) { is_valid(result) and keeps_to_plan(result, self) }

  var rig = copy self
  rig.advance(now)
  rig
}
