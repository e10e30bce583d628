// Reading the stored rig.
part of state

// Reads the rig as it is now, even if the latest starts and finishes haven't been saved. If a
// cancel or an extension that's under way could still prevent one of those, it waits for that.
pub fn read_rig<T: Copy + Owned>(
  request: Request,
  read: pure fn(State) -> T fails error.Error,
) -> T {
  begun = revisions.so_far()
  now = begun.time
  loop {
    // The state is read again after this, so that it has the revisions that were just settled.
    is_settled = begun.are_settled(database.state().rig_time)
    saved = database.state()
    if is_settled or not saved.has_status_due(now) {
      return saved_state.read(request, saved, state => read(state.as_of(now)))
    }

    if tasks.sleep(2ms) is not :woke { fail error.unavailable("a change is still being saved") }
  }
}

fn State.has_status_due(self, now: Moment) -> Bool {
  @queue.all_by(it => it.next_status.index).through(now).limit(1).count() > 0
}

// Whether a command has yet to start, as the saved plan has it. This doesn't wait, so a cancel
// that's under way may be about to start it.
pub fn is_queued(id: Int) -> Bool {
  entry = database.state().queue.get(id) else return false
  entry.status is :queued and Clock.now().ms() < entry.run.start
}

pub fn saved_limit_ma() -> Milliamps { database.state().limit_ma }

// Changes whenever a new command, an extension, a start, a finish or a cancel is saved. A cancel
// may leave the rig's time as it was, but it shortens the queue.
pub fn saved_version() -> (Int, Int, Int, Int) {
  saved = database.state()
  (saved.submitted, saved.extensions, saved.rig_time, saved.queue.size())
}
