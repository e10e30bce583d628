// Queuing a new command, at the start that plan.stet gives it.
part of state

pub type NoRoom = queue_full | axis_full

fn State.no_room_for(self, command: Command) -> NoRoom? {
  if @queue.size() >= max_unfinished { return :queue_full }
  on_axis = @queue.count_by(it => it.axis, command.axis_key())
  if on_axis >= max_unfinished_per_axis { :axis_full } else { none }
}

spec fn State.on_axis(self, key: Text) -> Int { @queue.rows_with(it => it.axis, key).size() }

// Plans and queues a command, and returns it with its number.
pub fn State.submit(edit self, command: Command, by: Submitter, now: Moment) -> (Int, Entry) {
  claim if is_valid(old self) { is_valid(self) and keeps_to_plan(self, old self) }
  claim @rig_time == max(old @rig_time, now.ms())
  claim @limit_ma == old @limit_ma

  // It's refused just when it's over the limit on its own or there's no room, and isn't queued.
  claim if fails {
    @submitted == old @submitted
      and (is_over_limit(command, @limit_ma)
        or @queue.size() >= 10_000
        or @on_axis(command.axis_key()) >= 2_000)
  }

  // The reason is true, and a command that can never run isn't told to wait for room.
  claim (fails plan.OverLimit) == is_over_limit(command, @limit_ma)
  claim if fails NoRoom.queue_full { @queue.size() >= 10_000 }
  claim if fails NoRoom.axis_full { @on_axis(command.axis_key()) >= 2_000 }

  // What the caller is told is what's stored, and what they asked for.
  claim if succeeds {
    result.0 == old @submitted + 1
      and result.0 == @submitted
      and @queue.row(@submitted) == result.1
      and result.1.run.command == command
      and result.1.submitted_by == by
  }

  // It waits no longer than it has to.
  claim if succeeds {
    every sooner in @rig_time..result.1.run.start { is_too_soon(old self, command, sooner) }
  }

  @advance(now)
  plan.check_limit(command, @limit_ma)
  if @no_room_for(command) is some(reason) { fail reason }
  prove every sooner: Int {
    if sooner >= @rig_time and is_too_soon(self, command, sooner) {
      is_too_soon(old self, command, sooner)
    }
  } by {
    guarantees.was_too_soon(self, old self, command, sooner)
  }

  @enqueue(command, by, now)
}

fn State.enqueue(edit self, command: Command, by: Submitter, now: Moment) -> (Int, Entry) {
  claim if is_valid(old self) { is_valid(self) and keeps_to_plan(self, old self) }
  claim fails == is_over_limit(command, @limit_ma)
  claim if fails { identical(self, old self) }
  claim if succeeds {
    result.0 == old @submitted + 1
      and result.0 == @submitted
      and @queue.row(@submitted) == result.1
      and result.1.run.command == command
      and result.1.submitted_by == by
  }

  claim if succeeds {
    every sooner in @rig_time..result.1.run.start { is_too_soon(old self, command, sooner) }
  }

  var runs = @unfinished_runs()
  plan.add(edit runs, command, @rig_time, @limit_ma)
  run = runs.pop() else panic("the new run is the last")

  // What the planner says of its list is true of the stored queue.
  prove every id: Int {
    if @queue.row(id) is some(earlier) and earlier.run.axis_key == run.axis_key {
      over_at(earlier.run) <= run.start
    }
  }

  prove if is_within_limit(self) {
    every at: Int {
      if at >= @rig_time { load(self, at) + drawn(command, run.start, at) <= @limit_ma }
    }
  }

  @save_passes(runs, run.start)

  entry = Entry { run, status: status_at(run, @rig_time), submitted_at: now, submitted_by: by }
  @submitted += 1
  @queue.insert(@submitted, entry)
  prove if is_valid(old self) { is_within_limit(self) }
  prove if is_valid(old self) { keeps_axes_in_order(self) }
  (@submitted, entry)
}

// `runs` are the queue's, once a new command has been given `start`. Only those that it passes have
// changed.
fn State.save_passes(edit self, runs: [Run], start: Int) {
  proved require runs.size == @queue.entries().size
  proved require every i, (_, entry) in @queue.entries() {
    is_after_start(runs[i], entry.run, start, is_of_later_command: true)
  }

  claim identical(self, State { ..old self, queue: @queue })
  claim every id: Int { has_pass(@queue.row(id), (old @queue).row(id), start) }
  claim every at: Int { load(self, at) == load(old self, at) }

  ids = @queue.all().keys()
  for i, id in ids {
    invariant every j in 0..i {
      has_pass(@queue.row(ids[j]), (old @queue).row(ids[j]), start)
    }

    invariant every j in i..ids.size { @queue.row(ids[j]) == (old @queue).row(ids[j]) }
    invariant every other: Int {
      (@queue.row(other) is none) == ((old @queue).row(other) is none)
    }

    if runs[i].is_passed_by(start) {
      _ = @queue.update(id, passed => { passed.run = runs[i] })
    }
  }
}

spec fn has_pass(row: Entry?, old_row: Entry?, start: Int) -> Bool {
  was = old_row else return row is none
  row is some(entry)
    and is_as_promised(entry, was)
    and is_after_start(entry.run, was.run, start, is_of_later_command: true)
    and entry.status == was.status
}
