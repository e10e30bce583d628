// The stored data, which is the simulated rig. Each change is synced to disk before its response is
// sent.
import server/saved_state { Tx }
import server/store
import ./command { Command, Milliamps, Run }
import ./plan
import ./safeguards
import ./supply

// Each axis may have only a share of the queue, so that one long backlog doesn't shut out the rest.
pub const max_unfinished = 10_000
pub const max_unfinished_per_axis = 2_000
pub const max_finished = 100_000

pub type Status = queued | running | finished

// An operator's name, and the label of their key if a script sent the command.
pub data Submitter { operator: Text, script: Text? }

// A command that was accepted.
pub data Entry { run: Run, status: Status, submitted_at: Moment, submitted_by: Submitter }

fn status_at(run: Run, time: Int) -> Status {
  if time < run.start { :queued } else if time < run.end() { :running } else { :finished }
}

pub data QueueIndexes { next_status: store.Due, axis: store.Index<Text> }

pub QueueIndexes is store.Indexes<Int, Entry> {
  fn add_keys(edit self, _id: Int, entry: Entry) {
    time = if entry.status is :queued { entry.run.start } else { entry.run.end() }
    @next_status.add(Moment.from_ms(time))
    @axis.add(entry.run.axis_key)
  }
}

pub data FinishedIndexes { end: store.Index<Int> }

pub FinishedIndexes is store.Indexes<Int, Entry> {
  fn add_keys(edit self, _id: Int, entry: Entry) { @end.add(entry.run.end()) }
}

// Commands are numbered from 1 in the order they were submitted, and that number is their key.
pub type State {
  // The commands that are queued or running.
  pub readonly queue: store.Table<Int, Entry, store.InMemory, QueueIndexes> = store.Table(),
  pub readonly finished: store.Table<Int, Entry, store.InMemory, FinishedIndexes> = store.Table(),
  pub readonly submitted: Int = 0,
  pub readonly limit_ma: Milliamps = 0,

  // The time that the statuses are true of, in milliseconds since 1970. It doesn't follow a clock
  // that's set back, or a new command could be planned on top of finished ones.
  pub readonly rig_time: Int = 0,
}

pub State is store.Tables

pub const database = saved_state.Database<State>.new()

// A rig with no commands.
pub fn State.new(limit_ma: Milliamps) -> State { State { limit_ma } }

pub fn State.find(self, id: Int) -> Entry? { @queue.get(id) else @finished.get(id) }

pub fn State.unfinished_runs(self) -> List<Run> { @queue.all().map(row => row.value().run) }

// Starts and finishes every command whose time has come. They all change together, so that nobody
// sees a command running beside the one that it waited for.
pub fn State.advance(edit self, now: Moment, keep_finished: Size = max_finished) {
  @rig_time = max(@rig_time, now.ms())
  due = @queue.all_by(it => it.next_status.index).through(Moment.from_ms(@rig_time)).to_list()
  for (id, earlier) in due {
    entry = Entry { ..earlier, status: status_at(earlier.run, @rig_time) }
    if entry.status is :finished {
      @queue.remove(id)
      @finished.insert(id, entry)
    } else {
      @queue.put(id, entry)
    }
  }

  excess = @finished.size() - keep_finished
  if excess > 0 { _ = @finished.remove_range_by(it => it.end, :all, excess) }
}

pub type NoRoom = queue_full | axis_full

fn State.no_room_for(self, command: Command) -> NoRoom? {
  if @queue.size() >= max_unfinished { return :queue_full }
  on_axis = @queue.count_by(it => it.axis, command.axis_key())
  if on_axis >= max_unfinished_per_axis { :axis_full } else { none }
}

// Plans and queues a command, and returns it with its number.
pub fn State.submit(edit self, command: Command, by: Submitter, now: Moment) -> (Int, Entry) {
  @advance(now)
  if @no_room_for(command) is some(reason) { fail reason }

  var runs = @unfinished_runs()
  plan.add(edit runs, command, @rig_time, @limit_ma)
  run = runs.pop() else panic("the new run is the last")

  // Only those that it passes have changed.
  for i, id in @queue.all().keys() {
    if run.start < runs[i].start {
      _ = @queue.update(id, passed => { passed.run = runs[i] })
    }
  }

  entry = Entry { run, status: status_at(run, @rig_time), submitted_at: now, submitted_by: by }
  @submitted += 1
  @queue.insert(@submitted, entry)
  (@submitted, entry)
}

// The commands that were already accepted need this much current.
pub data LimitTooLow { needs_ma: Int }

// Starts have been promised, so a limit that the plan would exceed is refused.
pub fn State.set_limit(edit self, limit_ma: Milliamps, now: Moment) {
  @advance(now)
  needs_ma = supply.peak_ma(@unfinished_runs(), @rig_time)
  if needs_ma > limit_ma { fail LimitTooLow { needs_ma } }
  @limit_ma = limit_ma
}

pub State is saved_state.Stored {
  keeps_members = true

  fn rules(before: State, after: State, edit tx: Tx) { safeguards.enforce(before, after, edit tx) }
}
