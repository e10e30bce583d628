// The stored data, which is the simulated rig. Each change is synced to disk before its response is
// sent. This file has the stored types, and its parts in state/ read and change them.
import error
import tasks
import server/http { Request }
import server/saved_state { Tx }
import server/store
import ./command { Command, Milliamps, Run, RunLength }
import ./guarantees {
  drawn_by, follows, has_left, has_moved_up, is_cancel, is_canceled_now, is_same_request,
  keeps_to_plan, has_true_statuses, is_as_promised, is_doing, is_numbered, is_over_limit,
  is_too_soon, is_valid, is_within_limit, keeps_axes_in_order, load, over_at, is_extension,
  may_extend, is_clear_of, added_draw,
}
import ./plan { is_after_start }
import ./replan { Start }
import ./revisions
import ./safeguards
import ./supply { drawn, total_drawn }

part state/reading, state/advancing, state/submitting, state/extending, state/canceling
part state/limit, state/rules

// Each axis may have only a share of the queue, so that one long backlog doesn't shut out the rest.
pub const max_unfinished = 10_000
pub const max_unfinished_per_axis = 2_000
pub const max_finished = 100_000

pub type Status = queued | running | finished | canceled | stopped

// An operator's name, and the label of their key if a script sent the command.
pub data Submitter { operator: Text, script: Text? }

// When a command was canceled or stopped, by the rig's time, and who did it.
pub data Cancellation { at: Int, by: Submitter }

// A command that was accepted. If it's canceled or stopped, `run` stays as it was last planned.
pub data Entry {
  run: Run,
  status: Status,
  submitted_at: Moment,
  submitted_by: Submitter,
  cancellation: Cancellation? = none,
}

// When it leaves the queue. For one that was canceled, that's before its start.
pub fn Entry.end(self) -> Int { @cancellation?.at else @run.end() }

// The part of its run that isn't cut off, if there's any.
pub fn Entry.uncut_run(self) -> Run? {
  claim every at: Int {
    drawn_by(self, at) == if result is some(run) { drawn(run.command, run.start, at) } else { 0 }
  }

  if @end() <= @run.start { return none }
  length = @end() - @run.start
  var run = copy @run
  run.command.spike_ms = min(run.command.spike_ms, length)
  run.command.duration_ms = min(run.command.duration_ms, length)
  run
}

fn status_at(run: Run, time: Int) -> Status {
  if time < run.start { :queued } else if time < run.end() { :running } else { :finished }
}

pub data QueueIndexes { next_status: store.Due, axis: store.Index<Text> }

pub QueueIndexes is store.Indexes<Int, Entry> {
  fn add_keys(edit self, _id: Int, entry: Entry) {
    time = if entry.status is :queued { entry.run.start } else { entry.run.end() }
    @next_status.add(Moment.from_ms(time))
    @axis.add(entry.run.axis_key)
  }
}

// `end_if_ran` leaves out the canceled commands.
pub data FinishedIndexes { end: store.Index<Int>, end_if_ran: store.Index<Int> }

pub FinishedIndexes is store.Indexes<Int, Entry> {
  fn add_keys(edit self, _id: Int, entry: Entry) {
    @end.add(entry.end())
    if entry.status is not :canceled { @end_if_ran.add(entry.end()) }
  }
}

// Commands are numbered from 1 in the order they were submitted, and that number is their key.
pub type State {
  // The commands that are queued or running.
  pub readonly queue: store.Table<Int, Entry, store.InMemory, QueueIndexes> = store.Table(),

  // Those that have finished, or were canceled or stopped.
  pub readonly finished: store.Table<Int, Entry, store.InMemory, FinishedIndexes> = store.Table(),
  pub readonly submitted: Int = 0,
  pub readonly extensions: Int = 0,  // How many there have been, of any command.
  pub readonly limit_ma: Milliamps = 0,

  // The time that the statuses are true of, in milliseconds since 1970. It doesn't follow a clock
  // that's set back, or a new command could be planned on top of finished ones.
  pub readonly rig_time: Int = 0,
}

pub State is store.Tables

pub const database = saved_state.Database<State>.new()

// A rig with no commands.
pub fn State.new(limit_ma: Milliamps) -> State { State { limit_ma } }

pub fn State.find(self, id: Int) -> Entry? { @queue.get(id) else @finished.get(id) }

pub fn State.unfinished_runs(self) -> List<Run> {
  claim result.size == @queue.entries().size
  claim every i, (_, entry) in @queue.entries() { result[i] == entry.run }
  claim every at: Int { total_drawn(result, at) == load(self, at) }

  var runs = List<Run>()
  for entry in @queue.all().values() { runs.push(entry.run) }
  runs
}
