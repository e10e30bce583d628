// The stored data, which is the simulated rig. Each change is synced to disk before its response is
// sent.
import error
import tasks
import server/http { Request }
import server/saved_state { Tx }
import server/store
import ./command { Command, Milliamps, Run, RunLength }
import ./guarantees {
  drawn_by, follows, has_left, has_moved_up, is_cancel, is_canceled_now, is_same_request,
  keeps_to_plan, has_true_statuses, is_as_promised, is_doing, is_numbered, is_over_limit,
  is_too_soon, is_valid, is_within_limit, keeps_axes_in_order, load, over_at, is_extension,
  may_extend, is_clear_of, added_draw,
}
import ./plan { passes }
import ./replan { Start }
import ./revisions
import ./safeguards
import ./supply { drawn, total_drawn }

// Each axis may have only a share of the queue, so that one long backlog doesn't shut out the rest.
pub const max_unfinished = 10_000
pub const max_unfinished_per_axis = 2_000
pub const max_finished = 100_000

pub type Status = queued | running | finished | canceled | stopped

// An operator's name, and the label of their key if a script sent the command.
pub data Submitter { operator: Text, script: Text? }

// When a command was canceled or stopped, by the rig's time, and who did it.
pub data Cancellation { at: Int, by: Submitter }

// A command that was accepted. If it's canceled or stopped, `run` stays as it was last planned.
pub data Entry {
  run: Run,
  status: Status,
  submitted_at: Moment,
  submitted_by: Submitter,
  cancellation: Cancellation? = none,
}

// When it leaves the queue. For one that was canceled, that's before its start.
pub fn Entry.end(self) -> Int { @cancellation?.at else @run.end() }

// The part of its run that isn't cut off, if there's any.
pub fn Entry.uncut_run(self) -> Run? {
  claim every at: Int {
    drawn_by(self, at) == if result is some(run) { drawn(run.command, run.start, at) } else { 0 }
  }

  if @end() <= @run.start { return none }
  length = @end() - @run.start
  var run = copy @run
  run.command.spike_ms = min(run.command.spike_ms, length)
  run.command.duration_ms = min(run.command.duration_ms, length)
  run
}

fn status_at(run: Run, time: Int) -> Status {
  if time < run.start { :queued } else if time < run.end() { :running } else { :finished }
}

pub data QueueIndexes { next_status: store.Due, axis: store.Index<Text> }

pub QueueIndexes is store.Indexes<Int, Entry> {
  fn add_keys(edit self, _id: Int, entry: Entry) {
    time = if entry.status is :queued { entry.run.start } else { entry.run.end() }
    @next_status.add(Moment.from_ms(time))
    @axis.add(entry.run.axis_key)
  }
}

// `end_if_ran` leaves out the canceled commands.
pub data FinishedIndexes { end: store.Index<Int>, end_if_ran: store.Index<Int> }

pub FinishedIndexes is store.Indexes<Int, Entry> {
  fn add_keys(edit self, _id: Int, entry: Entry) {
    @end.add(entry.end())
    if entry.status is not :canceled { @end_if_ran.add(entry.end()) }
  }
}

// Commands are numbered from 1 in the order they were submitted, and that number is their key.
pub type State {
  // The commands that are queued or running.
  pub readonly queue: store.Table<Int, Entry, store.InMemory, QueueIndexes> = store.Table(),

  // Those that have finished, or were canceled or stopped.
  pub readonly finished: store.Table<Int, Entry, store.InMemory, FinishedIndexes> = store.Table(),
  pub readonly submitted: Int = 0,
  pub readonly extensions: Int = 0,  // How many there have been, of any command.
  pub readonly limit_ma: Milliamps = 0,

  // The time that the statuses are true of, in milliseconds since 1970. It doesn't follow a clock
  // that's set back, or a new command could be planned on top of finished ones.
  pub readonly rig_time: Int = 0,
}

pub State is store.Tables

pub const database = saved_state.Database<State>.new()

// Reads the rig as it is now, even if the latest starts and finishes haven't been saved. If a
// cancel or an extension that's under way could still prevent one of those, it waits for that.
pub fn read_rig<T: Copy + Owned>(
  request: Request,
  read: pure fn(State) -> T fails error.Error,
) -> T {
  begun = revisions.so_far()
  now = begun.time
  loop {
    // The state is read again after this, so that it has the revisions that were just settled.
    is_settled = begun.are_settled(database.state().rig_time)
    saved = database.state()
    if is_settled or not saved.has_status_due(now) {
      return saved_state.read(request, saved, state => read(state.as_of(now)))
    }

    if tasks.sleep(2ms) is not :woke { fail error.unavailable("a change is still being saved") }
  }
}

// Whether a command has yet to start, as the saved plan has it. This doesn't wait, so a cancel
// that's under way may be about to start it.
pub fn is_queued(id: Int) -> Bool {
  entry = database.state().queue.get(id) else return false
  entry.status is :queued and Clock.now().ms() < entry.run.start
}

pub fn saved_limit_ma() -> Milliamps { database.state().limit_ma }

// Changes whenever a new command, an extension, a start, a finish or a cancel is saved. A cancel
// may leave the rig's time as it was, but it shortens the queue.
pub fn saved_version() -> (Int, Int, Int, Int) {
  saved = database.state()
  (saved.submitted, saved.extensions, saved.rig_time, saved.queue.size())
}

pub proof fn a_new_rig_is_valid() { claim is_valid(State {}) }

// A rig with no commands.
pub fn State.new(limit_ma: Milliamps) -> State { State { limit_ma } }

pub fn State.find(self, id: Int) -> Entry? { @queue.get(id) else @finished.get(id) }

pub fn State.unfinished_runs(self) -> List<Run> {
  claim result.size == @queue.entries().size
  claim every i, (_, entry) in @queue.entries() { result[i] == entry.run }
  claim every at: Int { total_drawn(result, at) == load(self, at) }

  var runs = List<Run>()
  for entry in @queue.all().values() { runs.push(entry.run) }
  runs
}

// Starts and finishes every command whose time has come. They all change together, so that nobody
// sees a command running beside the one that it waited for.
pub fn State.advance(edit self, now: Moment, keep_finished: Size = max_finished) {
  claim @rig_time == max(old @rig_time, now.ms())
  claim if is_valid(old self) { is_valid(self) and keeps_to_plan(self, old self) }
  claim every id: Int {
    if @queue.row(id) is some(entry) { (old @queue).row(id) is some(was) and entry.run == was.run }
  }

  claim if is_numbered(old self) {
    every id: Int {
      if @finished.row(id) is some(entry) {
        ((old @queue).row(id) else (old @finished).row(id)) is some(was) and entry.run == was.run
      }
    }
  }

  claim @limit_ma == old @limit_ma and @submitted == old @submitted
  claim every at: Int {
    if at >= @rig_time { load(self, at) == load(old self, at) }
  }

  @rig_time = max(@rig_time, now.ms())
  due = @queue.all_by(it => it.next_status.index).through(Moment.from_ms(@rig_time)).keys()
  for done, id in due {
    invariant @rig_time == max(old @rig_time, now.ms())
    invariant if is_numbered(old self) { is_numbered(self) and keeps_to_plan(self, old self) }
    invariant every other: Int {
      if @queue.row(other) is some(entry) {
        (old @queue).row(other) is some(was) and entry.run == was.run
      }
    }

    invariant every at: Int {
      if at >= @rig_time { load(self, at) == load(old self, at) }
    }

    // A status is out of date only if the loop has yet to reach it.
    invariant if has_true_statuses(old self) {
      every other: Int {
        if @queue.row(other) is some(entry) {
          entry.status is not :finished
            and entry.cancellation is none
            and (is_doing(entry.run, entry.status, @rig_time) or due[done..].has(other))
        }
      }
    }

    invariant if has_true_statuses(old self) {
      every other: Int {
        if @finished.row(other) is some(entry) { has_left(entry, @rig_time) }
      }
    }

    var entry = @queue.get(id) else panic("a command is due at one time")
    entry.status = status_at(entry.run, @rig_time)
    if entry.status is :finished {
      @queue.remove(id)
      @finished.insert(id, entry)
    } else {
      @queue.put(id, entry)
    }
  }

  @forget_all_but(keep_finished)
}

fn State.forget_all_but(edit self, keep_finished: Int) {
  excess = @finished.size() - keep_finished
  if excess > 0 { _ = @finished.remove_range_by(it => it.end, :all, excess) }
}

fn State.has_status_due(self, now: Moment) -> Bool {
  @queue.all_by(it => it.next_status.index).through(now).limit(1).count() > 0
}

fn State.as_of(self, now: Moment) -> State {
  claim result.rig_time == max(@rig_time, now.ms())
  claim if is_valid(self) { is_valid(result) and keeps_to_plan(result, self) }

  var rig = copy self
  rig.advance(now)
  rig
}

pub type NoRoom = queue_full | axis_full

fn State.no_room_for(self, command: Command) -> NoRoom? {
  if @queue.size() >= max_unfinished { return :queue_full }
  on_axis = @queue.count_by(it => it.axis, command.axis_key())
  if on_axis >= max_unfinished_per_axis { :axis_full } else { none }
}

spec fn State.on_axis(self, key: Text) -> Int { @queue.rows_with(it => it.axis, key).size() }

// Plans and queues a command, and returns it with its number.
pub fn State.submit(edit self, command: Command, by: Submitter, now: Moment) -> (Int, Entry) {
  claim if is_valid(old self) { is_valid(self) and keeps_to_plan(self, old self) }
  claim @rig_time == max(old @rig_time, now.ms())
  claim @limit_ma == old @limit_ma

  // It's refused just when it's over the limit on its own or there's no room, and isn't queued.
  claim if fails {
    @submitted == old @submitted
      and (is_over_limit(command, @limit_ma)
        or @queue.size() >= 10_000
        or @on_axis(command.axis_key()) >= 2_000)
  }

  // The reason is true, and a command that can never run isn't told to wait for room.
  claim (fails plan.OverLimit) == is_over_limit(command, @limit_ma)
  claim if fails NoRoom.queue_full { @queue.size() >= 10_000 }
  claim if fails NoRoom.axis_full { @on_axis(command.axis_key()) >= 2_000 }

  // What the caller is told is what's stored, and what they asked for.
  claim if succeeds {
    result.0 == old @submitted + 1
      and result.0 == @submitted
      and @queue.row(@submitted) == result.1
      and result.1.run.command == command
      and result.1.submitted_by == by
  }

  // It waits no longer than it has to.
  claim if succeeds {
    every sooner in @rig_time..result.1.run.start { is_too_soon(old self, command, sooner) }
  }

  @advance(now)
  plan.check_limit(command, @limit_ma)
  if @no_room_for(command) is some(reason) { fail reason }
  prove every sooner: Int {
    if sooner >= @rig_time and is_too_soon(self, command, sooner) {
      is_too_soon(old self, command, sooner)
    }
  } by {
    guarantees.was_too_soon(self, old self, command, sooner)
  }

  @enqueue(command, by, now)
}

fn State.enqueue(edit self, command: Command, by: Submitter, now: Moment) -> (Int, Entry) {
  claim if is_valid(old self) { is_valid(self) and keeps_to_plan(self, old self) }
  claim fails == is_over_limit(command, @limit_ma)
  claim if fails { identical(self, old self) }
  claim if succeeds {
    result.0 == old @submitted + 1
      and result.0 == @submitted
      and @queue.row(@submitted) == result.1
      and result.1.run.command == command
      and result.1.submitted_by == by
  }

  claim if succeeds {
    every sooner in @rig_time..result.1.run.start { is_too_soon(old self, command, sooner) }
  }

  var runs = @unfinished_runs()
  plan.add(edit runs, command, @rig_time, @limit_ma)
  run = runs.pop() else panic("the new run is the last")

  // What the planner says of its list is true of the stored queue.
  prove every id: Int {
    if @queue.row(id) is some(earlier) and earlier.run.axis_key == run.axis_key {
      over_at(earlier.run) <= run.start
    }
  }

  prove if is_within_limit(self) {
    every at: Int {
      if at >= @rig_time { load(self, at) + drawn(command, run.start, at) <= @limit_ma }
    }
  }

  @save_passes(runs, run.start)

  entry = Entry { run, status: status_at(run, @rig_time), submitted_at: now, submitted_by: by }
  @submitted += 1
  @queue.insert(@submitted, entry)
  prove if is_valid(old self) { is_within_limit(self) }
  prove if is_valid(old self) { keeps_axes_in_order(self) }
  (@submitted, entry)
}

// `runs` are the queue's, once a new command has been given `start`. Only those that it passes have
// changed.
fn State.save_passes(edit self, runs: [Run], start: Int) {
  proved require runs.size == @queue.entries().size
  proved require every i, (_, entry) in @queue.entries() {
    is_after_pass(runs[i], entry.run, start)
  }

  claim identical(self, State { ..old self, queue: @queue })
  claim every id: Int { has_pass(@queue.row(id), (old @queue).row(id), start) }
  claim every at: Int { load(self, at) == load(old self, at) }

  ids = @queue.all().keys()
  for i, id in ids {
    invariant every j in 0..i {
      has_pass(@queue.row(ids[j]), (old @queue).row(ids[j]), start)
    }

    invariant every j in i..ids.size { @queue.row(ids[j]) == (old @queue).row(ids[j]) }
    invariant every other: Int {
      (@queue.row(other) is none) == ((old @queue).row(other) is none)
    }

    if runs[i].is_passed_by(start) {
      _ = @queue.update(id, passed => { passed.run = runs[i] })
    }
  }
}

spec fn is_after_pass(run: Run, was: Run, start: Int) -> Bool {
  run.command == was.command
    and run.axis_key == was.axis_key
    and run.start == was.start
    and run.turn == was.turn
    and run.passed_over == was.passed_over + (if passes(start, was) { 1 } else { 0 })
}

spec fn has_pass(row: Entry?, old_row: Entry?, start: Int) -> Bool {
  was = old_row else return row is none
  row is some(entry)
    and is_as_promised(entry, was)
    and is_after_pass(entry.run, was.run, start)
    and entry.status == was.status
}

// Why a command can't be extended.
pub type CannotExtend =
  | unknown
  | has_left(status: Status)
  | too_long
  | current_has_dropped
  | axis_needed(by_id: Int)
  | overloads(needs_ma: Int)

// Adds `by_ms` to an unfinished command's duration, and returns the command. No other is moved to
// make room, since their starts have been promised.
pub fn State.extend(edit self, id: Int, by_ms: RunLength, now: Moment) -> Entry {
  claim if fails { identical(self, old self) }
  claim if succeeds and is_valid(old self) { is_valid(self) and is_extension(self, old self, id) }

  // It's refused just when the rules don't allow it, as the rig stands now.
  claim if is_valid(old self) { succeeds == may_extend((old self).as_of(now), id, by_ms) }

  // What the caller is told is what's stored, and what they asked for.
  claim if succeeds {
    @queue.row(id) == result
      and (old @queue).row(id) is some(was)
      and result.run.command.duration_ms == was.run.command.duration_ms + by_ms
      and @rig_time == max(old @rig_time, now.ms())
      and @limit_ma == old @limit_ma
  }

  var rig = @as_of(now)
  entry = rig.lengthen(id, by_ms)
  self = rig
  entry
}

// This may fail after it has changed the rig.
fn State.lengthen(edit self, id: Int, by_ms: RunLength) -> Entry {
  claim if is_valid(old self) { succeeds == may_extend(old self, id, by_ms) }
  claim if succeeds and is_valid(old self) { is_valid(self) and is_extension(self, old self, id) }
  claim if succeeds {
    identical(self, State { ..old self, queue: @queue, extensions: @extensions })
      and @queue.row(id) == result
      and (old @queue).row(id) is some(was)
      and result.run.command.duration_ms == was.run.command.duration_ms + by_ms
  }

  var entry = @queue.get(id) else {
    left = @finished.get(id) else fail CannotExtend.unknown
    fail CannotExtend.has_left(left.status)
  }

  was = copy entry.run
  entry.run.command.duration_ms =
    RunLength.of(was.command.duration_ms + by_ms) else fail CannotExtend.too_long
  if was.has_dropped_before(@rig_time) {
    prove added_draw(was, by_ms, was.start + was.command.duration_ms) > 0
    fail CannotExtend.current_has_dropped
  }

  if @first_to_need_axis(was.axis_key, was.end(), entry.run.end()) is some(other) {
    fail CannotExtend.axis_needed(other)
  }

  @queue.put(id, entry)
  @extensions += 1
  needs_ma = supply.peak_ma(@unfinished_runs(), @rig_time)
  if needs_ma > @limit_ma { fail CannotExtend.overloads(needs_ma) }
  entry
}

// The first command on an axis that runs between `from` and `to`, or whose turn comes then. A turn
// can't be put off, and one that came while its axis was busy could hold up the others for nothing.
fn State.first_to_need_axis(self, key: Text, from: Int, to: Int) -> Int? {
  claim (result is none) == every id: Int {
    if @queue.row(id) is some(entry) and entry.run.axis_key == key {
      is_clear_of(entry.run, from, to)
    }
  }

  on_axis = @queue.all_with_key(it => it.axis, key).to_list()
  (id, _) = try on_axis.first_where(((_, other)) => {
    max(from, other.run.start) < min(to, other.run.end()) or from <= other.run.turn < to
  })

  id
}

// The commands that a cancel is for.
pub type Target = one(id: Int) | axis(key: Text) | all

spec fn is_meant(target: Target, id: Int, entry: Entry) -> Bool {
  match target {
    :one(meant) => id == meant
    :axis(key) => entry.run.axis_key == key
    :all => true
  }
}

// Cancels or stops the target's unfinished commands, all at one moment, and moves the rest up.
// Returns their numbers, lowest first. If there are none, nothing changes.
pub fn State.cancel(edit self, target: Target, by: Submitter, now: Moment) -> List<Int> {
  claim if is_valid(old self) { is_valid(self) and follows(self, old self) }
  claim @limit_ma == old @limit_ma
  claim if result.is_empty() {
    identical(self, old self)
  } else {
    @rig_time == max(old @rig_time, now.ms())
  }

  // It's for just the commands that were meant, and aren't over.
  claim if is_valid(old self) {
    every id: Int {
      result.has(id)
        == ((old @queue).row(id) is some(was)
          and is_meant(target, id, was)
          and over_at(was.run) > max(old @rig_time, now.ms()))
    }
  }

  // Each of those leaves the queue now, in the caller's name, and no other leaves it early.
  claim if is_valid(old self) {
    every id in result {
      @queue.row(id) is none
        and is_canceled_now(self, id)
        and @finished.row(id)?.cancellation?.by == by
    }
  }

  claim if is_valid(old self) {
    every id: Int {
      if (old @queue).row(id) is some(was) and not result.has(id) {
        @queue.row(id) is not none or over_at(was.run) <= @rig_time
      }
    }
  }

  ids = @as_of(now).unfinished_in(target)
  if ids.is_empty() { return ids }

  @advance(now)
  @forget_all_but(max_finished - ids.size)
  prove if is_valid(old self) { is_valid(self) and keeps_to_plan(self, old self) }

  counted = @starts_from_now()
  @cut_short(ids, by)
  @move_up(counted)
  prove if is_valid(old self) { is_cancel(self, old self) } by {
    prove (old @queue).row(ids[0]) is not none and is_canceled_now(self, ids[0])
    prove guarantees.only_moves_up(self, old self)
    prove guarantees.keeps_history_of_cancel(self, old self)
  }

  ids
}

fn State.unfinished_in(self, target: Target) -> List<Int> {
  claim every id: Int {
    result.has(id) == (@queue.row(id) is some(entry) and is_meant(target, id, entry))
  }

  match target {
    :one(id) => if @queue.has(id) { [id] } else { [] }
    :axis(key) => @queue.all_with_key(it => it.axis, key).keys()
    :all => @queue.all().keys()
  }
}

// Whether a command has gone from `before`'s queue to `after`'s history, or else is as it was.
spec fn is_cut_if(is_cut: Bool, after: State, before: State, id: Int, by: Submitter) -> Bool {
  if not is_cut {
    return after.queue.row(id) == before.queue.row(id)
      and after.finished.row(id) == before.finished.row(id)
  }

  after.queue.row(id) is none
    and before.queue.row(id) is some(was)
    and after.finished.row(id) is some(entry)
    and is_same_request(entry, was)
    and entry.run == was.run
    and entry.cancellation is some(cancellation)
    and cancellation.at == before.rig_time
    and cancellation.by == by
    and if was.run.start <= before.rig_time {
      entry.status is :stopped
    } else {
      entry.status is :canceled
    }
}

fn State.cut_short(edit self, ids: [Int], by: Submitter) {
  claim identical(self, State { ..old self, queue: @queue, finished: @finished })
  claim every id: Int { is_cut_if(ids.has(id), self, old self, id, by) }
  claim if is_valid(old self) { is_valid(self) }

  for done, id in ids {
    invariant every other: Int { is_cut_if(ids[..done].has(other), self, old self, other, by) }
    invariant every at: Int { load(self, at) <= load(old self, at) }

    var entry = @queue.get(id) else panic("it was found in the queue")
    entry.status = if entry.run.start <= @rig_time { :stopped } else { :canceled }
    entry.cancellation = Cancellation { at: @rig_time, by }
    @queue.remove(id)
    @finished.insert(id, entry)
  }
}

// A command that was stopped in the millisecond that it started has a start among these.
fn State.starts_from_now(self) -> List<Start> {
  just_left = @finished.all_by(it => it.end).from(@rig_time).to_list()
  (@queue.all().to_list() + just_left)
    .filter(((_, entry)) => entry.run.start >= @rig_time and entry.status is not :canceled)
    .map(((id, entry)) => Start { id, at: entry.run.start })
}

fn State.move_up(edit self, counted: [Start]) {
  claim identical(self, State { ..old self, queue: @queue })
  claim if is_valid(old self) { is_valid(self) }
  claim if is_valid(old self) {
    every id: Int {
      if (old @queue).row(id) is some(was) {
        @queue.row(id) is some(entry)
          and is_same_request(entry, was)
          and has_moved_up(entry.run, was.run, @rig_time)
      } else {
        @queue.row(id) is none
      }
    }
  }

  (ids, planned) = @in_order_of_start()
  prove if is_valid(self) {
    replan.is_safe_in_order_of_start(planned, @rig_time, @limit_ma)
  }

  runs = replan.move_up(ids, planned, counted, @rig_time, @limit_ma)
  @save_moves(ids, planned, runs)
  prove if is_valid(old self) { is_within_limit(self) }
  prove if is_valid(old self) { has_true_statuses(self) }
  prove if is_valid(old self) { keeps_axes_in_order(self) }
}

// Whether `ids` has the number of each command in the queue once, and `runs` has their runs.
spec fn State.is_listed_by(self, ids: [Int], runs: [Run]) -> Bool {
  ids.size == runs.size
    and every i in 0..ids.size { @queue.row(ids[i]) is some(entry) and entry.run == runs[i] }
    and every i in 0..ids.size {
      every j in 0..i { ids[j] != ids[i] }
    }
    and every id: Int {
      if @queue.row(id) is not none { ids.has(id) }
    }
    and every at: Int { total_drawn(runs, at) == load(self, at) }
}

// The numbers and the runs of the unfinished commands, with the lowest number first in a tie.
fn State.in_order_of_start(self) -> (List<Int>, List<Run>) {
  claim @is_listed_by(result.0, result.1)
  claim every i in 0..result.1.size {
    every j in 0..i {
      result.1[j].start < result.1[i].start
        or (result.1[j].start == result.1[i].start and result.0[j] < result.0[i])
    }
  }

  var rows = @queue.all().to_list()
  rows.sort_by_int(row => row.1.run.start)
  (rows.map(row => row.0), rows.map(row => row.1.run))
}

spec fn has_run(row: Entry?, old_row: Entry?, run: Run, now: Int) -> Bool {
  row is some(entry)
    and old_row is some(was)
    and entry.run == run
    and entry.submitted_at == was.submitted_at
    and entry.submitted_by == was.submitted_by
    and entry.cancellation == was.cancellation
    and if run == was.run { entry.status == was.status } else { is_doing(run, entry.status, now) }
}

// Only the rows that differ are written.
fn State.save_moves(edit self, ids: [Int], planned: [Run], runs: [Run]) {
  proved require @is_listed_by(ids, planned) and runs.size == ids.size
  claim identical(self, State { ..old self, queue: @queue })
  claim every i in 0..ids.size {
    has_run(@queue.row(ids[i]), (old @queue).row(ids[i]), runs[i], @rig_time)
  }

  claim every id: Int { (@queue.row(id) is none) == ((old @queue).row(id) is none) }
  claim every at: Int { load(self, at) == total_drawn(runs, at) }

  now = @rig_time
  for i, id in ids {
    invariant every j in 0..i {
      has_run(@queue.row(ids[j]), (old @queue).row(ids[j]), runs[j], now)
    }

    invariant every j in i..ids.size { @queue.row(ids[j]) == (old @queue).row(ids[j]) }
    invariant every other: Int {
      (@queue.row(other) is none) == ((old @queue).row(other) is none)
    }

    invariant every at: Int {
      load(self, at)
        == load(old self, at) - total_drawn(planned[..i], at) + total_drawn(runs[..i], at)
    }

    run = runs[i]
    if run == planned[i] { continue }
    entry = @queue.get(id) else panic("it was found in the queue")
    @queue.put(id, Entry { ..entry, run, status: status_at(run, now) })
  }
}

// The commands that were already accepted need this much current.
pub data LimitTooLow { needs_ma: Int }

// Starts have been promised, so a limit that the plan would exceed is refused.
pub fn State.set_limit(edit self, limit_ma: Milliamps, now: Moment) {
  claim if is_valid(old self) { is_valid(self) and keeps_to_plan(self, old self) }
  claim @rig_time == max(old @rig_time, now.ms())
  claim @limit_ma == if succeeds { limit_ma } else { old @limit_ma }
  claim fails == any at: Int { at >= @rig_time and load(old self, at) > limit_ma }

  @advance(now)
  needs_ma = supply.peak_ma(@unfinished_runs(), @rig_time)
  if needs_ma > limit_ma { fail LimitTooLow { needs_ma } }
  @limit_ma = limit_ma
}

pub State is saved_state.Stored {
  keeps_members = true

  fn rules(before: State, after: State, edit tx: Tx) {
    safeguards.enforce(before, after, edit tx)
    if not tx.skips_proof {
      proved require if is_valid(before) { is_valid(after) and follows(after, before) }
    }
  }
}
