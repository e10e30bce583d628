// The JSON routes for commands, and the task that moves the simulated rig along.
import error
import json { Json }
import server/http { Created, Reply, Request, Response, SignedIn }
import server/jobs
import server/saved_state { Tx }
import server/verbs { Verbs }
import ./command { Command, NewCommand, RunLength, VisibleAxisName, key_of_axis }
import ./headroom
import ./keys
import ./lines { Line }
import ./plan { OverLimit }
import ./revisions { revise }
import ./state {
  CannotExtend, Entry, NoRoom, State, Status, Submitter, Target, database, is_queued, read_rig,
}

// For the routes that cancel. A change usually gets 1 s, which moving a full queue up can exceed on
// a slow machine, and that mustn't keep a motor running.
pub const time_to_move_up = http.Options { cpu: 20s }

pub fn add_routes(edit router: http.Router<Text>) {
  router.with(keys.open_to_scripts, group => {
    group.write("POST /commands", submit)
    group.read("GET /commands", list)
    group.read("GET /commands/:id", show)
    group.write("POST /commands/:id/extend", extend)
    group.with(time_to_move_up, slow => {
      slow.write("POST /commands/:id/cancel", cancel)
      slow.write("POST /cancel", cancel_axis_or_all)
    })
  })

  router.background(
    () => jobs.when_due(
      database,
      state => state.queue.times(it => it.next_status),
      (state, tx, _) => state.advance(tx.now),
    )
  )
}

// A canceled command's start and end are null. The last two fields are left out if they're none.
data CommandView is Json {
  id: Int,
  status: Status,
  command: Command,
  starts_at: Moment??,
  ends_at: Moment??,
  passed_over: Int,
  submitted_at: Moment,
  submitted_by: Submitter,
  canceled_at: Moment?,
  canceled_by: Submitter?,
}

fn view(id: Int, entry: Entry) -> CommandView {
  never_runs = entry.status is :canceled
  CommandView {
    id,
    status: entry.status,
    command: entry.run.command,
    starts_at: some(if never_runs { none } else { Moment.from_ms(entry.run.start) }),
    ends_at: some(if never_runs { none } else { Moment.from_ms(entry.end()) }),
    passed_over: entry.run.passed_over,
    submitted_at: entry.submitted_at,
    submitted_by: entry.submitted_by,
    canceled_at: entry.cancellation.map(it => Moment.from_ms(it.at)),
    canceled_by: entry.cancellation?.by,
  }
}

fn submit(caller: SignedIn<Text>, request: Request, new: NewCommand) -> Response {
  room = headroom.measure()
  lines.join(:commands, () => database.write(request, caller, (state, tx) => {
    (id, entry) = accept(edit state, tx, caller, new)
    room.check(state.queue.size())
    Created(view(id, entry)).respond()
  }))
}

// Queues a command, or fails with a refusal that's worded for the caller.
pub fn accept(edit state: State, tx: Tx, caller: SignedIn<Text>, new: NewCommand) -> (Int, Entry) {
  state.submit(new.command(), keys.submitter(tx.members, caller), tx.now) catch e {
    fail match e {
      OverLimit(over) => error.new(
        422,
        "the command draws {over.needs_ma} mA on its own, and the limit is {over.limit_ma} mA",
        code: "over_limit",
      )
      NoRoom(:queue_full) => error.conflict("the queue is full", code: "queue_full")
      NoRoom(:axis_full) =>
        error.conflict("that axis has too many commands waiting", code: "axis_full")
    }
  }
}

data Extension is Json { by_ms: RunLength }

fn extend(caller: SignedIn<Text>, request: Request, id: Int, extension: Extension) -> Response {
  room = headroom.measure()
  lines.join(:extensions, () => revise(() => database.write(request, caller, (state, tx) => {
    entry = state.extend(id, extension.by_ms, tx.now) catch e {
      fail not_extended(e, state.limit_ma)
    }

    room.check(state.queue.size())
    http.json_of(200, view(id, entry))
  })))
}

fn not_extended(reason: CannotExtend, limit_ma: Int) -> error.Error {
  message: error.Sentence = match reason {
    :unknown => return error.not_found()
    :has_left(:finished) => "that command has already finished"
    :has_left(status) => "that command was {status}"
    :too_long => "the command would last more than 30 days in all"
    :current_has_dropped => "the command's running current has ended, and only its spike is left"
    :axis_needed(other) => "the axis is promised to command {other} before the new end"
    :overloads(needs_ma) => "the plan would then draw {needs_ma} mA, and the limit is {limit_ma} mA"
  }

  error.conflict(message, code: "cannot_extend")
}

fn cancel(caller: SignedIn<Text>, request: Request, id: Int) -> Response {
  write_cancel(request, caller, :one(id), (state, _) => {
    http.json_of(200, view(id, canceled_entry(state, id)))
  })
}

data Selection { axis: VisibleAxisName?, all: Bool? }
Selection is Json { null_is_none = false }

data Canceled is Json { canceled: List<Int> }

fn cancel_axis_or_all(caller: SignedIn<Text>, request: Request, selection: Selection) -> Response {
  target: Target = match (selection.axis, selection.all) {
    (some(axis), none) => :axis(key_of_axis(axis))
    (none, some(true)) => :all
    else => fail error.bad_request("send either an axis, or all as true")
  }

  write_cancel(request, caller, target, (_, ids) => http.json_of(200, Canceled { canceled: ids }))
}

// A command that was canceled or stopped, just now or earlier. For any other, it fails with a
// refusal that's worded for the caller.
pub fn canceled_entry(state: State, id: Int) -> Entry {
  entry = error.found(state.find(id))
  if entry.cancellation is none {
    fail error.conflict("that command has already finished", code: "already_finished")
  }

  entry
}

// Cancels or stops the target's commands. `respond` is given the rig as that leaves it, and their
// numbers.
pub fn write_cancel(
  request: Request,
  caller: SignedIn<Text>,
  target: Target,
  respond: pure fn(State, List<Int>) -> Response fails error.Error,
) -> Response {
  room = headroom.measure()
  lines.join(line_for(target), () => revise(() => {
    database.write(request, caller, (state, tx) => {
      room.check(state.queue.size())
      ids = cancel_many(edit state, edit tx, caller, target)
      respond(state, ids)
    }) catch e {
      // There may be no room for the request's Idempotency-Key, which mustn't keep a motor running.
      if e.status is not 429 | 507 { fail e }
      database.change(caller, (state, tx) => {
        ids = cancel_many(edit state, edit tx, caller, target)
        respond(state, ids)
      })
    }
  }))
}

fn cancel_many(
  edit state: State,
  edit tx: Tx,
  caller: SignedIn<Text>,
  target: Target,
) -> List<Int> {
  tx.allow_when_full()  // A motor has to stop even if memory is too short to queue a command.
  state.cancel(target, keys.submitter(tx.members, caller), tx.now)
}

fn line_for(target: Target) -> Line {
  match target {
    :one(id) => if is_queued(id) { :queued_cancels } else { :command_stops }
    :axis(_) => :axis_stops
    :all => :full_stops
  }
}

type PageSize = Int where 1 <= it <= 1000
data Wanted is http.Query { finished: Bool = false, from: Text = "", limit: PageSize = 100 }

data CommandList { limit_ma: Int, commands: List<CommandView>, next: Text? }
CommandList is Json { writes_null = true }

fn list(_: SignedIn<Text>, request: Request, wanted: Wanted) -> CommandList {
  read_rig(request, state => {
    rows = if wanted.finished { state.finished.all().reversed() } else { state.queue.all() }
    page = rows.page(wanted.from, wanted.limit, (id, entry) => view(id, entry))
    CommandList { limit_ma: state.limit_ma, commands: page.items, next: page.next }
  })
}

fn show(_: SignedIn<Text>, request: Request, id: Int) -> CommandView {
  read_rig(request, state => view(id, error.found(state.find(id))))
}
