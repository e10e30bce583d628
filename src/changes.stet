// Saves the changes that callers make to the plan, for the JSON routes and the page alike. Each
// takes a `respond` that makes the reply, and fails with a refusal that's worded for the caller.
import error
import server/http { Request, Response, SignedIn }
import server/saved_state
import ./command { NewCommand, RunLength }
import ./headroom { Headroom }
import ./keys
import ./lines { Line }
import ./plan { OverLimit }
import ./revisions { revise }
import ./state { CannotExtend, Entry, NoRoom, State, Target, database, is_queued }

// For the routes that cancel. A change usually gets 1 s, which moving a full queue up can exceed on
// a slow machine, and that mustn't keep a motor running.
pub const time_to_move_up = http.Options { cpu: 20s }

// Queues a command. `respond` is given its number too.
pub fn submit(
  request: Request,
  caller: SignedIn<Text>,
  new: NewCommand,
  respond: pure fn(Int, Entry) -> Response,
) -> Response {
  in_line(:commands, room => write_if_room(request, caller, room, (state, tx) => {
    (id, entry) = state.submit(new.command(), keys.submitter(tx.members, caller), tx.now) catch e {
      fail match e {
        OverLimit(over) => error.new(
          422,
          "the command draws {over.needs_ma} mA on its own, and the limit is {over.limit_ma} mA",
          code: "over_limit",
        )
        NoRoom(:queue_full) => error.conflict("the queue is full", code: "queue_full")
        NoRoom(:axis_full) =>
          error.conflict("that axis has too many commands waiting", code: "axis_full")
      }
    }

    respond(id, entry)
  }))
}

pub fn extend(
  request: Request,
  caller: SignedIn<Text>,
  id: Int,
  by_ms: RunLength,
  respond: pure fn(Entry) -> Response,
) -> Response {
  revise_in_line(:extensions, room => write_if_room(request, caller, room, (state, tx) => {
    entry = state.extend(id, by_ms, tx.now) catch e { fail not_extended(e, state.limit_ma) }
    respond(entry)
  }))
}

fn not_extended(reason: CannotExtend, limit_ma: Int) -> error.Error {
  message: error.Sentence = match reason {
    :unknown => return error.not_found()
    :has_left(:finished) => "that command has already finished"
    :has_left(status) => "that command was {status}"
    :too_long => "the command would last more than 30 days in all"
    :current_has_dropped => "the command's running current has ended, and only its spike is left"
    :axis_needed(other) => "the axis is promised to command {other} before the new end"
    :overloads(needs_ma) => "the plan would then draw {needs_ma} mA, and the limit is {limit_ma} mA"
  }

  error.conflict(message, code: "cannot_extend")
}

// Cancels or stops the target's commands. `respond` is given the rig as that leaves it, and their
// numbers.
pub fn cancel(
  request: Request,
  caller: SignedIn<Text>,
  target: Target,
  respond: pure fn(State, List<Int>) -> Response fails error.Error,
) -> Response {
  line = line_for(target)
  revise_in_line(line, room => write_even_if_full(request, caller, room, (state, tx) => {
    tx.allow_when_full()  // A motor has to stop even if memory is too short to queue a command.
    ids = state.cancel(target, keys.submitter(tx.members, caller), tx.now)
    respond(state, ids)
  }))
}

// Cancels or stops one command. It's no error if that was done earlier.
pub fn cancel_one(
  request: Request,
  caller: SignedIn<Text>,
  id: Int,
  respond: pure fn(Entry) -> Response,
) -> Response {
  cancel(request, caller, :one(id), (state, _) => {
    entry = error.found(state.find(id))
    if entry.cancellation is none {
      fail error.conflict("that command has already finished", code: "already_finished")
    }

    respond(entry)
  })
}

fn line_for(target: Target) -> Line {
  match target {
    :one(id) => if is_queued(id) { :queued_cancels } else { :command_stops }
    :axis(_) => :axis_stops
    :all => :full_stops
  }
}

// Runs `write` once it's at the front of its line, with the memory that was free as it arrived.
fn in_line(line: Line, write: fn(Headroom) -> Response fails error.Error) -> Response {
  room = headroom.measure()
  lines.join(line, () => write(room))
}

// The same, for a change that can prevent a start or an end, so that reads wait for it.
fn revise_in_line(line: Line, write: fn(Headroom) -> Response fails error.Error) -> Response {
  in_line(line, room => revise(() => write(room)))
}

// It edits the rig, and returns the reply.
type Change = saved_state.Edit<State, Response>

// Refuses a change that would leave a stop too little memory.
fn write_if_room(
  request: Request,
  caller: SignedIn<Text>,
  room: Headroom,
  change: Change,
) -> Response {
  database.write(request, caller, (state, tx) => {
    response = change(edit state, edit tx)
    if room.is_short(state.queue.size()) {
      fail error.new(507, "the memory that's left is kept for stopping motors", code: "memory")
    }

    response
  })
}

// The first try remembers the request's Idempotency-Key, or answers a repeat of it. If there's no
// room for the key, a second try makes the change without it, so that no motor is left running.
fn write_even_if_full(
  request: Request,
  caller: SignedIn<Text>,
  room: Headroom,
  change: Change,
) -> Response {
  database.write(request, caller, (state, tx) => {
    // The caller never sees this 507. It forces the second try, so that keys can't use up the
    // memory that's kept for later stops.
    if room.is_short(state.queue.size()) { fail error.new(507, "there's no room for the key") }
    change(edit state, edit tx)
  }) catch e {
    if e.status is not 429 | 507 { fail e }
    database.change(caller, change)
  }
}
