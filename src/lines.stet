// The store makes one caller's changes in the order that they came, and on a long queue each is
// slow. So changes to the plan wait here instead, in a line for each kind, and a stop finds only a
// few ahead of it in the store.
import error
import server/http { Response }
import server/slots

// `at_once` is how many of a line's changes may be in the store. New commands and extensions are
// the quickest, and are let in several at a time so that they can share a sync.
pub table Line   | at_once: Int {
  commands       | 64
  extensions     | 16
  queued_cancels | 1
  command_stops  | 1
  axis_stops     | 1
  full_stops     | 1
}

// As many as can all be answered within 5 s on a full queue.
const queued_cancel_limit = slots.Limit { name: "queued cancels under way", max_per_key: 10 }

// Runs `write` once it's at the front of its line. Only a queued command's cancel is turned away.
pub fn join(line: Line, write: fn() -> Response fails error.Error) -> Response {
  if line is not :queued_cancels { return wait_in(line, write) }
  slots.try_run(queued_cancel_limit, "", () => wait_in(line, write)) else {
    too_many = error.new(429, "too many cancels are under way", code: "too_many_cancels")
    fail error.with_retry_after(too_many, 1s)
  }
}

fn wait_in(line: Line, write: fn() -> Response fails error.Error) -> Response {
  slots.run_when_free(line.name, () => line.at_once, forever, write)
    else fail error.unavailable("too many changes are waiting")
}
