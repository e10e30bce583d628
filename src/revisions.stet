// The cancels and extensions whose outcome isn't known yet. Each takes effect at the moment that it
// begins, but is only saved some time later, and until then the saved plan may show a start or an
// end that it prevents.
import error
import server/http { Response }

// Every core shares the one that `main` gets by default.
locked port Revisions = UnderWay { begin, end, end_in_doubt, last_begun, are_settled }
default Revisions = UnderWay {}

// Revisions are numbered from 1. `last_doubt` is when one last ended with its outcome unknown.
type UnderWay { begun: Int = 0, open: Set<Int> = Set(), last_doubt: Moment = Moment.epoch() }

unique type Revision { number: Int } cleanup Revisions.end_in_doubt(number)

fn UnderWay.begin(edit self) -> Revision {
  @begun += 1
  @open.add(@begun)
  Revision { number: @begun }
}

fn UnderWay.end(edit self, number: Int) { @open.swap_remove(number) }

// This does nothing if the revision has already ended.
fn UnderWay.end_in_doubt(edit self, number: Int) {
  if @open.swap_remove(number) { @last_doubt = Clock.now() }
}

fn UnderWay.last_begun(self) -> Int { @begun }

// If a sync failed, a restart may still find the revision on the disk. The store saves nothing more
// until it has made sure one way or the other.
fn UnderWay.are_settled(self, last: Int, saved_at: Int) -> Bool {
  saved_at > @last_doubt.ms() and @open.all(number => number > last)
}

// Runs a write that cancels or extends commands.
pub fn revise(write: fn() -> Response fails error.Error) -> Response {
  revision = Revisions.begin()
  response = write() catch e {
    if e.had_no_effect() { Revisions.end(revision.number) }
    fail e
  }

  Revisions.end(revision.number)
  response
}

// The revisions that had begun by `time`. No other can take effect before then.
pub type SoFar { pub readonly time: Moment, last: Int }

pub fn so_far() -> SoFar {
  time = Clock.now()  // This has to be read first.
  SoFar { time, last: Revisions.last_begun() }
}

// Whether each has been saved, or never will be. `saved_at` is the saved rig's time.
pub fn SoFar.are_settled(self, saved_at: Int) -> Bool { Revisions.are_settled(@last, saved_at) }
