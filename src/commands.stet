// The JSON routes for commands, and the task that moves the simulated rig along.
import error
import json { Json }
import server/http { Created, Reply, Request, Response, SignedIn }
import server/jobs
import server/verbs { Verbs }
import ./changes
import ./command { Command, NewCommand, RunLength, VisibleAxisName, key_of_axis }
import ./keys
import ./state { Entry, Status, Submitter, Target, database, read_rig }

pub fn add_routes(edit router: http.Router<Text>) {
  router.with(keys.open_to_scripts, group => {
    group.write("POST /commands", submit)
    group.read("GET /commands", list)
    group.read("GET /commands/:id", show)
    group.write("POST /commands/:id/extend", extend)
    group.with(changes.time_to_move_up, slow => {
      slow.write("POST /commands/:id/cancel", cancel)
      slow.write("POST /cancel", cancel_axis_or_all)
    })
  })

  router.background(
    () => jobs.when_due(
      database,
      state => state.queue.times(it => it.next_status),
      (state, tx, _) => state.advance(tx.now),
    )
  )
}

// A canceled command's start and end are null. The last two fields are left out if they're none.
data CommandView is Json {
  id: Int,
  status: Status,
  command: Command,
  starts_at: Moment??,
  ends_at: Moment??,
  passed_over: Int,
  submitted_at: Moment,
  submitted_by: Submitter,
  canceled_at: Moment?,
  canceled_by: Submitter?,
}

fn view(id: Int, entry: Entry) -> CommandView {
  never_runs = entry.status is :canceled
  CommandView {
    id,
    status: entry.status,
    command: entry.run.command,
    starts_at: some(if never_runs { none } else { Moment.from_ms(entry.run.start) }),
    ends_at: some(if never_runs { none } else { Moment.from_ms(entry.end()) }),
    passed_over: entry.run.passed_over,
    submitted_at: entry.submitted_at,
    submitted_by: entry.submitted_by,
    canceled_at: entry.cancellation.map(it => Moment.from_ms(it.at)),
    canceled_by: entry.cancellation?.by,
  }
}

fn submit(caller: SignedIn<Text>, request: Request, new: NewCommand) -> Response {
  changes.submit(request, caller, new, (id, entry) => Created(view(id, entry)).respond())
}

data Extension is Json { by_ms: RunLength }

fn extend(caller: SignedIn<Text>, request: Request, id: Int, extension: Extension) -> Response {
  changes.extend(request, caller, id, extension.by_ms, entry => http.json_of(200, view(id, entry)))
}

fn cancel(caller: SignedIn<Text>, request: Request, id: Int) -> Response {
  changes.cancel_one(request, caller, id, entry => http.json_of(200, view(id, entry)))
}

data Selection { axis: VisibleAxisName?, all: Bool? }
Selection is Json { null_is_none = false }

data Canceled is Json { canceled: List<Int> }

fn cancel_axis_or_all(caller: SignedIn<Text>, request: Request, selection: Selection) -> Response {
  target: Target = match (selection.axis, selection.all) {
    (some(axis), none) => :axis(key_of_axis(axis))
    (none, some(true)) => :all
    else => fail error.bad_request("send either an axis, or all as true")
  }

  changes.cancel(request, caller, target, (_, ids) => http.json_of(200, Canceled { canceled: ids }))
}

type PageSize = Int where 1 <= it <= 1000
data Wanted is http.Query { finished: Bool = false, from: Text = "", limit: PageSize = 100 }

data CommandList { limit_ma: Int, commands: List<CommandView>, next: Text? }
CommandList is Json { writes_null = true }

fn list(_: SignedIn<Text>, request: Request, wanted: Wanted) -> CommandList {
  read_rig(request, state => {
    rows = if wanted.finished { state.finished.all().reversed() } else { state.queue.all() }
    page = rows.page(wanted.from, wanted.limit, (id, entry) => view(id, entry))
    CommandList { limit_ma: state.limit_ma, commands: page.items, next: page.next }
  })
}

fn show(_: SignedIn<Text>, request: Request, id: Int) -> CommandView {
  read_rig(request, state => view(id, error.found(state.find(id))))
}
