// The routes that a browser uses.
import error
import markup
import server/http { Anyone, IfSignedIn, NoLimit, Request, Response, SignedIn }
import server/members
import server/page
import server/rules
import server/updates
import server/verbs { Verbs }
import ./changes
import ./command {
  Milliamps, NewCommand, RunLength, SpikeLength, VisibleAxisName, key_of_axis, max_length_ms,
  max_milliamps,
}
import ./plan_view
import ./state { database, read_rig, saved_version }

const style: Html = embed "style.html"
const script: Literal = embed "plan.js"

pub fn add_routes(edit router: http.Router<Text>) {
  router.read("GET /", home)
  router.write("POST /", queue_command)
  router.read("GET /plan", plan_alone)
  router.with(changes.time_to_move_up, group => {
    group.write("POST /plan/cancel", cancel_command)
    group.write("POST /plan/cancel-axis", cancel_axis)
    group.write("POST /plan/cancel-all", cancel_all)
  })

  router.stream("GET /plan/events", watch)
  router.read("GET /plan.js", (_: Anyone) => http.asset("text/javascript; charset=utf-8", script))
  router.with(members.slow, group => group.write("POST /sign-in", sign_in))
  router.write("POST /sign-out", sign_out)
}

// How many seconds ahead the pictures look. Without it, they show the whole plan.
type Seconds = Int where 1 <= it <= 1_000_000_000
data Zoom is http.Query { ahead: Seconds? }

// The value of `ahead` in a form's address. An empty one is read as none.
fn Zoom.text(self) -> Text {
  if @ahead is some(seconds) { "{seconds}" } else { "" }
}

fn Zoom.back_to_plan(self) -> Response {
  if @ahead is some(seconds) { http.redirect("/?ahead={seconds}") } else { http.redirect("/") }
}

fn home(visitor: IfSignedIn<Text>, request: Request, zoom: Zoom) -> Response {
  claim if visitor.caller is none { plan_view.render never called }

  page.html(
    200,
    if visitor.caller is none {
      sign_in_page(none)
    } else {
      plan_page(request, zoom, Forms {}, none)
    },
  )
}

// The part of the page that plan.js replaces.
fn plan_alone(_: SignedIn<Text>, request: Request, zoom: Zoom) -> Response {
  page.html(200, current_plan(request, zoom))
}

fn watch(caller: SignedIn<Text>, edit out: http.Stream, request: Request) {
  updates.notify_on_change(request, caller.id, edit out, () => {
    // The library signs a stream's caller in again only every 30 s.
    sessions = database.members().list_sessions(rules.caller(caller))
    if not sessions.any(session => session.is_current) { return none }
    some(saved_version())
  })
}

// Two forms' fields as they were typed, whether or not they're valid.
data TypedAxis is http.Form { axis: Text = "" }

data TypedCommand is http.Form {
  axis: Text = "",
  spike_ma: Text = "",
  spike_ms: Text = "",
  running_ma: Text = "",
  duration_ms: Text = "",
}

// What the page's forms are filled in with.
data Forms { command: TypedCommand = TypedCommand {}, stop: TypedAxis = TypedAxis {} }

// What a form asks for, and the statuses of the refusals that the page explains.
table Action | refused: Str   | explained: [Int] {
  queue      | "Not queued"   | [400, 409, 422]
  cancel     | "Not canceled" | [400, 404, 409, 429]
}

// Shows the page again, with the reason and what was typed. Any other failure is passed on.
fn refusal(
  request: Request,
  zoom: Zoom,
  action: Action,
  forms: Forms,
  failure: error.Error,
) -> Response {
  if not action.explained.has(failure.status) { fail failure }
  problem = "{action.refused}: {failure.public_message()}."
  refused = page.html(failure.status, plan_page(request, zoom, forms, problem))
  seconds = failure.retry_after() else return refused
  refused.header("retry-after", "{seconds}")
}

// A type can be read as JSON or as a form, but not as both.
data CommandForm is http.Form {
  axis: VisibleAxisName,
  spike_ma: Milliamps,
  spike_ms: SpikeLength,
  running_ma: Milliamps,
  duration_ms: RunLength,
}

fn CommandForm.command(self) -> NewCommand {
  CommandForm { axis, spike_ma, spike_ms, running_ma, duration_ms } = self
  NewCommand { axis, spike_ma, spike_ms, running_ma, duration_ms }
}

fn queue_command(
  caller: SignedIn<Text>,
  request: Request,
  zoom: Zoom,
  typed: http.Later<TypedCommand>,
  sent: http.Later<CommandForm>,
) -> Response {
  changes.submit(request, caller, sent.read().command(), (_, _) => zoom.back_to_plan()) catch e {
    // A body that can't even be read as text fields has nothing to show again.
    command = typed.read() catch _ { TypedCommand {} }
    refusal(request, zoom, :queue, Forms { command }, e)
  }
}

data CancelForm is http.Form { id: Int }
data AxisForm is http.Form { axis: VisibleAxisName }

fn cancel_command(
  caller: SignedIn<Text>,
  request: Request,
  zoom: Zoom,
  sent: CancelForm,
) -> Response {
  changes.cancel_one(request, caller, sent.id, _ => zoom.back_to_plan()) catch e {
    refusal(request, zoom, :cancel, Forms {}, e)
  }
}

// The name is typed, so a slip mustn't look as if the motor had stopped.
fn cancel_axis(
  caller: SignedIn<Text>,
  request: Request,
  zoom: Zoom,
  typed: http.Later<TypedAxis>,
  sent: http.Later<AxisForm>,
) -> Response {
  changes.cancel(request, caller, :axis(key_of_axis(sent.read().axis)), (_, ids) => {
    if ids.is_empty() {
      fail error.conflict("nothing is queued or running on an axis of that name")
    }

    zoom.back_to_plan()
  }) catch e {
    stop = typed.read() catch _ { TypedAxis {} }
    refusal(request, zoom, :cancel, Forms { stop }, e)
  }
}

fn cancel_all(caller: SignedIn<Text>, request: Request, zoom: Zoom) -> Response {
  changes.cancel(request, caller, :all, (_, _) => zoom.back_to_plan())
}

// server/members limits guessing itself.
fn sign_in(_: Anyone<NoLimit>, request: Request) -> Response {
  login = members.login_in(request, "name")
  members.log_in(request, login, database, (_, _) => http.redirect("/")) catch e {
    if e.status != 401 { fail e }
    page.html(401, sign_in_page("The name or the password is wrong."))
  }
}

fn sign_out(caller: SignedIn<Text>, request: Request) -> Response {
  members.log_out(request, caller, database, http.redirect("/"))
}

fn document(body: Html) -> Html {
  """
    <!doctype html>
    <html lang="en">
    <meta charset="utf-8">
    <meta name="viewport" content="width=device-width, initial-scale=1">
    <title>Motor current plan</title>
    {style}
    {body}
    </html>
    """
}

fn problem_line(problem: Str?) -> Html {
  if problem is some(text) { "<p class='problem' role='alert'>{text}</p>" } else { "" }
}

fn sign_in_page(problem: Str?) -> Html {
  document("""
    <h1>Motor current plan</h1>
    {problem_line(problem)}
    <form class="fields" method="post" action="/sign-in">
    <label>Name <input name="name" autocomplete="username" required autofocus></label>
    <label>Password <input name="password" type="password" autocomplete="current-password" required></label>
    <button>Sign in</button>
    </form>
    """)
}

fn command_form(zoom: Zoom, typed: TypedCommand) -> Html {
  """
    <form class="fields" method="post" action="/?ahead={zoom.text()}">
    <label>Axis <input name="axis" value="{typed.axis}" maxlength="64" required></label>
    {number_field("Spike (mA)", "spike_ma", typed.spike_ma, 0, max_milliamps)}
    {number_field("Spike length (ms)", "spike_ms", typed.spike_ms, 0, max_length_ms)}
    {number_field("Running (mA)", "running_ma", typed.running_ma, 0, max_milliamps)}
    {number_field("Duration (ms)", "duration_ms", typed.duration_ms, 1, max_length_ms)}
    <button id="queue">Queue command</button>
    </form>
    """
}

fn number_field(label: Str, name: Literal, value: Str, low: Int, high: Int) -> Html {
  """
    <label>{label} <input name="{name}" type="number" value="{value}" min="{low}" max="{high}" required></label>
    """
}

fn stop_forms(zoom: Zoom, typed: TypedAxis) -> Html {
  """
    <div class="fields stops">
    <form class="fields" method="post" action="/plan/cancel-axis?ahead={zoom.text()}">
    <label>Axis to stop <input name="axis" value="{typed.axis}" required></label>
    <button>Stop axis</button>
    </form>
    <form method="post" action="/plan/cancel-all?ahead={zoom.text()}"><button>Stop everything</button></form>
    </div>
    """
}

fn current_plan(request: Request, zoom: Zoom) -> Html {
  ahead_ms = zoom.ahead.map(seconds => seconds * 1000)
  (plan, rig_time) = read_rig(request, state => (plan_view.render(state, ahead_ms), state.rig_time))

  // The clock is read last, so that a slow read isn't taken for a clock that's behind.
  "{plan_view.clock_notice(rig_time, Clock.now())}{plan}"
}

fn plan_page(request: Request, zoom: Zoom, forms: Forms, problem: Str?) -> Html {
  document("""
    <header>
    <h1>Motor current plan</h1>
    <form method="post" action="/sign-out"><button>Sign out</button></form>
    </header>
    {command_form(zoom, forms.command)}
    {problem_line(problem)}
    {stop_forms(zoom, forms.stop)}
    <nav class="note">Show the next <a href="/?ahead=2">2 s</a> · <a href="/?ahead=10">10 s</a> ·
    <a href="/?ahead=60">minute</a> · <a href="/?ahead=3600">hour</a>, or <a href="/">the whole plan</a></nav>
    <p id="offline" class="problem" role="alert" hidden>The server isn't answering, so this plan may be out of date.</p>
    <p id="moved" class="problem" role="alert" hidden>That button had only just moved there, so nothing was stopped or canceled. Check its row, and press again.</p>
    <form method="post" action="/plan/cancel?ahead={zoom.text()}">
    <main id="plan">{current_plan(request, zoom)}</main>
    </form>
    <script type="module" src="/plan.js"></script>
    """)
}
