// The routes that a browser uses.
import markup
import server/http { Anyone, IfSignedIn, NoLimit, Request, Response, SignedIn }
import server/members
import server/page
import server/verbs { Verbs }
import ./plan_view
import ./state { database }

const style: Html = embed "style.html"

pub fn add_routes(edit router: http.Router<Text>) {
  router.read("GET /", home)
  router.with(members.slow, group => group.write("POST /sign-in", sign_in))
  router.write("POST /sign-out", sign_out)
}

// How many seconds ahead the pictures look. Without it, they show the whole plan.
type Seconds = Int where 1 <= it <= 1_000_000_000
data Zoom is http.Query { ahead: Seconds? }

fn home(visitor: IfSignedIn<Text>, request: Request, zoom: Zoom) -> Response {
  page.html(200, if visitor.caller is none { sign_in_page(none) } else { plan_page(request, zoom) })
}

// server/members limits guessing itself.
fn sign_in(_: Anyone<NoLimit>, request: Request) -> Response {
  login = members.login_in(request, "name")
  members.log_in(request, login, database, (_, _) => http.redirect("/")) catch e {
    if e.status != 401 { fail e }
    page.html(401, sign_in_page("The name or the password is wrong."))
  }
}

fn sign_out(caller: SignedIn<Text>, request: Request) -> Response {
  members.log_out(request, caller, database, http.redirect("/"))
}

fn document(body: Html) -> Html {
  """
    <!doctype html>
    <html lang="en">
    <meta charset="utf-8">
    <meta name="viewport" content="width=device-width, initial-scale=1">
    <title>Motor current plan</title>
    {style}
    {body}
    </html>
    """
}

fn problem_line(problem: Str?) -> Html {
  if problem is some(text) { "<p class='problem' role='alert'>{text}</p>" } else { "" }
}

fn sign_in_page(problem: Str?) -> Html {
  document("""
    <h1>Motor current plan</h1>
    {problem_line(problem)}
    <form class="fields" method="post" action="/sign-in">
    <label>Name <input name="name" autocomplete="username" required autofocus></label>
    <label>Password <input name="password" type="password" autocomplete="current-password" required></label>
    <button>Sign in</button>
    </form>
    """)
}

fn current_plan(request: Request, zoom: Zoom) -> Html {
  now = Clock.now().ms()
  ahead_ms = zoom.ahead.map(seconds => seconds * 1000)
  database.read(request, state => plan_view.render(state, max(now, state.rig_time), ahead_ms))
}

fn plan_page(request: Request, zoom: Zoom) -> Html {
  document("""
    <header>
    <h1>Motor current plan</h1>
    <form method="post" action="/sign-out"><button>Sign out</button></form>
    </header>
    <nav class="note">Show the next <a href="/?ahead=2">2 s</a> · <a href="/?ahead=10">10 s</a> ·
    <a href="/?ahead=60">minute</a> · <a href="/?ahead=3600">hour</a>, or <a href="/">the whole plan</a></nav>
    <main id="plan">{current_plan(request, zoom)}</main>
    """)
}
