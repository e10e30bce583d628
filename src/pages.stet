// The routes that a browser uses.
import markup
import server/http { Anyone, IfSignedIn, NoLimit, Request, Response, SignedIn }
import server/members
import server/page
import server/verbs { Verbs }
import ./plan_view
import ./state { database }

const style: Html = embed "style.html"

pub fn add_routes(edit router: http.Router<Text>) {
  router.read("GET /", home)
  router.with(members.slow, group => group.write("POST /sign-in", sign_in))
  router.write("POST /sign-out", sign_out)
}

fn home(visitor: IfSignedIn<Text>, request: Request) -> Response {
  page.html(200, if visitor.caller is none { sign_in_page(none) } else { plan_page(request) })
}

// server/members limits guessing itself.
fn sign_in(_: Anyone<NoLimit>, request: Request) -> Response {
  login = members.login_in(request, "name")
  members.log_in(request, login, database, (_, _) => http.redirect("/")) catch e {
    if e.status != 401 { fail e }
    page.html(401, sign_in_page("The name or the password is wrong."))
  }
}

fn sign_out(caller: SignedIn<Text>, request: Request) -> Response {
  members.log_out(request, caller, database, http.redirect("/"))
}

fn document(body: Html) -> Html {
  """
    <!doctype html>
    <html lang="en">
    <meta charset="utf-8">
    <meta name="viewport" content="width=device-width, initial-scale=1">
    <title>Motor current plan</title>
    {style}
    {body}
    </html>
    """
}

fn problem_line(problem: Str?) -> Html {
  if problem is some(text) { "<p class='problem' role='alert'>{text}</p>" } else { "" }
}

fn sign_in_page(problem: Str?) -> Html {
  document("""
    <h1>Motor current plan</h1>
    {problem_line(problem)}
    <form class="fields" method="post" action="/sign-in">
    <label>Name <input name="name" autocomplete="username" required autofocus></label>
    <label>Password <input name="password" type="password" autocomplete="current-password" required></label>
    <button>Sign in</button>
    </form>
    """)
}

fn current_plan(request: Request) -> Html {
  now = Clock.now().ms()
  database.read(request, state => plan_view.render(state, max(now, state.rig_time)))
}

fn plan_page(request: Request) -> Html {
  document("""
    <header>
    <h1>Motor current plan</h1>
    <form method="post" action="/sign-out"><button>Sign out</button></form>
    </header>
    <main id="plan">{current_plan(request)}</main>
    """)
}
