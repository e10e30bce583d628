import server/scenarios {
  BrowserClient, DiskFault, TestClient, anonymous, kill, move_clock, set_disk_fault, start, wait,
}
import ./blanks { invisible, spaces }
import ./scenes {
  cancel, create_key, end_of, listed, log_in, post_command, queue_steady, script_with, start_of,
  status_of, stop, time_at, with_server,
}
import ./units

with scenarios

fn signed_in_browser() -> BrowserClient {
  var browser = anonymous().with_cookies()
  expect browser.post("/sign-in", "name=admin&password=admin+password").status() == 200
  browser
}

test "the plan is shown only between signing in and signing out" {
  with_server(() => {
    _ = post_command(log_in("admin"), "gantry", (0, 0), (1, 60_000))
    refused = anonymous().post("/sign-in", "name=admin&password=a+wrong+guess", :form)
    expect refused.status() == 401 and refused.contains("is wrong")
    expect not refused.contains("gantry") and not anonymous().get("/").contains("gantry")

    var browser = signed_in_browser()
    expect browser.get("/").contains("gantry")
    expect browser.post("/sign-out", "").contains("Sign in")
    expect not browser.get("/").contains("gantry")
  })
}

test "the page sums up the plan, and escapes what callers wrote" {
  with_server(() => {
    admin = log_in("admin")
    script = script_with(create_key(admin, "<i>scan"))
    for _ in 0..3 {
      _ = post_command(script, "<i>x", (8000, 200), (2500, 10_000))
    }

    wait(15s)

    body = admin.get("/").body
    expect body.contains("Drawing <b>2.5 A</b> of 10 A")
      and body.contains("8 A. 1 running, 1 queued")
    expect ["finished", "running", "queued"].all(status => body.contains("<td>{status}</td>"))
    expect body.contains("&lt;i&gt;scan (admin)") and not body.contains("<i>")
  })
}

test "each lane of the timeline is labeled with its axis's whole name" {
  with_server(() => {
    admin = log_in("admin")
    axes: List<Text> = ["detector-stage-x", "detector-stage-y", "пьезопривод-оси-x", "w".repeat(64)]
    for axis in axes { _ = post_command(admin, axis, (0, 0), (1, 60_000)) }
    body = admin.get("/").body
    expect body.count("<rect") == 4
    for axis in axes { expect body.count(">{axis}</text>") == 1 }
  })
}

test "the page looks 1 to 1,000,000,000 seconds ahead, or at the whole plan" {
  with_server(() => {
    admin = log_in("admin")
    for query in ["?ahead=1", "?ahead=1000000000", "?ahead=", ""] {
      expect admin.get("/{query}").status() == 200
    }

    for ahead in [0, 1_000_000_001] { expect admin.get("/?ahead={ahead}").status() == 400 }
  })
}

fn form(spike_ma: Int) -> Text {
  "axis=gantry&spike_ma={spike_ma}&spike_ms=200&running_ma=2500&duration_ms=10000"
}

test "an operator queues a command from the page, which keeps its zoom" {
  with_server(() => {
    var browser = signed_in_browser()
    expect browser.post("/?ahead=10", form(8000)).contains("8 A for 200 ms")
    expect browser.path == "/?ahead=10"
  })
}

test "the page says why a command was refused, and another site's form can't queue one" {
  with_server(() => {
    var browser = signed_in_browser()
    over = browser.post("/", form(10_001))
    expect over.status() == 422 and over.contains("Not queued: the command draws 10001 mA")
    expect over.body.contains(`value="gantry"`) and over.body.contains(`value="10001"`)

    malformed = browser.post("/", form(-1))
    expect malformed.status() == 400 and malformed.contains("Not queued: spike_ma")
    expect browser.post_cross_site("/", form(8000)).status() == 403
    expect browser.get("/commands").int_at("commands.size") == 0
  })
}

// What's in each field of a page, in order.
fn field_values(body: Str) -> List<Text> {
  body.split_text("<input ").list()[1..].map(input => {
    value = input.cut('>').0.cut_text(`value="`).1 else ""
    var text = "{value.cut('"').0}"
    for (entity, char) in [("&quot;", "\""), ("&lt;", "<"), ("&gt;", ">"), ("&amp;", "&")] {
      text = text.replace(entity, char)
    }

    text
  })
}

test "a form that's refused for a blank axis comes back as it was typed" {
  with_server(() => {
    var browser = signed_in_browser()
    typed = "axis=+&spike_ma=8000&spike_ms=200&running_ma=2000&duration_ms=5000"
    refused = browser.post("/", typed)
    expect refused.status() == 400 and refused.contains("Not queued: axis")
    expect field_values(refused.body) == [" ", "8000", "200", "2000", "5000", ""]
    expect browser.get("/commands").int_at("commands.size") == 0
  })
}

table Typing | text: Str {
  nothing    | ""
  space      | " "
  small      | "200"
  padded     | "0200"
  over_limit | "10001"
  negative   | "-1"
  fraction   | "1.5"
  huge       | "99999999999999999999"
  word       | " Gantry é "
  markup     | "\"><b>&amp;"
  too_long   | "12345678901234567890123456789012345678901234567890123456789012345"
}

test "whichever field is refused, and why, each form comes back as it was typed" (
  typings: [[Typing; 5]; 10],
) {
  set_time_limit(120s)
  with_server(() => {
    admin = log_in("admin")
    names = ["axis", "spike_ma", "spike_ms", "running_ma", "duration_ms"]
    for typing in typings {
      typed: List<Text> = typing.map(one => "{one.text}")
      fields = List.filled_by(5, i => "{names[i]}={typed[i].percent_encode()}")
      stopping = admin.post("/plan/cancel-axis", fields[0], :form)
      expect stopping.status() == 303
        or field_values(stopping.body) == ["", "", "", "", "", typed[0]]

      queue = admin.post("/", fields.join("&"), :form)
      expect queue.status() == 303 or field_values(queue.body) == typed + [""]
    }
  })
}

// The address that a page's form is sent to, given some text inside that form.
fn action_of(body: Str, inside: Str) -> Text {
  form = body.cut_text(inside).0.split_text("<form").last() else panic("there's no such form")
  action = form.cut_text(`action="`).1 else panic("the form has no action")
  action.cut('"').0
}

test "a form that's refused for a full axis comes back as typed, and works once there's room" {
  set_time_limit(5m)
  with_server(() => {
    admin = log_in("admin")
    queue_steady(admin, "m", 1, 600_000, count: 2000)
    typed = "axis=+M&spike_ma=5&spike_ms=10&running_ma=1&duration_ms=1000"
    full = admin.post(action_of(admin.get("/?ahead=60").body, "Queue command"), typed, :form)
    expect full.status() == 409
    expect full.contains("Not queued: that axis has too many commands waiting.")
    expect field_values(full.body) == [" M", "5", "10", "1", "1000", ""]

    expect cancel(admin, 2000).status() == 200
    again = admin.post(action_of(full.body, "Queue command"), typed, :form)
    expect again.status() == 303 and again.header("location") == "/?ahead=60"
    expect start_of(admin, 2001) == end_of(admin, 1999)
  })
}

// Sends what a browser would for a row's button.
fn press(edit browser: BrowserClient, label: Str) -> scenarios.Reply {
  body = browser.get("/?ahead=10").body
  (before, after) = body.cut_text(`" aria-label="` + label + `"`)
  expect after is not none
  id = before.split_text(`name="id" value="`).last() else panic("the button has no value")
  browser.post(action_of(body, label), "id={id}")
}

test "a row's button cancels or stops its command, and another open page follows" {
  with_server(() => {
    _ = scenes.add_operator("ann")
    ann = log_in("ann")
    for _ in 0..2 { _ = post_command(ann, "a", (0, 0), (6000, 3_600_000)) }
    live = ann.stream("/plan/events")
    expect live.read_for(3s).size == 1

    var browser = signed_in_browser()
    expect press(edit browser, "Cancel command 2").contains("1 running, 0 queued")
    expect live.read_for(1s).size == 1
    expect press(edit browser, "Stop command 1").status() == 200 and browser.path == "/?ahead=10"
    expect live.read_for(1s).size == 1

    plan = ann.get("/plan").body
    finished = plan.cut_text("Recently finished").1 else panic("there's no such table")
    expect finished.contains("<td>1</td><td>a</td><td>stopped</td>")
    expect finished.contains("<td>2</td><td>a</td><td>canceled</td>")
    expect finished.count("<td>ann</td><td>admin</td>") == 2
    expect plan.count("<rect") == 1 and plan.contains("<title>#1 on a")
    expect plan.contains("Drawing <b>0 A</b>") and not plan.contains("<button")
  })
}

test "the page stops an axis or everything, and says so if no axis has the name" {
  with_server(() => {
    for axis in ["x", "x", "y", "z"] {
      _ = post_command(log_in("admin"), axis, (0, 0), (1, 60_000))
    }

    var browser = signed_in_browser()
    body = browser.get("/").body
    (axis, all) = (action_of(body, "Stop axis"), action_of(body, "Stop everything"))
    for (typed, status) in [("xx", 409), ("+", 400)] {
      refused = browser.post(axis, "axis={typed}")
      expect refused.status() == status and refused.contains("Not canceled: ")
      expect refused.contains("3 running, 1 queued")
    }

    expect browser.post(axis, "axis=+X").contains("2 running, 0 queued") and browser.path == "/"
    expect browser.post(all, "").contains("0 running, 0 queued")
  })
}

test "a press that comes too late is told so, on a page whose forms still work" {
  with_server(() => {
    _ = post_command(log_in("admin"), "x", (0, 0), (1, 1000))
    wait(2s)
    var browser = signed_in_browser()
    late = browser.post("/plan/cancel?ahead=10", "id=1")
    expect late.status() == 409 and late.contains("Not canceled: that command has already finished")
    expect browser.post(action_of(late.body, "Queue command"), form(1)).contains("1 running")
    expect browser.path == "/?ahead=10"
  })
}

test "a press for an unknown command is told so, and one for a stopped command changes nothing" {
  with_server(() => {
    admin = log_in("admin")
    queue_steady(admin, "a", 1000, 600_000)
    unknown = stop(admin, :press, 99, "a")
    expect unknown.status() == 404 and unknown.contains("Timeline")
    expect unknown.contains("Not canceled: it wasn't found.")
    expect status_of(admin, 1) == "running"

    stopped = cancel(script_with(create_key(admin, "scan")), 1)
    expect stopped.text_at("canceled_by.script") == "scan"
    wait(1s)
    again = stop(admin, :press, 1, "a")
    expect again.status() == 303 and again.header("location") == "/"
    expect admin.get("/commands/1").body == stopped.body
  })
}

test "the page lists finished commands by when they ended, and the JSON route by their ids" {
  with_server(() => {
    admin = log_in("admin")
    for axis in ["a", "b", "c"] { queue_steady(admin, axis, 1000, 600_000) }
    for id in [2, 3, 1] {
      _ = cancel(admin, id)
      wait(50ms)
    }

    expect listed(admin, "/commands?finished=true") == [3, 2, 1]
    body = admin.get("/").body
    finished = body.cut_text("Recently finished").1 else panic("there's no such table")
    rows = finished.split_text(`<tr class="stopped"><td>`).list()
    expect rows[1..].map(row => row.cut('<').0) == ["1", "3", "2"]
  })
}

test "neither a stranger nor another site's form can cancel anything" {
  with_server(() => {
    _ = post_command(log_in("admin"), "x", (0, 0), (1, 60_000))
    var browser = signed_in_browser()
    for path in ["/plan/cancel", "/plan/cancel-axis", "/plan/cancel-all", "/commands/1/cancel"] {
      expect browser.post_cross_site(path, "id=1&axis=x").status() == 403
      expect anonymous().post(path, "id=1&axis=x", :form).status() == 401
    }

    expect browser.get("/").contains("1 running")
  })
}

// The replies to a command on `axis`, as JSON and from the form, without the plan or the name.
fn replies_to(client: TestClient, axis: Str) -> List<(Int, Text)> {
  as_json = post_command(client, axis, (0, 0), (1, 1))
  as_form = client.post("/", form(1).replace("gantry", axis.percent_encode()), :form)
  [as_json, as_form].map(reply => {
    (reply.status(), reply.body.cut_text("<main").0.replace("value=\"{axis}\"", ""))
  })
}

test "a name is refused like a blank one just when nothing in it can be seen" {
  with_server(() => {
    admin = log_in("admin")
    blank = replies_to(admin, " ")
    expect blank.all(((status, body)) => status == 400 and body.contains("must be 1 to 64"))

    // Unicode doesn't list the empty Braille cell or the marks around an annotation.
    unseen = spaces + invisible + ['\u{2800}', '\u{fff9}', '\u{fffa}', '\u{fffb}']
    for i, chars in unseen.chunks(63).list() {
      var name = ""
      for c in chars { name.push_char(c) }
      expect replies_to(admin, name) == blank

      reply = post_command(admin, if i % 2 == 0 { "{name}." } else { "я{name}" }, (0, 0), (1, 1))
      expect reply.int_at("id") == i + 1
    }
  })
}

test "the page is told when a command is queued, starts and finishes" {
  with_server(() => {
    admin = log_in("admin")
    _ = post_command(admin, "x", (0, 0), (1, 5000))
    live = admin.stream("/plan/events")
    expect live.read_for(1s).size == 1

    _ = post_command(admin, "x", (0, 0), (1, 5000))
    expect live.read_for(1s).size == 1 and admin.get("/plan").contains("1 running, 1 queued")
    expect live.read_for(2s).is_empty()
    expect live.read_for(2s).size == 1 and admin.get("/plan").contains("1 running, 0 queued")
    expect live.read_for(5s).size == 1 and admin.get("/plan").contains("0 running, 0 queued")
  })
}

test "the page and the JSON routes all follow the clock, even if nothing can be saved" {
  with_server(() => {
    admin = log_in("admin")
    for _ in 0..3 { _ = post_command(admin, "x", (0, 0), (1000, 20_000)) }
    set_disk_fault(each(DiskFault.full, :error))
    wait(10s)
    for done in 1..=3 {
      wait(20s)
      (running, queued) = (min(3 - done, 1), max(2 - done, 0))
      expect admin.get("/commands/{done}").text_at("status") == "finished"
      expect admin.get("/commands").int_at("commands.size") == running + queued
      expect admin.get("/commands?finished=true").int_at("commands.size") == done
      for path in ["/", "/plan"] {
        body = admin.get(path).body
        expect body.contains("Drawing <b>{running} A</b>")
        expect body.contains("{running} running, {queued} queued")
        expect body.count("<td>finished</td>") == done
      }
    }
  })
}

const waiting = "The rig is waiting for the clock"

fn waiting_until(time: Moment) -> Text { "{waiting} until {units.instant(time.ms())} UTC" }

test "the page says that the rig is waiting for a clock that was set back a day" {
  with_server(() => {
    admin = log_in("admin")
    changed = time_at(post_command(admin, "x", (0, 0), (1, 60_000)), "submitted_at")
    move_clock(-5s)
    expect not admin.get("/").contains(waiting)

    move_clock(5s - 24h)
    expect admin.get("/").contains(waiting_until(changed))
    wait(24h, jumps: 10)
    expect not admin.get("/").contains(waiting)
  })
}

type LagSeconds = Int where 0 <= it <= 12
type Meanwhile = nothing | submit | restart | fill_disk

// The scene's own steps take less than a second, so they can't tip a lag in whole seconds.
test "every view of the plan has the notice just while the clock is over 5 s behind" (
  first_lag: LagSeconds?,
  last_lag: LagSeconds,
  meanwhile: Meanwhile,
) {
  set_time_limit(120s)
  with_server(() => {
    var changed = time_at(post_command(log_in("admin"), "x", (0, 0), (1, 60_000)), "submitted_at")
    var lag = 0
    for next_lag in [first_lag else 10_000_000, last_lag] {
      move_clock(1s * (lag - next_lag))
      lag = next_lag
      admin = log_in("admin")  // A jump of months, either way, ends a session.
      if meanwhile is :submit {
        submitted = time_at(post_command(admin, "y", (0, 0), (1, 1000)), "submitted_at")
        changed = max(changed, submitted)
      }

      if meanwhile is :restart {
        kill()
        start([])
      }

      if meanwhile is :fill_disk { set_disk_fault(:full, optional: true) }
      for view in [admin.get("/"), admin.get("/plan?ahead=2"), admin.post("/", form(-1), :form)] {
        expect view.contains("Timeline") and view.contains(waiting) == (lag > 5)
        expect view.contains(waiting_until(changed)) == (lag > 5)
      }

      set_disk_fault(:ok)
    }
  })
}

test "a stranger gets the script, but not the plan or its events" {
  with_server(() => {
    expect log_in("admin").get("/").body.contains(`src="/plan.js"`)
    expect anonymous().get("/plan.js").contains("EventSource")
    expect anonymous().get("/plan").status() == 401
    expect anonymous().get("/plan/events").status() == 401
  })
}

type Exit = removed | signed_out | new_password

test "a page that's still open hears no more once its session has ended" {
  with_server(() => {
    id = scenes.add_operator("ann")
    (admin, ann, elsewhere) = (log_in("admin"), log_in("ann"), log_in("ann"))
    (live, admins) = (ann.stream("/plan/events"), admin.stream("/plan/events"))
    expect live.read_for(1s).size == 1 and admins.read_for(1s).size == 1

    change = `{"password":"ann password","new_password":"only ann knows"}`
    ended = match each(Exit.all) {
      :removed => admin.delete("/operators/{id}")
      :signed_out => ann.post("/logout", "")
      :new_password => elsewhere.post("/password", change)
    }

    expect ended.status() == 204
    _ = post_command(admin, "x", (0, 0), (1, 5000))
    expect live.next(2s).end is :truncated
    expect admins.read_for(1m).size == 2
  })
}
