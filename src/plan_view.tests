import ./command { max_length_ms }
import ./samples { ann, at, motor, steady }
import ./state { Submitter }

fn State.queue_many(edit self, count: Int, duration_ms: Int) {
  for _ in 0..count { _ = @submit(steady("x", 1, duration_ms), ann, at(0)) }
}

test "a long plan says how much it leaves out, and doesn't draw a past that it hasn't read" {
  var state = State(10)
  state.queue_many(760, 1)
  state.advance(at(250))
  page = render(state, none).into_text()
  expect page.contains("here: 10 later commands") and page.contains("here: 410 later commands")

  finished = state.finished.all().reversed().limit(200).to_list()
  expect window_for([], finished, 250, none) == Window { from: 51, now: 250, to: 30_250 }
}

test "an empty plan and a plan of years can both be drawn" {
  var state = State(10)
  expect render(state, none).text().contains("0 running, 0 queued")
  state.queue_many(100, max_length_ms)
  expect render(state, none).text().count("<rect") == 100
  expect render(state, 1000).text().count("<rect") == 1
}

test "the notice begins at a millisecond over 5 s" {
  expect clock_notice(6000, at(1000)).text() == ""
  expect clock_notice(6000, at(999)).text().contains("until 1970-01-01 00:00:06.000 UTC")
}

test "a saved command whose axis has no visible name still runs, and is drawn" {
  var state = State(10)
  _ = state.submit(steady("\u{200b}", 1, 5), ann, at(0))
  expect render(state, none).text().contains("<rect class='running'")
  state.advance(at(5))
  expect render(state, none).text().contains("<rect class='finished'")
}

// The window is 900 ms, from 180 ms before `now`, so each pixel is a millisecond.
fn State.page_at(edit self, now: Int) -> Text {
  @advance(at(now))
  render(self, 720).into_text()
}

test "a stopped command is drawn up to its stop, even in its spike, and a canceled one isn't" {
  var state = State(10)
  for axis in ["x", "never run"] {
    _ = state.submit(motor(axis, (10, 50), (5, 500)), ann, at(0))
  }

  _ = state.cancel(:one(2), Submitter { operator: "bo", script: "<i>scan" }, at(0))
  stop = each(30, 100)
  _ = state.cancel(:one(1), ann, at(stop))
  page = state.page_at(180)
  expect page.count("<rect") == 2 and page.count(`class="lane"`) == 1
  expect page.contains("class='stopped' x='110' y='41' width='{stop - 2}'")
  expect page.contains("class='spike' x='110' y='41' width='{min(stop, 50) - 2}'")
  expect page.contains(if stop == 30 { "V32H140V212H1010" } else { "V32H160V122H210V212H1010" })

  expect page.contains("<td>stopped</td>") and page.contains("<td>ann</td><td>ann</td>")
  expect page.contains("<td>canceled</td>\n<td>never</td>")
  expect page.contains("<td>ann</td><td>&lt;i&gt;scan (bo)</td>")
}

test "a command that's stopped as it starts has no bar, and draws nothing" {
  var state = State(10)
  state.queue_many(1, 500)
  _ = state.cancel(:all, ann, at(0))
  page = state.page_at(100)
  expect page.contains("<td>stopped</td>") and not page.contains("<rect")
  expect page.contains("M110 212H110V212H1010V212Z")
}

test "canceling a long queue doesn't push what ran out of the pictures" {
  var state = State(10)
  state.queue_many(300, 40)
  _ = state.cancel(:all, ann, at(100))
  page = state.page_at(180)
  expect page.count("<rect class='finished'") == 2 and page.count("<rect class='stopped'") == 1
  expect page.count("<td>canceled</td>") == 20
}

test "the pictures look back to the stop of the last command that they have room for" {
  var state = State(10)
  for stop in 1..=201 {
    state.queue_many(1, max_length_ms)
    _ = state.cancel(:all, ann, at(stop))
  }

  expect render(state, none).text().count("<rect") == 199
}
