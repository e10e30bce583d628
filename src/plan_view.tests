import ./command { Command, max_length_ms }
import ./state { Submitter }

fn State.queue_many(edit self, count: Int, duration_ms: Int) {
  command = Command { axis: "x", spike_ma: 0, spike_ms: 0, running_ma: 1, duration_ms }
  for _ in 0..count {
    _ = @submit(command, Submitter { operator: "ann", script: none }, Moment.epoch())
  }
}

test "a long plan says how much it leaves out, and doesn't draw a past that it hasn't read" {
  var state = State(10)
  state.queue_many(760, 1)
  state.advance(Moment.from_ms(250))
  page = render(state, none).into_text()
  expect page.contains("here: 10 later commands") and page.contains("here: 410 later commands")

  finished = state.finished.all().reversed().limit(200).to_list()
  expect window_for([], finished, 250, none) == Window { from: 51, now: 250, to: 30_250 }
}

test "an empty plan and a plan of years can both be drawn" {
  var state = State(10)
  expect render(state, none).text().contains("0 running, 0 queued")
  state.queue_many(100, max_length_ms)
  expect render(state, none).text().count("<rect") == 100
  expect render(state, 1000).text().count("<rect") == 1
}

test "the notice begins at a millisecond over 5 s" {
  expect clock_notice(6000, Moment.from_ms(1000)).text() == ""
  expect clock_notice(6000, Moment.from_ms(999))
    .text()
    .contains("until 1970-01-01 00:00:06.000 UTC")
}

test "a saved command whose axis has no visible name still runs, and is drawn" {
  command = Command { axis: "\u{200b}", spike_ma: 0, spike_ms: 0, running_ma: 1, duration_ms: 5 }
  var state = State(10)
  _ = state.submit(command, Submitter { operator: "ann", script: none }, Moment.epoch())
  expect render(state, none).text().contains("<rect class='running'")
  state.advance(Moment.from_ms(5))
  expect render(state, none).text().contains("<rect class='finished'")
}
