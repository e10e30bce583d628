fn steady(axis: Str, running_ma: Int, duration_ms: Int) -> Command {
  Command { axis, spike_ma: 0, spike_ms: 0, running_ma, duration_ms }
}

fn at(ms: Int) -> Moment { Moment.from_ms(ms) }

fn rig() -> State { State { limit_ma: 10 } }

test "only the commands that finished last are kept" {
  var state = rig()
  for (axis, duration_ms) in [("x", 30), ("y", 10), ("z", 20), ("w", 99)] {
    _ = state.submit(steady(axis, 1, duration_ms), at(0))
  }

  state.advance(at(30), keep_finished: 2)
  expect state.finished.all().keys() == [1, 3] and state.queue.all().keys() == [4]
}

test "a pass still counts once the command that passed has finished" {
  var state = rig()
  _ = state.submit(steady("x", 1, 100), at(0))
  _ = state.submit(steady("large", 10, 5), at(0))
  starts = List.filled_by(11, i => state.submit(steady("small", 1, 1), at(i * 2)).1.run.start)
  expect starts == [0, 2, 4, 6, 8, 10, 12, 14, 16, 18, 105]
}
