import ../samples { ann, at, steady }

test "a pass still counts once the command that passed has finished" {
  var state = rig()
  _ = state.submit(steady("x", 1, 100), ann, at(0))
  _ = state.submit(steady("large", 10, 5), ann, at(0))
  starts = List.filled_by(11, i => state.submit(steady("small", 1, 1), ann, at(i * 2)).1.run.start)
  expect starts == [0, 2, 4, 6, 8, 10, 12, 14, 16, 18, 105]
}

test "a full axis leaves room for the others, until the whole queue is full" {
  set_time_limit(120s)
  var state = rig()
  for i in 0..1_999 { state.force(steady("x", 1, 1), i) }
  _ = state.submit(steady("x", 1, 1), ann, at(0))
  expect state.submit(steady("X", 1, 1), ann, at(0)) fails NoRoom.axis_full

  for i in 0..7_999 { state.force(steady("axis {i}", 1, 1), i + 1) }
  _ = state.submit(steady("y", 1, 1), ann, at(0))
  expect state.submit(steady("y", 1, 1), ann, at(0)) fails NoRoom.queue_full
  expect state.submit(steady("y", 11, 1), ann, at(0)) fails plan.OverLimit { .. }
  expect state.submit(steady("x", 1, 1), ann, at(1)).0 == 10_001
}
