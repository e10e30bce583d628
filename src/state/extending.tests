import ../samples { motor, steady }

test "a command can be extended until the millisecond that it ends, and to 30 days" {
  state = rig_with([steady("x", 1, 100)])
  expect why_not_extended(state, 1, 1, 99) is none
  expect why_not_extended(state, 1, 1, 100) == :has_left(:finished)
  expect why_not_extended(state, 2, 1, 0) == :unknown
  expect why_not_extended(state, 1, 2_591_999_900, 0) is none
  expect why_not_extended(state, 1, each(2_591_999_901, 2_592_000_000), 0) == :too_long
}

test "an extension may fill the supply, up to a spike that's planned later" {
  spike = motor("y", (5, 1), (1, 50))
  state = rig_with([steady("x", 6, 100), steady("y", 4, 200), spike])
  expect why_not_extended(state, 1, 100, 50) is none
  expect why_not_extended(state, 1, 101, 50) == :overloads(11)
}

test "an extension doesn't run into the next command on its axis, even with no current" {
  state = rig_with([steady("x", 0, 100), steady(" X", 0, 100), steady("x", 0, 100)])
  expect [1, 2, 3].map(id => why_not_extended(state, id, 1, 0))
    == [:axis_needed(2), :axis_needed(3), none]
}

test "a duration may grow inside its spike, if the supply has room for its current" {
  first = motor("x", (2, 100), (5, 10))
  expect why_not_extended(rig_with([first, steady("x", 9, 5)]), 1, 90, 0) is none
  expect why_not_extended(rig_with([first, steady("x", 9, 5)]), 1, 91, 0) == :axis_needed(2)
  expect why_not_extended(rig_with([first, steady("y", 8, 5)]), 1, 1, 0) == :overloads(13)
}

test "a running current that has dropped to a lower spike's isn't taken up again" {
  spike_ma = each(0, 4, 5, 6)
  state = rig_with([motor("x", (spike_ma, 100), (5, 10))])
  expect why_not_extended(state, 1, 200, 10) is none
  expect why_not_extended(state, 1, 200, 11)
    == if spike_ma < 5 { :current_has_dropped } else { none }
}

test "an extension may reach the next command's turn, but not pass it" {
  var state = rig_with_gap()
  expect why_not_extended(state, 1, 1, 0) == :axis_needed(3)

  _ = state.queue.update(3, entry => { entry.run.turn = 150 })  // A cancel can leave it so.
  expect why_not_extended(state, 1, 50, 0) is none
  expect why_not_extended(state, 1, 51, 0) == :axis_needed(3)
}

test "an extension may reach the start of a command that was saved without a turn" {
  var state = rig_with_gap()
  _ = state.queue.update(3, entry => { entry.run.turn = 0 })
  expect why_not_extended(state, 1, 100, 0) is none
    and why_not_extended(state, 1, 101, 0) == :axis_needed(3)
}

test "saved commands that overlap on one axis can't be made to overlap more" {
  var state = rig_with([steady("x", 1, each(50, 150)), steady("y", 1, 100)])
  _ = state.queue.update(2, entry => { entry.run.axis_key = "x" })
  (shorter, longer) = if state.find(1)?.end() == 50 { (1, 2) } else { (2, 1) }
  expect why_not_extended(state, shorter, 1, 0) == :axis_needed(longer)
  expect why_not_extended(state, longer, 1, 0) is none
}
