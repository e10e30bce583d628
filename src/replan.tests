import ./samples { steady }

fn queued(axis: Str, running_ma: Int, duration_ms: Int, turn: Int, start: Int) -> Run {
  Run { ..Run(steady(axis, running_ma, duration_ms), start), turn }
}

// Each run's turn, start and count once they've moved up at time 10, under a limit of 10. `gone`
// has the starts of the commands that were canceled or stopped.
fn moved(plan: [(Int, Run)], gone: [Start] = []) -> List<(Int, Int, Int)> {
  counted = plan.map(((id, run)) => Start { id, at: run.start }).filter(start => start.at >= 10)
  runs = move_up(plan.map(one => one.0), plan.map(one => one.1), counted + gone, 10, 10)
  runs.map(run => (run.turn, run.start, Int(run.passed_over)))
}

test "a running command stays, and the others move up behind it" {
  expect moved([
    (1, queued("x", 6, 20, 0, 0)),
    (3, queued("x", 1, 5, 50, 50)),
    (4, queued("y", 6, 5, 2, 60)),
    (5, queued("z", 3, 5, 70, 70)),
  ]) == [(0, 0, 0), (20, 20, 0), (2, 20, 1), (10, 10, 0)]
}

test "a canceled command no longer passes, but earlier passes still count" {
  waiting = Run { ..queued("y", 6, 5, 0, 100), passed_over: 4 }
  gone = [Start { id: 7, at: 50 }, Start { id: 8, at: 100 }]
  expect moved([(1, queued("x", 6, 100, 0, 0)), (2, waiting)], gone)[1] == (0, 100, 3)
}

test "a command that was stopped as it started passes one that still waits" {
  gone = [Start { id: 3, at: 10 }]
  waiting = Run { ..queued("y", 6, 5, 0, 100), passed_over: 1 }
  expect moved([(2, waiting)], gone) == [(0, 10, 0)]
  expect moved([(1, queued("x", 6, 50, 0, 0)), (2, queued("y", 6, 5, 100, 100))], gone)[1]
    == (10, 50, 1)
}

test "a wait that can't be passed again is closed only to later commands" {
  full = Run { ..queued("y", 6, 5, 0, 100), passed_over: 10 }
  id = each(2, 4)
  plan = [(1, queued("x", 6, 100, 0, 0)), (3, full), (id, queued("z", 1, 5, 200, 200))]
  expect moved(plan)[1..] == [(0, 100, 10), (10, if id == 2 { 10 } else { 100 }, 0)]
}

test "a turn stops short of every start that ties with the one too many" {
  starts = [30, 20, 20, 20, 40].map(at => Start { id: 9, at })
  expect [0, 1, 2, 4, 5].map(room => earliest_turn(starts, 1, 10, 50, room)) == [41, 31, 21, 21, 10]
}
