import ./samples { run_at }

fn totals(runs: [Run], from: Int) -> List<(Int, Int, Int)> {
  profile(runs, from).map(span => (span.from, span.to, span.total_ma))
}

test "overlapping runs add up, and a gap draws nothing" {
  runs = [
    run_at("x", 50, (0, 0), (1, 5)),
    run_at("x", 0, (8, 10), (2, 30)),
    run_at("x", 5, (4, 10), (1, 20)),
  ]
  expect totals(runs, 0)
    == [(0, 5, 8), (5, 10, 12), (10, 15, 6), (15, 25, 3), (25, 30, 2), (30, 50, 0), (50, 55, 1)]
  expect peak_ma(runs, 0) == 12 and peak_ma(runs, 10) == 6 and peak_ma(runs, 55) == 0
}

test "a spike that outlasts the duration counts for its whole length" {
  expect totals([run_at("x", 0, (8, 10), (2, 3))], 0) == [(0, 3, 8), (3, 10, 8)]
}

test "a spike below the running current doesn't lower it" {
  expect totals([run_at("x", 0, (1, 2), (5, 4))], 0) == [(0, 2, 5), (2, 4, 5)]
}

test "one run can start at the instant that another ends" {
  expect peak_ma([run_at("x", 10, (0, 0), (5, 10)), run_at("x", 0, (0, 0), (5, 10))], 0) == 5
}

type Small = Int where 0 <= it <= 9

data Shape { start: Small, spike: (Small, Small), running: (Small, Small) }

test "adding runs one at a time gives the profile of them all" (shapes: [Shape; 4], from: Small) {
  var runs = List<Run>(), spans = List<Span>()
  for shape in shapes {
    run = run_at(
      "x",
      shape.start * 2,
      (shape.spike.0, shape.spike.1),
      (shape.running.0, shape.running.1 + 1),
    )
    add(edit spans, from, run, proof_only(runs))
    runs.push(run)
    expect spans == profile(runs, from)
  }
}
