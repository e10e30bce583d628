import ./samples { motor, steady }

// The starts of `commands`, all submitted at time 0 under a limit of 10.
fn starts(commands: [Command]) -> List<Int> {
  var runs = List<Run>()
  for command in commands { add(edit runs, command, 0, 10) }
  runs.map(run => run.start)
}

test "commands that exactly reach the limit run together" {
  expect starts([motor("x", (6, 5), (1, 20)), motor("y", (4, 5), (1, 20))]) == [0, 0]
}

test "spikes are staggered" {
  expect starts(["x", "y", "z", "w"].map(axis => motor(axis, (6, 5), (2, 20)))) == [0, 5, 10, 20]
}

test "a command fills a gap only if it won't meet a spike that's planned later" {
  planned = [steady("x", 1, 10), motor("x", (9, 5), (1, 10))]
  expect starts(planned + [steady("y", 2, 10)]) == [0, 10, 0]
  expect starts(planned + [steady("y", 2, 11)]) == [0, 10, 15]
}

test "a small command doesn't pass a large one on its own axis, however that's spelled" {
  expect starts([steady("x", 6, 10), steady("y", 6, 10), steady(" Y", 1, 1)]) == [0, 10, 20]
}

test "a spike of no length draws nothing" { expect starts([motor("x", (99, 0), (10, 5))]) == [0] }

test "a stream of small commands passes a large one only ten times" {
  var commands: List<Command> = [steady("x", 1, 100), steady("large", 10, 5)]
  for _ in 0..12 { commands.push(steady("small", 1, 1)) }
  expect starts(commands) == [0, 100, 0, 1, 2, 3, 4, 5, 6, 7, 8, 9, 105, 106]
}

test "starting at the same instant isn't passing" {
  var commands: List<Command> = [steady("x", 10, 5)]
  for i in 0..20 { commands.push(steady("axis {i}", 0, 1)) }
  expect starts(commands).all(start => start == 0)
}

test "a command that only waits for its own axis holds up no other" {
  var commands: List<Command> = List.filled(100, steady("x", 1, 1))
  commands.append(List.filled(100, steady("y", 1, 1)))
  expect starts(commands) == List.filled_by(200, i => i % 100)
}

// Each `large` has its turn at 10, 30 and so on, and waits 10 ms for x. Ten commands pass each one.
fn plan_with_closed_waits(count: Int) -> List<Run> {
  var runs = List<Run>()
  for i in reverse 0..count {
    runs.push(Run(steady("x", 6, 10), 20 * i + 10))
    runs.push(Run {
      ..Run(steady("large", 6, 10), 20 * i + 20),
      turn: 20 * i + 10,
      passed_over: 10,
    })
  }

  runs
}

test "a start that the current puts off into a closed wait is put off again" {
  var runs = plan_with_closed_waits(3)
  runs.push(Run(steady("z", 4, 32), 0))
  add(edit runs, steady("y", 1, 15), 0, 10)
  expect runs.last()?.start == 40
}

test "a command that was saved before turns were recorded is counted the old way" {
  var runs: List<Run> = [
    Run(steady("x", 1, 100), 0),
    Run { ..Run(steady("x", 1, 100), 100), passed_over: 9 },
  ]

  for _ in 0..2 { add(edit runs, steady("y", 1, 1), 0, 10) }
  expect runs.map(run => (run.start, Int(run.passed_over))) == [(0, 0), (100, 10), (0, 0), (100, 0)]
}
