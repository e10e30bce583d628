import ./command { Command }
import ./state { Submitter }

fn run_at(axis: Str, start: Int, spike: (Int, Int), running: (Int, Int)) -> Run {
  command = Command {
    axis,
    spike_ma: spike.0,
    spike_ms: spike.1,
    running_ma: running.0,
    duration_ms: running.1,
  }

  Run(command, start)
}

fn queued(run: Run) -> (Int, Entry) {
  submitted_by = Submitter { operator: "ann", script: none }
  (1, Entry { run, status: :queued, submitted_at: Moment.epoch(), submitted_by })
}

test "a spike of a millisecond shows at its full height in a day's plan" {
  window = Window { from: 0, now: 0, to: 24h.ms() }
  run = run_at("x", 12h.ms(), (9, 1), (2, 6h.ms()))
  peaks = column_peaks([run], window)
  expect peaks[449..452] == [0, 9, 2] and peaks[674..676] == [2, 0]
  expect timeline([queued(run)], window).text().contains("class='spike' x='560' y='25' width='1'")
}

test "a window with fewer milliseconds than columns has no gaps" {
  peaks = column_peaks([run_at("x", -5, (0, 0), (3, 100))], Window { from: 0, now: 1, to: 7 })
  expect peaks.all(peak => peak == 3)
}

test "the current is drawn to scale, with the limit at the top" {
  svg = current([run_at("x", 100, (10_000, 50), (5000, 200))], 10_000, Window {
    from: 0,
    now: 0,
    to: 900,
  })

  expect svg.text().contains("H210V32H260V122H410V212H1010")
  expect svg.text().contains(`class="limit" x1="110" x2="1010" y1="32"`)
}

test "each axis in view has one lane" {
  runs = [("y", 0), ("X", 0), ("x", 10), ("late", 900)].map(
    ((axis, start)) => run_at(axis, start, (0, 0), (1, 10))
  )
  svg = timeline(runs.map(queued), Window { from: 0, now: 0, to: 900 })
  expect svg.text().count("<rect") == 3 and svg.text().count("text-anchor='end'") == 2
}
