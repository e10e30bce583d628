// The current that a set of runs draws from the supply over time.
import ./command { Command, Run }

// What a command that starts at `start` draws at the instant `at`. The claims about current all
// rest on this definition, so it shares nothing with the code.
pub spec fn drawn(command: Command, start: Int, at: Int) -> Int {
  spike = if start <= at < start + command.spike_ms { Int(command.spike_ma) } else { 0 }
  running = if start <= at < start + command.duration_ms { Int(command.running_ma) } else { 0 }
  max(spike, running)
}

pub spec fn total_drawn(runs: [Run], at: Int) -> Int {
  runs.sum(run => drawn(run.command, run.start, at))
}

// A stretch of time over which the total current is steady. It doesn't include `to`.
pub data Span { from: Int, to: Int, total_ma: Int }

// The time at which `spans`, which begin at `from`, are over.
pub spec fn end_of(spans: [Span], from: Int) -> Int {
  if spans.size == 0 { from } else { spans[spans.size - 1].to }
}

// Whether `spans` follow each other from `from` on, and each has the total that `runs` draw.
pub spec fn traces(spans: [Span], runs: [Run], from: Int) -> Bool {
  every i in 0..spans.size {
    spans[i].from == (if i == 0 { from } else { spans[i - 1].to })
      and from <= spans[i].from < spans[i].to
      and every at in spans[i].from..spans[i].to { total_drawn(runs, at) == spans[i].total_ma }
  }
}

// Whether `spans` also go on for as long as `runs` draw anything.
pub spec fn is_profile(spans: [Span], runs: [Run], from: Int) -> Bool {
  traces(spans, runs, from) and every at: Int {
    if at >= end_of(spans, from) { total_drawn(runs, at) == 0 }
  }
}

// A rise or a fall in the total current.
data Step { at: Int, change_ma: Int }

spec fn total_after(steps: [Step], at: Int) -> Int {
  steps.sum(step => if step.at <= at { step.change_ma } else { 0 })
}

fn steps_of(runs: [Run]) -> List<Step> {
  claim every at: Int { total_after(result, at) == total_drawn(runs, at) }
  claim result.sum(step => step.change_ma) == 0

  var steps = List<Step>()
  for run in runs {
    command = run.command
    first_phase_ms = min(command.spike_ms, command.duration_ms)
    (peak, tail) = (command.peak_ma(), command.draw_after(first_phase_ms))
    steps.push(Step { at: run.start, change_ma: peak })
    steps.push(Step { at: run.start + first_phase_ms, change_ma: tail - peak })
    steps.push(Step { at: run.end(), change_ma: -tail })
  }

  steps
}

// The total current from `from` until the last run ends.
pub fn profile(runs: [Run], from: Int) -> List<Span> {
  claim is_profile(result, runs, from)

  var steps = steps_of(runs)
  steps.sort_by_int(step => step.at)
  prove every at: Int { total_after(steps, at) == total_drawn(runs, at) }

  var spans = List<Span>(), reached = from, total_ma = 0
  for done, step in steps {
    // The running total is that of the steps so far, and those are all at or before `reached`.
    invariant total_ma == steps[..done].sum(earlier => earlier.change_ma)
    invariant every i in 0..done { steps[i].at <= reached }
    invariant reached == end_of(spans, from) and from <= reached

    if step.at > reached {
      prove every at in reached..step.at { total_after(steps, at) == total_ma } by {
        only_steps_so_far_count(steps, done, at)
      }

      spans.push(Span { from: reached, to: step.at, total_ma })
      reached = step.at
    }

    total_ma += step.change_ma
  }

  spans
}

proof fn only_steps_so_far_count(steps: [Step], done: Int, at: Int) {
  require 0 <= done <= steps.size
  require every i in 0..steps.size { (steps[i].at <= at) == (i < done) }
  claim total_after(steps, at) == steps[..done].sum(step => step.change_ma)
}

// Adds `run` to the profile of `runs`, which is much quicker than making it again.
pub fn add(edit spans: List<Span>, from: Int, run: Run, runs: ProofOnly<List<Run>>) {
  proved require is_profile(spans, runs, from)
  claim is_profile(spans, runs + [run], from)

  command = run.command
  first = split_at(edit spans, from, run.start, runs)
  _ = split_at(edit spans, from, run.start + min(command.spike_ms, command.duration_ms), runs)
  end = split_at(edit spans, from, run.end(), runs)
  spec split = spans
  prove every i in 0..split.size {
    every at in split[i].from..split[i].to {
      drawn(command, run.start, at)
        == if first <= i < end { drawn(command, run.start, split[i].from) } else { 0 }
    }
  }

  for i in first..end {
    spans[i].total_ma += command.draw_after(spans[i].from - run.start)
  }

  prove every at: Int {
    total_drawn(runs + [run], at) == total_drawn(runs, at) + drawn(command, run.start, at)
  }
}

// Whether the spans reach `at`, with the first `before` of them before it, and the rest after it.
spec fn is_split_at(spans: [Span], from: Int, at: Int, before: Int) -> Bool {
  0 <= before <= spans.size and end_of(spans, from) >= at and every i in 0..spans.size {
    if i < before { spans[i].to <= at } else { spans[i].from >= at }
  }
}

proof fn spans_are_in_order(spans: [Span], runs: [Run], from: Int) {
  require traces(spans, runs, from)
  claim every j in 0..spans.size {
    every i in 0..j { spans[i].to <= spans[j].from }
  }
}

// Makes the spans reach `at`, with none across it, and returns how many are before it.
fn split_at(edit spans: List<Span>, from: Int, at: Int, runs: ProofOnly<List<Run>>) -> Int {
  proved require is_profile(spans, runs, from)
  claim is_profile(spans, runs, from) and is_split_at(spans, from, at, result)
  claim every earlier: Int {
    every count: Int {
      if earlier <= at and is_split_at(old spans, from, earlier, count) {
        is_split_at(spans, from, earlier, count)
      }
    }
  }

  proof spans_are_in_order(spans, runs, from)
  before = spans.partition_point(span => span.to <= at)
  next = spans.get(before) else {
    end = spans.last()?.to else from
    if end < at { spans.push(Span { from: end, to: at, total_ma: 0 }) }
    return spans.size
  }

  if at <= next.from { return before }
  spans.insert(before, Span { ..next, to: at })
  spans[before + 1].from = at
  before + 1
}

// The highest total current from `from` on.
pub fn peak_ma(runs: [Run], from: Int) -> Int {
  claim every at: Int {
    if at >= from { total_drawn(runs, at) <= result }
  }

  claim result == 0 or any at: Int { at >= from and total_drawn(runs, at) == result }

  spans = profile(runs, from)
  var peak = 0
  for done, span in spans {
    invariant peak >= 0
    invariant peak == 0 or any at: Int { at >= from and total_drawn(runs, at) == peak }
    invariant every at in from..end_of(spans[..done], from) { total_drawn(runs, at) <= peak }

    prove total_drawn(runs, span.from) == span.total_ma
    peak = max(peak, span.total_ma)
  }

  peak
}
