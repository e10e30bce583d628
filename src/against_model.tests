// Takes drawn steps on the stored rig and on the slow model, and compares the two after each.
import random
import ./command { Command, RunLength }
import ./plan
import ./samples { ann, at, motor }
import ./slow_model {
  Planned, axis_free, cancel_where, draws_of, extend_if_legal, give_first_start, times_passed,
}
import ./state { State, Target, rig, rule_broken_from, why_not_extended }

type Axis = Int where 0 <= it <= 3
type Current = Int where 0 <= it <= 11
type Length = Int where 1 <= it <= 24
type Pause = Int where -3 <= it <= 12   // A negative one sets the clock back.
type Repeats = Int where 1 <= it <= 12  // Enough to reach the bound on passing.

data Burst {
  pause: Pause,
  repeats: Repeats,
  axis: Axis,
  spike_ma: Current,
  spike_ms: Length?,
  running_ma: Current,
  duration_ms: Length,
}

fn Burst.command(self) -> Command {
  motor("axis {@axis}", (@spike_ma, @spike_ms else 0), (@running_ma, @duration_ms))
}

// Bursts of short, small commands among a few long or large ones, so that passes reach their bound.
fn crowded_burst(edit rng: random.Rng) -> Burst {
  is_small = rng.below(3) == 0
  Burst {
    pause: max(rng.below(7) - 4, 0),
    repeats: if is_small { 4 + rng.below(9) } else { 1 },
    axis: rng.below(4),
    spike_ma: rng.below(if is_small { 4 } else { 11 }),
    spike_ms: if rng.below(2) == 0 { 1 + rng.below(3) } else { none },
    running_ma: rng.below(if is_small { 7 } else { 11 }),
    duration_ms: 1 + rng.below(if is_small { 2 } else { 24 }),
  }
}

// The rig beside its model. Each step is also put to the safeguards.
type Pair { state: State = rig(), history: List<Planned> = [], clock: Int = 0, now: Int = 0 }

fn Pair.pause(edit self, pause: Int) {
  @clock += pause
  @now = max(@now, @clock)
  expect rule_broken_from(@state, @clock, "", after => after.advance(at(@clock))) is none
  @state.advance(at(@clock))
}

fn Pair.submit(edit self, burst: Burst) {
  @pause(burst.pause)
  asked = burst.command()
  if draws_of(asked).any(draw => draw > 10) {
    expect @state.submit(burst.command(), ann, at(@clock)) fails plan.OverLimit { .. }
    return
  }

  for _ in 0..burst.repeats {
    turn = axis_free(@history, burst.axis, @now)
    @history.push(Planned { asked, axis: burst.axis, draws: draws_of(asked), turn, start: @now })
    give_first_start(edit @history, @history.size - 1, @now)
    expect rule_broken_from(@state, @clock, "ann", after => {
      _ = after.submit(burst.command(), ann, at(@clock))
    }) is none

    expect @state.submit(burst.command(), ann, at(@clock)).0 == @history.size
  }

  @compare()
}

fn Pair.cancel(edit self, target: Target) {
  ids = cancel_where(edit @history, @now, (id, planned) => match target {
    :one(meant) => id == meant
    :axis(key) => key == "axis {planned.axis}"
    :all => true
  })

  before = copy @state
  expect rule_broken_from(before, @clock, "ann", after => {
    _ = after.cancel(target, ann, at(@clock))
  }) is none

  expect @state.cancel(target, ann, at(@clock)) == ids
  @compare()
}

fn Pair.extend(edit self, id: Int, by_ms: RunLength) {
  is_allowed = extend_if_legal(edit @history, id - 1, by_ms, @now)
  expect (why_not_extended(@state, id, by_ms, @clock) is none) == is_allowed
  if is_allowed { _ = @state.extend(id, by_ms, at(@clock)) }
  @compare()
}

fn Pair.compare(self) {
  for i, planned in @history {
    entry = @state.find(i + 1) else panic("a command is lost")
    expect (entry.run.turn, entry.run.start, entry.end())
      == (planned.turn, planned.start, planned.end())
    expect entry.run.passed_over == times_passed(@history, i)
    expect entry.status == planned.status(@now) and entry.run.command == planned.asked
  }
}

test "each command gets the first start at which a slow model finds every rule kept" (
  bursts: [Burst; 6],
) {
  set_time_limit(120s)
  var pair = Pair {}
  for burst in bursts { pair.submit(burst) }
}

test "whatever is canceled, the rest move up as in a slow model" (seed: u64) {
  set_time_limit(120s)
  var pair = Pair {}, rng = random.new(seed)
  for _ in 0..5 {
    for _ in 0..4 { pair.submit(crowded_burst(edit rng)) }
    for _ in 0..3 {
      pair.pause(rng.below(7) - 3)
      pair.cancel(match rng.below(20) {
        0 => :all
        1 | 2 => :axis("axis {rng.below(4)}")
        3..=9 => :one(1 + rng.below(pair.history.size))
        else => :one(rng.choice(pair.state.queue.all().limit(4).keys()) else 0)
      })
    }
  }
}

test "an extension is allowed just when a slow model finds every rule kept" (seed: u64) {
  set_time_limit(120s)
  var pair = Pair {}, rng = random.new(seed)
  for _ in 0..8 {
    for _ in 0..2 {
      var burst = crowded_burst(edit rng)
      if rng.below(3) == 0 {
        burst = Burst { ..burst, repeats: 1, spike_ms: 24, duration_ms: 1 + rng.below(6) }
      }

      pair.submit(burst)
    }

    for _ in 0..4 {
      pair.pause(rng.below(9) - 3)
      any_id = 1 + rng.below(pair.history.size)
      oldest = pair.state.queue.all().limit(if rng.below(2) == 0 { 3 } else { 99 }).keys()
      id = rng.choice(oldest + [any_id]) else any_id
      if rng.below(6) == 0 { pair.cancel(:one(id)) } else { pair.extend(id, 1 + rng.below(8)) }
    }
  }
}
