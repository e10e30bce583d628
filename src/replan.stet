// Moves the queued commands up after a cancel. Times are milliseconds since 1970.
//
// They're taken in order of planned start, and each is fitted among those that were taken before
// it. The rest can't be in its way. They start no sooner than it was to, and from then on it draws
// no more than it would have. Nor can it pass one of them that it wasn't passing already.
import ./command { Milliamps, Run, max_passes }
import ./guarantees { has_moved_up, over_at }
import ./plan { Closed, fits, is_after_start, is_in, is_in_order, is_within_limit, passes }
import ./supply { Span, drawn, is_profile, total_drawn }

// When command `id` starts, or did.
pub data Start { id: Int, at: Int }

// Whether each of `runs` starts only once those before it on its axis are over.
pub spec fn keeps_order(runs: [Run]) -> Bool {
  every i in 0..runs.size {
    every j in 0..i {
      runs[j].axis_key != runs[i].axis_key or over_at(runs[j]) <= runs[i].start
    }
  }
}

pub spec fn is_safe_in_order_of_start(runs: [Run], now: Int, limit_ma: Int) -> Bool {
  is_within_limit(runs, now, limit_ma) and keeps_order(runs) and every i in 0..runs.size {
    every j in 0..i { runs[j].start <= runs[i].start }
  }
}

// How many of `starts` are those of later commands than `id`, from `turn` until `start`.
pub spec fn passes_among(starts: [Start], id: Int, turn: Int, start: Int) -> Int {
  starts.count(later => id < later.id and turn <= later.at and later.at < start)
}

// Whether `starts` has the starts of `moved` that were still to come, after those in `begun`.
pub spec fn are_new_starts(
  starts: [Start],
  begun: [Start],
  ids: [Int],
  runs: [Run],
  moved: [Run],
  now: Int,
) -> Bool {
  running = moved.size - (starts.size - begun.size)
  begun.is_prefix_of(starts)
    and 0 <= running <= moved.size <= runs.size
    and runs.size == ids.size
    and every i in 0..moved.size {
      if i < running {
        runs[i].start <= now
      } else {
        runs[i].start > now
          and starts[begun.size + i - running].id == ids[i]
          and starts[begun.size + i - running].at == moved[i].start
      }
    }
}

// Whether each count of a queued command has lost the passes among `counted`, and gained those
// among `starts`.
pub spec fn is_recounted(
  moved: [Run],
  starts: [Start],
  ids: [Int],
  runs: [Run],
  counted: [Start],
  now: Int,
) -> Bool {
  moved.size <= runs.size and runs.size == ids.size and every i in 0..moved.size {
    runs[i].start <= now
      or moved[i].passed_over
        == runs[i].passed_over
          - passes_among(counted, ids[i], runs[i].turn, runs[i].start)
          + passes_among(starts, ids[i], moved[i].turn, moved[i].start)
  }
}

// `runs` are the unfinished commands in order of start, and `ids` are their numbers. `counted` is
// every start from `now` on that their `passed_over` allows for, including any that was just
// canceled. Returns the runs in the same order.
pub fn move_up(
  ids: [Int],
  runs: [Run],
  counted: [Start],
  now: Int,
  limit_ma: Milliamps,
) -> List<Run> {
  proved require ids.size == runs.size
  claim result.size == runs.size

  // A safe plan stays so, nothing gets later, and what's running stays as it is.
  spec was_safe = is_safe_in_order_of_start(runs, now, limit_ma)
  claim if was_safe {
    is_within_limit(result, now, limit_ma) and keeps_order(result)
  }

  claim if was_safe {
    every i in 0..runs.size { has_moved_up(result[i], runs[i], now) }
  }

  // Each count follows the plan as it now stands.
  spec begun = counted.filter(start => start.at == now)
  claim if was_safe {
    any starts: List<Start> {
      are_new_starts(starts, begun, ids, runs, result, now)
        and is_recounted(result, starts, ids, runs, counted, now)
    }
  }

  var draft = Draft { now, limit_ma, starts: counted.filter(start => start.at == now) }
  for i, run in runs {
    invariant draft.is_sound() and draft.runs.size == i
    invariant draft.ids == ids[..i]
    invariant if was_safe {
      are_new_starts(draft.starts, begun, ids, runs, draft.runs, now)
    }

    invariant is_recounted(draft.runs, draft.starts, ids, runs, counted, now)
    invariant draft.now == now and draft.limit_ma == limit_ma
    invariant if was_safe { draft.has_axis_ends() and keeps_order(draft.runs) }
    invariant if was_safe { is_within_limit(draft.runs, now, limit_ma) }
    invariant if was_safe {
      every j in 0..i { has_moved_up(draft.runs[j], runs[j], now) }
    }

    prove if was_safe { draft.has_room_for(run) } by {
      its_place_is_still_free(draft.runs, runs, now, limit_ma)
    }

    if run.start <= now {
      draft.add(ids[i], run)
    } else {
      passed_earlier = run.passed_over - times_passed(counted, ids[i], run.turn, run.start)
      draft.move_up(ids[i], run, passed_earlier)
    }
  }

  draft.runs
}

// From a command's planned start on, those that were taken before it draw no more than they would
// have.
proof fn its_place_is_still_free(moved: [Run], runs: [Run], now: Int, limit_ma: Int) {
  require moved.size < runs.size and is_safe_in_order_of_start(runs, now, limit_ma)
  require every j in 0..moved.size { has_moved_up(moved[j], runs[j], now) }

  spec next = runs[moved.size]
  claim every at: Int {
    if at >= now and at >= next.start {
      total_drawn(moved, at) + drawn(next.command, next.start, at) <= limit_ma
    }
  } by {
    prove total_drawn(moved, at) <= total_drawn(runs[..moved.size], at)
  }
}

fn times_passed(starts: [Start], id: Int, turn: Int, start: Int) -> Int {
  claim result == passes_among(starts, id, turn, start)

  starts.count(later => later.id > id and turn <= later.at < start)
}

// Just the starts that could pass command `id` between `from` and `to`, which are usually few.
fn starts_between(starts: [Start], id: Int, from: Int, to: Int) -> List<Start> {
  claim every turn: Int {
    every start: Int {
      if from <= turn and start <= to {
        passes_among(result, id, turn, start) == passes_among(starts, id, turn, start)
      }
    }
  }

  starts.filter(later => later.id > id and from <= later.at < to)
}

// The part of the plan that has been gone through.
type Draft {
  now: Int,
  limit_ma: Milliamps,
  ids: List<Int> = [],
  runs: List<Run> = [],

  // These are from `now` on. A start at `now` counts even if that command has been stopped.
  starts: List<Start>,
  spans: List<Span> = [],
  axis_ends: Map<Text, Int> = Map(),
}

spec fn Draft.is_sound(self) -> Bool { @ids.size == @runs.size and is_profile(@spans, @runs, @now) }

spec fn Draft.has_axis_ends(self) -> Bool {
  every run in @runs {
    @axis_ends.get(run.axis_key) is some(end) and over_at(run) <= end
  }
    and every key: Text {
      if @axis_ends.get(key) is some(end) {
        any run in @runs { run.axis_key == key and over_at(run) == end }
      }
    }
}

// Whether `run` can keep its start.
spec fn Draft.has_room_for(self, run: Run) -> Bool {
  every at: Int {
    if at >= @now and at >= run.start {
      total_drawn(@runs, at) + drawn(run.command, run.start, at) <= @limit_ma
    }
  }
    and every other in @runs {
      other.start <= run.start and (other.axis_key != run.axis_key or over_at(other) <= run.start)
    }
}

spec fn Draft.is_axis_busy(self, key: Text, at: Int) -> Bool {
  any other in @runs { other.axis_key == key and at < over_at(other) }
}

// Whether starting command `id` at `at` would be some command's eleventh pass.
spec fn Draft.is_closed_to(self, id: Int, at: Int) -> Bool {
  any i in 0..@runs.size {
    @ids.get(i) is some(earlier)
      and earlier < id
      and @runs[i].passed_over >= 10
      and passes(at, @runs[i])
  }
}

fn Draft.add(edit self, id: Int, run: Run) {
  proved require @is_sound()
  claim @is_sound() and @runs == old @runs + [run] and @ids == old @ids + [id]
  claim @now == old @now and @limit_ma == old @limit_ma and @starts == old @starts
  claim every at: Int {
    total_drawn(@runs, at) == total_drawn(old @runs, at) + drawn(run.command, run.start, at)
  }

  claim if (old self).has_axis_ends() { @has_axis_ends() }

  supply.add(edit @spans, @now, run, proof_only(@runs))
  @axis_ends[run.axis_key] = max(run.end(), @axis_ends.get(run.axis_key) else run.end())
  @ids.push(id)
  @runs.push(run)
}

// `passed_earlier` is how many commands passed this one before `now`.
fn Draft.move_up(edit self, id: Int, run: Run, passed_earlier: Int) {
  require run.command.peak_ma() <= @limit_ma
  proved require @is_sound()
  spec size = (old @runs).size
  spec was_safe =
    (old self).has_axis_ends() and (old self).has_room_for(run) and run.start >= old @now
  claim @is_sound() and @ids == old @ids + [id] and @now == old @now and @limit_ma == old @limit_ma
  claim @runs[size].command == run.command and @runs[size].axis_key == run.axis_key
  claim @runs[size].start >= @now and min(@now, run.turn) <= @runs[size].turn <= run.turn

  // No other command moves, and each time that one is passed is counted.
  claim every i in 0..size {
    is_after_start(@runs[i], (old @runs)[i], @runs[size].start, (old @ids)[i] < id)
  }

  claim if is_within_limit(old @runs, @now, @limit_ma) { is_within_limit(@runs, @now, @limit_ma) }
  claim if was_safe {
    @has_axis_ends() and not (old self).is_axis_busy(run.axis_key, @runs[size].start)
  }

  // Its count is true, and its turn comes as far forward as its axis and that count allow.
  claim @starts == old @starts + [Start { id, at: @runs[size].start }]
  claim @runs[size].passed_over
    == passed_earlier + passes_among(@starts, id, @runs[size].turn, @runs[size].start)
  claim if was_safe {
    (@runs[size].turn == run.turn or not (old self).is_axis_busy(run.axis_key, @runs[size].turn))
      and every sooner in @now..@runs[size].turn {
        (old self).is_axis_busy(run.axis_key, sooner)
          or passed_earlier + passes_among(old @starts, id, sooner, @runs[size].start) > 10
      }
  }

  // It waits no longer than it has to.
  claim if was_safe {
    every sooner in @now..@runs[size].start {
      not fits(old @runs, run.command, sooner, @limit_ma)
        or (old self).is_axis_busy(run.axis_key, sooner)
        or (old self).is_closed_to(id, sooner)
    }
  }

  claim if was_safe { @runs[size].start <= run.start }

  // An upgrade of the axis keys can leave two commands side by side on one axis. Their starts were
  // promised, so neither is put off.
  axis_free = max(@now, min(@axis_ends.get(run.axis_key) else @now, run.start))
  closed = @closed_to(id)
  start = plan.first_fit(@spans, closed, run.command, axis_free, @limit_ma, proof_only(@runs))
  soonest_turn = min(axis_free, run.turn)
  passing = starts_between(@starts, id, soonest_turn, start)
  room = max_passes - passed_earlier - times_passed(passing, id, run.turn, start)
  turn = earliest_turn(passing, id, soonest_turn, min(start, run.turn), room)
  passed_over = passed_earlier + times_passed(passing, id, turn, start)

  @count_passes(id, start)
  @starts.push(Start { id, at: start })
  @add(id, Run { ..run, start, turn, passed_over })
}

// The waits of the commands that were submitted before `id`, and can't be passed again.
fn Draft.closed_to(self, id: Int) -> List<Closed> {
  proved require @ids.size == @runs.size
  claim is_in_order(result)
  claim every at: Int { is_in(result, at) == @is_closed_to(id, at) }

  // Waits that overlap are joined as they're found, which leaves few to sort.
  var stretches = List<Closed>(), last = Closed { from: @now, to: @now }
  for i, run in @runs {
    invariant every at: Int {
      (is_in(stretches, at) or last.from <= at < last.to) == any j in 0..i {
        @ids[j] < id and @runs[j].passed_over >= 10 and passes(at, @runs[j])
      }
    }

    if run.passed_over < max_passes or @ids[i] >= id { continue }
    if run.turn <= last.to and last.from <= run.start {
      last = Closed { from: min(last.from, run.turn), to: max(last.to, run.start) }
    } else {
      stretches.push(last)
      last = Closed { from: run.turn, to: run.start }
    }
  }

  stretches.push(last)
  stretches.sort_by_int(stretch => stretch.from)
  stretches
}

fn Draft.count_passes(edit self, id: Int, start: Int) {
  proved require @ids.size == @runs.size and not @is_closed_to(id, start)
  claim identical(self, Draft { ..old self, runs: @runs }) and @runs.size == (old @runs).size
  claim every i in 0..@runs.size {
    is_after_start(@runs[i], (old @runs)[i], start, @ids[i] < id)
  }

  claim every at: Int { total_drawn(@runs, at) == total_drawn(old @runs, at) }

  for i, edit run in @runs {
    if run.is_passed_by(start) and @ids[i] < id { run.passed_over += 1 }
  }
}

// The first instant from `from` on that has at most `room` later commands' starts between it and
// `to`.
fn earliest_turn(starts: [Start], id: Int, from: Int, to: Int, room: Int) -> Int {
  require room >= 0
  claim from <= result <= max(from, to)
  claim passes_among(starts, id, result, to) <= room
  claim every sooner in from..result { passes_among(starts, id, sooner, to) > room }

  var between = starts.filter(later => later.id > id and from <= later.at < to)
  if between.size <= room { return from }
  between.sort_by_int(later => later.at)
  one_too_many = between.size - room - 1
  prove every turn in from..=to {
    passes_among(starts, id, turn, to) == between.count(later => later.at >= turn)
  }

  between[one_too_many].at + 1
}
