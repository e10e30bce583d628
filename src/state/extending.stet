// Giving a command more time.
part of state

// Why a command can't be extended.
pub type CannotExtend =
  | unknown
  | has_left(status: Status)
  | too_long
  | current_has_dropped
  | axis_needed(by_id: Int)
  | overloads(needs_ma: Int)

// Adds `by_ms` to an unfinished command's duration, and returns the command. No other is moved to
// make room, since their starts have been promised.
pub fn State.extend(edit self, id: Int, by_ms: RunLength, now: Moment) -> Entry {
  claim if fails { identical(self, old self) }
  claim if succeeds and is_valid(old self) { is_valid(self) and is_extension(self, old self, id) }

  // It's refused just when the rules don't allow it, as the rig stands now.
  claim if is_valid(old self) { succeeds == may_extend((old self).as_of(now), id, by_ms) }

  // What the caller is told is what's stored, and what they asked for.
  claim if succeeds {
    @queue.row(id) == result
      and (old @queue).row(id) is some(was)
      and result.run.command.duration_ms == was.run.command.duration_ms + by_ms
      and @rig_time == max(old @rig_time, now.ms())
      and @limit_ma == old @limit_ma
  }

  var rig = @as_of(now)
  entry = rig.lengthen(id, by_ms)
  self = rig
  entry
}

// This may fail after it has changed the rig.
fn State.lengthen(edit self, id: Int, by_ms: RunLength) -> Entry {
  claim if is_valid(old self) { succeeds == may_extend(old self, id, by_ms) }
  claim if succeeds and is_valid(old self) { is_valid(self) and is_extension(self, old self, id) }
  claim if succeeds {
    identical(self, State { ..old self, queue: @queue, extensions: @extensions })
      and @queue.row(id) == result
      and (old @queue).row(id) is some(was)
      and result.run.command.duration_ms == was.run.command.duration_ms + by_ms
  }

  var entry = @queue.get(id) else {
    left = @finished.get(id) else fail CannotExtend.unknown
    fail CannotExtend.has_left(left.status)
  }

  was = copy entry.run
  entry.run.command.duration_ms =
    RunLength.of(was.command.duration_ms + by_ms) else fail CannotExtend.too_long
  if was.has_dropped_before(@rig_time) {
    prove added_draw(was, by_ms, was.start + was.command.duration_ms) > 0
    fail CannotExtend.current_has_dropped
  }

  if @first_to_need_axis(was.axis_key, was.end(), entry.run.end()) is some(other) {
    fail CannotExtend.axis_needed(other)
  }

  @queue.put(id, entry)
  @extensions += 1
  needs_ma = supply.peak_ma(@unfinished_runs(), @rig_time)
  if needs_ma > @limit_ma { fail CannotExtend.overloads(needs_ma) }
  entry
}

// The first command on an axis that runs between `from` and `to`, or whose turn comes then. A turn
// can't be put off, and one that came while its axis was busy could hold up the others for nothing.
fn State.first_to_need_axis(self, key: Text, from: Int, to: Int) -> Int? {
  claim (result is none) == every id: Int {
    if @queue.row(id) is some(entry) and entry.run.axis_key == key {
      is_clear_of(entry.run, from, to)
    }
  }

  on_axis = @queue.all_with_key(it => it.axis, key).to_list()
  (id, _) = try on_axis.first_where(((_, other)) => {
    max(from, other.run.start) < min(to, other.run.end()) or from <= other.run.turn < to
  })

  id
}
