// Setting the supply's limit.
part of state

// The commands that were already accepted need this much current.
pub data LimitTooLow { needs_ma: Int }

// Starts have been promised, so a limit that the plan would exceed is refused.
pub fn State.set_limit(edit self, limit_ma: Milliamps, now: Moment) {
  claim if is_valid(old self) { is_valid(self) and keeps_to_plan(self, old self) }
  claim @rig_time == max(old @rig_time, now.ms())
  claim @limit_ma == if succeeds { limit_ma } else { old @limit_ma }
  claim fails == any at: Int { at >= @rig_time and load(old self, at) > limit_ma }

  @advance(now)
  needs_ma = supply.peak_ma(@unfinished_runs(), @rig_time)
  if needs_ma > limit_ma { fail LimitTooLow { needs_ma } }
  @limit_ma = limit_ma
}
