// Helpers for the tests in state/, and for against_model.tests.
import ./samples { ann, at, steady }

pub fn rig() -> State { State { limit_ma: 10 } }

// A rig that was sent `commands` at time 0.
fn rig_with(commands: [Command]) -> State {
  var state = rig()
  for command in commands { _ = state.submit(command, ann, at(0)) }
  state
}

// At time 50, command 1 is running on x until 100, and command 2 waits for it.
fn busy_rig() -> State {
  var state = rig()
  for _ in 0..2 { _ = state.submit(steady("x", 6, 100), ann, at(0)) }
  state.advance(at(50))
  state
}

// Command 3 has its turn at 100, and waits for current until 200.
fn rig_with_gap() -> State {
  rig_with([steady("x", 1, 100), steady("y", 6, 200), steady("x", 6, 10)])
}

// Queues a command at `start`, without asking the planner.
fn State.force(edit self, command: Command, start: Int) {
  on_axis = @queue.all_with_key(it => it.axis, command.axis_key())
  turn = on_axis.reversed().limit(1).values().first()?.run.end() else @rig_time
  @submitted += 1
  @queue.insert(@submitted, Entry {
    run: Run { ..Run(command, start), turn },
    status: :queued,
    submitted_at: at(50),
    submitted_by: ann,
  })
}

fn State.rows(self) -> List<(Int, Entry)> { @queue.all().to_list() + @finished.all().to_list() }

// The rule that a change from `before` breaks, if `caller` makes it when the clock says `now`.
pub fn rule_broken_from(before: State, now: Int, caller: Str, make_edit: fn(edit State)) -> Text? {
  var after = copy before, tx = saved_state.fake_tx(caller, at(now))
  make_edit(edit after)
  saved_state.run_rules(before, after, edit tx)
  tx.broken_rule.map(e => "{e.text()}")
}

// Why an extension is refused, if it is. Either way, nothing else may change. The safeguards have
// to allow one that isn't.
pub fn why_not_extended(state: State, id: Int, by_ms: RunLength, now: Int) -> CannotExtend? {
  var after = copy state
  _ = after.extend(id, by_ms, at(now)) catch e {
    expect after.rows() == state.rows() and after.rig_time == state.rig_time
    return e
  }

  var expected = state.as_of(at(now))
  _ = expected.queue.update(id, entry => { entry.run.command.duration_ms += by_ms })
  expect after.rows() == expected.rows()
  expect rule_broken_from(state, now, "ann", trial => { _ = trial.extend(id, by_ms, at(now)) })
    is none
  none
}
