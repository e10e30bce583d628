// The part of the plan page that shows the rig's state.
import markup
import ./charts { Window }
import ./state { Entry, State }
import ./supply
import ./units { amps, instant, length }

const max_unfinished_rows = 100
const max_finished_rows = 20
const max_unfinished_bars = 500
const max_finished_bars = 200
const min_ahead_ms = 30_000
const max_quiet_lag_ms = 5000

// The rig's time never goes back, so the rig stands still while the clock is behind it.
pub fn clock_notice(rig_time: Int, clock: Moment) -> Html {
  if rig_time - clock.ms() <= max_quiet_lag_ms { return "" }
  """
    <p class="problem">The rig is waiting for the clock until {instant(rig_time)} UTC.
    The server's clock was set back, and nothing will finish before then.</p>
    """
}

// The pictures look `ahead_ms` past the rig's time, or else to the end of the plan.
pub fn render(state: State, ahead_ms: Int?) -> Html {
  now = state.rig_time
  unfinished = state.queue.all().to_list().sorted_by(((_, entry)) => entry.run.start)
  finished = state.finished.all_by(it => it.end).reversed().limit(max_finished_bars).to_list()
  window = window_for(unfinished, finished, now, ahead_ms)
  in_view = unfinished.filter(((_, entry)) => entry.run.start < window.to)
  runs = (finished + in_view).map(((_, entry)) => entry.run)
  """
    {summary(state, now)}
    <h2>Timeline</h2>
    <p class="note"><span class="key spike">start spike</span> <span class="key running">running</span>
    <span class="key queued">queued</span> <span class="key finished">finished</span></p>
    {charts.timeline(finished + in_view[..min(in_view.size, max_unfinished_bars)], window)}
    {left_out(in_view.size - max_unfinished_bars)}
    <h2>Total current</h2>
    {charts.current(runs, state.limit_ma, window)}
    <h2>Running and queued</h2>
    {command_table(unfinished.first_items(max_unfinished_rows))}
    {left_out(unfinished.size - max_unfinished_rows)}
    <h2>Recently finished</h2>
    {command_table(finished.first_items(max_finished_rows))}
    """
}

// `finished` is newest first.
fn window_for(
  unfinished: [(Int, Entry)],
  finished: [(Int, Entry)],
  now: Int,
  ahead_ms: Int?,
) -> Window {
  plan_end = unfinished.map(((_, entry)) => entry.run.end()).max() else now
  ahead = ahead_ms else max(min_ahead_ms, (plan_end - now) * 21 / 20)
  var from = now - ahead / 4

  // Look back no further than the commands that were read, or the chart would show too little.
  if finished.get(max_finished_bars - 1) is some((_, oldest)) { from = max(from, oldest.run.end()) }

  Window { from, now, to: now + ahead }
}

fn summary(state: State, now: Int) -> Html {
  runs = state.unfinished_runs()
  drawing_ma = supply.profile(runs, now).first()?.total_ma else 0
  running = state.queue.all().values().count(entry => entry.status is :running)
  """
    <p>Drawing <b>{amps(drawing_ma)}</b> of {amps(state.limit_ma)}, with a planned peak of
    {amps(supply.peak_ma(runs, now))}. {running} running, {runs.size - running} queued.
    <span class="note">As of {instant(now)} UTC.</span></p>
    """
}

fn left_out(count: Int) -> Html {
  if count <= 0 { return "" }
  "<p class='note'>Not shown here: {count.with_noun("later command", "later commands")}.</p>"
}

fn command_table(entries: [(Int, Entry)]) -> Html {
  if entries.is_empty() { return "<p class='note'>None.</p>" }
  rows = entries.map(((id, entry)) => command_row(id, entry))
  """
    <table>
    <tr><th>#</th><th>Axis</th><th>Status</th><th>Start (UTC)</th><th>Spike</th><th>Running</th>
    <th>Passed over</th><th>From</th></tr>
    {rows}
    </table>
    """
}

fn command_row(id: Int, entry: Entry) -> Html {
  (run, command, by) = (entry.run, entry.run.command, entry.submitted_by)
  submitter = if by.script is some(script) { "{script} ({by.operator})" } else { "{by.operator}" }
  """
    <tr class="{entry.status.name}"><td>{id}</td><td>{command.axis}</td><td>{entry.status.name}</td>
    <td>{instant(run.start)}</td><td>{amps(command.spike_ma)} for {length(command.spike_ms)}</td>
    <td>{amps(command.running_ma)} for {length(command.duration_ms)}</td>
    <td>{run.passed_over}</td><td>{submitter}</td></tr>
    """
}
