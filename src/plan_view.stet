// The part of the plan page that shows the rig's state.
import markup
import ./charts { Window }
import ./state { Entry, State, Submitter }
import ./supply
import ./units { amps, instant, length }

const max_unfinished_rows = 100
const max_finished_rows = 20
const max_unfinished_bars = 500
const max_finished_bars = 200
const min_ahead_ms = 30_000
const max_quiet_lag_ms = 5000

// The rig's time never goes back, so the rig stands still while the clock is behind it.
pub fn clock_notice(rig_time: Int, clock: Moment) -> Html {
  if rig_time - clock.ms() <= max_quiet_lag_ms { return "" }
  """
    <p class="problem">The rig is waiting for the clock until {instant(rig_time)} UTC.
    The server's clock was set back, and nothing will finish before then.</p>
    """
}

// The pictures look `ahead_ms` past the rig's time, or else to the end of the plan.
pub fn render(state: State, ahead_ms: Int?) -> Html {
  now = state.rig_time
  unfinished = state.queue.all().to_list().sorted_by(((_, entry)) => entry.run.start)
  finished = state.finished.all_by(it => it.end).reversed().limit(max_finished_rows).to_list()
  ran = state.finished.all_by(it => it.end_if_ran).reversed().limit(max_finished_bars).to_list()
  window = window_for(unfinished, ran, now, ahead_ms)
  in_view = unfinished.filter(((_, entry)) => entry.run.start < window.to)
  runs = (ran + in_view).filter_map(((_, entry)) => entry.uncut_run())
  """
    {summary(state, now)}
    <h2>Timeline</h2>
    <p class="note"><span class="key spike">start spike</span> <span class="key running">running</span>
    <span class="key queued">queued</span> <span class="key finished">finished</span>
    <span class="key stopped">stopped</span></p>
    {charts.timeline(ran + in_view[..min(in_view.size, max_unfinished_bars)], window)}
    {left_out(in_view.size - max_unfinished_bars)}
    <h2>Total current</h2>
    {charts.current(runs, state.limit_ma, window)}
    <h2>Running and queued</h2>
    <div id="unfinished">{command_table(unfinished.first_items(max_unfinished_rows), "")}</div>
    {left_out(unfinished.size - max_unfinished_rows)}
    <h2>Recently finished</h2>
    {command_table(finished, "Canceled by")}
    """
}

// `ran` is newest first.
fn window_for(unfinished: [(Int, Entry)], ran: [(Int, Entry)], now: Int, ahead_ms: Int?) -> Window {
  plan_end = unfinished.map(((_, entry)) => entry.run.end()).max() else now
  ahead = ahead_ms else max(min_ahead_ms, (plan_end - now) * 21 / 20)
  var from = now - ahead / 4

  // Look back no further than the commands that were read, or the chart would show too little.
  if ran.get(max_finished_bars - 1) is some((_, oldest)) { from = max(from, oldest.end()) }

  Window { from, now, to: now + ahead }
}

fn summary(state: State, now: Int) -> Html {
  runs = state.unfinished_runs()
  drawing_ma = supply.profile(runs, now).first()?.total_ma else 0
  running = state.queue.all().values().count(entry => entry.status is :running)
  """
    <p>Drawing <b>{amps(drawing_ma)}</b> of {amps(state.limit_ma)}, with a planned peak of
    {amps(supply.peak_ma(runs, now))}. {running} running, {runs.size - running} queued.
    <span class="note">As of {instant(now)} UTC.</span></p>
    """
}

fn left_out(count: Int) -> Html {
  if count <= 0 { return "" }
  "<p class='note'>Not shown here: {count.with_noun("later command", "later commands")}.</p>"
}

fn command_table(entries: [(Int, Entry)], last_heading: Str) -> Html {
  if entries.is_empty() { return "<p class='note'>None.</p>" }
  rows = entries.map(((id, entry)) => command_row(id, entry))
  """
    <table>
    <tr><th>#</th><th>Axis</th><th>Status</th><th>Start (UTC)</th><th>Spike</th><th>Running</th>
    <th>Passed over</th><th>From</th><th>{last_heading}</th></tr>
    {rows}
    </table>
    """
}

fn command_row(id: Int, entry: Entry) -> Html {
  (run, command) = (entry.run, entry.run.command)
  start = if entry.status is :canceled { "never" } else { instant(run.start) }
  """
    <tr class="{entry.status.name}"><td>{id}</td><td>{command.axis}</td><td>{entry.status.name}</td>
    <td>{start}</td><td>{amps(command.spike_ma)} for {length(command.spike_ms)}</td>
    <td>{amps(command.running_ma)} for {length(command.duration_ms)}</td>
    <td>{run.passed_over}</td><td>{name_of(entry.submitted_by)}</td><td>{last_cell(id, entry)}</td></tr>
    """
}

// A button sends the form that the page has round the plan.
fn last_cell(id: Int, entry: Entry) -> Html {
  if entry.cancellation is some(cancellation) { return "{name_of(cancellation.by)}" }
  if entry.status is :finished { return "" }
  label = if entry.status is :running { "Stop" } else { "Cancel" }
  """
    <button id="cancel-{id}" name="id" value="{id}" aria-label="{label} command {id}">{label}</button>
    """
}

fn name_of(by: Submitter) -> Text {
  if by.script is some(script) { "{script} ({by.operator})" } else { "{by.operator}" }
}
