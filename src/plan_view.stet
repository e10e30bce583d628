// The part of the plan page that shows the rig's state.
import markup
import ./state { Entry, State }
import ./supply
import ./units { amps, instant, length }

const max_unfinished_rows = 100
const max_finished_rows = 20

// `now` is in milliseconds since 1970.
pub fn render(state: State, now: Int) -> Html {
  unfinished = state.queue.all().to_list().sorted_by(((_, entry)) => entry.run.start)
  finished = state.finished.all_by(it => it.end).reversed().limit(max_finished_rows).to_list()
  """
    {summary(state, now)}
    <h2>Running and queued</h2>
    {command_table(unfinished.first_items(max_unfinished_rows))}
    {left_out(unfinished.size - max_unfinished_rows)}
    <h2>Recently finished</h2>
    {command_table(finished)}
    """
}

fn summary(state: State, now: Int) -> Html {
  runs = state.unfinished_runs()
  drawing_ma = supply.profile(runs, now).first()?.total_ma else 0
  running = state.queue.all().values().count(entry => entry.status is :running)
  """
    <p>Drawing <b>{amps(drawing_ma)}</b> of {amps(state.limit_ma)}, with a planned peak of
    {amps(supply.peak_ma(runs, now))}. {running} running, {runs.size - running} queued.
    <span class="note">As of {instant(now)} UTC.</span></p>
    """
}

fn left_out(count: Int) -> Html {
  if count <= 0 { return "" }
  "<p class='note'>Not shown here: {count.with_noun("later command", "later commands")}.</p>"
}

fn command_table(entries: [(Int, Entry)]) -> Html {
  if entries.is_empty() { return "<p class='note'>None.</p>" }
  rows = entries.map(((id, entry)) => command_row(id, entry))
  """
    <table>
    <tr><th>#</th><th>Axis</th><th>Status</th><th>Start (UTC)</th><th>Spike</th><th>Running</th>
    <th>Passed over</th><th>From</th></tr>
    {rows}
    </table>
    """
}

fn command_row(id: Int, entry: Entry) -> Html {
  (run, command, by) = (entry.run, entry.run.command, entry.submitted_by)
  submitter = if by.script is some(script) { "{script} ({by.operator})" } else { "{by.operator}" }
  """
    <tr class="{entry.status.name}"><td>{id}</td><td>{command.axis}</td><td>{entry.status.name}</td>
    <td>{instant(run.start)}</td><td>{amps(command.spike_ma)} for {length(command.spike_ms)}</td>
    <td>{amps(command.running_ma)} for {length(command.duration_ms)}</td>
    <td>{run.passed_over}</td><td>{submitter}</td></tr>
    """
}
