// The plan page's two pictures, which share a time axis: the timeline and the current drawn.
import markup
import ./command { Run }
import ./state { Entry }
import ./supply
import ./units { amps, length }

// In pixels. The current's labels are in a margin to the left of the plot.
const margin = 110
const plot_width = 900
const svg_width = margin + plot_width + 30
const top = 22
const label_height = 19
const bar_height = 18
const lane_height = label_height + bar_height + 3
const current_height = 180

// The time that's drawn, in milliseconds since 1970. It doesn't include `to`.
pub data Window { from: Int, now: Int, to: Int } where from <= now < to

// The column of the plot that an instant is in. Whatever runs past an edge is cut off there.
fn Window.column(self, time: Int) -> Int {
  (time.clamp(@from, @to - 1) - @from) * plot_width / (@to - @from)
}

// The columns that a stretch of time touches, as the first and one past the last. It's always at
// least one, so that a short spike can't vanish from a long plan.
fn Window.columns(self, from: Int, to: Int) -> (Int, Int) {
  first = @column(from)
  (first, max(first + 1, ((min(to, @to) - @from) * plot_width).ceil_div(@to - @from)))
}

fn Window.overlaps(self, from: Int, to: Int) -> Bool { max(from, @from) < min(to, @to) }

// A round time between grid lines, which gives at most ten of them.
fn Window.grid_step(self) -> Int {
  least = (@to - @from).ceil_div(10)
  steps = [100ms, 200ms, 500ms, 1s, 2s, 5s, 10s, 30s, 1m, 2m, 5m, 10m, 30m, 1h, 2h, 6h, 12h]
  steps.first_where(step => step.ms() >= least)?.ms() else least.round_up(24h.ms())
}

fn time_grid(window: Window, bottom: Int) -> List<Html> {
  step = window.grid_step()
  var lines = List<Html>()
  for offset in (window.from - window.now).ceil_div(step) * step..window.to - window.now by step {
    x = margin + window.column(window.now + offset)
    label = if offset == 0 {
      "now"
    } else if offset < 0 {
      "−{length(-offset)}"
    } else {
      "+{length(offset)}"
    }

    kind = if offset == 0 { "now" } else { "grid" }
    lines.push("""
      <line class="{kind}" x1="{x}" x2="{x}" y1="{top - 4}" y2="{bottom}"/>
      <text x="{x}" y="{top - 9}" text-anchor="middle">{label}</text>
      """)
  }

  lines
}

// A lane for each axis, with a bar for each of its commands.
pub fn timeline(entries: [(Int, Entry)], window: Window) -> Html {
  var lanes = Map<Text, List<(Int, Entry)>>()
  for (id, entry) in entries {
    if window.overlaps(entry.run.start, entry.end()) {
      lanes.get_or_insert(entry.run.axis_key, []).push((id, entry))
    }
  }

  var shapes = List<Html>()
  for lane, axis in lanes.keys().sorted() {
    y = top + lane * lane_height
    shapes.push(lane_label(axis, y))
    for (id, entry) in lanes[axis] { shapes.push(bar(id, entry, window, y + label_height)) }
  }

  bottom = top + max(lanes.size, 1) * lane_height
  """
    <svg viewBox="0 0 {svg_width} {bottom + 4}" role="img" aria-label="Timeline of commands">
    {time_grid(window, bottom)}{shapes}
    </svg>
    """
}

// A label has a row to itself above the bars, since a long name needs the picture's whole width.
fn lane_label(axis: Str, y: Int) -> Html {
  """
    <line class="grid" x1="0" x2="{margin + plot_width}" y1="{y}" y2="{y}"/>
    <text class="lane" x="0" y="{y + 14}">{axis}</text>
    """
}

fn bar(id: Int, entry: Entry, window: Window, y: Int) -> Html {
  (run, command) = (entry.run, entry.run.command)
  """
    <g><title>#{id} on {command.axis}: {amps(command.spike_ma)} for {length(command.spike_ms)}, {amps(command.running_ma)} for {length(command.duration_ms)}</title>
    {block(entry.status.name, window, run.start, entry.end(), y)}
    {block("spike", window, run.start, min(run.start + command.spike_ms, entry.end()), y)}</g>
    """
}

fn block(kind: Str, window: Window, from: Int, to: Int, y: Int) -> Html {
  if not window.overlaps(from, to) { return "" }
  (first, end) = window.columns(from, to)

  // A gap tells one command from the next, where there's room for it.
  width = if end - first > 4 { end - first - 2 } else { end - first }
  "<rect class='{kind}' x='{margin + first}' y='{y}' width='{width}' height='{bar_height}'/>"
}

// The highest total current in each column of the plot.
fn column_peaks(runs: [Run], window: Window) -> List<Int> {
  var peaks = List.filled(plot_width, 0)
  for span in supply.profile(runs, window.from) {
    if span.from >= window.to { break }
    (first, end) = window.columns(span.from, span.to)
    for column in first..end { peaks[column] = max(peaks[column], span.total_ma) }
  }

  peaks
}

// The total current over time, against the limit.
pub fn current(runs: [Run], limit_ma: Int, window: Window) -> Html {
  require limit_ma > 0

  // The past can be over a limit that has since been lowered.
  peaks = column_peaks(runs, window)
  full_ma = max(limit_ma, peaks.max() else 0)
  bottom = top + 10 + current_height

  var outline = "M{margin} {bottom}"
  for column, peak in peaks {
    if column == 0 or peak != peaks[column - 1] {
      outline.add("H{margin + column}V{bottom - peak * current_height / full_ma}")
    }
  }

  right = margin + plot_width
  outline.add("H{right}V{bottom}Z")
  levels = [("grid", "", 0), ("grid", "", limit_ma / 2), ("limit", "limit ", limit_ma)].map(
    ((kind, prefix, level)) => {
      level_line(kind, "{prefix}{amps(level)}", bottom - level * current_height / full_ma)
    }
  )

  """
    <svg viewBox="0 0 {svg_width} {bottom + 10}" role="img" aria-label="Total current over time">
    <path class="current" d="{outline}"/>{time_grid(window, bottom)}{levels}
    </svg>
    """
}

fn level_line(kind: Str, label: Str, y: Int) -> Html {
  """
    <line class="{kind}" x1="{margin}" x2="{margin + plot_width}" y1="{y}" y2="{y}"/>
    <text x="{margin - 8}" y="{y + 4}" text-anchor="end">{label}</text>
    """
}
