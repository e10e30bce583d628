// What a caller asks of the rig. Currents are whole milliamps and times are whole milliseconds, so
// that every sum is exact.
import json { Json }
import unicode
import server/store

pub const max_milliamps = 1_000_000_000
pub const max_length_ms = 30 * 24 * 60 * 60 * 1000

pub type Milliamps = Int where 0 <= it <= max_milliamps
pub type SpikeLength = Int where 0 <= it <= max_length_ms
pub type RunLength = Int where 1 <= it <= max_length_ms
pub type AxisName = Text where is_axis_name(it), "must be 1 to 64 printable characters"

fn is_axis_name(name: Str) -> Bool {
  not unicode.trim(name).is_empty()
    and name.char_count() <= 64
    and name.chars.all(c => not c.is_unsafe_to_print())
}

// What a new command may name. One that an earlier release saved may have no visible name.
pub type VisibleAxisName = Text
  where is_axis_name(it) and it.chars.any(is_visible), "must be 1 to 64 printable characters"

// Unicode's list of invisible characters leaves out the empty Braille cell and the annotation
// marks.
fn is_visible(c: Char) -> Bool {
  not c.is_space()
    and not unicode.is_default_ignorable(c)
    and c is not '\u{2800}' | '\u{fff9}'..='\u{fffb}'
}

// The spike and the duration are both counted from the start, and `spike_ma` is all that the motor
// draws during its spike.
pub data Command {
  axis: AxisName,
  spike_ma: Milliamps,
  spike_ms: SpikeLength,
  running_ma: Milliamps,
  duration_ms: RunLength,
}

pub Command is Json

// A command as a caller sends it.
pub data NewCommand {
  axis: VisibleAxisName,
  spike_ma: Milliamps,
  spike_ms: SpikeLength,
  running_ma: Milliamps,
  duration_ms: RunLength,
}

pub NewCommand is Json

pub fn NewCommand.command(self) -> Command {
  NewCommand { axis, spike_ma, spike_ms, running_ma, duration_ms } = self
  Command { axis, spike_ma, spike_ms, running_ma, duration_ms }
}

// How long the command occupies its axis. A spike is never cut short by a shorter duration.
pub fn Command.length_ms(self) -> RunLength { max(@spike_ms, @duration_ms) }

// What the command draws once it has been going for `elapsed_ms`.
pub fn Command.draw_after(self, elapsed_ms: Int) -> Milliamps {
  spike = if elapsed_ms < @spike_ms { @spike_ma } else { 0 }
  running = if elapsed_ms < @duration_ms { @running_ma } else { 0 }
  max(spike, running)
}

// The most that the command draws, which it does as it starts.
pub fn Command.peak_ma(self) -> Milliamps { @draw_after(0) }

// Names that differ only in case, spacing or invisible characters are one motor, so a slip in the
// spelling can't run two of its commands at once. Runs store this, so changing it needs an upgrade.
pub fn key_of_axis(name: Str) -> Text {
  var visible = ""
  for c in name.chars {
    if not unicode.is_default_ignorable(c) { visible.push_char(c) }
  }

  unicode.name_key(unicode.words(visible).join(" "))
}

pub fn Command.axis_key(self) -> Text { key_of_axis(@axis) }

// How many commands that were submitted later may start between a command's turn and its start.
pub const max_passes = 10

pub type PassCount = Int where 0 <= it <= max_passes

// A command with its place in the plan. It runs from `start` up to, but not including, `end()`.
// Times are milliseconds since 1970. `passed_over` counts the later commands that pass it,
// including any that have since finished.
pub data Run {
  command: Command,
  axis_key: Text,  // The command's, which is too slow to work out again for a whole queue.
  start: Int,
  passed_over: PassCount = 0,

  // When it was submitted, or when the command before it on its axis ends, if that's later. One
  // that was saved before turns were recorded has had its turn all along, as its count supposes.
  turn: Int = 0,
}

pub fn Run.new(command: Command, start: Int) -> Run {
  Run { command, axis_key: command.axis_key(), start }
}

pub fn Run.end(self) -> Int { @start + @command.length_ms() }

pub fn Run.is_passed_by(self, later_start: Int) -> Bool { @turn <= later_start < @start }

// Whether its duration ran out before `time`, and left it drawing less than its running current.
pub fn Run.has_dropped_before(self, time: Int) -> Bool {
  @start + @command.duration_ms < time and @command.spike_ma < @command.running_ma
}

pub Run is store.Row {
  version = 2
  fn upgrade(take old: RunV1) -> Run {
    _ = old.axis_key  // It's worked out again.
    Run { ..Run(old.command, old.start), passed_over: old.passed_over }
  }
}

// Its axis key kept invisible characters, and inner spaces as they were typed.
data RunV1 { command: Command, axis_key: Text, start: Int, passed_over: PassCount = 0 }
pub RunV1 is store.Row
