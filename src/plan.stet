// Decides when each command starts. Times are milliseconds since 1970.
import ./command { Command }

// A command with its place in the plan. It runs from `start` up to, but not including, `end()`.
pub data Run { command: Command, start: Int }

pub fn Run.end(self) -> Int { @start + @command.length_ms() }

// Commands run one after another for now.
pub fn place(runs: [Run], command: Command, now: Int) -> Run {
  var start = now
  for run in runs { start = max(start, run.end()) }

  Run { command, start }
}
