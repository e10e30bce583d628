// Decides when each command starts. Times are milliseconds since 1970.
import ./command { Command, Run }

// Commands run one after another for now.
pub fn place(runs: [Run], command: Command, now: Int) -> Run {
  var start = now
  for run in runs { start = max(start, run.end()) }

  Run { command, start }
}
