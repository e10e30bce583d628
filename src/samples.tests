// Values for the tests that call the code directly, with no server.
import ./command { Command, Run }
import ./state { Submitter }

pub const ann = Submitter { operator: "ann", script: none }

pub fn at(ms: Int) -> Moment { Moment.from_ms(ms) }

// `spike` and `running` are each a current in milliamps and a time in ms.
pub fn motor(axis: Str, spike: (Int, Int), running: (Int, Int)) -> Command {
  Command {
    axis,
    spike_ma: spike.0,
    spike_ms: spike.1,
    running_ma: running.0,
    duration_ms: running.1,
  }
}

// A command that has no spike.
pub fn steady(axis: Str, running_ma: Int, duration_ms: Int) -> Command {
  motor(axis, (0, 0), (running_ma, duration_ms))
}

pub fn run_at(axis: Str, start: Int, spike: (Int, Int), running: (Int, Int)) -> Run {
  Run(motor(axis, spike, running), start)
}
