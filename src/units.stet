// Currents and times, written for people. None of these rounds.

pub fn amps(milliamps: Int) -> Text { "{thousandths(milliamps)} A" }

pub fn length(ms: Int) -> Text {
  for (unit_ms, unit) in [(86_400_000, "d"), (3_600_000, "h"), (60_000, "min")] {
    if ms >= unit_ms and ms % unit_ms == 0 { return "{ms / unit_ms} {unit}" }
  }

  if ms < 1000 { "{ms} ms" } else { "{thousandths(ms)} s" }
}

// A date and time in UTC.
pub fn instant(ms: Int) -> Text {
  stamp = "{Moment.from_ms(ms)}"
  stamp.trim_suffix("Z").replace("T", " ")
}

type Thousandths = Decimal(3)

fn thousandths(n: Int) -> Text { Thousandths.units(n).text().without_trailing_zeros() }

expect [0, 5, 2500, 10_000].map(amps) == ["0 A", "0.005 A", "2.5 A", "10 A"]

expect [0, 999, 1001, 90_000, 120_000, 7_200_000].map(length)
  == ["0 ms", "999 ms", "1.001 s", "90 s", "2 min", "2 h"]

expect instant(1500) == "1970-01-01 00:00:01.500"
