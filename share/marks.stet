// The three parts of a score, as the officials record them.
import ./contest { SheepCount }

// A time in tenths of a second, which is under 100 minutes.
pub type RunTime = Int where 1 <= it < 60_000

pub type FaultCount = Int where 0 <= it <= 999, "Enter from 0 to 999 faults."
pub data Timing { time: RunTime, sheep: SheepCount }

// Writes tenths of a second as a stopwatch shows them.
pub fn clock_text(tenths: Int) -> Text {
  "{tenths / 600}:{(tenths % 600 / 10).zero_pad(2)}.{tenths % 10}"
}

expect clock_text(0) == "0:00.0"
expect clock_text(1_855) == "3:05.5"
expect clock_text(59_999) == "99:59.9"
