// The three parts of a score, as the officials record them.
import ./contest { SheepCount }

// A time in tenths of a second, which is under 100 minutes.
pub type RunTime = Int where 1 <= it < 60_000

pub type FaultCount = Int where 0 <= it <= 999, "Enter from 0 to 999 faults."
pub data Timing { time: RunTime, sheep: SheepCount }

pub type Seconds = Decimal(1)
pub type MinutesPart = Int where 0 <= it < 100, "Enter from 0 to 99."
pub type SecondsPart = Seconds where 0 <= it < 60, "Enter from 0 to 59.9."

// A timing as it's read off a stopwatch and typed in.
pub data Reading { minutes: MinutesPart, seconds: SecondsPart, sheep: SheepCount }
  where minutes > 0 or seconds > 0, "A time can't be zero."

pub fn Reading.timing(self) -> Timing {
  Timing { time: @minutes * 600 + @seconds.units, sheep: @sheep }
}

pub fn Timing.reading(self) -> Reading {
  claim result.timing() == self

  Reading { minutes: @time / 600, seconds: Seconds.units(@time % 600), sheep: @sheep }
}

// Writes tenths of a second as a stopwatch shows them.
pub fn clock_text(tenths: Int) -> Text {
  "{tenths / 600}:{(tenths % 600 / 10).zero_pad(2)}.{tenths % 10}"
}

expect clock_text(0) == "0:00.0"
expect clock_text(1_855) == "3:05.5"
expect clock_text(59_999) == "99:59.9"
