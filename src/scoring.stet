// Turns times and faults into penalty points, and says who beats whom.
//
// A run's points are fractions of its sheep count. They're compared exactly, by multiplying each
// side by the other's count, so rounding never decides a place.
import ../share/contest { Format, SheepCount }
import ../share/marks { RunTime }

pub type Points = Decimal(3)

// Both judges' counts, added together.
pub type AllFaults = Int where 0 <= it <= 1_998

pub data Run { time: RunTime, sheep: SheepCount, faults: AllFaults }

// ## Points, rounded to be shown

// The time is scaled to the sheep that are charged for, or stopping early would win.
pub fn time_points(format: Format, time: RunTime, sheep: SheepCount) -> Points {
  claim is_nearest(result, time * sheep_due(format, sheep), 10 * format.seconds_per_point * sheep)

  total_points(format, Run { time, sheep, faults: 0 })
}

pub fn fault_points(faults: AllFaults, sheep: SheepCount) -> Points {
  claim is_nearest(result, faults, sheep)

  rounded(faults, sheep)
}

pub fn total_points(format: Format, run: Run) -> Points {
  spec rate = 10 * format.seconds_per_point
  claim is_nearest(
    result,
    run.time * sheep_due(format, run.sheep) + run.faults * rate,
    rate * run.sheep,
  )

  rounded(penalty(format, run), run.sheep * tenths_per_point(format))
}

// The contest's number of sheep, and with the setting on, each unshorn one a second time. The
// claims use this, so that a slip in `Format.sheep_charged` would be noticed.
pub spec fn sheep_due(format: Format, shorn: SheepCount) -> Int {
  format.sheep + if format.doubles_unshorn { max(0, format.sheep - shorn) } else { 0 }
}

// Whether `shown` is this fraction to the nearest thousandth, with a half rounded up.
pub spec fn is_nearest(shown: Points, numerator: Int, denominator: Int) -> Bool {
  -denominator < 2 * (shown.units * denominator - 1_000 * numerator) <= denominator
}

fn rounded(numerator: Int, denominator: Int) -> Points {
  Points.units((2_000 * numerator + denominator) / (2 * denominator))
}

fn tenths_per_point(format: Format) -> Int { 10 * format.seconds_per_point }

// The run's total points, times its sheep count, in tenths of a second.
pub fn penalty(format: Format, run: Run) -> Int {
  charged_time(format, run) + run.faults * tenths_per_point(format)
}

// The time that the run is charged, times its sheep count.
fn charged_time(format: Format, run: Run) -> Int { run.time * format.sheep_charged(run.sheep) }

// ## Exact comparisons

pub fn is_faster(format: Format, a: Run, b: Run) -> Bool {
  charged_time(format, a) * b.sheep < charged_time(format, b) * a.sheep
}

pub fn is_neater(a: Run, b: Run) -> Bool { a.faults * b.sheep < b.faults * a.sheep }

pub fn has_lower_total(format: Format, a: Run, b: Run) -> Bool {
  penalty(format, a) * b.sheep < penalty(format, b) * a.sheep
}

// The lowest total wins, and equal totals go to the one with fewer faults.
pub fn beats(format: Format, a: Run, b: Run) -> Bool {
  // Someone who was neither faster nor neater never wins.
  claim if result { is_faster(format, a, b) or is_neater(a, b) }

  // Someone who was better in one way, and no worse in the other, always does.
  claim if is_faster(format, a, b) and not is_neater(b, a) { result }
  claim if is_neater(a, b) and not is_faster(format, b, a) { result }

  has_lower_total(format, a, b) or (not has_lower_total(format, b, a) and is_neater(a, b))
}

pub fn are_level(format: Format, a: Run, b: Run) -> Bool {
  not beats(format, a, b) and not beats(format, b, a)
}

// Shearers who are level share a place, and the next place is skipped.
pub fn place(format: Format, run: Run, field: [Run]) -> Int {
  1 + field.count(other => beats(format, other, run))
}
