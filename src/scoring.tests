const four_sheep = Format { sheep: 4, doubles_unshorn: false }

test "points are the time over the rate, plus the faults for each sheep" {
  expect time_points(four_sheep, 2_105, 4) == 10.525
  expect time_points(Format { sheep: 4, seconds_per_point: 10 }, 2_105, 4) == 21.05
  expect fault_points(2, 3) == 0.667 and fault_points(1, 3) == 0.333
  expect total_points(four_sheep, Run { time: 2_105, sheep: 4, faults: 30 }) == 18.025
}

test "someone who stops early is scored at the pace that they were going" {
  (quitter, finisher) =
    (Run { time: 700, sheep: 1, faults: 2 }, Run { time: 2_400, sheep: 4, faults: 8 })
  expect total_points(four_sheep, quitter) == 16
  expect beats(four_sheep, finisher, quitter)
}

test "equal totals go to fewer faults, and a dead heat shares its place" {
  (quick, neat) =
    (Run { time: 2_000, sheep: 4, faults: 20 }, Run { time: 2_400, sheep: 4, faults: 12 })
  field = [quick, neat, neat]
  expect field.all(run => total_points(four_sheep, run) == 15)
  expect field.map(run => place(four_sheep, run, field)) == [3, 1, 1]
}

test "a tie is broken on faults for each sheep, and not on the bare count" {
  (half, whole) =
    (Run { time: 1_000, sheep: 2, faults: 10 }, Run { time: 2_400, sheep: 4, faults: 12 })
  expect total_points(four_sheep, half) == total_points(four_sheep, whole)
  expect beats(four_sheep, whole, half)
}

// The sum as a scorer would do it on a calculator.
fn by_calculator(format: Format, run: Run) -> F64 {
  seconds_a_sheep = F64(run.time) / 10.0 / F64(run.sheep)
  var seconds = 0.0
  for sheep in 1..=format.sheep {
    is_doubled = format.doubles_unshorn and sheep > run.sheep
    seconds += if is_doubled { 2.0 * seconds_a_sheep } else { seconds_a_sheep }
  }

  seconds / F64(format.seconds_per_point) + F64(run.faults) / F64(run.sheep)
}

test "totals and winners agree with a calculator" (format: Format, a: Run, b: Run) {
  expect (F64(total_points(format, a)) - by_calculator(format, a)).abs() <= 0.000_501
  lead = by_calculator(format, b) - by_calculator(format, a)
  if lead.abs() > 0.000_000_1 { expect beats(format, a, b) == (lead > 0.0) }
}
