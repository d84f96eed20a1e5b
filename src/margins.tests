const four_sheep = Format { sheep: 4, doubles_unshorn: false }

// At this format a fault costs a quarter of a point, as five seconds do.
fn run_of(seconds: Int, faults: Int) -> Run { Run { time: 10 * seconds, sheep: 4, faults } }

test "a place is decided by what the winner did better" {
  loser = run_of(200, 20)
  expect decider(four_sheep, run_of(150, each(20, 24)), loser) is :speed
  expect decider(four_sheep, run_of(each(200, 210), 10), loser) is :neatness
  expect decider(four_sheep, run_of(190, 19), loser) is :both
  expect decider(four_sheep, run_of(220, 16), loser) is :tie_break
}

test "the neater shearer only has to draw level, and the rougher has to get ahead" {
  (leader, neater, rougher) = (run_of(200, 20), run_of(230, 16), run_of(190, 24))
  expect tenths_needed(four_sheep, neater, [leader, neater]) == 100
  expect tenths_needed(four_sheep, rougher, [leader, rougher]) == 101
  expect faults_needed(four_sheep, neater, [leader, neater]) == 2
  expect faults_needed(four_sheep, rougher, [leader, rougher]) == 3
}

test "a lost tie-break needs a tenth of a second, and a winner needs nothing" {
  field = [run_of(220, 16), run_of(200, 20)]
  expect field.map(run => tenths_needed(four_sheep, run, field)) == [none, some(1)]
}

test "those in a dead heat aim at the place above, and not at each other" {
  field = [run_of(210, 8), run_of(200, 8), run_of(210, 8)]
  expect tenths_needed(four_sheep, field[0], field) == 100
}

test "some gaps can't be closed by one thing alone" {
  (leader, butcher, dawdler) = (run_of(200, 4), run_of(150, 44), run_of(400, 4))
  expect tenths_needed(four_sheep, butcher, [leader, butcher]) is none
  expect faults_needed(four_sheep, dawdler, [leader, dawdler]) is none
}

test "a second counts for double in a run of half the sheep" {
  half = Run { time: 1_100, sheep: 2, faults: 2 }
  expect tenths_needed(four_sheep, half, [run_of(200, 4), half]) == 100
}

test "a second counts for triple in that run if unshorn sheep count double" {
  half = Run { time: 1_100, sheep: 2, faults: 2 }
  expect tenths_needed(Format { sheep: 4 }, half, [run_of(210, 4), half]) == 400
}

test "reaching a cut may take several places, and drawing level with the last one in is enough" {
  field = [run_of(200, 20), run_of(210, 20), run_of(220, 20), run_of(250, 20)]
  expect [1, 2, 3].map(cut => tenths_to_reach(four_sheep, field[3], field, cut))
    == [some(500), some(400), some(300)]
}

test "a run may be able to gain a place, and yet not reach the cut" {
  field = [run_of(200, 4), run_of(200, 4), run_of(200, 30), run_of(150, 44)]
  expect tenths_needed(four_sheep, field[3], field) == 201
  expect tenths_to_reach(four_sheep, field[3], field, 2) is none
}
