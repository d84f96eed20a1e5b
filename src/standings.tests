fn card_of(name: Str, seconds: Int, board: FaultCount, pen: FaultCount, sheep: Int = 3) -> Card {
  timing = Timing { time: 10 * seconds, sheep }
  Card {
    entry_id: name,
    name,
    pen: none,
    is_withdrawn: false,
    timing,
    board_faults: board,
    pen_faults: pen,
  }
}

const three_sheep = Format { sheep: 3 }

expect rank(three_sheep, []).is_empty()

test "the best run has no place while a part is missing, and moves nobody down" {
  best = card_of("Ann", 100, 0, 0)
  partial = each(
    Card { ..best, timing: none },
    Card { ..best, board_faults: none },
    Card { ..best, pen_faults: none },
    Card { ..best, is_withdrawn: true },
  )
  ranked = rank(three_sheep, [partial, card_of("Bo", 200, 9, 9)])
  expect ranked.map(it => it.card.name) == ["Bo", "Ann"]
  expect ranked.map(it => it.placing?.place) == [some(1), none]
}

// Rounded part by part, Ann would have 0.666 and Bo 0.667.
test "rounding doesn't split a dead heat" {
  ranked = rank(three_sheep, [card_of("Ann", 200, 1, 1), card_of("Bo", 200, 2, 0)])
  expect ranked.all(it => it.placing is some(placed) and placed.place == 1 and placed.is_shared)
}

// Few values are drawn, so that ties are common.
type Few = Int where 0 <= it <= 3

// With one to four sheep, and times in whole points, twelfths of a point are exact. This gives the
// total and then the faults.
fn in_twelfths(card: Card, doubles_unshorn: Bool) -> (Int, Int) {
  Timing { time, sheep } = card.timing else never
  faults = 12 * ((card.board_faults else never) + (card.pen_faults else never)) / sheep
  charged = if doubles_unshorn { [5, 4, 3, 3][sheep - 1] } else { 3 }
  (12 * (time / 200) * charged / sheep + faults, faults)
}

test "places and rivals agree with a plain sort" (runs: List<(Few, Few, Few, Few)>) {
  doubles_unshorn = each(false, true)
  var cards = List<Card>()
  for i, (time, board, pen, sheep) in runs {
    cards.push(card_of("{i}", 20 * (time + 1), board, pen, sheep: sheep + 1))
  }

  expected = cards.sorted_by(card => in_twelfths(card, doubles_unshorn))
  ranked = rank(Format { ..three_sheep, doubles_unshorn }, cards)
  expect ranked.map(it => it.card) == expected
  for row in ranked {
    (score, placed) = (in_twelfths(row.card, doubles_unshorn), row.placing else never)
    ahead = expected.filter(card => in_twelfths(card, doubles_unshorn) < score)
    nearest = ahead.last().map(card => in_twelfths(card, doubles_unshorn))
    expect placed.place == ahead.size + 1
    expect placed.is_shared
      == (cards.count(card => in_twelfths(card, doubles_unshorn) == score) > 1)
    expect placed.above?.rival
      == ahead.first_where(card => in_twelfths(card, doubles_unshorn) == nearest)?.name
    expect placed.below?.rival
      == expected.first_where(card => in_twelfths(card, doubles_unshorn) > score)?.name
  }
}
