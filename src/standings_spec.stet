// What the standings have to say. Only claims use this, and it calls none of standings.stet, so a
// slip there can't change both.
part of standings

// Each card is listed once, in order of place, and is scored rightly.
pub spec fn is_ranking_of(format: Format, cards: [Card], rows: [Standing]) -> Bool {
  is_permutation(rows.map(row => row.card), cards)
    and (every j in 0..rows.size {
      every i in 0..j { may_come_before(rows[i], rows[j]) }
    })
    and every row in rows { is_scored_rightly(format, cards, row) }
}

spec fn may_come_before(first: Standing, second: Standing) -> Bool {
  match (first.placing, second.placing) {
    (some(higher), some(lower)) => higher.place <= lower.place
    (some(_), none) => true
    (none, some(_)) => false
    (none, none) => second.card.is_withdrawn or not first.card.is_withdrawn
  }
}

pub spec fn is_scored_rightly(format: Format, cards: [Card], row: Standing) -> Bool {
  is_breakdown_of(format, row.card, row.points) and match (ranked_run(row.card), row.placing) {
    (some(run), some(placed)) => is_placing_of(format, cards, run, placed)
    (none, none) => true
    else => false
  }
}

// A shearer is ranked when all three parts are in, and both judges' counts go into their run.
spec fn ranked_run(card: Card) -> Run? {
  match (card.is_withdrawn, card.timing, card.board_faults, card.pen_faults) {
    (false, some(timing), some(board), some(pen)) => Run {
      time: timing.time,
      sheep: timing.sheep,
      faults: board + pen,
    }
    else => none
  }
}

spec fn field_of(cards: [Card]) -> [Run] { cards.filter_map(card => ranked_run(card)) }

spec fn is_breakdown_of(format: Format, card: Card, points: Breakdown) -> Bool {
  Timing { time, sheep } = card.timing
    else return points == Breakdown { time: none, board: none, pen: none }
  points.time == scoring.time_points(format, time, sheep)
    and points.board == card.board_faults.map(faults => scoring.fault_points(faults, sheep))
    and points.pen == card.pen_faults.map(faults => scoring.fault_points(faults, sheep))
}

spec fn is_placing_of(format: Format, cards: [Card], run: Run, placed: Placing) -> Bool {
  field = field_of(cards)
  level = field.count(other => {
    not scoring.beats(format, run, other) and not scoring.beats(format, other, run)
  })

  placed.place == 1 + field.count(other => scoring.beats(format, other, run))
    and placed.is_shared == (level > 1)
    and placed.is_fastest == (every other in field { time_behind(format, run, other) <= 0 })
    and placed.is_neatest
      == (every other in field { run.faults * other.sheep <= other.faults * run.sheep })
    and placed.total == scoring.total_points(format, run)
    and placed.fault_points == scoring.fault_points(run.faults, run.sheep)
    and margins.is_time_needed(format, run, field, placed.tenths_needed)
    and margins.is_faults_needed(format, run, field, placed.faults_needed)
    and match placed.above {
      some(shown) => any rival in cards { is_loss_to(format, cards, run, rival, shown) }
      none => every other in field { not scoring.beats(format, other, run) }
    }
    and match placed.below {
      some(shown) => any rival in cards { is_win_over(format, cards, run, rival, shown) }
      none => every other in field { not scoring.beats(format, run, other) }
    }
}

spec fn is_loss_to(format: Format, cards: [Card], run: Run, rival: Card, shown: Duel) -> Bool {
  ranked_run(rival) is some(other)
    and is_just_ahead(format, cards, other, run)
    and margins.is_decided_by(format, other, run, shown.decider)
    and is_comparison_with(format, run, rival.name, other, shown)
}

spec fn is_win_over(format: Format, cards: [Card], run: Run, rival: Card, shown: Duel) -> Bool {
  ranked_run(rival) is some(other)
    and is_just_ahead(format, cards, run, other)
    and margins.is_decided_by(format, run, other, shown.decider)
    and is_comparison_with(format, run, rival.name, other, shown)
}

spec fn is_nearest_above(format: Format, cards: [Card], run: Run, found: Rival?) -> Bool {
  match found {
    some(rival) => rival.is_among(cards) and is_just_ahead(format, cards, rival.run, run)
    none => every card in cards {
      if ranked_run(card) is some(other) { not scoring.beats(format, other, run) }
    }
  }
}

spec fn is_nearest_below(format: Format, cards: [Card], run: Run, found: Rival?) -> Bool {
  match found {
    some(rival) => rival.is_among(cards) and is_just_ahead(format, cards, run, rival.run)
    none => every card in cards {
      if ranked_run(card) is some(other) { not scoring.beats(format, run, other) }
    }
  }
}

spec fn Rival.is_among(self, cards: [Card]) -> Bool {
  any card in cards { card.name == @name and ranked_run(card) == @run }
}

// Nobody finished between these two.
spec fn is_just_ahead(format: Format, cards: [Card], winner: Run, loser: Run) -> Bool {
  scoring.beats(format, winner, loser) and every card in cards {
    if ranked_run(card) is some(other) {
      not (scoring.beats(format, winner, other) and scoring.beats(format, other, loser))
    }
  }
}

spec fn is_comparison_with(format: Format, run: Run, name: Str, other: Run, shown: Duel) -> Bool {
  shown.rival == name
    and says_who_did_better(format, run, other, shown)
    and is_gap_between(
      shown.time_gap,
      scoring.time_points(format, run.time, run.sheep),
      scoring.time_points(format, other.time, other.sheep),
    )
    and is_gap_between(
      shown.fault_gap,
      scoring.fault_points(run.faults, run.sheep),
      scoring.fault_points(other.faults, other.sheep),
    )
    and is_gap_between(
      shown.total_gap,
      scoring.total_points(format, run),
      scoring.total_points(format, other),
    )
}

spec fn is_gap_between(shown: Points, own: Points, other: Points) -> Bool {
  if own == other { -1 <= shown.units <= 1 } else { shown.units == own.units - other.units }
}

// However the points were rounded, a gap is better, level or worse just when the exact one is.
spec fn says_who_did_better(format: Format, run: Run, other: Run, shown: Duel) -> Bool {
  // Each is multiplied by both sheep counts.
  time = time_behind(format, run, other)
  faults = run.faults * other.sheep - other.faults * run.sheep
  total = time + faults * 10 * format.seconds_per_point
  has_sign_of(shown.time_gap, time)
    and has_sign_of(shown.fault_gap, faults)
    and has_sign_of(shown.total_gap, total)
}

// How much more time `run` is charged than `other`, multiplied by both sheep counts.
spec fn time_behind(format: Format, run: Run, other: Run) -> Int {
  run.time * scoring.sheep_due(format, run.sheep) * other.sheep
    - other.time * scoring.sheep_due(format, other.sheep) * run.sheep
}

spec fn has_sign_of(shown: Points, exact: Int) -> Bool {
  (shown.units < 0) == (exact < 0) and (shown.units > 0) == (exact > 0)
}
