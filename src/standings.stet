// Puts the officials' three parts together, and ranks the shearers.
part standings_spec

import ../share/contest { Format }
import ../share/marks { FaultCount, Timing }
import ./fairness
import ./margins { Decider }
import ./scoring { Points, Run }

// All that has been recorded about one shearer.
pub data Card {
  entry_id: Text,
  name: Text,
  pen: Int?,
  is_withdrawn: Bool,
  timing: Timing?,
  board_faults: FaultCount?,
  pen_faults: FaultCount?,
}

// A judge's faults only become points once the sheep have been counted.
pub data Breakdown { time: Points? = none, board: Points? = none, pen: Points? = none }

// How a shearer compares with the one in the next place. Each gap is the shearer's points less the
// rival's, so it's negative where they did better.
pub data Duel {
  rival: Text,
  decider: Decider,
  time_gap: Points,
  fault_gap: Points,
  total_gap: Points,
}

pub data Placing {
  place: Int,
  is_shared: Bool,
  is_fastest: Bool,
  is_neatest: Bool,
  total: Points,
  fault_points: Points,
  above: Duel?,
  below: Duel?,
  tenths_needed: Int?,
  faults_needed: Int?,
}

pub data Standing { card: Card, points: Breakdown, placing: Placing? }

// The winner comes first. Those with no place come last, and the withdrawn after them.
pub fn rank(format: Format, cards: [Card]) -> List<Standing> {
  claim is_ranking_of(format, cards, result)

  var ranked = cards.map(card => standing(format, card, cards))
  ranked.sort_by(it => (it.card.is_withdrawn, it.placing is none, it.placing?.place else 0))
  ranked
}

pub fn standing(format: Format, card: Card, cards: [Card]) -> Standing {
  claim result.card == card and is_scored_rightly(format, cards, result)

  Standing { card, points: breakdown(format, card), placing: placing(format, card, cards) }
}

pub fn Card.run(self) -> Run? {
  claim result == ranked_run(self)

  if @is_withdrawn { return none }
  Timing { time, sheep } = try @timing
  Run { time, sheep, faults: (try @board_faults) + (try @pen_faults) }
}

pub fn runs_of(cards: [Card]) -> List<Run> {
  claim result == field_of(cards)

  cards.filter_map(card => card.run())
}

fn breakdown(format: Format, card: Card) -> Breakdown {
  Timing { time, sheep } = card.timing else return Breakdown {}
  Breakdown {
    time: scoring.time_points(format, time, sheep),
    board: card.board_faults.map(faults => scoring.fault_points(faults, sheep)),
    pen: card.pen_faults.map(faults => scoring.fault_points(faults, sheep)),
  }
}

fn placing(format: Format, card: Card, cards: [Card]) -> Placing? {
  claim match ranked_run(card) {
    some(own) => result is some(placed) and is_placing_of(format, cards, own, placed)
    none => result is none
  }

  run = try card.run()
  field = runs_of(cards)
  (above, below) = neighbours(format, run, cards)
  Placing {
    place: scoring.place(format, run, field),
    is_shared: field.count(other => scoring.are_level(format, run, other)) > 1,
    is_fastest: not field.any(other => scoring.is_faster(format, other, run)),
    is_neatest: not field.any(other => scoring.is_neater(other, run)),
    total: scoring.total_points(format, run),
    fault_points: scoring.fault_points(run.faults, run.sheep),
    above: above.map(rival => duel(format, run, rival)),
    below: below.map(rival => duel(format, run, rival)),
    tenths_needed: margins.tenths_needed(format, run, field),
    faults_needed: margins.faults_needed(format, run, field),
  }
}

data Rival { name: Text, run: Run }

// The worst of those who beat this run, and the best of those whom it beat.
fn neighbours(format: Format, run: Run, cards: [Card]) -> (Rival?, Rival?) {
  claim is_nearest_above(format, cards, run, result.0)
  claim is_nearest_below(format, cards, run, result.1)

  proof fairness.wins_carry_down_the_field(format)
  var above: Rival? = none, below: Rival? = none
  for at, card in cards {
    // Each is the nearest among the cards so far.
    invariant is_nearest_above(format, cards[..at], run, above)
    invariant is_nearest_below(format, cards[..at], run, below)

    other = card.run() else continue
    if scoring.beats(format, other, run) {
      is_nearer = above.map(nearest => scoring.beats(format, nearest.run, other)) else true
      if is_nearer { above = Rival { name: card.name, run: other } }
    } else if scoring.beats(format, run, other) {
      is_nearer = below.map(nearest => scoring.beats(format, other, nearest.run)) else true
      if is_nearer { below = Rival { name: card.name, run: other } }
    }
  }

  (above, below)
}

fn duel(format: Format, run: Run, rival: Rival) -> Duel {
  claim is_comparison_with(format, run, rival.name, rival.run, result)
  claim if scoring.beats(format, run, rival.run) {
    margins.is_decided_by(format, run, rival.run, result.decider)
  }

  claim if scoring.beats(format, rival.run, run) {
    margins.is_decided_by(format, rival.run, run, result.decider)
  }

  other = rival.run
  proof fairness.rounding_never_swaps(format, run, other)
  proof fairness.rounding_never_swaps(format, other, run)
  (winner, loser) = if scoring.beats(format, run, other) { (run, other) } else { (other, run) }
  Duel {
    rival: rival.name,
    decider: margins.decider(format, winner, loser),
    time_gap: gap(
      scoring.time_points(format, run.time, run.sheep)
        - scoring.time_points(format, other.time, other.sheep),
      scoring.is_faster(format, run, other),
      scoring.is_faster(format, other, run),
    ),
    fault_gap: gap(
      scoring.fault_points(run.faults, run.sheep) - scoring.fault_points(other.faults, other.sheep),
      scoring.is_neater(run, other),
      scoring.is_neater(other, run),
    ),
    total_gap: gap(
      scoring.total_points(format, run) - scoring.total_points(format, other),
      scoring.has_lower_total(format, run, other),
      scoring.has_lower_total(format, other, run),
    ),
  }
}

// A lead that rounding hides is shown as the smallest that can be, since it may decide a place.
fn gap(rounded: Points, is_better: Bool, is_worse: Bool) -> Points {
  if rounded != 0 { return rounded }
  if is_better { -0.001 } else if is_worse { 0.001 } else { 0 }
}
