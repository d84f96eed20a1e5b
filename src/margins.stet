// What kept one shearer ahead of another, and what it would have taken to gain a place.
import ../share/contest { Format }
import ./scoring { Run, has_lower_total, is_faster, is_neater, place, sheep_due }

pub type Decider = speed | neatness | both | tie_break

// `winner` has to have beaten `loser`.
pub fn decider(format: Format, winner: Run, loser: Run) -> Decider {
  require scoring.beats(format, winner, loser)
  claim is_decided_by(format, winner, loser, result)

  if not has_lower_total(format, winner, loser) { return :tie_break }
  if not is_neater(winner, loser) { return :speed }
  if is_faster(format, winner, loser) { :both } else { :neatness }
}

// Just one decider fits a win, and none fits a loss or a dead heat. This does its own sums, so that
// a slip in the scoring's comparisons would be noticed.
pub spec fn is_decided_by(format: Format, winner: Run, loser: Run, said: Decider) -> Bool {
  // Each lead is multiplied by both sheep counts.
  time_lead = loser.time * sheep_due(format, loser.sheep) * winner.sheep
    - winner.time * sheep_due(format, winner.sheep) * loser.sheep
  fault_lead = loser.faults * winner.sheep - winner.faults * loser.sheep
  total_lead = time_lead + fault_lead * 10 * format.seconds_per_point
  match said {
    :speed => total_lead > 0 and time_lead > 0 and fault_lead <= 0
    :neatness => total_lead > 0 and time_lead <= 0 and fault_lead > 0
    :both => time_lead > 0 and fault_lead > 0
    :tie_break => total_lead == 0 and time_lead < 0 and fault_lead > 0
  }
}

// The fewest tenths of a second that would have gained a place, or none if no time would have.
pub fn tenths_needed(format: Format, run: Run, field: [Run]) -> Int? {
  claim is_time_needed(format, run, field, result)

  least_up_to(run.time - 1, tenths => gains_if_faster(format, run, field, tenths))
}

// The fewest tenths that would have reached the place `cut` or a better one, or none if no time
// would have.
pub fn tenths_to_reach(format: Format, run: Run, field: [Run], cut: Int) -> Int? {
  require place(format, run, field) > cut
  claim is_time_to_reach(format, run, field, cut, result)

  least_up_to(run.time - 1, tenths => {
    0 <= tenths < run.time and place(format, Run { ..run, time: run.time - tenths }, field) <= cut
  })
}

// How many fewer faults would have gained a place, or none if even a faultless run wouldn't have.
pub fn faults_needed(format: Format, run: Run, field: [Run]) -> Int? {
  claim is_faults_needed(format, run, field, result)

  least_up_to(run.faults, faults => gains_if_neater(format, run, field, faults))
}

pub spec fn is_time_needed(format: Format, run: Run, field: [Run], said: Int?) -> Bool {
  match said {
    some(tenths) => 0 < tenths < run.time
      and places_gained(format, run, field, tenths, 0) > 0
      and places_gained(format, run, field, tenths - 1, 0) <= 0
    none => places_gained(format, run, field, run.time - 1, 0) <= 0
  }
}

pub spec fn is_time_to_reach(format: Format, run: Run, field: [Run], cut: Int, said: Int?) -> Bool {
  short_by = place(format, run, field) - cut
  match said {
    some(tenths) => 0 < tenths < run.time
      and places_gained(format, run, field, tenths, 0) >= short_by
      and places_gained(format, run, field, tenths - 1, 0) < short_by
    none => places_gained(format, run, field, run.time - 1, 0) < short_by
  }
}

pub spec fn is_faults_needed(format: Format, run: Run, field: [Run], said: Int?) -> Bool {
  match said {
    some(faults) => 0 < faults <= run.faults
      and places_gained(format, run, field, 0, faults) > 0
      and places_gained(format, run, field, 0, faults - 1) <= 0
    none => places_gained(format, run, field, 0, run.faults) <= 0
  }
}

// The claims use this, and not the searches' own tests, so that a slip in those would be noticed.
spec fn places_gained(format: Format, run: Run, field: [Run], tenths: Int, faults: Int) -> Int {
  require 0 <= tenths < run.time and 0 <= faults <= run.faults

  better = Run { time: run.time - tenths, sheep: run.sheep, faults: run.faults - faults }
  place(format, run, field) - place(format, better, field)
}

fn gains_if_faster(format: Format, run: Run, field: [Run], tenths: Int) -> Bool {
  0 <= tenths < run.time
    and place(format, Run { ..run, time: run.time - tenths }, field) < place(format, run, field)
}

fn gains_if_neater(format: Format, run: Run, field: [Run], faults: Int) -> Bool {
  0 <= faults <= run.faults
    and place(format, Run { ..run, faults: run.faults - faults }, field) < place(format, run, field)
}

// Finds where `is_enough` turns true, by halving the range. There's only one such point, by
// fairness.improving_never_costs_a_place.
fn least_up_to(most: Size, is_enough: pure fn(Int) -> Bool) -> Int? {
  require not is_enough(0)
  claim match result {
    some(least) => is_enough(least) and not is_enough(least - 1)
    none => not is_enough(most)
  }

  if not is_enough(most) { return none }
  var too_little = 0, enough: Int = most
  while enough - too_little > 1 {
    // The answer always lies above `too_little`, and no higher than `enough`.
    invariant 0 <= too_little < enough <= most and is_enough(enough) and not is_enough(too_little)

    middle = (too_little + enough) / 2
    if is_enough(middle) { enough = middle } else { too_little = middle }
  }

  enough
}
