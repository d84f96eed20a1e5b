// What's proved about the scoring, for every format and every field of shearers. None of it runs.
import ../share/contest { Format }
import ./scoring {
  Points, Run, beats, fault_points, penalty, place, sheep_due, time_points, total_points,
}

// When both shear the contest's number of sheep, the scoring is just what's on the show's poster.
pub proof fn lowest_total_wins(format: Format, a: Run, b: Run) {
  require a.sheep == format.sheep and b.sheep == format.sheep

  // Each total is time / rate + faults / sheep, over a common denominator.
  spec rate = 10 * format.seconds_per_point
  spec total_a = a.time * format.sheep + a.faults * rate
  spec total_b = b.time * format.sheep + b.faults * rate
  claim beats(format, a, b) == (total_a < total_b or (total_a == total_b and a.faults < b.faults))
}

// For any other number of sheep, the time is scaled to the sheep that are charged for, and a tie
// goes by the faults for each sheep.
pub proof fn lowest_scaled_total_wins(format: Format, a: Run, b: Run) {
  // The common denominator is now rate * a.sheep * b.sheep.
  spec rate = 10 * format.seconds_per_point
  spec faults_a = a.faults * b.sheep
  spec faults_b = b.faults * a.sheep
  spec total_a = a.time * sheep_due(format, a.sheep) * b.sheep + faults_a * rate
  spec total_b = b.time * sheep_due(format, b.sheep) * a.sheep + faults_b * rate
  claim beats(format, a, b) == (total_a < total_b or (total_a == total_b and faults_a < faults_b))
}

pub proof fn places_run_from_first_to_last(format: Format, run: Run, field: [Run]) {
  require field.has(run)
  claim 1 <= place(format, run, field) <= field.size
  claim (place(format, run, field) == 1) == every other in field { not beats(format, other, run) }
}

pub proof fn winner_is_placed_higher(format: Format, a: Run, b: Run, field: [Run]) {
  require field.has(a) and beats(format, a, b)
  claim place(format, a, field) < place(format, b, field)

  prove every other in field {
    if beats(format, other, a) { beats(format, other, b) }
  } by {
    beating_is_transitive(format, other, a, b)
  }
}

pub proof fn improving_never_costs_a_place(format: Format, run: Run, better: Run, field: [Run]) {
  require better.sheep == run.sheep and better.time <= run.time and better.faults <= run.faults
  claim place(format, better, field) <= place(format, run, field)
}

// Two runs at the same pace, with the same faults for each sheep, get the same place, unless one is
// charged for unshorn sheep.
pub proof fn fewer_sheep_gain_nothing(format: Format, a: Run, b: Run, field: [Run]) {
  require a.time * b.sheep == b.time * a.sheep and a.faults * b.sheep == b.faults * a.sheep
  require not format.doubles_unshorn or min(a.sheep, b.sheep) >= format.sheep
  claim place(format, a, field) == place(format, b, field)

  prove every other in field { beats(format, other, a) == beats(format, other, b) } by {
    beating_is_transitive(format, other, a, b)
  }
}

// With the setting on, whoever stops sooner loses to a run that was no slower and no rougher.
pub proof fn stopping_early_loses(format: Format, short: Run, longer: Run) {
  require format.doubles_unshorn and short.sheep < format.sheep and short.sheep < longer.sheep
  require longer.time * short.sheep <= short.time * longer.sheep
  require longer.faults * short.sheep <= short.faults * longer.sheep
  claim beats(format, longer, short)
}

pub proof fn full_runs_score_the_same_either_way(format: Format, run: Run) {
  require run.sheep >= format.sheep
  claim total_points(format, run) == total_points(Format { ..format, doubles_unshorn: false }, run)
}

pub proof fn wins_carry_down_the_field(format: Format) {
  claim every a: Run, b: Run, c: Run {
    if beats(format, a, b) and beats(format, b, c) { beats(format, a, c) }
  } by {
    beating_is_transitive(format, a, b, c)
  }
}

// Whoever did no worse is never shown with more points.
pub proof fn rounding_never_swaps(format: Format, a: Run, b: Run) {
  spec (time_a, time_b) =
    (time_points(format, a.time, a.sheep), time_points(format, b.time, b.sheep))
  spec (faults_a, faults_b) = (fault_points(a.faults, a.sheep), fault_points(b.faults, b.sheep))
  spec (total_a, total_b) = (total_points(format, a), total_points(format, b))
  claim scoring.is_faster(format, b, a) or time_a <= time_b
  claim scoring.is_neater(b, a) or faults_a <= faults_b
  claim scoring.has_lower_total(format, b, a) or total_a <= total_b

  rate = 10 * format.seconds_per_point
  nearest_are_ordered(
    time_a,
    a.time * sheep_due(format, a.sheep),
    rate * a.sheep,
    time_b,
    b.time * sheep_due(format, b.sheep),
    rate * b.sheep,
  )
  nearest_are_ordered(faults_a, a.faults, a.sheep, faults_b, b.faults, b.sheep)
  nearest_are_ordered(
    total_a,
    penalty(format, a),
    rate * a.sheep,
    total_b,
    penalty(format, b),
    rate * b.sheep,
  )
}

// ## Lemmas

proof fn beating_is_transitive(format: Format, a: Run, b: Run, c: Run) {
  claim if beats(format, a, b) and not beats(format, c, b) { beats(format, a, c) }

  // The tie-break carries down the field just as the totals do.
  fractions_are_ordered(a.faults, a.sheep, b.faults, b.sheep, c.faults, c.sheep)
  fractions_are_ordered(
    penalty(format, a),
    a.sheep,
    penalty(format, b),
    b.sheep,
    penalty(format, c),
    c.sheep,
  )
}

// If a/x <= b/y <= c/z then a/x <= c/z, and they're only equal if all three are.
proof fn fractions_are_ordered(a: Int, x: Int, b: Int, y: Int, c: Int, z: Int) {
  require x > 0 and y > 0 and z > 0
  claim if a * y <= b * x and b * z <= c * y { a * z <= c * x }
  claim if a * y < b * x and b * z <= c * y { a * z < c * x }
  claim if a * y <= b * x and b * z < c * y { a * z < c * x }
}

proof fn nearest_are_ordered(first: Points, a: Int, x: Int, second: Points, b: Int, y: Int) {
  require x > 0 and y > 0 and scoring.is_nearest(first, a, x) and scoring.is_nearest(second, b, y)
  claim if a * y <= b * x { first <= second }
}
