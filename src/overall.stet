// Overall places, which take in a final and every round before it.
import ./scoring { Points }
import ./standings { Standing }

// `number` counts from 1.
pub data Round { key id: Text, number: Int, title: Text }

// The round, entry and total are from the last round in which the shearer was ranked. Someone who
// never was has their first round's entry, and no place or total.
pub data Line { name: Text, place: Int?, round: Round, entry_id: Text, total: Points? }

pub fn of_first_round(round: Round, rows: [Standing]) -> List<Line> {
  rows.map(row => line_of(round, row))
}

fn line_of(round: Round, row: Standing) -> Line {
  Line {
    name: row.card.name,
    place: row.placing?.place,
    round,
    entry_id: row.card.entry_id,
    total: row.placing?.total,
  }
}

// `finalists` has each one's standing in the final, under their entry's id in the round before.
pub fn after_final(earlier: [Line], round: Round, finalists: Map<Text, Standing>) -> List<Line> {
  claim is_permutation(result, with_new_places(earlier, round, finalists))
  claim every j in 0..result.size {
    every i in 0..j {
      if result[j].place is some(lower) { result[i].place is some(higher) and higher <= lower }
    }
  }

  lines = with_new_places(earlier, round, finalists)
  lines.sorted_by(line => (line.place is none, line.place else 0))
}

fn with_new_places(earlier: [Line], round: Round, finalists: Map<Text, Standing>) -> List<Line> {
  claim result.size == earlier.size
  claim every i, line in earlier { is_carried_on(line, round, finalists, result[i]) }
  claim every i, line in earlier {
    if result[i].place is some(place) {
      place == 1 + earlier.count(other => is_ahead(finalists, other, line))
    }
  }

  merits = earlier.map(line => merit_of(line, finalists))
  earlier.map(line => {
    place = merit_of(line, finalists).map(own => place_among(merits, own))
    match finalists.get(line.entry_id) {
      some(row) if row.placing is not none => Line { ..line_of(round, row), place }
      else => Line { ..line, place }
    }
  })
}

type Group = ranked_finalist | other_finalist | left_out

// A shearer's group, and the place that they go by within it. Lower is better.
data Merit { group: Group, place: Int }

fn merit_of(line: Line, finalists: Map<Text, Standing>) -> Merit? {
  row = finalists.get(line.entry_id) else return Merit { group: :left_out, place: try line.place }
  placed = row.placing else return Merit { group: :other_finalist, place: try line.place }
  Merit { group: :ranked_finalist, place: placed.place }
}

fn Merit.beats(self, other: Merit) -> Bool {
  if @group == other.group { @place < other.place } else { Int(@group) < Int(other.group) }
}

// Those who are level share a place, and the next is skipped.
fn place_among(merits: [Merit?], own: Merit) -> Int {
  1 + merits.count(merit => merit is some(other) and other.beats(own))
}

// ## What the list has to say. Only claims use this, and it calls none of the above.

spec fn is_carried_on(was: Line, round: Round, finalists: Map<Text, Standing>, now: Line) -> Bool {
  if finalists.get(was.entry_id) is some(row) and row.placing is some(placed) {
    now.place is not none
      and now == Line {
        name: row.card.name,
        place: now.place,
        round,
        entry_id: row.card.entry_id,
        total: placed.total,
      }
  } else {
    (now.place is none) == (was.place is none) and now == Line { ..was, place: now.place }
  }
}

spec fn is_ahead(finalists: Map<Text, Standing>, first: Line, second: Line) -> Bool {
  match (
    finalists.get(first.entry_id)?.placing?.place,
    finalists.get(second.entry_id)?.placing?.place,
  ) {
    (some(a), some(b)) => a < b
    (some(_), none) => true
    (none, some(_)) => false
    (none, none) => first.place is some(a)
      and second.place is some(b)
      and if finalists.has(first.entry_id) == finalists.has(second.entry_id) {
        a < b
      } else {
        finalists.has(first.entry_id)
      }
  }
}
