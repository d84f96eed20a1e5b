// Overall places, which take in a final and every round before it.
import ./scoring { Points }
import ./standings { Standing }

// `number` counts from 1.
pub data Round { key id: Text, number: Int, title: Text }

// The round, entry and total are from the last round in which the shearer was ranked. Someone who
// never was has their first round's entry, and no place or total.
pub data Line { name: Text, place: Int?, round: Round, entry_id: Text, total: Points? }

pub fn of_first_round(round: Round, rows: [Standing]) -> List<Line> {
  rows.map(row => line_of(round, row))
}

fn line_of(round: Round, row: Standing) -> Line {
  Line {
    name: row.card.name,
    place: row.placing?.place,
    round,
    entry_id: row.card.entry_id,
    total: row.placing?.total,
  }
}

// `finalists` has each one's standing in the final, under their entry's id in the round before.
pub fn after_final(earlier: [Line], round: Round, finalists: Map<Text, Standing>) -> List<Line> {
  lines = with_new_places(earlier, round, finalists)
  lines.sorted_by(line => (line.place is none, line.place else 0))
}

fn with_new_places(earlier: [Line], round: Round, finalists: Map<Text, Standing>) -> List<Line> {
  merits = earlier.map(line => merit_of(line, finalists))
  earlier.map(line => {
    place = merit_of(line, finalists).map(own => place_among(merits, own))
    match finalists.get(line.entry_id) {
      some(row) if row.placing is not none => Line { ..line_of(round, row), place }
      else => Line { ..line, place }
    }
  })
}

type Group = ranked_finalist | other_finalist | left_out

// A shearer's group, and the place that they go by within it. Lower is better.
data Merit { group: Group, place: Int }

fn merit_of(line: Line, finalists: Map<Text, Standing>) -> Merit? {
  row = finalists.get(line.entry_id) else return Merit { group: :left_out, place: try line.place }
  placed = row.placing else return Merit { group: :other_finalist, place: try line.place }
  Merit { group: :ranked_finalist, place: placed.place }
}

fn Merit.beats(self, other: Merit) -> Bool {
  if @group == other.group { @place < other.place } else { Int(@group) < Int(other.group) }
}

// Those who are level share a place, and the next is skipped.
fn place_among(merits: [Merit?], own: Merit) -> Int {
  1 + merits.count(merit => merit is some(other) and other.beats(own))
}
