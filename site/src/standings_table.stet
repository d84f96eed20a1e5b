// Every shearer's points, and what decided their place.
import fields
import extra/data_table
import ../../share/marks
import ../../src/scoring { Points }
import ../../src/standings { Standing }
import ./score_parts { DeciderBadge, PointsBar }
import ./wording

// What the table sorts by. `position` is the row's place in the standings' list.
data Line {
  position: Size,
  id: Text,
  name: Text,
  time: Points?,
  board: Points?,
  pen: Points?,
  total: Points?,
}

Line is fields.Fields

fn line_of(position: Size, row: Standing) -> Line {
  Line {
    position,
    id: row.card.entry_id,
    name: row.card.name,
    time: row.points.time,
    board: row.points.board,
    pen: row.points.pen,
    total: row.placing?.total,
  }
}

// In a narrower window the three parts are left to the bars and the scorecards.
const too_narrow = "screen and (max-width: 74rem)"

var is_narrow = Window.matches_media(too_narrow)

task follow_width {
  loop {
    await Window.wait_for(["resize"])
    @is_narrow = Window.matches_media(too_narrow)
  }
}

pub view StandingsTable(contest_id: Str, rows: List<Standing>) {
  live lines = List.filled_by(rows.size, i => line_of(i, rows[i]))
  live longest = rows.filter_map(row => row.placing?.total).max() else 0
  live columns = [
    data_table.column(
      "position",
      "Place",
      width: if @is_narrow { 250 } else { 320 },
      cell_class: "card-top",
    ),
    data_table.column("time", "Time", hidden: @is_narrow, width: 120, cell_class: "time"),
    data_table.column("board", "Board", hidden: @is_narrow, width: 95, cell_class: "board"),
    data_table.column("pen", "Pen", hidden: @is_narrow, width: 95, cell_class: "pen"),
    data_table.column("total", "Total", width: 100, cell_class: "total"),
    data_table.column(
      "decider",
      "Decided by",
      width: 235,
      cell_class: "decider wrap",
      has_data: false,
    ),
    data_table.column(
      "needed",
      "To gain a place",
      width: 135,
      cell_class: "needed",
      has_data: false,
    ),
  ]
  live table =
    data_table.table(@lines, line => line.id, @columns, default_sort: "position", is_paged: false)

  <data_table.Table
    table={@table}
    label="Standings"
    class="standings"
    empty="Nobody has entered yet."
  >
    view cell(line, field) {
      row = rows.get(line.position) else return
      match field {
        "position" => <Shearer contest_id={contest_id} row={row} longest={@longest}/>
        "time" => <Part
          points={line.time}
          mark={row.card.timing.map(it => "{marks.clock_text(it.time)} for {it.sheep}")}
        />
        "board" => <Part
          points={line.board}
          mark={row.card.board_faults.map(it => wording.faults(it))}
        />
        "pen" => <Part points={line.pen} mark={row.card.pen_faults.map(it => wording.faults(it))}/>
        "total" => <strong>{wording.points(line.total)}</strong>
        "decider" => <Verdict row={row}/>
        else => "{row.placing.map(placed => wording.time_needed(placed)) else "–"}"
      }
    }
  </data_table.Table>
}

view Shearer(contest_id: Str, row: Standing, longest: Points) {
  <div class="shearer">
    <span class="place">{row.placing.map(placed => wording.place(placed)) else "–"}</span>
    <div class="row">
      <a href="/contests/{contest_id}/scorecard?entry={row.card.entry_id}">{row.card.name}</a>
      if row.card.pen is some(number) { <span class="pen-tag end">"Pen {number}"</span> }
    </div>
    if row.placing is not none { <PointsBar points={row.points} longest={longest}/> }
  </div>
}

view Part(points: Points?, mark: Text?) {
  <div><span>{wording.points(points)}</span> " " <small>{mark else "not in"}</small></div>
}

// A place is decided against the next one down. Last place has only the one above.
view Verdict(row: Standing) {
  <div>
    if row.placing is some(placed) {
      if placed.below is some(duel) {
        <DeciderBadge decider={duel.decider}/> " "
        <small>"ahead of {duel.rival}"</small>
      } else if placed.above is some(duel) {
        <DeciderBadge decider={duel.decider}/> " "
        <small>"behind {duel.rival}"</small>
      } else {
        <small>
          if placed.is_shared { "A dead heat" } else { "Unopposed" }
        </small>
      }
    } else {
      <small>{wording.why_unranked(row.card)}</small>
    }
  </div>
}
