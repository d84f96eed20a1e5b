// The prize list, for a released final and the rounds before it.
import fields
import extra/data_table
import ../../src/rounds
import ./contest_layout { ContestLayout }
import ./layout { PrintButton }
import ./wording

// What the table sorts by. `position` is the row's place in the overall list.
data Row { position: Size, id: Text, name: Text }

Row is fields.Fields

view OverallScreen(id: Text) at "/contests/{id}/overall" in ContestLayout {
  live lines = await Server.rounds.overall_list(id)
  live places = @lines.filter_map(line => line.place)
  live rows = List.filled_by(@lines.size, i => Row {
    position: i,
    id: @lines[i].entry_id,
    name: @lines[i].name,
  })

  live columns = [
    data_table.column("position", "Place", width: 110, cell_class: "overall-place"),
    data_table.column("name", "Shearer", cell_class: "overall-name card-top wrap"),
    data_table.column("round", "Last ranked in", cell_class: "round wrap", has_data: false),
    data_table.column("total", "Total there", numeric: true, cell_class: "total", has_data: false),
  ]
  live table =
    data_table.table(@rows, row => row.id, @columns, default_sort: "position", is_paged: false)

  <header>
    <hgroup>
      <h2>"Overall places"</h2>
      <p>
        "Those ranked in this final come first, then its other finalists, and then everyone else."
      </p>
    </hgroup>
    <PrintButton label="Print"/>
  </header>
  <data_table.Table table={@table} label="Overall places" class="overall">
    view cell(row, field) {
      line = @lines.get(row.position) else return
      match field {
        "position" => <strong>
          {line.place.map(own => wording.place_among(own, @places)) else "–"}
        </strong>
        "name" => <a href="/contests/{line.round.id}/scorecard?entry={line.entry_id}">
          {line.name}
        </a>
        "round" => if line.place is none { "Never ranked" } else { "{wording.round(line.round)}" }
        else => "{wording.points(line.total)}"
      }
    }
  </data_table.Table>
}
