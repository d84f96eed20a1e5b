// Who shears in which heat and on which stand, for shearers and spectators.
import fields
import extra/data_table
import ../../src/contests
import ../../src/start_list { StartList }
import ./contest_layout { ContestLayout }
import ./layout { PrintButton }

data Row { id: Text, stand: Text, name: Text, is_withdrawn: Bool, is_mine: Bool }

Row is fields.Fields

view StartListScreen(id: Text) at "/contests/{id}/start-list" in ContestLayout {
  live contest = await Server.contests.one(id)
  live listed = await Server.start_list.of(id)
  live heats = by_heat(@listed)

  <header>
    <hgroup>
      <h2>"Start list"</h2>
      if @contest.stage is :entries_open {
        <p>"Heats and stands can still change until shearing starts."</p>
      }
    </hgroup>
    <PrintButton label="Print"/>
  </header>
  if @contest.my_job == :organiser and @contest.stage is not :released {
    <p class="alert warning screen-only">
      "Put this up where the pen judge won’t see it. A late entry or a withdrawal on it would tell them whose sheep they’re judging."
    </p>
  }
  if @heats.is_empty() {
    <p class="empty">
      if @contest.is_final { "Everyone has been scratched." } else { "Nobody has entered yet." }
    </p>
  }
  <div class="heats cards">
    for number, rows in @heats { <Heat number={number} rows={rows}/> }
  </div>
}

fn by_heat(listed: StartList) -> Map<Int, List<Row>> {
  var heats = Map<Int, List<Row>>()
  for starter in listed.starters {
    slot = starter.slot
    heats.get_or_insert(slot.heat, []).push(Row {
      id: slot.entry_id,
      stand: "{slot.stand}",
      name: slot.name,
      is_withdrawn: starter.is_withdrawn,
      is_mine: slot.entry_id == listed.my_entry_id,
    })
  }

  heats
}

// A heat has fewer stands than a page of the table has rows.
view Heat(number: Int, rows: List<Row>) {
  live columns = [
    data_table.column("stand", "Stand", sortable: false, width: 72),
    data_table.column("name", "Shearer", sortable: false, cell_class: "wrap"),
  ]
  live table = data_table.table(rows, row => row.id, @columns)

  <article class="heat" class.long-names={rows.any(row => row.name.char_count() > 24)}>
    <h3>"Heat {number}"</h3>
    <data_table.Table table={@table} label="Heat {number}" cards={false}>
      view cell(row, field) {
        if field == "stand" { "{row.stand}" } else { <Shearer row={row}/> }
      }
    </data_table.Table>
  </article>
}

view Shearer(row: Row) {
  <div class="starter row" class.mine={row.is_mine}>
    <strong>{row.name}</strong>
    if row.is_mine { " " <span class="badge">"You"</span> }
    if row.is_withdrawn { " " <span class="badge danger">"Withdrawn"</span> }
  </div>
}
