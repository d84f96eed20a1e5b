// The organiser's list of shearers.
import calls
import icons { Icon }
import extra/data_table
import widgets/menus
import ../../src/contests { Summary }
import ../../src/entries { Entrant }
import ../../src/finals
import ./contest_layout { ContestLayout }
import ./entry_forms { NewEntryForm, RenameDialog }
import ./layout { PrintButton }

view ShearersScreen(id: Text) at "/contests/{id}/shearers" in ContestLayout {
  live contest = await Server.contests.one(id)
  live entrants = await Server.entries.list(id)
  live columns = [
    data_table.column("name", "Shearer"),
    data_table.column("heat", "Heat", cell_class: "heat"),
    data_table.column("stand", "Stand", cell_class: "stand"),
    data_table.column("pen", "Pen", hidden: @contest.stage is :entries_open),
    data_table.actions_column("Actions"),
  ]
  live table = data_table.table(@entrants, it => it.id, @columns, is_paged: false)

  if @contest.stage is not :released and not @contest.is_final { <NewEntryForm contest_id={id}/> }
  <header>
    <h2>{@entrants.size.with_noun("shearer", "shearers")}</h2>
    <PrintButton label="Print the list"/>
  </header>
  if @contest.stage is :shearing {
    <p class="alert warning">
      "Only organisers can see whose pen is whose. Keep this list away from the pen judge. "
      "They’ll see a pen come or go, so don’t tell them who entered late, withdrew or was reinstated."
    </p>
  }
  <data_table.Table
    table={@table}
    label="Shearers"
    empty={
      if @contest.is_final {
        "Everyone has been scratched."
      } else {
        "Add shearers here, or let them enter themselves."
      }
    }
  >
    view cell(entrant, field) {
      match field {
        "name" => <Name entrant={entrant}/>
        "pen" => if entrant.pen is some(number) { <span class="pen-tag">{number}</span> }
        "actions" => if @contest.stage is not :released {
          <Actions contest={@contest} entrant={entrant}/>
        }
        else => "{@table.cell_text(entrant, field)}"
      }
    }
  </data_table.Table>
}

view Name(entrant: Entrant) {
  <div class="row">
    <strong>{entrant.name}</strong>
    if entrant.has_account { <span class="badge">"Has an account"</span> }
    if entrant.is_withdrawn { <span class="badge danger">"Withdrawn"</span> }
  </div>
}

view Actions(contest: Summary, entrant: Entrant) {
  live decision = calls.deciding_on(entrant.name)
  var is_renaming = false

  <menus.Menu class="ghost icon small" aria-label="Change {entrant.name}">
    view label() { <Icon name={icons.ellipsis}/> }
    if not contest.is_final {
      <menus.MenuItem on.click={@is_renaming = true}>"Rename"</menus.MenuItem>
    }
    if contest.stage is :entries_open and contest.is_final {
      <menus.MenuItem on.click={Server.finals.set_scratched(contest.id, entrant.id, true)}>
        "Scratch"
      </menus.MenuItem>
    } else if contest.stage is :entries_open {
      <menus.MenuItem on.click={Server.entries.remove(contest.id, entrant.id, @decision.seen)}>
        "Remove"
      </menus.MenuItem>
    } else {
      <menus.MenuItem
        on.click={Server.entries.set_withdrawn(contest.id, entrant.id, not entrant.is_withdrawn)}
      >
        if entrant.is_withdrawn { "Reinstate" } else { "Withdraw" }
      </menus.MenuItem>
    }
  </menus.Menu>
  if @is_renaming {
    <RenameDialog
      key={entrant.id}
      contest_id={contest.id}
      entrant={entrant}
      on.close={@is_renaming = false}
    />
  }
}
