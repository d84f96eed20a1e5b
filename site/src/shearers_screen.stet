// The organiser's list of shearers.
import calls
import icons { Icon }
import extra/data_table
import widgets/menus
import ../../src/contests { Summary }
import ../../src/entries { Entrant }
import ./contest_layout { ContestLayout }
import ./entry_forms { NewEntryForm, RenameDialog }

view ShearersScreen(id: Text) at "/contests/{id}/shearers" in ContestLayout {
  live contest = await Server.contests.one(id)
  live entrants = await Server.entries.list(id)
  live columns = [
    data_table.column("name", "Shearer"),
    data_table.column("has_account", "Account"),
    data_table.actions_column("Actions"),
  ]
  live table = data_table.table(@entrants, it => it.id, @columns, is_paged: false)

  if @contest.stage is not :released { <NewEntryForm contest_id={id}/> }
  <h2>{@entrants.size.with_noun("shearer", "shearers")}</h2>
  <data_table.Table
    table={@table}
    label="Shearers"
    empty="Add shearers here, or let them enter themselves."
  >
    view cell(entrant, field) {
      match field {
        "name" => <strong>{entrant.name}</strong>
        "has_account" => if entrant.has_account {
          "Linked"
        } else {
          <span class="muted">"None"</span>
        }
        else => if @contest.stage is not :released {
          <Actions contest={@contest} entrant={entrant}/>
        }
      }
    }
  </data_table.Table>
}

view Actions(contest: Summary, entrant: Entrant) {
  live decision = calls.deciding_on(entrant)
  var is_renaming = false

  <menus.Menu class="ghost icon small" aria-label="Change {entrant.name}">
    view label() { <Icon name={icons.ellipsis}/> }
    <menus.MenuItem on.click={@is_renaming = true}>"Rename"</menus.MenuItem>
    if contest.stage is :entries_open {
      <menus.MenuItem on.click={Server.entries.remove(contest.id, @decision.seen)}>
        "Remove"
      </menus.MenuItem>
    }
  </menus.Menu>
  if @is_renaming {
    <RenameDialog
      key={entrant.id}
      contest_id={contest.id}
      entrant={entrant}
      on.close={@is_renaming = false}
    />
  }
}
