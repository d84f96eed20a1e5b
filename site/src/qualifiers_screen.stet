// A final's finalists, reserves and scratched shearers. An organiser scratches them here.
import extra/data_table
import ../../src/contests
import ../../src/finals
import ../../src/rounds { Listed }
import ./contest_layout { ContestLayout }
import ./wording

view QualifiersScreen(id: Text) at "/contests/{id}/qualifiers" in ContestLayout {
  live contest = await Server.contests.one(id)
  live qualifiers = await Server.rounds.qualifiers(id)
  live places = @qualifiers.listed.map(it => it.place)
  live finalists = @qualifiers.listed.count(it => it.status is :finalist)
  live is_open = @contest.stage is :entries_open
  live may_scratch = @is_open and @contest.my_job == :organiser
  live columns = [
    data_table.column("name", "Shearer"),
    data_table.column("place", "Earlier place", cell_class: "earlier"),
    data_table.column("status", "Status", cell_class: "qualified"),
    data_table.column(
      "needed",
      "To make the top {@qualifiers.cut}",
      cell_class: "needed",
      has_data: false,
    ),
    data_table.Column {
      ..data_table.actions_column("Actions"),
      width: 110,
      hidden: not @may_scratch,
    },
  ]
  live table = data_table.table(@qualifiers.listed, it => it.entry_id, @columns, is_paged: false)

  <hgroup>
    <h2>{@finalists.with_noun("finalist", "finalists")}</h2>
    <p>
      "The best {@qualifiers.cut} who aren’t scratched go through, with anyone who is level with them. "
      if @is_open {
        "That can change until shearing starts."
      } else {
        "This is the list as it was at the start."
      }
    </p>
  </hgroup>
  <data_table.Table table={@table} label="Qualifiers">
    view cell(shearer, field) {
      match field {
        "name" => <strong>{shearer.name}</strong>
        "place" => "{wording.place_among(shearer.place, @places)}"
        "status" => <span
          class="badge"
          class.success={shearer.status is :finalist}
          class.danger={shearer.status is :scratched}
        >
          {shearer.status.label}
        </span>
        "needed" => if shearer.place > @qualifiers.cut {
          "{wording.faster_by(shearer.tenths_needed)}"
        } else {
          "–"
        }
        else => <ScratchButton contest_id={id} shearer={shearer}/>
      }
    }
  </data_table.Table>
}

view ScratchButton(contest_id: Str, shearer: Listed) {
  live is_scratched = shearer.status is :scratched
  live verb = if @is_scratched { "Restore" } else { "Scratch" }

  <button
    class="small"
    aria-label="{@verb} {shearer.name}"
    on.click={await Server.finals.set_scratched(contest_id, shearer.entry_id, not @is_scratched)}
  >
    {@verb}
  </button>
}
