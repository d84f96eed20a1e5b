// The two judges' sheets.
import ../../src/board_judging
import ../../src/contests
import ../../src/pen_judging
import ./contest_layout { ContestLayout }
import ./heats { Heats }
import ./sheet_parts { SheetHeader }
import ./tally_form { TallyForm }

view BoardScreen(id: Text, edit heat: Int = 0) at "/contests/{id}/board" in ContestLayout {
  live contest = await Server.contests.one(id)
  live lines = await Server.board_judging.sheet(id)
  live progress = @lines.map(line => (line.slot.heat, line.faults is not none))

  <SheetHeader
    title="Board faults"
    stage={@contest.stage}
    done={@progress.count(it => it.1)}
    total={@lines.size}
  />
  <p class="muted">
    "Count every fault in the whole run, and then save it. Enter 0 for a clean run."
  </p>
  <Heats lines={@progress} chosen={edit @heat}>
    view sheet(shown) {
      <fieldset class="cards" disabled={@contest.stage is not :shearing}>
        for line in @lines.filter(it => it.slot.heat == shown) key line.slot.entry_id {
          slot = line.slot
          <TallyForm
            id={slot.entry_id}
            subject={slot.name}
            saved={line.faults}
            on.save={_ = await Server.board_judging.record(id, slot.entry_id, value)}
          >
            <hgroup><h3>{slot.name}</h3><p>"Stand {slot.stand}"</p></hgroup>
          </TallyForm>
        }
      </fieldset>
    }
  </Heats>
}

view PensScreen(id: Text, edit find: Text = "") at "/contests/{id}/pens" in ContestLayout {
  live contest = await Server.contests.one(id)
  live lines = await Server.pen_judging.sheet(id)
  live found = @lines.filter(line => "{line.number}".starts_with(@find.trim()))

  <SheetHeader
    title="Pen faults"
    stage={@contest.stage}
    done={@lines.count(line => line.faults is not none)}
    total={@lines.size}
  />
  <p class="muted">
    "Count the faults on all the sheep in a pen, and then save it. Whose they are is a secret until the results are out."
  </p>
  if not @lines.is_empty() {
    <input
      type="search"
      inputmode="numeric"
      aria-label="Find a pen"
      placeholder="Find a pen by its number"
      value={edit @find}
    />
    if @found.is_empty() { <p class="empty">"No pen has that number."</p> }
  }
  <fieldset class="cards" disabled={@contest.stage is not :shearing}>
    for line in @found {
      <TallyForm
        id="{line.number}"
        subject="pen {line.number}"
        saved={line.faults}
        on.save={_ = await Server.pen_judging.record(id, line.number, value)}
      >
        <h3>"Pen " <span class="pen-tag">{line.number}</span></h3>
      </TallyForm>
    }
  </fieldset>
}
