// The timekeeper's sheet.
import calls { Edit }
import editing { Draft }
import ../../src/contests { Summary }
import ../../src/timekeeping { TimeLine }
import ../../share/marks { Reading }
import ./contest_layout { ContestLayout }
import ./heats { Heats }
import ./layout { Field }
import ./sheet_parts { SaveRow, SheetHeader }

view ClockScreen(id: Text, edit heat: Int = 0) at "/contests/{id}/clock" in ContestLayout {
  live contest = await Server.contests.one(id)
  live lines = await Server.timekeeping.sheet(id)
  live progress = @lines.map(line => (line.slot.heat, line.reading is not none))

  <SheetHeader
    title="Times"
    stage={@contest.stage}
    done={@progress.count(it => it.1)}
    total={@lines.size}
  />
  <Heats lines={@progress} chosen={edit @heat}>
    view sheet(shown) {
      <fieldset class="cards" disabled={@contest.stage is not :shearing}>
        for line in @lines.filter(it => it.slot.heat == shown) key line.slot.entry_id {
          <TimeForm contest={@contest} line={line}/>
        }
      </fieldset>
    }
  </Heats>
}

view TimeForm(contest: Summary, line: TimeLine) {
  live slot = line.slot
  var draft = Draft.of(line.reading)
    .preset((edit new) => if line.reading is none { new.sheep.set(contest.details.format.sheep) })
  live saved = line.reading.map(it => "{marks.clock_text(it.timing().time)} for {it.sheep} sheep")

  <form
    class="card mark"
    edits={edit @draft}
    key={@slot.entry_id}
    on.submit={await Server.timekeeping.record(contest.id, @slot.entry_id, form)}
  >
    <hgroup><p>"Stand {@slot.stand}"</p><h3>{@slot.name}</h3></hgroup>
    <ReadingFields name={@slot.name} reading={edit @draft}/>
    <SaveRow
      subject={@slot.name}
      saved={@saved}
      is_changed={@draft.value() != line.reading}
      on.click={
        clearing = Edit.of(line.reading, none)
        if await sheet_parts.confirm_clearing(@slot.name) {
          _ = await Server.timekeeping.record(contest.id, @slot.entry_id, clearing)
          form.reset()
        }
      }
    />
  </form>
}

view ReadingFields(name: Str, edit reading: Draft<Reading?>) {
  <div class="reading">
    <Field
      label="Minutes"
      aria-label="Minutes for {name}"
      inputmode="numeric"
      value={edit @reading.minutes}
      required
    />
    <Field
      label="Seconds"
      aria-label="Seconds for {name}"
      inputmode="decimal"
      value={edit @reading.seconds}
      required
    />
    <Field
      label="Sheep"
      aria-label="Sheep for {name}"
      inputmode="numeric"
      value={edit @reading.sheep}
      required
    />
  </div>
}
