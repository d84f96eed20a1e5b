// The form on which the timekeeper types or corrects one shearer's time.
import calls { Edit }
import drafts
import editing { Draft }
import ../../src/contests { Summary }
import ../../src/timekeeping { TimeLine }
import ../../share/marks { Reading }
import ./layout { Field }
import ./mark_parts { SaveRow, held_draft }
import ./stopped_times
import ./watch_storage { stored_watch }

pub view TimeForm(contest: Summary, line: TimeLine, watch: stored_watch) {
  live slot = line.slot
  var draft = Draft.of(line.reading)
    .preset((edit new) => if line.reading is none { new.sheep.set(contest.details.format.sheep) })
  live held = held_draft("time {@slot.entry_id}")
  live entered = with_fields(@draft, @held.sent else [])

  fn save(change: Edit<Reading?>) {
    stopped_times.make_way(contest.id, @slot.entry_id)
    _ = await Server.timekeeping.record(contest.id, @slot.entry_id, change)
  }

  <form class="card mark" edits={edit @draft} key={@slot.entry_id} on.submit={await save(form)}>
    <hgroup><h3>{@slot.name}</h3><p>"Stand {@slot.stand}"</p></hgroup>
    <div class="reading">
      if @held.is_locked {
        for part in Part.all {
          <PartField part={part} name={@slot.name} value={text_of(@entered, part)} readonly/>
        }
      } else {
        <PartField part={:minutes} name={@slot.name} value={edit @draft.minutes} required/>
        <PartField part={:seconds} name={@slot.name} value={edit @draft.seconds} required/>
        <PartField part={:sheep} name={@slot.name} value={edit @draft.sheep} required/>
      }
    </div>
    <SaveRow
      subject={@slot.name}
      saved={line.reading}
      saved_text={line.reading.map(
        it => "{marks.clock_text(it.timing().time)} for {it.sheep} sheep"
      )}
      entered={@entered.value()}
      held={@held}
      is_begun={watch.stop_of(@slot.entry_id) is not none}
      on.clear={await save(value)}
    />
    <drafts.Autosave name={@held.name}/>
  </form>
}

table Part | label: Str | keypad: Literal {
  minutes  | "Minutes"  | "numeric"
  seconds  | "Seconds"  | "decimal"
  sheep    | "Sheep"    | "numeric"
}

// A field's full label is this and then the shearer's name. A held draft knows its fields only by
// those labels, and the name may have changed since.
fn Part.label_start(self) -> Text { "{@label} for " }

view PartField(part: Part, name: Str, ...input) {
  <Field label={part.label} aria-label="{part.label_start()}{name}" inputmode={part.keypad} .../>
}

fn with_fields(take reading: Draft<Reading?>, fields: [drafts.Field]) -> Draft<Reading?> {
  for field in fields {
    part = Part.all.first_where(it => field.label.starts_with(it.label_start())) else continue
    match part {
      :minutes => editing.enter(edit reading.minutes, field.text)
      :seconds => editing.enter(edit reading.seconds, field.text)
      :sheep => editing.enter(edit reading.sheep, field.text)
    }
  }

  reading
}

fn text_of(reading: Draft<Reading?>, part: Part) -> Text {
  match part {
    :minutes => reading.minutes.text()
    :seconds => reading.seconds.text()
    :sheep => reading.sheep.text()
  }
}
