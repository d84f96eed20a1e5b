// The timekeeper's sheet.
import calls { Edit }
import drafts
import editing { Draft }
import ../../src/contests { Summary }
import ../../src/timekeeping { TimeLine }
import ../../share/marks { Reading }
import ./contest_layout { ContestLayout }
import ./heats { Heats }
import ./layout { Field }
import ./sheet_parts { SaveRow, SheetHeader, held_draft }
import ./stop_button { StopButton }
import ./stopped_times
import ./stopwatch { Stopwatch }
import ./two_clocks
import ./watch_storage { stored_watch }

view ClockScreen(id: Text, edit heat: Int = 0) at "/contests/{id}/clock" in ContestLayout {
  live contest = await Server.contests.one(id)
  live saved_lines = await Server.timekeeping.sheet(id)
  live lines = @saved_lines.map(line => stopped_times.without_lost_time(line))
  live progress = @lines.map(line => (line.slot.heat, line.reading is not none))

  <SheetHeader
    title="Times"
    stage={@contest.stage}
    done={@progress.count(it => it.1)}
    total={@lines.size}
  />
  <Heats lines={@progress} chosen={edit @heat}>
    view sheet(shown) {
      <HeatSheet
        key={shown}
        contest={@contest}
        heat={shown}
        lines={@lines.filter(it => it.slot.heat == shown)}
      />
    }
  </Heats>
}

view HeatSheet(contest: Summary, heat: Int, lines: List<TimeLine>) {
  live watch = stored_watch(contest.id, heat)
  live timer = two_clocks.steady_timer(@watch)
  live timed = lines.filter(line => line.reading is not none).map(line => line.slot.entry_id)
  live unsent = lines.filter_map(line => (line.slot.name, try @watch.stop_of(line.slot.entry_id)))

  // So that a time that anyone clears isn't offered again.
  task forget_saved_times {
    restart on @timed

    for entry_id in @timed { @watch.forget(entry_id) }
  }

  if contest.stage is :shearing {
    <Stopwatch
      watch={@watch}
      timer={@timer}
      heat={heat}
      is_finished={@timed.size == lines.size}
      unsent={@unsent}
      on.lose={stopped_times.take_back(contest.id, value)}
    >
      for line in lines key line.slot.entry_id {
        <StopButton contest={contest} line={line} watch={@watch} timer={@timer}/>
      }
    </Stopwatch>
  }
  <fieldset class="cards" disabled={contest.stage is not :shearing}>
    for line in lines key line.slot.entry_id {
      <TimeForm contest={contest} line={line} watch={@watch}/>
    }
  </fieldset>
}

view TimeForm(contest: Summary, line: TimeLine, watch: stored_watch) {
  live slot = line.slot
  var draft = Draft.of(line.reading)
    .preset((edit new) => if line.reading is none { new.sheep.set(contest.details.format.sheep) })
  live saved = line.reading.map(it => "{marks.clock_text(it.timing().time)} for {it.sheep} sheep")
  live held = held_draft("time {@slot.entry_id}")
  live entered = with_fields(@draft, @held.sent else [])

  fn save(change: Edit<Reading?>) {
    stopped_times.make_way(contest.id, @slot.entry_id)
    _ = await Server.timekeeping.record(contest.id, @slot.entry_id, change)
  }

  <form class="card mark" edits={edit @draft} key={@slot.entry_id} on.submit={await save(form)}>
    <hgroup><h3>{@slot.name}</h3><p>"Stand {@slot.stand}"</p></hgroup>
    if @held.sent is none {
      <ReadingFields name={@slot.name} reading={edit @draft}/>
    } else {
      <SentReading name={@slot.name} reading={@entered}/>
    }
    <SaveRow
      subject={@slot.name}
      saved={@saved}
      is_changed={@entered.value() != line.reading}
      is_begun={@held.exists or watch.stop_of(@slot.entry_id) is not none}
      is_locked={@held.sent is not none}
      on.click={
        clearing = Edit.of(line.reading, none)
        if await sheet_parts.confirm_clearing(@slot.name) {
          await save(clearing)
          form.reset()
        }
      }
    />
    <drafts.Autosave name="time {@slot.entry_id}"/>
  </form>
}

view ReadingFields(name: Str, edit reading: Draft<Reading?>) {
  <div class="reading">
    <Field
      label="Minutes"
      aria-label="Minutes for {name}"
      inputmode="numeric"
      value={edit @reading.minutes}
      required
    />
    <Field
      label="Seconds"
      aria-label="Seconds for {name}"
      inputmode="decimal"
      value={edit @reading.seconds}
      required
    />
    <Field
      label="Sheep"
      aria-label="Sheep for {name}"
      inputmode="numeric"
      value={edit @reading.sheep}
      required
    />
  </div>
}

fn with_fields(take reading: Draft<Reading?>, fields: [drafts.Field]) -> Draft<Reading?> {
  for field in fields {
    match field.label.cut(' ').0 {
      "Minutes" => editing.enter(edit reading.minutes, field.text)
      "Seconds" => editing.enter(edit reading.seconds, field.text)
      "Sheep" => editing.enter(edit reading.sheep, field.text)
      else => {}
    }
  }

  reading
}

view SentReading(name: Str, reading: Draft<Reading?>) {
  <div class="reading">
    <Field label="Minutes" aria-label="Minutes for {name}" value={reading.minutes.text()} readonly/>
    <Field label="Seconds" aria-label="Seconds for {name}" value={reading.seconds.text()} readonly/>
    <Field label="Sheep" aria-label="Sheep for {name}" value={reading.sheep.text()} readonly/>
  </div>
}
