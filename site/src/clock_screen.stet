// The timekeeper's sheet.
import ../../src/contests { Summary }
import ../../src/timekeeping { TimeLine }
import ./contest_layout { ContestLayout }
import ./heats { Heats }
import ./sheet_parts { SheetHeader }
import ./stop_button { StopButton }
import ./stopped_times
import ./stopwatch { Stopwatch }
import ./time_form { TimeForm }
import ./two_clocks
import ./watch_storage { stored_watch }

view ClockScreen(id: Text, edit heat: Int = 0) at "/contests/{id}/clock" in ContestLayout {
  live contest = await Server.contests.one(id)
  live saved_lines = await Server.timekeeping.sheet(id)
  live lines = @saved_lines.map(line => stopped_times.without_lost_time(line))
  live progress = @lines.map(line => (line.slot.heat, line.reading is not none))

  <SheetHeader
    title="Times"
    stage={@contest.stage}
    done={@progress.count(it => it.1)}
    total={@lines.size}
  />
  <Heats lines={@progress} chosen={edit @heat}>
    view sheet(shown) {
      <HeatSheet
        key={shown}
        contest={@contest}
        heat={shown}
        lines={@lines.filter(it => it.slot.heat == shown)}
      />
    }
  </Heats>
}

view HeatSheet(contest: Summary, heat: Int, lines: List<TimeLine>) {
  live watch = stored_watch(contest.id, heat)
  live timer = two_clocks.steady_timer(@watch)
  live timed = lines.filter(line => line.reading is not none).map(line => line.slot.entry_id)
  live unsent = lines.filter_map(line => (line.slot.name, try @watch.stop_of(line.slot.entry_id)))

  // So that a time that anyone clears isn't offered again.
  task forget_saved_times {
    restart on @timed

    for entry_id in @timed { @watch.forget(entry_id) }
  }

  if contest.stage is :shearing {
    <Stopwatch
      watch={@watch}
      timer={@timer}
      heat={heat}
      is_finished={@timed.size == lines.size}
      unsent={@unsent}
      on.lose={stopped_times.take_back(contest.id, value)}
    >
      for line in lines key line.slot.entry_id {
        <StopButton contest={contest} line={line} watch={@watch} timer={@timer}/>
      }
    </Stopwatch>
  }
  <fieldset class="cards" disabled={contest.stage is not :shearing}>
    for line in lines key line.slot.entry_id {
      <TimeForm contest={contest} line={line} watch={@watch}/>
    }
  </fieldset>
}
