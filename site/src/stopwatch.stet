// A heat's stopwatch. It's kept on the timekeeper's device, so it needs no signal, and it runs on
// through a reload or a sign-out.
import icons { Icon }
import json { Json }
import storage
import widgets/dialog
import ../../share/marks { RunTime }
import ./wording

// `stops` has each time that the server doesn't have yet, by entry.
data Watch { started_at: Moment? = none, stops: Map<Text, RunTime> = Map() }

Watch is Json

pub helper heat_watch(contest_id: Str, heat: Int) {
  live stored = storage.slot("stopwatch {contest_id} {heat}", Watch {}, area: :unsent)
  pub live is_started = @stored.value.started_at is not none

  // It's none once the watch has been running for longer than any run can take.
  pub fn time_at(now: Moment) -> RunTime? {
    started_at = try @stored.value.started_at
    RunTime.of(max(1, (now - started_at).ms() / 100))
  }

  pub fn stop_of(entry_id: Str) -> RunTime? { @stored.value.stops.get(entry_id) }
  pub fn start() { @stored.set(Watch { started_at: Clock.now() }) }
  pub fn reset() { @stored.set(Watch {}) }

  // Stopping someone again gives the time that they already have.
  pub fn stop(entry_id: Str) -> RunTime? {
    if stop_of(entry_id) is some(earlier) { return earlier }
    time = try time_at(Clock.now())
    @stored.change(watch => { watch.stops[entry_id] = time })
    time
  }

  pub fn forget(entry_id: Str) {
    @stored.change(watch => { _ = watch.stops.swap_remove(entry_id) })
  }
}

// `unsent` describes each time that only the watch has.
pub view Stopwatch(
  watch: heat_watch,
  heat: Int,
  is_finished: Bool,
  unsent: List<Text>,
  children: view(),
) {
  var now = Clock.now()

  task tick {
    run while watch.is_started and not is_finished

    loop {
      @now = Clock.now()
      await sleep(100ms)
    }
  }

  fn reset() {
    var detail = "Times that are saved will stay."
    if not unsent.is_empty() {
      detail += " You’ll lose what hasn’t been sent for {wording.list(unsent)}."
    }

    if await dialog.confirm(
      "Reset the stopwatch?",
      detail: detail,
      accept: "Reset it",
      is_destructive: true,
    ) {
      watch.reset()
    }
  }

  <div class="stopwatch dark">
    if is_finished {
      <p>"Heat {heat} is done."</p>
    } else if watch.is_started {
      <p role="timer">{watch.time_at(@now).map(time => marks.clock_text(time)) else "–:––.–"}</p>
      <button on.click={await reset()}><Icon name={icons.rotate_ccw}/>"Reset"</button>
    } else {
      <p role="timer">{marks.clock_text(0)}</p>
      <button class="primary" on.click={watch.start()}>
        <Icon name={icons.play}/>"Start heat {heat}"
      </button>
    }
    if not is_finished { <div class="stops">children()</div> }
  </div>
}
