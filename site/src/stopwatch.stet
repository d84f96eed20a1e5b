// A heat's stopwatch. It's kept on the timekeeper's device, so it needs no signal, and it runs on
// through a reload or a sign-out.
import calls
import icons { Icon }
import json { Json }
import storage
import tab
import widgets/dialog
import ../../share/marks { RunTime }
import ./wording

// One press of Stop.
pub data Stop { entry_id: Text, start_id: Int, time: RunTime }

pub Stop is Json { start_id as "run_id" }

// `stops` has each time that the server doesn't have yet, by entry, and `lost` has those that Reset
// has thrown away. Each start has its own `start_id`.
data Watch {
  started_at: Moment? = none,
  start_id: Int = 0,
  stops: Map<Text, RunTime> = Map(),
  lost: List<Stop> = [],
}

Watch is Json { start_id as "run_id" }

// The start by both clocks. The steady one can't be changed, but it doesn't outlast the page, and
// may stand still while a phone sleeps.
data Start { by_device: Moment, steady: MonotonicTime, was_in_future: Bool }

// The two clocks are rounded separately, so they never quite agree.
const clock_tolerance = 5ms

pub helper heat_watch(contest_id: Str, heat: Int) {
  live stored = storage.slot("stopwatch {contest_id} {heat}", Watch {}, area: :unsent)
  pub live is_started = @stored.value.started_at is not none

  // It's none while the watch is off the screen.
  var followed: Start? = none

  // What the watch shows, which is none if it can't tell.
  pub var time: RunTime? = none

  task tick {
    run while @is_started and tab.visible

    // allow(stops-itself): moving the start leaves the watch started.
    on_exit(() => {
      _ = elapsed()  // in case the clock has changed since the last tick
      @followed = none
    })

    loop {
      // allow(stops-itself): as above.
      @time = elapsed().map(it => run_time(it)) else none
      await sleep(100ms)
    }
  }

  // It's none if the start was in the future when the watch came on the screen. If the device's
  // clock has changed since then, this moves the stored start with it, ready for a reload.
  fn elapsed() -> Duration? {
    started_at = try @stored.value.started_at
    (now, steady_now) = (Clock.now(), Clock.monotonic())
    var start = if @followed is some(known) and known.by_device == started_at {
      known
    } else {
      steady = steady_now - (now - started_at)
      Start { by_device: started_at, steady, was_in_future: now < started_at }
    }

    passed = steady_now - start.steady
    moved_to = now - passed
    if (moved_to - started_at).abs() > clock_tolerance {
      start.by_device = moved_to
      @stored.change(watch => if watch.started_at == started_at { watch.started_at = moved_to })
    }

    @followed = start
    if start.was_in_future { none } else { passed }
  }

  pub fn stop_of(entry_id: Str) -> Stop? {
    Stop { entry_id, start_id: @stored.value.start_id, time: try @stored.value.stops.get(entry_id) }
  }

  pub fn start() {
    start_id = Random.below(1 << 50)
    @stored.set(Watch { started_at: Clock.now(), start_id, lost: @stored.value.lost })
  }

  pub fn reset(take lost: List<Stop>) {
    @stored.set(Watch { start_id: 0, lost: @stored.value.lost + lost })
  }

  // A send can outlast this view of the watch, which then no longer follows what's stored.
  pub fn has_lost(stop: Stop) -> Bool {
    @stored.read_again()
    @stored.value.lost.has(stop)
  }

  pub fn stop(entry_id: Str, time: RunTime) -> Stop {
    @stored.change(watch => { watch.stops[entry_id] = time })
    Stop { entry_id, start_id: @stored.value.start_id, time }
  }

  pub fn time_for(name: Str) -> RunTime {
    passed = elapsed()
      else fail calls.invalid("This device’s clock has gone back. Type the time for {name}.")
    run_time(passed) else fail calls.invalid("The stopwatch has run for too long. Reset it.")
  }

  pub fn forget(entry_id: Str) {
    @stored.change(watch => { _ = watch.stops.swap_remove(entry_id) })
  }
}

// It's none if that's longer than any run can take.
fn run_time(passed: Duration) -> RunTime? { RunTime.of(max(1, passed.ms() / 100)) }

// `unsent` has each time that the server isn't known to have, with its shearer's name. `on.lose` is
// given each of those that Reset throws away.
pub view Stopwatch(
  watch: heat_watch,
  heat: Int,
  is_finished: Bool,
  unsent: List<(Text, Stop)>,
  on.lose: Stop,
  children: view(),
) {
  fn reset() {
    var detail = "Times that are saved will stay."
    if not unsent.is_empty() {
      named = unsent.map(((name, stop)) => "{name} ({marks.clock_text(stop.time)})")
      detail += " You’ll lose what hasn’t been sent for {wording.list(named)}."
    }

    if await dialog.confirm(
      "Reset the stopwatch?",
      detail: detail,
      accept: "Reset it",
      is_destructive: true,
    ) {
      lost = unsent.map(it => it.1)
      watch.reset(lost)
      for stop in lost { on.lose(stop) }
    }
  }

  <div class="stopwatch dark">
    if is_finished {
      <p>"Heat {heat} is done."</p>
    } else if watch.is_started {
      <p role="timer">{watch.time.map(time => marks.clock_text(time)) else "–:––.–"}</p>
      <button on.click={await reset()}><Icon name={icons.rotate_ccw}/>"Reset"</button>
    } else {
      <p role="timer">{marks.clock_text(0)}</p>
      <button class="primary" on.click={watch.start()}>
        <Icon name={icons.play}/>"Start heat {heat}"
      </button>
    }
    if not is_finished { <div class="stops">children()</div> }
  </div>
}
