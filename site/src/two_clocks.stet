// How long a stopwatch has been going. Its start is stored by the device's clock, which may be
// changed at any time. The steady clock can't be, but it doesn't outlast the page, and may stand
// still while a phone sleeps. So that one is used for as long as the stopwatch is on the screen.
import calls
import tab
import ../../share/marks { RunTime }
import ./watch_storage { stored_watch }

// The start by both clocks, and whether it was in the future when it came on the screen.
data Start { by_device: Moment, steady: MonotonicTime, was_in_future: Bool }

// The two clocks are rounded separately, so they never quite agree.
const clock_tolerance = 5ms

pub helper steady_timer(watch: stored_watch) {
  // It's none while the stopwatch is off the screen.
  var followed: Start? = none

  // What the stopwatch shows, which is none if it can't tell.
  pub var shown: RunTime? = none

  task tick {
    run while watch.is_started and tab.visible

    // allow(stops-itself): moving the start leaves the watch started.
    on_exit(() => {
      sync_start()  // in case the clock has changed since the last tick
      @followed = none
    })

    loop {
      // allow(stops-itself): as above.
      sync_start()
      @shown = elapsed().map(it => run_time(it)) else none
      await sleep(100ms)
    }
  }

  // The time for a shearer who has just finished. If there's none, it says what to do instead.
  pub fn time_for(name: Str) -> RunTime {
    sync_start()
    passed = elapsed()
      else fail calls.invalid("This device’s clock has gone back. Type the time for {name}.")
    run_time(passed) else fail calls.invalid("The stopwatch has run for too long. Reset it.")
  }

  fn elapsed() -> Duration? {
    start = try @followed
    if start.was_in_future { none } else { Clock.monotonic() - start.steady }
  }

  // Follows the stored start, if that's new. If it's the device's clock that has changed, this
  // moves the stored start with it, ready for a reload.
  fn sync_start() {
    started_at = watch.started_at() else {
      @followed = none
      return
    }

    (now, steady_now) = (Clock.now(), Clock.monotonic())
    var start = if @followed is some(known) and known.by_device == started_at {
      known
    } else {
      steady = steady_now - (now - started_at)
      Start { by_device: started_at, steady, was_in_future: now < started_at }
    }

    moved_to = now - (steady_now - start.steady)
    if (moved_to - started_at).abs() > clock_tolerance {
      start.by_device = moved_to
      watch.move_start(started_at, moved_to)
    }

    @followed = start
  }
}

// It's none if that's longer than any run can take.
fn run_time(passed: Duration) -> RunTime? { RunTime.of(max(1, passed.ms() / 100)) }
