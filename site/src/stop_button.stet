// One shearer's Stop. In a close finish the timekeeper has a finger on each, so every finger stops
// its own shearer as it lifts, and fingers that lift together give the same time.
import ../../src/contests { Summary }
import ../../src/timekeeping { TimeLine }
import ../../share/marks { RunTime }
import ./stopped_times
import ./two_clocks { steady_timer }
import ./watch_storage { stored_watch }

// The time stamp of the last finger to lift, from any button, and the time that it gave.
var last_lift: (F64, RunTime)? = none

// If the save fails, the watch keeps the time, and the button offers to send it again.
pub view StopButton(contest: Summary, line: TimeLine, watch: stored_watch, timer: steady_timer) {
  live slot = line.slot
  live time: RunTime? = if line.reading is some(saved) {
    saved.timing().time
  } else {
    watch.stop_of(@slot.entry_id)?.time
  }

  live verb = if line.reading is not none {
    "Done"
  } else if @time is none {
    "Stop"
  } else {
    "Send"
  }

  live is_sending =
    watch.stop_of(@slot.entry_id) is some(stop) and stopped_times.send.running_for(stop)

  live can_stop = watch.is_started and line.reading is none

  // The button's corner as a finger landed on it. Stopping someone else can move it.
  var corner = (0.0, 0.0)

  // A tap may come here twice, as the finger lifts and as a click, but a stop is only sent once.
  fn press(lifted_at: F64? = none) {
    if not @can_stop { return }
    stop = watch.stop_of(@slot.entry_id)
      else watch.stop(@slot.entry_id, time_of_press(timer, @slot.name, lifted_at))
    stopped_times.send(contest, watch, stop)
  }

  fn land(event: PointerEvent) {
    if event.touch {
      @corner = (event.client_x - event.x, event.client_y - event.y)
    }
  }

  // A browser makes no click while another finger is down. A touch that scrolls doesn't come here.
  fn lift(event: PointerEvent) {
    if not event.touch { return }
    (x, y) = (event.client_x - @corner.0, event.client_y - @corner.1)
    if 0.0 <= x <= event.width and 0.0 <= y <= event.height { press(lifted_at: event.time_stamp) }
  }

  <button
    class="stop"
    class.primary={line.reading is none}
    aria-label="{@verb} {@slot.name}"
    disabled={not @can_stop}
    aria-busy={@is_sending}
    on.click={press()}
    on.pointerdown={land(event)}
    on.pointerup={lift(event)}
  >
    <strong>
      {@verb} if @time is some(tenths) { " {marks.clock_text(tenths)}" }
    </strong>
    <span>"{@slot.stand} · {@slot.name}"</span>
  </button>
}

// Fingers that lift together are handled in turn, which may be slow, but they share a time stamp.
fn time_of_press(timer: steady_timer, name: Str, lifted_at: F64?) -> RunTime {
  if @last_lift is some((at, time)) and lifted_at == at { return time }
  stopped_at = timer.time_for(name)
  @last_lift = lifted_at.map(at => (at, stopped_at))
  stopped_at
}
