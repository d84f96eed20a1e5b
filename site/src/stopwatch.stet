// The face of a heat's stopwatch, with Start and Reset. Its children are the Stop buttons.
import icons { Icon }
import widgets/dialog
import ../../share/marks
import ./two_clocks { steady_timer }
import ./watch_storage { Stop, stored_watch }
import ./wording

// `unsent` has each time that the server isn't known to have, with its shearer's name. `on.lose` is
// given each of those that Reset throws away.
pub view Stopwatch(
  watch: stored_watch,
  timer: steady_timer,
  heat: Int,
  is_finished: Bool,
  unsent: List<(Text, Stop)>,
  on.lose: Stop,
  children: view(),
) {
  fn reset() {
    var detail = "Times that are saved will stay."
    if not unsent.is_empty() {
      named = unsent.map(((name, stop)) => "{name} ({marks.clock_text(stop.time)})")
      detail += " You’ll lose what hasn’t been sent for {wording.list(named)}."
    }

    if await dialog.confirm(
      "Reset the stopwatch?",
      detail: detail,
      accept: "Reset it",
      is_destructive: true,
    ) {
      lost = unsent.map(it => it.1)
      watch.reset(lost)
      for stop in lost { on.lose(stop) }
    }
  }

  <div class="stopwatch dark">
    if is_finished {
      <p>"Heat {heat} is done."</p>
    } else if watch.is_started {
      <p role="timer">{timer.shown.map(time => marks.clock_text(time)) else "–:––.–"}</p>
      <button on.click={await reset()}><Icon name={icons.rotate_ccw}/>"Reset"</button>
    } else {
      <p role="timer">{marks.clock_text(0)}</p>
      <button class="primary" on.click={watch.start()}>
        <Icon name={icons.play}/>"Start heat {heat}"
      </button>
    }
    if not is_finished { <div class="stops">children()</div> }
  </div>
}
