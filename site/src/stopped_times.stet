// Sends the stopwatch's times, and takes back those that Reset throws away. A call can't be stopped
// once it's been made, so such a time may be saved for a moment.
//
// A lost time is in two lists, which answer different questions. The stored watch's says whether a
// stop was ever thrown away, so that a send in any tab can find that out, however late. The one
// below says whether this page is still undoing it. That can't be stored, or a time that a closed
// page never took back would stay hidden while it counted.
import calls { Edit }
import ../../src/contests { Summary }
import ../../src/timekeeping { TimeLine }
import ../../share/marks { Reading, Timing }
import ./watch_storage { Stop, stored_watch }

// While a time is here, the sheet hides it, and its shearer's next one goes after it.
var being_taken_back: List<Stop> = []

// If the save fails, the watch keeps the time.
pub action send(contest: Summary, watch: stored_watch, stop: Stop) {
  skip if running for stop

  // A lost time that was still saved would get this one refused.
  await until not @being_taken_back.any(it => it.entry_id == stop.entry_id)
  if watch.has_lost(stop) { return }
  reading: Reading? = Timing { time: stop.time, sheep: contest.details.format.sheep }.reading()
  change = Edit.of(none, reading)
  _ = await Server.timekeeping.record(
    contest.id, stop.entry_id, change, stop.start_id,
  ) catch error {
    if not watch.has_lost(stop) { fail error }
    none
  }

  if watch.has_lost(stop) {
    take_back(contest.id, stop)  // If it was another tab's Reset, that one's call came too soon.
  } else {
    watch.forget(stop.entry_id)  // The sheet can't, if it has moved on to another heat.
  }
}

// This keeps trying for as long as the page is open.
pub action take_back(contest_id: Text, stop: Stop) {
  overlap if running

  @being_taken_back.push(stop)
  on_exit(() => @being_taken_back.retain(it => it != stop))
  loop {
    await Server.timekeeping.take_back(
      contest_id, stop.entry_id, stop.start_id, stop.time,
    ) catch error {
      if error.kind is not :unreachable | :uncertain { fail error }
      await sleep(1s)
      continue
    }

    return
  }
}

// For a form that's about to save. It can't wait as `send` does, or Stet would lose track of its
// draft. But a tab's calls are made in order, so it's enough to put another try ahead of it.
pub fn make_way(contest_id: Text, entry_id: Str) {
  for stop in @being_taken_back.filter(it => it.entry_id == entry_id) {
    take_back(contest_id, stop)
  }
}

// The line as it will be once any lost time has been taken back.
pub fn without_lost_time(line: TimeLine) -> TimeLine {
  is_lost = @being_taken_back.any(it => {
    it.entry_id == line.slot.entry_id and it.time == line.reading?.timing().time
  })

  TimeLine { slot: line.slot, reading: if is_lost { none } else { line.reading } }
}
