// What the timekeeper's device keeps of one heat's stopwatch. It needs no signal, is shared by the
// device's tabs, and outlasts a reload or a sign-out.
import json { Json }
import storage
import ../../share/marks { RunTime }

// One press of Stop.
pub data Stop { entry_id: Text, start_id: Int, time: RunTime }

pub Stop is Json { start_id as "run_id" }

data Watch {
  started_at: Moment? = none,
  start_id: Int = 0,                  // It's new at each start.
  stops: Map<Text, RunTime> = Map(),  // The times that the server doesn't have yet, by entry.

  // The times that Reset has thrown away. It's never emptied, since no tab can tell whether another
  // is still sending one. stopped_times.stet takes them back.
  lost: List<Stop> = [],
}

Watch is Json { start_id as "run_id" }

pub helper stored_watch(contest_id: Str, heat: Int) {
  live stored = storage.slot("stopwatch {contest_id} {heat}", Watch {}, area: :unsent)
  pub live is_started = @stored.value.started_at is not none

  // By the device's clock.
  pub fn started_at() -> Moment? { @stored.value.started_at }

  pub fn start() {
    start_id = Random.below(1 << 50)
    @stored.set(Watch { started_at: Clock.now(), start_id, lost: @stored.value.lost })
  }

  // This does nothing if another tab has just moved the start, or reset it.
  pub fn move_start(from: Moment, to: Moment) {
    @stored.change(watch => if watch.started_at == from { watch.started_at = to })
  }

  pub fn stop(entry_id: Str, time: RunTime) -> Stop {
    @stored.change(watch => { watch.stops[entry_id] = time })
    Stop { entry_id, start_id: @stored.value.start_id, time }
  }

  pub fn stop_of(entry_id: Str) -> Stop? {
    time = try @stored.value.stops.get(entry_id)
    Stop { entry_id, start_id: @stored.value.start_id, time }
  }

  pub fn forget(entry_id: Str) {
    @stored.change(watch => { _ = watch.stops.swap_remove(entry_id) })
  }

  pub fn reset(take lost: List<Stop>) {
    @stored.set(Watch { start_id: 0, lost: @stored.value.lost + lost })
  }

  // A send can outlast this view of the watch, which then no longer follows what's stored.
  pub fn has_lost(stop: Stop) -> Bool {
    @stored.read_again()
    @stored.value.lost.has(stop)
  }
}
