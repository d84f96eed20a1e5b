// The timekeeper's sheet.
import calls { Edit }
import server/backend { User }
import ../share/marks { Reading, RunTime }
import ./access
import ./entries
import ./heats { Slot }
import ./stages
import ./state { Clocked, State }

pub data TimeLine { slot: Slot, reading: Reading? }

export query sheet(user: User, db: State, contest_id: Text) -> List<TimeLine> {
  claim if succeeds { access.holds_job(db, user, contest_id, :timekeeper) }

  slots = access.lineup(db, user, contest_id, :timekeeper)
  slots.map(slot => TimeLine { slot, reading: saved_reading(db, contest_id, slot.entry_id) })
}

// Enters a time, corrects it or clears it. `run_id`, here and below, is the stopwatch's `start_id`.
// It keeps its first name, or a sheet that's open during a deploy would have its saves refused.
export mutation record(
  user: User,
  edit db: State,
  contest_id: Text,
  entry_id: Text,
  change: Edit<Reading?>,
  run_id: Int? = none,
) -> Reading? {
  // What was entered is saved for this shearer, and for nobody else.
  spec key = (contest_id, entry_id)
  claim if succeeds {
    db.timings.row(key)?.timing
      == change.over(saved_reading(old db, contest_id, entry_id))?.timing()
  }

  claim if succeeds and db.timings.row(key) is some(saved) { saved.start_id == run_id }
  claim db.timings.differs_only_at(old db.timings, key)

  stages.check_shearing(access.contest_as(db, user, contest_id, :timekeeper))
  entries.check_is_shearing(db, contest_id, entry_id)
  reading = change.over(saved_reading(db, contest_id, entry_id))
  match reading {
    some(given) =>
      db.timings.put((contest_id, entry_id), Clocked { timing: given.timing(), start_id: run_id })
    none => db.timings.remove((contest_id, entry_id))
  }

  reading
}

// For a time that Reset has thrown away, which may have been saved even so.
export mutation take_back(
  user: User,
  edit db: State,
  contest_id: Text,
  entry_id: Text,
  run_id: Int,
  time: RunTime,
) {
  // That time is gone, and one that was typed or came from any other start stays.
  spec key = (contest_id, entry_id)
  spec earlier = (old db).timings.row(key)
  claim if succeeds {
    is_that_time = earlier?.start_id == run_id and earlier?.timing.time == time
    db.timings.row(key) == if is_that_time { none } else { earlier }
  }

  claim db.timings.differs_only_at(old db.timings, key)

  stages.check_shearing(access.contest_as(db, user, contest_id, :timekeeper))
  saved = db.timings.get((contest_id, entry_id)) else return
  if saved.start_id == run_id and saved.timing.time == time {
    db.timings.remove((contest_id, entry_id))
  }
}

fn saved_reading(db: State, contest_id: Str, entry_id: Str) -> Reading? {
  db.timings.get((contest_id, entry_id))?.timing.reading()
}
