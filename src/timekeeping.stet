// The timekeeper's sheet.
import calls { Edit }
import server/backend { User }
import ../share/marks { Reading }
import ./access { Slot }
import ./entries
import ./stages
import ./state { Clocked, State }

pub data TimeLine { slot: Slot, reading: Reading? }

export query sheet(user: User, db: State, contest_id: Text) -> List<TimeLine> {
  claim if succeeds { access.holds_job(db, user, contest_id, :timekeeper) }

  slots = access.lineup(db, user, contest_id, :timekeeper)
  slots.map(slot => TimeLine { slot, reading: saved_reading(db, contest_id, slot.entry_id) })
}

// Enters a time, corrects it or clears it.
export mutation record(
  user: User,
  edit db: State,
  contest_id: Text,
  entry_id: Text,
  change: Edit<Reading?>,
) -> Reading? {
  // What was entered is saved for this shearer, and for nobody else.
  spec key = (contest_id, entry_id)
  claim if succeeds {
    db.timings.row(key)?.timing
      == change.over(saved_reading(old db, contest_id, entry_id))?.timing()
  }

  claim db.timings.differs_only_at(old db.timings, key)

  stages.check_shearing(access.contest_as(db, user, contest_id, :timekeeper))
  entries.check_is_shearing(db, contest_id, entry_id)
  reading = change.over(saved_reading(db, contest_id, entry_id))
  match reading {
    some(given) => db.timings.put((contest_id, entry_id), Clocked { timing: given.timing() })
    none => db.timings.remove((contest_id, entry_id))
  }

  reading
}

fn saved_reading(db: State, contest_id: Str, entry_id: Str) -> Reading? {
  db.timings.get((contest_id, entry_id))?.timing.reading()
}
