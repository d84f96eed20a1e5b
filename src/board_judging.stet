// The sheet of the judge who watches the shearing.
import calls { Edit }
import server/backend { User }
import ../share/marks { FaultCount }
import ./access
import ./entries
import ./heats { Slot }
import ./stages
import ./state { State }

pub data BoardLine { slot: Slot, faults: FaultCount? }

export query sheet(user: User, db: State, contest_id: Text) -> List<BoardLine> {
  claim if succeeds { access.holds_job(db, user, contest_id, :board_judge) }

  slots = access.lineup(db, user, contest_id, :board_judge)
  slots.map(slot => BoardLine { slot, faults: db.board_faults.get((contest_id, slot.entry_id)) })
}

// Enters a count, corrects it or clears it.
export mutation record(
  user: User,
  edit db: State,
  contest_id: Text,
  entry_id: Text,
  change: Edit<FaultCount?>,
) -> FaultCount? {
  // What was entered is saved for this shearer, and for nobody else.
  spec key = (contest_id, entry_id)
  claim if succeeds {
    db.board_faults.row(key) == change.over((old db).board_faults.row(key))
  }

  claim db.board_faults.differs_only_at(old db.board_faults, key)

  stages.check_shearing(access.contest_as(db, user, contest_id, :board_judge))
  entries.check_is_shearing(db, contest_id, entry_id)
  faults = change.over(db.board_faults.get((contest_id, entry_id)))
  match faults {
    some(count) => db.board_faults.put((contest_id, entry_id), count)
    none => db.board_faults.remove((contest_id, entry_id))
  }

  faults
}
