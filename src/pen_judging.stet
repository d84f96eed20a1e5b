// The sheet of the judge who inspects the shorn sheep. Nothing here reads an entry or the draw, so
// no reply or refusal can say whose sheep they are.
import calls { Edit }
import server/backend { User }
import ../share/marks { FaultCount }
import ./access
import ./stages
import ./state { State }

pub data PenLine { key number: Int, faults: FaultCount? }

// The pens come in order of number, and not of shearing.
export query sheet(user: User, db: State, contest_id: Text) -> List<PenLine> {
  claim if succeeds { access.holds_job(db, user, contest_id, :pen_judge) }

  numbers = access.pens_to_judge(db, user, contest_id)
  numbers.map(number => PenLine { number, faults: db.pen_faults.get((contest_id, number)) })
}

// Enters a count, corrects it or clears it.
export mutation record(
  user: User,
  edit db: State,
  contest_id: Text,
  number: Int,
  change: Edit<FaultCount?>,
) -> FaultCount? {
  // What was entered is saved for this pen, and for no other.
  spec key = (contest_id, number)
  claim if succeeds {
    db.pen_faults.row(key) == change.over((old db).pen_faults.row(key))
  }

  claim db.pen_faults.differs_only_at(old db.pen_faults, key)

  stages.check_shearing(access.contest_as(db, user, contest_id, :pen_judge))
  pen = db.pens.get((contest_id, number)) else fail calls.not_found("There's no pen {number}.")
  if pen.is_empty { fail calls.invalid("Pen {number} has been withdrawn.") }
  faults = change.over(db.pen_faults.get((contest_id, number)))
  match faults {
    some(count) => db.pen_faults.put((contest_id, number), count)
    none => db.pen_faults.remove((contest_id, number))
  }

  faults
}
