// Creating a contest, and what everyone may know about it.
import calls { Edit }
import server/backend { Staff, Tx, User }
import ../share/contest { Details, Job, Stage }
import ./access
import ./stages
import ./state { Contest, Post, State }

pub data Summary { key id: Text, details: Details, stage: Stage, is_final: Bool, my_job: Job? }

fn summary(db: State, user: User, id: Str, saved: Contest) -> Summary {
  Summary {
    id,
    details: saved.details,
    stage: saved.stage,
    is_final: db.finals.has(id),
    my_job: access.job_of(db, user, id),
  }
}

// The latest date comes first.
export query list(user: User, db: State) -> List<Summary> {
  summaries = db.contests.all().map(row => summary(db, user, row.key(), row.value()))
  summaries.sorted_by(it => it.details.date).reversed()
}

export query one(user: User, db: State, contest_id: Text) -> Summary {
  summary(db, user, contest_id, access.any_contest(db, user, contest_id))
}

export mutation create(_: Staff, edit db: State, edit tx: Tx, details: Details) -> Text {
  id = tx.new_id()
  db.contests.insert(id, Contest { details })
  db.posts.insert((id, tx.user_id), Post { job: :organiser })
  id
}

export mutation update(
  user: User,
  edit db: State,
  contest_id: Text,
  change: Edit<Details>,
) -> Details {
  saved = access.contest_as(db, user, contest_id, :organiser)
  stages.check_not_released(saved)
  details = change.over(saved.details)
  if saved.stage is :shearing and details.format != saved.details.format {
    fail calls.invalid("The sheep, stands and scoring can't change once shearing has started.")
  }

  db.contests.put(contest_id, Contest { ..saved, details })
  details
}

export mutation delete(user: User, edit db: State, contest_id: Text) {
  stages.check_entries_open(access.contest_as(db, user, contest_id, :organiser))
  for key in db.entries.all().under(contest_id).keys() {
    invariant every owner: Text, id: Text {
      owner == contest_id or db.entries.row((owner, id)) == (old db).entries.row((owner, id))
    }

    db.entries.remove((contest_id, key.1))
  }

  for key in db.posts.all().under(contest_id).keys() { db.posts.remove((contest_id, key.1)) }
  db.finals.remove(contest_id)
  db.contests.remove(contest_id)
}
