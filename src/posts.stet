// Giving out a contest's jobs, and taking them back.
import calls
import server/backend { Tx }
import server/members { Members }
import ../share/contest { Job }
import ./account
import ./state { Post, State }

pub fn give(edit db: State, contest_id: Str, user_id: Str, job: Job) {
  if db.posts.get((contest_id, user_id)) is some(held) {
    name = account.name_of(db, user_id)
    if held.is_active {
      fail calls.invalid("{name} is already {held.job.noun} here, and can only have one job.")
    }

    if held.job != job {
      fail calls.invalid("{name} was {held.job.noun} during the shearing, so can't change jobs.")
    }
  }

  db.posts.put((contest_id, user_id), Post { job })
}

pub fn end(edit db: State, contest_id: Str, user_id: Str) {
  if db.stage_of(contest_id) == :entries_open {
    db.posts.remove((contest_id, user_id))
  } else {
    _ = db.posts.update((contest_id, user_id), post => { post.is_active = false })
  }
}

// The ids of those who have this job now.
pub fn holders(db: State, contest_id: Str, job: Job) -> List<Text> {
  user_ids = db.posts.all().under(contest_id).keys().map(key => key.1)
  user_ids.filter(id => db.job_of(contest_id, id) == job and db.has_account(id))
}

pub fn has_working_account(accounts: Members, user_id: Str) -> Bool {
  accounts.get(user_id)?.disabled == false
}

// Fails if this account couldn't do a job.
pub fn rank_of_account(tx: Tx, user_id: Str) -> Int {
  if tx.members.get(user_id) is some(member) and not member.disabled { return member.role }
  fail calls.invalid("That person doesn't have a working account.")
}
