// Who runs a contest, keeps its time and judges it.
import calls { Seen }
import server/backend { Request, Tx, User }
import server/members { Members }
import ../share/contest { Job }
import ./access
import ./account
import ./finals
import ./posts
import ./roles { Role }
import ./stages
import ./state { State, database }

// Only the contest's organisers are told that an account is disabled.
pub data Official { key user_id: Text, name: Text, job: Job, is_me: Bool, is_disabled: Bool }

export query list(request: Request, user: User, contest_id: Text) -> List<Official> {
  accounts = database.members()
  database.read(request, db => list_in(user, db, accounts, contest_id))
}

// A query can't take both the State and the accounts, so src/secrecy.stet's proof is of this.
pub fn list_in(user: User, db: State, accounts: Members, contest_id: Str) -> List<Official> {
  _ = access.any_contest(db, user, contest_id)
  keys = db.posts.all().under(contest_id).keys()
  keys.filter_map(key => official(db, accounts, user, contest_id, key.1))
}

fn official(db: State, accounts: Members, user: User, contest_id: Str, user_id: Str) -> Official? {
  job = try db.job_of(contest_id, user_id)
  if job is :shearer or not db.has_account(user_id) { return none }
  Official {
    user_id,
    name: account.name_of(db, user_id),
    job,
    is_me: user_id == user.id,
    is_disabled: access.job_of(db, user, contest_id) == :organiser
      and not posts.has_working_account(accounts, user_id),
  }
}

export mutation appoint(
  user: User,
  edit db: State,
  edit tx: Tx,
  contest_id: Text,
  job: Job,
  user_id: Text,
) {
  stages.check_not_released(access.contest_as(db, user, contest_id, :organiser))
  if job is :shearer {
    fail calls.invalid("A shearer is entered, and not appointed.")
  }

  rank = posts.rank_of_account(tx, user_id)
  if job is :organiser and rank < Role.organiser.rank() {
    fail calls.invalid("An admin has to make them an organiser first, under People.")
  }

  posts.give(edit db, contest_id, user_id, job)
  finals.scratch_account(edit db, contest_id, user_id)
}

// Whatever they've entered stays, and their successor can correct it.
export mutation stand_down(
  user: User,
  edit db: State,
  edit tx: Tx,
  contest_id: Text,
  seen: Seen<Official>,
) {
  stages.check_not_released(access.contest_as(db, user, contest_id, :organiser))
  current = official(db, tx.members, user, contest_id, seen.value.user_id) else return
  seen.check_unchanged(current)
  if current.is_me {
    fail calls.invalid("Only another organiser can stand you down.")
  }

  posts.end(edit db, contest_id, current.user_id)
}

// Lets an admin rescue a contest whose organiser has gone.
export mutation step_in(user: User, edit db: State, contest_id: Text) {
  stages.check_not_released(access.contest_as_admin(db, user, contest_id))
  posts.give(edit db, contest_id, user.id, :organiser)
  finals.scratch_account(edit db, contest_id, user.id)
}
