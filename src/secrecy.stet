// Proofs that the judges work blind, and that a shearer learns only their own marks. Each changes a
// secret and compares what someone is sent, including any refusal. Nothing calls them.
import calls { Edit }
import server/backend { Staff, Tx, User }
import server/members { Members }
import server/private_rows { Private }
import server/store
import ../share/marks { FaultCount, Reading, RunTime }
import ./board_judging
import ./contests
import ./draw
import ./entries
import ./officials
import ./pen_judging
import ./people
import ./results
import ./rounds
import ./start_list
import ./state { Clocked, State }
import ./timekeeping

// Something that could have been otherwise.
pub type Secret =
  | draw(store.Table<(Text, Int), Private<Text>>)
  | shearers(State)
  | time(entry_id: Text, clocked: Clocked)
  | board_count(entry_id: Text, faults: FaultCount)
  | pen_count(number: Int, faults: FaultCount)
  | judged_pens(store.Table<(Text, Int), FaultCount>)
  | rival_marks(entry_id: Text, clocked: Clocked?, faults: FaultCount?)

pub data Trial { db: State, user: User, contest_id: Text, secret: Secret }

// Whether anyone but an organiser gets the same reply or refusal either way.
fn Trial.is_kept_by<T, E>(self, request: fn(edit State, User, Text) -> T fails E) -> ProofOnly<Bool>
    fails nothing {
  job = @db.job_of(@contest_id, @user.id)
  is_released = @db.contests.get(@contest_id)?.stage == :released
  if is_released or job == :organiser { return proof_only(true) }

  changed = with_secret(copy @db, @contest_id, @user.id, @secret)
  has_same_outcome(copy @db, changed, (edit it) => request(edit it, @user, @contest_id))
}

// Leaves alone whatever this user may know.
fn with_secret(take db: State, contest_id: Str, user_id: Str, secret: Secret) -> State {
  job = db.job_of(contest_id, user_id)
  if secret is :time(id, _) | :board_count(id, _) | :rival_marks(id, _, _) {
    if job == :shearer and db.entries.get((contest_id, id))?.user_id == user_id { return db }
  }

  match secret {
    :draw(other) => db.draw = copy other
    // Who is entered, and which of them withdrew or came late. `db.pens` stays as it is, since the
    // pen judge does see that a pen has come or gone.
    :shearers(other) => if job == :pen_judge {
      db.entries = copy other.entries
      db.draw = copy other.draw
      db.timings = copy other.timings
      db.board_faults = copy other.board_faults
    }
    // Anyone may know how many marks are in, so these three only correct one.
    :time(id, clocked) => if job != :timekeeper and db.timings.has((contest_id, id)) {
      db.timings.put((contest_id, id), clocked)
    }
    :board_count(id, faults) => if job != :board_judge and db.board_faults.has((contest_id, id)) {
      db.board_faults.put((contest_id, id), faults)
    }
    :pen_count(number, faults) => if job != :pen_judge and db.pen_faults.has((contest_id, number)) {
      db.pen_faults.put((contest_id, number), faults)
    }
    // These two also change which marks are in, such as whether a shearer's own pen is judged.
    :judged_pens(other) => if job == :shearer { db.pen_faults = copy other }
    :rival_marks(id, clocked, faults) => if job == :shearer {
      db.timings.remove((contest_id, id))
      db.board_faults.remove((contest_id, id))
      if clocked is some(saved) { db.timings.put((contest_id, id), saved) }
      if faults is some(saved) { db.board_faults.put((contest_id, id), saved) }
    }
  }

  db
}

type Outcome<T, E> = replied(T) | refused(E)

fn has_same_outcome<T, E>(
  take db: State,
  take changed: State,
  request: fn(edit State) -> T fails E,
) -> ProofOnly<Bool> fails nothing {
  (first, second) = (outcome_of(db, request), outcome_of(changed, request))
  proof_only(identical(first, second))
}

fn outcome_of<T, E>(take db: State, request: fn(edit State) -> T fails E) -> Outcome<T, E> {
  // allow(lost-edit): only the reply is compared.
  reply = request(edit db) catch refusal { return :refused(refusal) }
  :replied(reply)
}

// ## Every query about a contest, and every save of a mark

pub fn contest_list(trial: Trial) -> ProofOnly<Bool> fails nothing {
  claim result

  trial.is_kept_by((edit db, user, _) => contests.list(user, db))
}

pub fn one_contest(trial: Trial) -> ProofOnly<Bool> fails nothing {
  claim result

  trial.is_kept_by((edit db, user, id) => contests.one(user, db, id))
}

pub fn official_list(trial: Trial, accounts: Members) -> ProofOnly<Bool> fails nothing {
  claim result

  trial.is_kept_by((edit db, user, id) => officials.list_in(user, db, accounts, id))
}

pub fn still_needed(trial: Trial, accounts: Members) -> ProofOnly<Bool> fails nothing {
  claim result

  if trial.secret is :shearers(_) { return proof_only(true) }  // It says whether there are any.
  trial.is_kept_by((edit db, user, id) => draw.still_needed_in(user, db, accounts, id))
}

pub fn progress(trial: Trial) -> ProofOnly<Bool> fails nothing {
  claim result

  // It counts the shearers, and the marks that are in.
  if trial.secret is :shearers(_) | :judged_pens(_) | :rival_marks(_, _, _) {
    return proof_only(true)
  }

  trial.is_kept_by((edit db, user, id) => results.progress(user, db, id))
}

pub fn visible_results(trial: Trial) -> ProofOnly<Bool> fails nothing {
  claim result

  trial.is_kept_by((edit db, user, id) => results.visible(user, db, id))
}

// A final's pen judge has its list of shearers, so theirs mustn't show which one withdrew.
pub fn progress_in_a_final(trial: Trial) -> ProofOnly<Bool> fails nothing {
  claim result

  is_blind = trial.db.finals.has(trial.contest_id)
    and trial.db.stage_of(trial.contest_id) == :shearing
    and trial.db.job_of(trial.contest_id, trial.user.id) == :pen_judge
  if not is_blind { return proof_only(true) }
  trial.is_kept_by((edit db, user, id) => results.progress(user, db, id))
}

// These two may be asked of any round, and not just the one that has the secret.
pub fn round_list(trial: Trial, round_id: Text) -> ProofOnly<Bool> fails nothing {
  claim result

  trial.is_kept_by((edit db, user, _) => rounds.list(user, db, round_id))
}

pub fn qualifier_list(trial: Trial, round_id: Text) -> ProofOnly<Bool> fails nothing {
  claim result

  trial.is_kept_by((edit db, user, _) => rounds.qualifiers(user, db, round_id))
}

pub fn overall_list(trial: Trial) -> ProofOnly<Bool> fails nothing {
  claim result

  trial.is_kept_by((edit db, user, id) => rounds.overall_list(user, db, id))
}

pub fn entry_list(trial: Trial) -> ProofOnly<Bool> fails nothing {
  claim result

  trial.is_kept_by((edit db, user, id) => entries.list(user, db, id))
}

pub fn my_slot(trial: Trial) -> ProofOnly<Bool> fails nothing {
  claim result

  trial.is_kept_by((edit db, user, id) => entries.my_slot(user, db, id))
}

pub fn starter_list(trial: Trial) -> ProofOnly<Bool> fails nothing {
  claim result

  trial.is_kept_by((edit db, user, id) => start_list.of(user, db, id))
}

pub fn time_sheet(trial: Trial) -> ProofOnly<Bool> fails nothing {
  claim result

  trial.is_kept_by((edit db, user, id) => timekeeping.sheet(user, db, id))
}

pub fn board_sheet(trial: Trial) -> ProofOnly<Bool> fails nothing {
  claim result

  trial.is_kept_by((edit db, user, id) => board_judging.sheet(user, db, id))
}

pub fn pen_sheet(trial: Trial) -> ProofOnly<Bool> fails nothing {
  claim result

  trial.is_kept_by((edit db, user, id) => pen_judging.sheet(user, db, id))
}

pub fn saved_time(
  trial: Trial,
  entry_id: Text,
  change: Edit<Reading?>,
  run_id: Int?,
) -> ProofOnly<Bool> fails nothing {
  claim result

  trial.is_kept_by(
    (edit db, user, id) => timekeeping.record(user, edit db, id, entry_id, change, run_id)
  )
}

pub fn time_taken_back(trial: Trial, entry_id: Text, run_id: Int, time: RunTime) -> ProofOnly<Bool>
    fails nothing {
  claim result

  trial.is_kept_by(
    (edit db, user, id) => timekeeping.take_back(user, edit db, id, entry_id, run_id, time)
  )
}

pub fn saved_board_count(trial: Trial, entry_id: Text, change: Edit<FaultCount?>) -> ProofOnly<Bool>
    fails nothing {
  claim result

  trial.is_kept_by((edit db, user, id) => board_judging.record(user, edit db, id, entry_id, change))
}

pub fn saved_pen_count(trial: Trial, number: Int, change: Edit<FaultCount?>) -> ProofOnly<Bool>
    fails nothing {
  claim result

  trial.is_kept_by((edit db, user, id) => pen_judging.record(user, edit db, id, number, change))
}

// ## People

// Whether a pen judge, even one who has stood down, gets the same reply or refusal whoever has been
// entered. An entry gives its account the job of shearer, so everyone else's jobs may differ too.
//
// This can't be a Trial. One of those leaves the jobs alone, since a contest's own queries may show
// its officials, and it counts a judge who has stood down as an onlooker.
fn hides_shearers<T, E>(
  db: State,
  other: State,
  contest_id: Str,
  judge_id: Str,
  request: fn(edit State) -> T fails E,
) -> ProofOnly<Bool> fails nothing {
  is_judging = db.stage_of(contest_id) is some(:entries_open | :shearing)
    and db.posts.get((contest_id, judge_id))?.job == :pen_judge
    and other.posts.get((contest_id, judge_id))?.job == :pen_judge
  if not is_judging { return proof_only(true) }

  var changed = copy other
  changed.contests = copy db.contests
  changed.names = copy db.names
  has_same_outcome(copy db, changed, request)
}

pub fn people_list(
  db: State,
  other: State,
  contest_id: Text,
  staff: Staff,
  accounts: Members,
) -> ProofOnly<Bool> fails nothing {
  claim result

  hides_shearers(db, other, contest_id, staff.id, (edit it) => people.list_in(staff, it, accounts))
}

pub fn deleted_invitation(
  db: State,
  other: State,
  contest_id: Text,
  staff: Staff,
  tx: Tx,
  id: Text,
) -> ProofOnly<Bool> fails nothing {
  claim result

  hides_shearers(db, other, contest_id, tx.user_id, (edit it) => {
    var change = copy tx

    // allow(lost-edit): only the reply is compared.
    people.withdraw(staff, edit it, edit change, id)
  })
}
