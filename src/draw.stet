// Starting the shearing, which draws each shearer's pen.
import calls
import server/backend { After, Request, Tx, User }
import server/members { Members }
import server/private_rows { Private }
import ../share/contest { Job }
import ./access
import ./posts
import ./stages
import ./state { Contest, Pen, State, database }

// What the organiser still has to do before shearing can start.
export query still_needed(request: Request, user: User, contest_id: Text) -> List<Job> {
  accounts = database.members()
  database.read(request, db => still_needed_in(user, db, accounts, contest_id))
}

// A query can't take both the State and the accounts, so src/secrecy.stet's proof is of this.
pub fn still_needed_in(user: User, db: State, accounts: Members, contest_id: Str) -> List<Job> {
  _ = access.any_contest(db, user, contest_id)
  unfilled_jobs(db, accounts, contest_id)
}

const marking_jobs = [Job.timekeeper, Job.board_judge, Job.pen_judge]

fn unfilled_jobs(db: State, accounts: Members, contest_id: Str) -> List<Job> {
  var unfilled = marking_jobs.filter(job => {
    not posts.holders(db, contest_id, job).any(id => posts.has_working_account(accounts, id))
  })

  // Everyone sees who the finalists are, so with just one the pen judge would know whose pen it is.
  fewest = if db.finals.has(contest_id) { 2 } else { 1 }
  if db.entries.count_under(contest_id) < fewest { unfilled.push(:shearer) }
  unfilled
}

// A transaction can't draw a random number, so the shuffle comes first.
export mutation start(_user: User, contest_id: Text) -> After<Start, ()> {
  After(Start { contest_id, numbers: shuffled_numbers() })
}

data Start { contest_id: Text, numbers: List<Int> }

Start is backend.Change {
  fn save(self, user: User, edit db: State, edit tx: Tx) {
    saved = access.contest_as(db, user, @contest_id, :organiser)
    stages.check_entries_open(saved)
    if unfilled_jobs(db, tx.members, @contest_id).first() is some(job) {
      if job is :shearer and db.finals.has(@contest_id) {
        fail calls.invalid("A final can't start without two finalists.")
      }

      is_vacant = posts.holders(db, @contest_id, job).is_empty()
      proviso = if is_vacant { "" } else { " whose account is enabled" }
      fail calls.invalid("Shearing can't start without {job.noun}{proviso}.")
    }

    db.contests.put(@contest_id, Contest { ..saved, stage: :shearing })
    entry_ids = entered_ids(db, @contest_id)
    prove if (old db).is_every_draw_whole() { db.awaits_pens(@contest_id, entry_ids) }
    give_pens(edit db, @contest_id, entry_ids, @numbers)
  }
}

fn entered_ids(db: State, contest_id: Str) -> List<Text> {
  claim every id: Text {
    result.has(id) == (db.entries.row((contest_id, id)) is not none)
  }

  claim every j in 0..result.size {
    every i in 0..j { result[i] != result[j] }
  }

  db.entries.all().under(contest_id).keys().map(key => key.1)
}

// There are far more than are needed, so those that are drawn say nothing about the order of
// shearing.
pub fn shuffled_numbers() -> List<Int> {
  var numbers = List.filled_by(900, i => 100 + i)
  for last in reverse 1..numbers.size { numbers.swap(last, Random.below(last + 1)) }
  numbers
}

pub fn give_pens(edit db: State, contest_id: Str, entry_ids: [Text], numbers: [Int]) {
  claim adds_pens_for(old db, db, contest_id, entry_ids)
  claim if (old db).awaits_pens(contest_id, entry_ids) { db.is_every_draw_whole() } by {
    new_pens_make_it_whole(old db, db, contest_id, entry_ids)
  }

  var free = numbers.filter(number => not db.draw.has((contest_id, number)))
  for at, entry_id in entry_ids {
    invariant adds_pens_for(old db, db, contest_id, entry_ids[..at])

    number = free.pop() else panic("there are more numbers than a contest has shearers")
    db.draw.insert((contest_id, number), Private(contest_id, copy entry_id))
    db.pens.put((contest_id, number), Pen {})
  }
}

// Each of these entries has one new pen, and nothing else has changed.
spec fn adds_pens_for(before: State, after: State, contest_id: Str, entry_ids: [Text]) -> Bool {
  are_distinct = every j in 0..entry_ids.size {
    every i in 0..j { entry_ids[i] != entry_ids[j] }
  }

  each_has_one = every id in entry_ids {
    any number: Int { after.is_pen_of(contest_id, number, id) }
  }

  none_has_two = every first: Int, second: Int {
    if first != second
        and before.draw.row((contest_id, first)) is none
        and before.draw.row((contest_id, second)) is none
        and after.drawn_for(contest_id, first) is some(id) {
      after.drawn_for(contest_id, second) != id
    }
  }

  others_stay = every owner: Text, number: Int {
    key = (owner, number)
    if after.draw.row(key) != before.draw.row(key) or after.pens.row(key) != before.pens.row(key) {
      owner == contest_id
        and before.draw.row(key) is none
        and after.pens.row(key) == Pen { is_empty: false }
        and any id in entry_ids { after.is_pen_of(contest_id, number, id) }
    }
  }

  each_has_one
    and (none_has_two or not are_distinct)
    and others_stay
    and identical(after, State { ..before, draw: after.draw, pens: after.pens })
}

proof fn new_pens_make_it_whole(before: State, after: State, contest_id: Str, entry_ids: [Text]) {
  require before.awaits_pens(contest_id, entry_ids)
  require adds_pens_for(before, after, contest_id, entry_ids)
  claim after.is_every_draw_whole()
}
