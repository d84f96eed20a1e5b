// Starting the shearing, which draws each shearer's pen.
import calls
import random
import server/backend { After, Tx, User }
import server/private_rows { Private }
import ../share/contest { Job }
import ./access
import ./stages
import ./state { Contest, Pen, State }

// What the organiser still has to do before shearing can start.
export query still_needed(user: User, db: State, contest_id: Text) -> List<Job> {
  _ = access.any_contest(db, user, contest_id)
  unfilled_jobs(db, contest_id)
}

fn unfilled_jobs(db: State, contest_id: Str) -> List<Job> {
  posts = db.posts.all().under(contest_id).values()
  var unfilled = [Job.timekeeper, Job.board_judge, Job.pen_judge].filter(
    job => not posts.any(post => post.is_active and post.job == job)
  )
  if db.entries.count_under(contest_id) == 0 { unfilled.push(:shearer) }
  unfilled
}

// A transaction can't draw a random number, so it's given a seed.
export mutation start(_user: User, contest_id: Text) -> After<Start, ()> {
  After(Start { contest_id, seed: new_seed() })
}

data Start { contest_id: Text, seed: Int }

Start is backend.Change {
  fn save(self, user: User, edit db: State, edit _tx: Tx) {
    saved = access.contest_as(db, user, @contest_id, :organiser)
    stages.check_entries_open(saved)
    if unfilled_jobs(db, @contest_id).first() is some(job) {
      fail calls.invalid("Shearing can't start without {job.noun}.")
    }

    give_pens(
      edit db,
      @contest_id,
      db.entries.all().under(@contest_id).keys().map(key => key.1),
      @seed,
    )
    db.contests.put(@contest_id, Contest { ..saved, stage: :shearing })
  }
}

pub fn new_seed() -> Int { Random.below(1 << 52) }

// The numbers come from far more than are needed, so they say nothing about the order of shearing.
pub fn give_pens(edit db: State, contest_id: Str, entry_ids: [Text], seed: Int) {
  var free = List<Int>()
  for number in 100..=999 {
    if not db.draw.has((contest_id, number)) { free.push(number) }
  }

  var rng = random.new(seed)
  rng.shuffle(edit free)
  for entry_id in entry_ids {
    number = free.pop() else panic("there are more numbers than a contest has shearers")
    db.draw.insert((contest_id, number), Private(contest_id, copy entry_id))
    db.pens.put((contest_id, number), Pen {})
  }
}
