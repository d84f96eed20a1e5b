// A proof that the pen judge works blind. Nothing calls it.
import server/backend { User }
import server/private_rows { Private }
import server/store
import ./pen_judging
import ./results
import ./state { State }

// Until release, replacing the whole draw makes no difference to the pen judge's sheet, or to the
// progress and the results that they're sent.
pub fn draw_is_hidden(
  edit db: State,
  user: User,
  contest_id: Text,
  take other_draw: store.Table<(Text, Int), Private<Text>>,
) -> Bool fails nothing {
  claim result

  if db.job_of(contest_id, user.id) != :pen_judge or db.stage_of(contest_id) == :released {
    return true
  }

  before = replies(db, user, contest_id)
  db.draw = other_draw
  before == replies(db, user, contest_id)
}

data Replies {
  sheet: List<pen_judging.PenLine>,
  progress: results.Progress,
  visible: results.Results,
}

fn replies(db: State, user: User, contest_id: Text) -> Replies? {
  Replies {
    sheet: pen_judging.sheet(user, db, contest_id) catch _ { return none },
    progress: results.progress(user, db, contest_id) catch _ { return none },
    visible: results.visible(user, db, contest_id) catch _ { return none },
  }
}
