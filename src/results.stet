// The standings, and their release.
import calls { Seen }
import server/backend { User }
import ./access
import ./stages
import ./standings { Card, Standing }
import ./state { Contest, State }

// How many shearers there are, and how many of each part are in. Everyone may know this, so it
// doesn't say how many have all three, which would hint at whose pen was just judged.
pub data Progress { shearers: Int, times: Int?, boards: Int?, pens: Int }

export query progress(user: User, db: State, contest_id: Text) -> Progress {
  _ = access.any_contest(db, user, contest_id)
  entries = db.entries.all().under(contest_id).to_list().filter(row => not row.1.is_withdrawn)
  pens = db.pens.all().under(contest_id).to_list().filter(row => not row.1.is_empty)
  judged = pens.count(row => db.pen_faults.has(row.0))
  if access.sees_only_pens(db, user, contest_id) {
    return Progress { shearers: pens.size, times: none, boards: none, pens: judged }
  }

  Progress {
    shearers: entries.size,
    times: entries.count(row => db.timings.has(row.0)),
    boards: entries.count(row => db.board_faults.has(row.0)),
    pens: judged,
  }
}

pub data Results { standings: List<Standing>, my_entry_id: Text? }

// As much of the standings as this person may see, which may be none of them.
export query visible(user: User, db: State, contest_id: Text) -> Results {
  claim succeeds == db.contests.has(contest_id)
  claim if succeeds {
    result.standings == access.visible_standings(db, user, contest_id)
  }

  Results {
    standings: access.visible_standings(db, user, contest_id),
    my_entry_id: access.own_entry_id(db, user, contest_id),
  }
}

// This can't be undone, so it's refused if any mark has changed since the organiser looked.
export mutation release(user: User, edit db: State, contest_id: Text, seen: Seen<List<Card>>) {
  saved = access.contest_as(db, user, contest_id, :organiser)
  stages.check_shearing(saved)
  current = access.visible_standings(db, user, contest_id)
  seen.check_unchanged(
    current.map(it => it.card),
    message: "The standings have just changed. Check them, and then release them.",
  )
  if current.all(it => it.placing is none) {
    fail calls.invalid("Nobody has all three parts yet, so there are no results to release.")
  }

  db.contests.put(contest_id, Contest { ..saved, stage: :released })
}
