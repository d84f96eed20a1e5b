// Making a final from a released round, and keeping its entries in step with who qualifies.
import calls
import server/backend { Staff, Tx, User }
import ../share/contest { Details, Format }
import ./access
import ./margins
import ./posts
import ./qualifying { Final, Qualifier }
import ./roles { Role }
import ./standings
import ./state { Contest, Post, State }

// `cut` is how many go through.
export mutation create(
  user: User,
  edit db: State,
  edit tx: Tx,
  contest_id: Text,
  details: Details,
  cut: Int,
) -> Text {
  earlier = access.contest_as(db, user, contest_id, :organiser)
  if earlier.stage is not :released {
    fail calls.invalid("A final can only be made once the results have been released.")
  }

  if db.final_after(contest_id) is not none {
    fail calls.invalid("This round already has a final.")
  }

  ranked = ranked_in(db, user, contest_id, earlier.details.format, cut)
  if ranked.size < 2 {
    fail calls.invalid("A final needs two shearers who were ranked.")
  }

  if not (2 <= cut <= ranked.size) {
    fail calls.invalid("From 2 to {ranked.size} can go through.", field: "cut")
  }

  id = tx.new_id()
  var qualifiers = Map<Text, Qualifier>()
  for qualifier in take ranked { qualifiers[tx.new_id()] = qualifier }
  db.contests.insert(id, Contest { details })
  db.finals.insert(id, Final { earlier_id: contest_id, cut, qualifiers })
  keep_officials(edit db, tx, contest_id, id)
  enter_finalists(edit db, id)
  id
}

// In order of place, and then of entry, which is the order of the heats and stands.
fn ranked_in(db: State, user: User, contest_id: Str, format: Format, cut: Int) -> List<Qualifier> {
  rows = access.visible_standings(db, user, contest_id)
  field = standings.runs_of(rows.map(row => row.card))
  ranked = rows.filter_map(row => {
    (run, place) = (try row.card.run(), try row.placing?.place)
    entry = db.entries.get((contest_id, row.card.entry_id)) else panic("each card is an entry's")
    Qualifier {
      earlier_entry_id: row.card.entry_id,
      name: entry.name,
      user_id: entry.user_id,
      place,
      tenths_needed: if place > cut {
        margins.tenths_to_reach(format, run, field, cut)
      } else {
        none
      },
    }
  })

  ranked.sorted_by(it => (it.place, it.earlier_entry_id[..]))
}

// It's those whom the organiser could appoint today, so not a demoted organiser.
fn keep_officials(edit db: State, tx: Tx, earlier_id: Str, final_id: Str) {
  for (_, user_id) in db.posts.all().under(earlier_id).keys() {
    job = db.job_of(earlier_id, user_id) else continue
    member = tx.members.get(user_id) else continue
    is_demoted = job is :organiser and member.role < Role.organiser.rank()
    if job is not :shearer and not member.disabled and not is_demoted {
      db.posts.insert((final_id, user_id), Post { job })
    }
  }
}

fn enter_finalists(edit db: State, final_id: Str) {
  final = db.finals.get(final_id) else panic("only a final has finalists")
  for id, qualifier in final.qualifiers {
    if not final.is_finalist(id) { continue }
    if qualifier.user_id is some(user_id) { posts.give(edit db, final_id, user_id, :shearer) }
    db.entries.insert((final_id, id), qualifier.entry())
  }
}

pub fn check_is_not_final(db: State, contest_id: Str) {
  if db.finals.has(contest_id) {
    fail calls.invalid("A final is only for those who qualified, under the names that they had.")
  }
}
