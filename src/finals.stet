// Making a final from a released round, and keeping its entries in step with who qualifies.
import calls
import server/backend { Tx, User }
import ../share/contest { Details, Format }
import ./access
import ./posts
import ./qualifying { Final, Qualifier }
import ./roles { Role }
import ./stages
import ./standings
import ./state { Contest, Post, State }

// `cut` is how many go through.
export mutation create(
  user: User,
  edit db: State,
  edit tx: Tx,
  contest_id: Text,
  details: Details,
  cut: Int,
) -> Text {
  earlier = access.contest_as(db, user, contest_id, :organiser)
  if earlier.stage is not :released {
    fail calls.invalid("A final can only be made once the results have been released.")
  }

  if db.final_after(contest_id) is not none {
    fail calls.invalid("This round already has a final.")
  }

  ranked = ranked_in(db, user, contest_id, earlier.details.format, cut)
  if ranked.size < 2 {
    fail calls.invalid("A final needs two shearers who were ranked.")
  }

  if not (2 <= cut <= ranked.size) {
    fail calls.invalid("From 2 to {ranked.size} can go through.", field: "cut")
  }

  id = tx.new_id()
  if db.finals.has(id) or db.entries.count_under(id) > 0 or db.posts.count_under(id) > 0 {
    panic("a new id already has rows")
  }

  var qualifiers = Map<Text, Qualifier>()
  for qualifier in take ranked { qualifiers[tx.new_id()] = qualifier }
  db.contests.insert(id, Contest { details })
  keep_officials(edit db, tx, contest_id, id)
  save(edit db, id, Final { earlier_id: contest_id, cut, qualifiers })
  id
}

// In order of place, and then of entry, which is the order of the heats and stands.
fn ranked_in(db: State, user: User, contest_id: Str, format: Format, cut: Int) -> List<Qualifier> {
  cards = access.visible_standings(db, user, contest_id).map(row => row.card)
  field = standings.runs_of(cards)
  ranked = cards.filter_map(card => {
    entry = db.entries.get((contest_id, card.entry_id)) else panic("each card is an entry's")
    qualifying.of(format, field, cut, card, entry)
  })

  ranked.sorted_by(it => (it.place, it.earlier_entry_id[..]))
}

// It's those whom the organiser could appoint today, so not a demoted organiser.
fn keep_officials(edit db: State, tx: Tx, earlier_id: Str, final_id: Str) {
  require earlier_id != final_id
  claim only_copies_jobs(old db, db, earlier_id, final_id)

  for (_, user_id) in db.posts.all().under(earlier_id).keys() {
    job = db.job_of(earlier_id, user_id) else continue
    member = tx.members.get(user_id) else continue
    is_demoted = job is :organiser and member.role < Role.organiser.rank()
    if job is not :shearer and not member.disabled and not is_demoted {
      db.posts.insert((final_id, user_id), Post { job })
    }
  }
}

spec fn only_copies_jobs(before: State, after: State, earlier_id: Str, final_id: Str) -> Bool {
  identical(after, State { ..before, posts: after.posts }) and every owner: Text, user_id: Text {
    if after.posts.row((owner, user_id)) != before.posts.row((owner, user_id)) {
      owner == final_id
        and before.posts.row((owner, user_id)) is none
        and after.posts.row((owner, user_id))?.job == before.job_of(earlier_id, user_id)
    }
  }
}

export mutation set_scratched(
  user: User,
  edit db: State,
  contest_id: Text,
  entry_id: Text,
  is_scratched: Bool,
) {
  stages.check_entries_open(access.contest_as(db, user, contest_id, :organiser))
  var final = access.any_final(db, user, contest_id)
  qualifier = final.qualifiers.get(entry_id) else fail calls.not_found("That shearer isn't listed.")
  if is_scratched {
    final.scratched.add(entry_id)
  } else {
    if qualifier.user_id is some(user_id)
        and db.job_of(contest_id, user_id) is some(job)
        and job is not :shearer {
      fail calls.invalid("{qualifier.name} is {job.noun} here, so can't be restored.")
    }

    final.scratched.swap_remove(entry_id)
  }

  save(edit db, contest_id, final)
}

// For someone who pulls out or takes a job. It does nothing unless they're on the list of a final
// that hasn't started.
pub fn scratch_account(edit db: State, contest_id: Str, user_id: Str) {
  if db.stage_of(contest_id) != :entries_open { return }
  var final = db.finals.get(contest_id) else return
  id = final.id_for_account(user_id) else return
  final.scratched.add(id)
  save(edit db, contest_id, final)
}

// Saves the list, and gives an entry and the job of shearer to just its finalists.
fn save(edit db: State, final_id: Str, final: Final) {
  proved require db.stage_of(final_id) == :entries_open
  claim only_moves_qualifiers(old db, db, final_id, final)
  claim if succeeds
      and (old db).is_every_final_exact()
      and has_only_qualifiers(old db, final_id, final) {
    db.is_every_final_exact()
  }

  db.finals.put(final_id, final)
  for id, qualifier in final.qualifiers {
    invariant only_moves_qualifiers(old db, db, final_id, final)
    invariant every other, _ in final.qualifiers {
      if _rest.has(other) {
        db.entries.row((final_id, other)) == (old db).entries.row((final_id, other))
      } else {
        db.entries.has((final_id, other)) == final.is_finalist(other)
      }
    }

    match (db.entries.has((final_id, id)), final.is_finalist(id)) {
      (false, true) => {
        if qualifier.user_id is some(user_id) { posts.give(edit db, final_id, user_id, :shearer) }
        db.entries.insert((final_id, id), qualifier.entry())
      }
      (true, false) => {
        if qualifier.user_id is some(user_id) {
          if db.job_of(final_id, user_id) != :shearer { panic("a finalist is a shearer") }
          posts.end(edit db, final_id, user_id)
        }

        db.entries.remove((final_id, id))
      }
      else => {}
    }
  }
}

spec fn has_only_qualifiers(db: State, final_id: Str, final: Final) -> Bool {
  every id: Text {
    if db.entries.row((final_id, id)) is some(entry) {
      final.qualifiers.get(id) is some(qualifier)
        and entry.name == qualifier.name
        and entry.user_id == qualifier.user_id
    }
  }
}

// The list is saved, and nothing else has changed but its shearers' entries and jobs.
spec fn only_moves_qualifiers(before: State, after: State, final_id: Str, final: Final) -> Bool {
  entries_come_or_go = every owner: Text, id: Text {
    (was, now) = (before.entries.row((owner, id)), after.entries.row((owner, id)))
    if now != was {
      owner == final_id
        and final.qualifiers.get(id) is some(qualifier)
        and (now is none or (was is none and now == qualifier.entry()))
    }
  }

  other_jobs_stay = every owner: Text, user_id: Text {
    (was, now) = (before.posts.row((owner, user_id)), after.posts.row((owner, user_id)))
    if now != was {
      owner == final_id
        and (was?.job else :shearer) == :shearer
        and (now?.job else :shearer) == :shearer
    }
  }

  entries_come_or_go
    and other_jobs_stay
    and after.finals.row(final_id) is some(saved)
    and identical(saved, final)
    and after.finals.differs_only_at(before.finals, final_id)
    and identical(after, State {
      ..before,
      finals: after.finals,
      entries: after.entries,
      posts: after.posts,
    })
}

pub fn check_is_not_final(db: State, contest_id: Str) {
  if db.finals.has(contest_id) {
    fail calls.invalid("A final is only for those who qualified, under the names that they had.")
  }
}
