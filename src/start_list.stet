// Who shears in which heat and on which stand, for shearers and spectators.
import server/backend { User }
import ./access
import ./heats { Starter }
import ./state { State }
import ./timekeeping

pub data StartList { starters: List<Starter>, my_entry_id: Text? }

export query of(user: User, db: State, contest_id: Text) -> StartList {
  // Anyone who is signed in gets it, apart from a pen judge before the results are out.
  spec is_judge = db.posts.row((contest_id, user.id))?.job == :pen_judge
  claim succeeds
    == (db.contests.row(contest_id) is some(saved) and (saved.stage is :released or not is_judge))

  claim if succeeds { heats.lists_each_entry_once(db, contest_id, result.starters) }

  claim if succeeds {
    heats.gives_early_entries_a_stand_each(db, contest_id, result.starters)
  }

  claim if succeeds {
    match result.my_entry_id {
      some(id) => access.is_own_entry(db, user, contest_id, id)
      none => every id: Text { not access.is_own_entry(db, user, contest_id, id) }
    }
  }

  StartList {
    starters: access.starters(db, user, contest_id),
    my_entry_id: access.own_entry_id(db, user, contest_id),
  }
}

// Whoever is on the timekeeper's sheet is on the start list, in the same heat and on the same
// stand.
pub fn agrees_with_sheet(
  db: State,
  contest_id: Text,
  reader: User,
  timekeeper: User,
) -> ProofOnly<Bool> fails nothing {
  claim result

  listed = of(reader, db, contest_id) catch _ { return proof_only(true) }
  sheet = timekeeping.sheet(timekeeper, db, contest_id) catch _ { return proof_only(true) }
  proof_only(
    sheet.all(line => listed.starters.any(it => it.slot == line.slot and not it.is_withdrawn))
  )
}
