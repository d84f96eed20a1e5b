// Who shears in which heat and on which stand, for shearers and spectators.
import server/backend { User }
import ./access { Starter }
import ./state { State }

pub data StartList { starters: List<Starter>, my_entry_id: Text? }

export query of(user: User, db: State, contest_id: Text) -> StartList {
  StartList {
    starters: access.starters(db, user, contest_id),
    my_entry_id: access.own_entry_id(db, user, contest_id),
  }
}
