// Who is shearing in a contest.
import calls { Edit, Seen }
import fields
import unicode
import server/backend { Tx, User }
import ./access
import ./account { UserName }
import ./posts
import ./stages
import ./state { Entry, State }

// Every shearer is compared with every other after each save, which this keeps quick.
const max_entries = 200

pub data Entrant { key id: Text, name: UserName, has_account: Bool }

pub Entrant is fields.Fields

fn entrant(id: Str, entry: Entry) -> Entrant {
  Entrant { id, name: entry.name, has_account: entry.user_id is not none }
}

// The organiser's list, in order of entry.
export query list(user: User, db: State, contest_id: Text) -> List<Entrant> {
  _ = access.contest_as(db, user, contest_id, :organiser)
  db.entries.all().under(contest_id).map(row => entrant(row.key().1, row.value()))
}

// A shearer needs no account, unless they want to follow their own score.
export mutation add(
  user: User,
  edit db: State,
  edit tx: Tx,
  contest_id: Text,
  name: UserName,
  user_id: Text?,
) {
  stages.check_not_released(access.contest_as(db, user, contest_id, :organiser))
  if user_id is some(id) { _ = posts.rank_of_account(tx, id) }
  insert(edit db, edit tx, contest_id, Entry { name, user_id })
}

export mutation enter_myself(user: User, edit db: State, edit tx: Tx, contest_id: Text) {
  stages.check_entries_open(access.any_contest(db, user, contest_id))
  name = db.names.get(user.id) else panic("every account has a name")
  insert(edit db, edit tx, contest_id, Entry { name, user_id: user.id })
}

export mutation rename(
  user: User,
  edit db: State,
  contest_id: Text,
  entry_id: Text,
  change: Edit<UserName>,
) -> UserName {
  stages.check_not_released(access.contest_as(db, user, contest_id, :organiser))
  saved = find(db, contest_id, entry_id)
  name = change.over(saved.name)
  if not is_same_name(name, saved.name) { check_name_is_free(db, contest_id, name) }
  db.entries.put((contest_id, entry_id), Entry { ..saved, name })
  name
}

export mutation remove(user: User, edit db: State, contest_id: Text, seen: Seen<Entrant>) {
  stages.check_entries_open(access.contest_as(db, user, contest_id, :organiser))
  id = seen.value.id
  seen.check_unchanged(entrant(id, find(db, contest_id, id)))
  delete(edit db, contest_id, id)
}

export mutation pull_out(user: User, edit db: State, contest_id: Text) {
  stages.check_entries_open(access.contest_as(db, user, contest_id, :shearer))
  if access.own_entry_id(db, user, contest_id) is some(id) { delete(edit db, contest_id, id) }
}

pub fn find(db: State, contest_id: Str, entry_id: Str) -> Entry {
  db.entries.get((contest_id, entry_id)) else fail calls.not_found("That shearer isn't entered.")
}

fn insert(edit db: State, edit tx: Tx, contest_id: Str, take entry: Entry) {
  if entry.user_id is some(user_id) { posts.give(edit db, contest_id, user_id, :shearer) }
  if db.entries.count_under(contest_id) >= max_entries {
    fail calls.invalid("This contest is full, with {max_entries} shearers.")
  }

  check_name_is_free(db, contest_id, entry.name)
  db.entries.insert((contest_id, tx.new_id()), entry)
}

fn delete(edit db: State, contest_id: Str, entry_id: Str) {
  if find(db, contest_id, entry_id).user_id is some(user_id) {
    posts.end(edit db, contest_id, user_id)
  }

  db.entries.remove((contest_id, entry_id))
}

// The officials have only the name to tell shearers apart by.
fn check_name_is_free(db: State, contest_id: Str, name: Str) {
  if db.entries.all().under(contest_id).values().any(it => is_same_name(it.name, name)) {
    fail calls.invalid(
      "{name} is already entered. To enter a namesake, the organiser can add a middle name."
    )
  }
}

fn is_same_name(a: Str, b: Str) -> Bool { unicode.name_key(a) == unicode.name_key(b) }
