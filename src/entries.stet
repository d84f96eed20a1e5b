// Who is shearing in a contest.
import calls { Edit, Seen }
import fields
import unicode
import server/backend { After, Tx, User }
import ./access
import ./draw
import ./finals
import ./heats
import ./posts
import ./stages
import ./state { Entry, Pen, State, UserName }

// Every shearer is compared with every other after each save, which this keeps quick.
const max_entries = 200

pub data Entrant {
  key id: Text,
  name: UserName,
  has_account: Bool,
  heat: Int,
  stand: Int,
  pen: Int?,
  is_withdrawn: Bool,
}

pub Entrant is fields.Fields

// The organiser's list, in order of entry.
export query list(user: User, db: State, contest_id: Text) -> List<Entrant> {
  claim if succeeds { access.holds_job(db, user, contest_id, :organiser) }

  // The sheep are penned from this list, so it has to agree with the draw that they're scored by.
  claim if succeeds {
    every it in result {
      it.name == db.entries.row((contest_id, it.id))?.name and match it.pen {
        some(number) => db.is_pen_of(contest_id, number, it.id)
        none => every number: Int { not db.is_pen_of(contest_id, number, it.id) }
      }
    }
  }

  format = access.contest_as(db, user, contest_id, :organiser).details.format
  pens = access.pens_by_entry(db, user, contest_id)
  heats.lined_up(db, contest_id, format, (id, entry, spot) => Entrant {
    id,
    name: entry.name,
    has_account: entry.user_id is some(user_id) and db.has_account(user_id),
    heat: spot.heat,
    stand: spot.stand,
    pen: pens.get(id),
    is_withdrawn: entry.is_withdrawn,
  })
}

export query my_slot(user: User, db: State, contest_id: Text) -> heats.Slot? {
  claim if succeeds and result is some(slot) {
    access.is_own_entry(db, user, contest_id, slot.entry_id)
      and slot.name == db.entries.row((contest_id, slot.entry_id))?.name
  }

  access.own_slot(db, user, contest_id)
}

// A shearer needs no account, unless they want to follow their own score.
export mutation add(
  _user: User,
  contest_id: Text,
  name: UserName,
  user_id: Text?,
) -> After<NewEntry, ()> {
  After(NewEntry { contest_id, name, user_id, numbers: draw.shuffled_numbers() })
}

// A late entry's pen comes from `numbers`.
data NewEntry { contest_id: Text, name: UserName, user_id: Text?, numbers: List<Int> }

NewEntry is backend.Change {
  fn save(self, user: User, edit db: State, edit tx: Tx) {
    contest = access.contest_as(db, user, @contest_id, :organiser)
    stages.check_not_released(contest)
    finals.check_is_not_final(db, @contest_id)
    if @user_id is some(user_id) { _ = posts.rank_of_account(tx, user_id) }
    var entry = Entry { name: @name, user_id: @user_id }
    if contest.stage is :shearing {
      entry.late_spot = heats.spot_for_late_entry(db, @contest_id, contest.details.format)
    }

    id = insert(edit db, edit tx, @contest_id, entry)
    if contest.stage is :shearing {
      prove if (old db).is_every_draw_whole() { db.awaits_pens(@contest_id, [id]) }
      draw.give_pens(edit db, @contest_id, [id], @numbers)
    }
  }
}

export mutation enter_myself(user: User, edit db: State, edit tx: Tx, contest_id: Text) {
  stages.check_entries_open(access.any_contest(db, user, contest_id))
  finals.check_is_not_final(db, contest_id)
  name = db.names.get(user.id) else panic("every account has a name")
  _ = insert(edit db, edit tx, contest_id, Entry { name, user_id: user.id })
}

export mutation rename(
  user: User,
  edit db: State,
  contest_id: Text,
  entry_id: Text,
  change: Edit<UserName>,
) -> UserName {
  stages.check_not_released(access.contest_as(db, user, contest_id, :organiser))
  finals.check_is_not_final(db, contest_id)
  saved = find(db, contest_id, entry_id)
  name = change.over(saved.name)
  if not is_same_name(name, saved.name) { check_name_is_free(db, contest_id, name) }
  db.entries.put((contest_id, entry_id), Entry { ..saved, name })
  name
}

export mutation remove(
  user: User,
  edit db: State,
  contest_id: Text,
  entry_id: Text,
  seen: Seen<UserName>,
) {
  stages.check_entries_open(access.contest_as(db, user, contest_id, :organiser))
  finals.check_is_not_final(db, contest_id)
  seen.check_unchanged(find(db, contest_id, entry_id).name)
  delete(edit db, contest_id, entry_id)
}

// Once shearing has started an entry stays, with its pen and its marks, so this can be undone.
export mutation set_withdrawn(
  user: User,
  edit db: State,
  contest_id: Text,
  entry_id: Text,
  is_withdrawn: Bool,
) {
  stages.check_shearing(access.contest_as(db, user, contest_id, :organiser))
  saved = find(db, contest_id, entry_id)
  pens = access.pens_by_entry(db, user, contest_id)
  number = pens.get(entry_id) else panic("every entry has a pen once shearing starts")
  db.entries.put((contest_id, entry_id), Entry { ..saved, is_withdrawn })
  db.pens.put((contest_id, number), Pen { is_empty: is_withdrawn })
}

export mutation pull_out(user: User, edit db: State, contest_id: Text) {
  stages.check_entries_open(access.contest_as(db, user, contest_id, :shearer))
  if db.finals.has(contest_id) { return finals.scratch_account(edit db, contest_id, user.id) }
  if access.own_entry_id(db, user, contest_id) is some(id) { delete(edit db, contest_id, id) }
}

pub fn check_is_shearing(db: State, contest_id: Str, entry_id: Str) {
  entry = find(db, contest_id, entry_id)
  if entry.is_withdrawn { fail calls.invalid("{entry.name} has been withdrawn.") }
}

fn find(db: State, contest_id: Str, entry_id: Str) -> Entry {
  db.entries.get((contest_id, entry_id)) else fail calls.not_found("That shearer isn't entered.")
}

fn insert(edit db: State, edit tx: Tx, contest_id: Str, take entry: Entry) -> Text {
  if entry.user_id is some(user_id) { posts.give(edit db, contest_id, user_id, :shearer) }
  if db.entries.count_under(contest_id) >= max_entries {
    fail calls.invalid("This contest is full, with {max_entries} shearers.")
  }

  check_name_is_free(db, contest_id, entry.name)
  id = tx.new_id()
  db.entries.insert((contest_id, id), entry)
  id
}

fn delete(edit db: State, contest_id: Str, entry_id: Str) {
  if find(db, contest_id, entry_id).user_id is some(user_id) {
    posts.end(edit db, contest_id, user_id)
  }

  db.entries.remove((contest_id, entry_id))
}

// The officials have only the name to tell shearers apart by.
fn check_name_is_free(db: State, contest_id: Str, name: Str) {
  if db.entries.all().under(contest_id).values().any(it => is_same_name(it.name, name)) {
    fail calls.invalid(
      "{name} is already entered. To enter a namesake, the organiser can add a middle name."
    )
  }
}

fn is_same_name(a: Str, b: Str) -> Bool { as_read(a) == as_read(b) }

// Leaves out what a reader wouldn't notice: invisible characters, extra spaces, the shape of an
// apostrophe, and case.
fn as_read(name: Str) -> Text {
  var visible = ""
  for letter in name.chars {
    if not unicode.is_default_ignorable(letter) { visible.push_char(letter) }
  }

  unicode.name_key(unicode.words(visible.replace("’", "'")).join(" "))
}
