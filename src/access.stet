// Who may see and do what. Queries and mutations get their rows from these functions, and don't
// test the user themselves.
import calls
import server/backend { User }
import server/private_rows
import ../share/contest { Job }
import ./roles { Role }
import ./state { Contest, Post, State }

// Everyone who is signed in may see a contest's details.
pub fn any_contest(db: State, _user: User, contest_id: Str) -> Contest {
  db.contests.get(contest_id) else fail calls.not_found("There's no such contest.")
}

// An organiser's job lapses while their account is demoted.
pub fn job_of(db: State, user: User, contest_id: Str) -> Job? {
  job = try db.job_of(contest_id, user.id)
  if job is :organiser and user.role < Role.organiser.rank() { none } else { job }
}

// Returns the contest if `user` has this job in it. Being an admin makes no difference.
pub fn contest_as(db: State, user: User, contest_id: Str, job: Job) -> Contest {
  found = any_contest(db, user, contest_id)
  if job_of(db, user, contest_id) != job {
    fail calls.forbidden("That's only for {job.noun} of this contest.")
  }

  found
}

pub fn contest_as_admin(db: State, user: User, contest_id: Str) -> Contest {
  roles.check_at_least(user.role, :admin)
  any_contest(db, user, contest_id)
}

pub fn own_entry_id(db: State, user: User, contest_id: Str) -> Text? {
  for row in db.entries.all().under(contest_id) {
    if row.value().user_id == user.id { return row.key().1 }
  }

  none
}

// Where and when someone shears.
pub data Slot { entry_id: Text, name: Text, heat: Int, stand: Int }

// The shearers who haven't withdrawn, for an official who watches them shear.
pub fn lineup(db: State, user: User, contest_id: Str, job: Job) -> List<Slot> {
  proved require job is :timekeeper | :board_judge

  format = contest_as(db, user, contest_id, job).details.format
  var slots = List<Slot>()
  for position, (key, entry) in db.entries.all().under(contest_id).to_list() {
    (heat, stand) = format.heat_and_stand(position)
    if not entry.is_withdrawn {
      slots.push(Slot { entry_id: key.1, name: entry.name, heat, stand })
    }
  }

  slots
}

pub fn pens_to_judge(db: State, user: User, contest_id: Str) -> List<Int> {
  _ = contest_as(db, user, contest_id, :pen_judge)
  pens = db.pens.all().under(contest_id).to_list()
  pens.filter(((_, pen)) => not pen.is_empty).map(((key, _)) => key.1)
}

// Each entry's pen number. It's empty for anyone but the organiser, until the results are released.
pub fn pens_by_entry(db: State, user: User, contest_id: Str) -> Map<Text, Int> {
  claim result.size == 0
    or db.contests.row(contest_id)?.stage == :released
    or db.posts.row((contest_id, user.id)) == Post { job: :organiser, is_active: true }

  var pens = Map<Text, Int>()
  if not sees_everything(db, user, contest_id) { return pens }
  reader = private_rows.read_as(contest_id)
  for row in db.draw.all().under(contest_id) {
    sealed = row.value()
    entry_id = sealed.read(reader) else panic("a contest owns its draw")
    pens[entry_id] = row.key().1
  }

  pens
}

fn sees_everything(db: State, user: User, contest_id: Str) -> Bool {
  db.stage_of(contest_id) == :released or job_of(db, user, contest_id) == :organiser
}
