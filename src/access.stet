// Who may see and do what. Queries and mutations get their rows from these functions, and don't
// test the user themselves.
import calls
import server/backend { Tx, User }
import server/members { Member }
import server/private_rows
import ../share/contest { Format, Job }
import ../share/invitations { ask_an_admin }
import ./cards { all_cards, card_of }
import ./heats { Slot, Starter }
import ./qualifying { Final }
import ./roles { Role }
import ./standings { Standing }
import ./state { Contest, Post, State }

// Everyone who is signed in may see a contest's details.
pub fn any_contest(db: State, _user: User, contest_id: Str) -> Contest {
  db.contests.get(contest_id) else fail calls.not_found("There's no such contest.")
}

// They may see who qualified for a final too, which only follows from results that are out.
pub fn any_final(db: State, _user: User, contest_id: Str) -> Final {
  db.finals.get(contest_id) else fail calls.not_found("There's no such final.")
}

// An organiser's job lapses while their account is demoted.
pub fn job_of(db: State, user: User, contest_id: Str) -> Job? {
  job = try db.job_of(contest_id, user.id)
  if job is :organiser and user.role < Role.organiser.rank() { none } else { job }
}

// Returns the contest if `user` has this job in it. Being an admin makes no difference.
pub fn contest_as(db: State, user: User, contest_id: Str, job: Job) -> Contest {
  claim succeeds == (db.contests.has(contest_id) and holds_job(db, user, contest_id, job))

  found = any_contest(db, user, contest_id)
  if job_of(db, user, contest_id) != job {
    fail calls.forbidden("That's only for {job.noun} of this contest.")
  }

  found
}

pub spec fn holds_job(db: State, user: User, contest_id: Str, job: Job) -> Bool {
  db.posts.row((contest_id, user.id)) == Post { job, is_active: true }
    and (job is not :organiser or user.role >= Role.organiser.rank())
}

pub fn contest_as_admin(db: State, user: User, contest_id: Str) -> Contest {
  roles.check_at_least(user.role, :admin)
  any_contest(db, user, contest_id)
}

pub fn own_entry_id(db: State, user: User, contest_id: Str) -> Text? {
  claim match result {
    some(id) => is_own_entry(db, user, contest_id, id)
    none => every id: Text { not is_own_entry(db, user, contest_id, id) }
  }

  if job_of(db, user, contest_id) != :shearer { return none }
  entries = db.entries.all().under(contest_id).to_list()
  (key, _) = try entries.first_where(((_, entry)) => entry.user_id == user.id)
  key.1
}

pub spec fn is_own_entry(db: State, user: User, contest_id: Str, entry_id: Str) -> Bool {
  db.posts.row((contest_id, user.id)) == Post { job: :shearer, is_active: true }
    and db.entries.row((contest_id, entry_id))?.user_id == user.id
}

// Whether someone has to be kept from knowing who is entered, which could tell them whose pen had
// just come or gone. A pen judge who has stood down still counts, since they may come back.
fn judges_blind(db: State, contest_id: Str, user_id: Str) -> Bool {
  db.posts.get((contest_id, user_id))?.job == :pen_judge and db.stage_of(contest_id) != :released
}

// ## Invitations

// One of the staff, as someone who would delete or repeat an invitation.
pub type Inviter = admin | organiser(id: Text, rank: Int) | pen_judge

// This looks at every contest, so call it once for a list.
pub fn inviter(db: State, staff_id: Str, rank: Int) -> Inviter {
  if is_kept_from_invitations(db, staff_id, rank) { return :pen_judge }
  if rank >= Role.admin.rank() { :admin } else { :organiser(staff_id, rank) }
}

// Which invitations an organiser may delete shows who has been entered. So while they're judging
// pens in any contest, they leave every invitation to an admin.
pub fn is_kept_from_invitations(db: State, user_id: Str, rank: Int) -> Bool {
  claim result == (rank < Role.admin.rank() and judges_unreleased_pens(db, user_id))

  rank < Role.admin.rank() and db.contests.all().keys().any(id => judges_blind(db, id, user_id))
}

pub spec fn judges_unreleased_pens(db: State, user_id: Str) -> Bool {
  any id: Text {
    db.posts.row((id, user_id))?.job == :pen_judge
      and db.contests.row(id)?.stage is some(:entries_open | :shearing)
  }
}

// Why they can't delete or repeat this person's invitation, or none if nothing here stops them.
fn Inviter.refusal(self, db: State, invitee_id: Str) -> Str? {
  match self {
    :pen_judge => ask_an_admin
    // Otherwise one organiser could take a judge or a shearer out of another's contest.
    :organiser(id, _) if db.has_job_beyond(invitee_id, id) =>
      "They're in a contest that you don't run, so ask an admin."
    :organiser(_, _) | :admin => none
  }
}

// Whether deleting would work. Stet itself refuses an account that's been accepted, or that an
// organiser doesn't outrank.
pub fn Inviter.may_delete(self, db: State, member: Member) -> Bool {
  if self is :organiser(_, rank) and member.role >= rank { return false }
  member.invited and @refusal(db, member.id) is none
}

// Inviting someone again ends their first link, so it's on the same terms as deleting it.
pub fn check_may_undo_invitation(db: State, tx: Tx, invitee_id: Str) {
  if inviter(db, tx.user_id, tx.role).refusal(db, invitee_id) is some(why) {
    fail calls.forbidden(why)
  }
}

// Stet has refusals of its own, as for a disabled invitation. This goes ahead of those, so that a
// pen judge gets the same words for every one.
pub fn check_may_try_inviting(db: State, tx: Tx, email: Str) {
  is_repeat = tx.members.by_name(email)?.invited == true
  if is_repeat and is_kept_from_invitations(db, tx.user_id, tx.role) {
    fail calls.forbidden(ask_an_admin)
  }
}

// ## Heats and pens

// The shearers who haven't withdrawn, for an official who watches them shear.
pub fn lineup(db: State, user: User, contest_id: Str, job: Job) -> List<Slot> {
  proved require job is :timekeeper | :board_judge
  claim if succeeds { db.job_of(contest_id, user.id) == job }

  heats.slots(db, contest_id, contest_as(db, user, contest_id, job).details.format)
}

// It's none if they've been withdrawn.
pub fn own_slot(db: State, user: User, contest_id: Str) -> Slot? {
  format = contest_as(db, user, contest_id, :shearer).details.format
  own_id = try own_entry_id(db, user, contest_id)
  copy heats.slots(db, contest_id, format).first_where(slot => slot.entry_id == own_id)
}

// Everyone who is signed in may see these, apart from the pen judge.
pub fn starters(db: State, user: User, contest_id: Str) -> List<Starter> {
  contest = any_contest(db, user, contest_id)
  if judges_blind(db, contest_id, user.id) {
    fail calls.forbidden("A pen judge can't see the start list until the results are out.")
  }

  heats.starters(db, contest_id, contest.details.format)
}

pub fn pens_to_judge(db: State, user: User, contest_id: Str) -> List<Int> {
  _ = contest_as(db, user, contest_id, :pen_judge)
  pens = db.pens.all().under(contest_id).to_list()
  pens.filter(((_, pen)) => not pen.is_empty).map(((key, _)) => key.1)
}

// The qualifiers' list gives a final's order of shearing. So whether the count of times fell as a
// pen left their sheet could tell its judge whose it was.
pub fn sees_only_pens(db: State, user: User, contest_id: Str) -> Bool {
  db.finals.has(contest_id)
    and db.stage_of(contest_id) == :shearing
    and judges_blind(db, contest_id, user.id)
}

// ## Whose pen is whose

// Each entry's pen number. It's empty for anyone but the organiser, until the results are released.
pub fn pens_by_entry(db: State, user: User, contest_id: Str) -> Map<Text, Int> {
  claim result.size == 0 or may_know_draw(db, user, contest_id)

  if sees_everything(db, user, contest_id) { open_draw(db, contest_id) } else { Map() }
}

// Until release, the organiser gets them all, and a shearer gets their own time and board faults.
// Nobody else gets any. A named score would tell the pen judge whose pen they had just marked, and
// so would a shearer who could quote their count.
pub fn visible_standings(db: State, user: User, contest_id: Str) -> List<Standing> {
  claim if succeeds and not may_know_draw(db, user, contest_id) {
    every it in result {
      is_own_entry(db, user, contest_id, it.card.entry_id)
        and it.card.pen is none
        and it.card.pen_faults is none
        and it.points.pen is none
        and it.placing is none
    }
  }

  // Whoever may see a standing gets it, and it's worked out from the marks that were saved.
  claim match db.contests.row(contest_id) {
    some(saved) => succeeds and are_due_to(db, user, contest_id, saved.details.format, result)
    none => fails
  }

  format = any_contest(db, user, contest_id).details.format
  if sees_everything(db, user, contest_id) {
    return standings.rank(format, all_cards(db, contest_id, open_draw(db, contest_id)))
  }

  own_id = own_entry_id(db, user, contest_id) else return []
  entry = db.entries.get((contest_id, own_id)) else panic("that entry was just found")
  [standings.standing(format, card_of(db, contest_id, own_id, entry, pen: none), [])]
}

spec fn are_due_to(
  db: State,
  user: User,
  contest_id: Str,
  format: Format,
  rows: [Standing],
) -> Bool {
  if may_know_draw(db, user, contest_id) {
    everyone = all_cards(db, contest_id, open_draw(db, contest_id))
    return standings.is_ranking_of(format, everyone, rows)
  }

  if rows.is_empty() {
    return every id: Text { not is_own_entry(db, user, contest_id, id) }
  }

  rows.size == 1
    and cards.has_own_marks(db, contest_id, rows[0].card)
    and standings.is_scored_rightly(format, [], rows[0])
}

spec fn may_know_draw(db: State, user: User, contest_id: Str) -> Bool {
  db.contests.row(contest_id)?.stage == :released or holds_job(db, user, contest_id, :organiser)
}

fn sees_everything(db: State, user: User, contest_id: Str) -> Bool {
  db.stage_of(contest_id) == :released or job_of(db, user, contest_id) == :organiser
}

fn open_draw(db: State, contest_id: Str) -> Map<Text, Int> {
  claim every id, number in result { db.is_pen_of(contest_id, number, id) }
  claim every id: Text, number: Int {
    if db.is_pen_of(contest_id, number, id) { result.has(id) }
  }

  var pens = Map<Text, Int>()
  reader = private_rows.read_as(contest_id)
  for (key, sealed) in db.draw.all().under(contest_id).to_list() {
    entry_id = sealed.read(reader) else panic("a contest owns its draw")
    pens[entry_id] = key.1
  }

  pens
}
