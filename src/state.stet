// What the server saves, and the rules that it follows. Rows are held in memory, and each change is
// synced to a log on disk before the reply is sent.
import server/members
import server/private_rows { Private }
import server/saved_state
import server/store
import ../share/contest { Details, Job, Stage }
import ../share/marks { FaultCount, Timing }
import ./roles { Role }

// A form shows the message that follows each `where`.
pub type UserName = Text
  where not it.is_blank() and it.char_count() <= 100, "Enter a name of up to 100 characters."

pub data Contest { details: Details, stage: Stage = :entries_open }

// Someone's job in one contest. Once shearing starts it's kept even if they stand down, as a record
// of what they may have seen.
pub data Post { job: Job, is_active: Bool = true }

// A shearer in one contest.
pub data Entry { name: UserName, user_id: Text?, is_withdrawn: Bool = false }

// A pen as its judge may know it. It's empty if its shearer has withdrawn.
pub data Pen { is_empty: Bool = false }

pub type State {
  // By user id. Show these to others, and not email addresses.
  pub names: store.Table<Text, UserName> = store.Table(),
  pub contests: store.Table<Text, Contest> = store.Table(),       // by id
  pub posts: store.Table<(Text, Text), Post> = store.Table(),     // by contest and user
  pub entries: store.Table<(Text, Text), Entry> = store.Table(),  // by contest and id

  // These go by contest and pen number. The draw has the id of each pen's entry, which is the
  // contest's secret.
  pub pens: store.Table<(Text, Int), Pen> = store.Table(),
  pub draw: store.Table<(Text, Int), Private<Text>> = store.Table(),

  // Each official's part has a table of its own.
  pub timings: store.Table<(Text, Text), Timing> = store.Table(),           // by contest and entry
  pub board_faults: store.Table<(Text, Text), FaultCount> = store.Table(),  // by contest and entry
  pub pen_faults: store.Table<(Text, Int), FaultCount> = store.Table(),     // by contest and pen
}

pub State is store.Tables

pub const database = saved_state.Database<State>.new()

// Users sign in with an email address that they've shown is theirs. Their session is in a cookie.
pub const store_options: saved_state.Options = saved_state.Options {
  members: members.Options {
    token_transport: :cookie,
    names: :confirmed_emails,
    // So that an admin who leaves can be removed by another. Any admin can then demote or disable
    // the rest, so say that in your README.
    top_role: Role.admin.rank(),
  },
}

pub State is saved_state.Stored {
  keeps_members = true
  keeps_jobs = true
  staff_role = Role.organiser.rank()  // The lowest rank for an export that takes `Staff`.

  // This runs after every change, whichever mutation, job or sign-up made it. If a rule is broken,
  // nothing is saved. `proved require` has `stet prove` show that no mutation can break it.
  fn rules(before: State, after: State, edit tx: saved_state.Tx) {
    // A new table won't compile until it's listed here.
    State { names, contests, posts, entries: _, pens: _, draw, timings, board_faults, pen_faults } =
      after

    only_own_name = names.all_changes(before.names, (member_id, _, _) => member_id == tx.user_id)
    tx.guard_rule(
      "only staff can set someone else's name",
      only_own_name or tx.role >= Role.organiser.rank(),
    )

    by_organiser = contests.all_changes(before.contests, (id, old_contest, _) => {
      tx.role >= Role.organiser.rank()
        and (old_contest is none or before.job_of(id, tx.user_id) == :organiser)
    })

    kept_by_organiser = tx.keeps_rule("only its organiser changes a contest", by_organiser)
    proved require kept_by_organiser

    appointed = posts.all_changes(before.posts, (key, old_post, new_post) => {
      (contest_id, user_id) = key
      is_own_entry =
        (old_post?.job else :shearer) == :shearer and (new_post?.job else :shearer) == :shearer
      takes_charge = new_post?.job == :organiser
        and (not before.contests.has(contest_id) or tx.role >= Role.admin.rank())
      before.job_of(contest_id, tx.user_id) == :organiser
        or (user_id == tx.user_id and (is_own_entry or takes_charge))
    })

    kept_appointed = tx.keeps_rule("only an organiser appoints an official", appointed)
    proved require kept_appointed

    same_jobs = posts.all_changes(before.posts, (key, old_post, new_post) => {
      old_post is none or old_post?.job == new_post?.job or before.stage_of(key.0) == :entries_open
    })

    kept_same_jobs = tx.keeps_rule("nobody changes jobs once shearing starts", same_jobs)
    proved require kept_same_jobs

    goes_forward = contests.all_changes(before.contests, (_, old_contest, new_contest) => {
      started = old_contest else return true
      started.stage is :entries_open
        or (new_contest is some(changed)
          and changed.stage is not :entries_open
          and changed.details.format == started.details.format)
    })

    kept_goes_forward =
      tx.keeps_rule("a contest that has started keeps its scoring, and never reopens", goes_forward)
    proved require kept_goes_forward

    kept_draw =
      tx.keeps_rule("a pen never changes hands", draw.all_old_rows(before.draw, _ => false))
    proved require kept_draw

    own_parts = timings.all_changes(
      before.timings,
      (key, _, _) => before.is_on_duty(key.0, tx.user_id, :timekeeper),
    )
      and board_faults.all_changes(
        before.board_faults,
        (key, _, _) => before.is_on_duty(key.0, tx.user_id, :board_judge),
      )
      and pen_faults.all_changes(
        before.pen_faults,
        (key, _, _) => before.is_on_duty(key.0, tx.user_id, :pen_judge),
      )
    kept_own_parts =
      tx.keeps_rule("each official enters only their own part, during the shearing", own_parts)
    proved require kept_own_parts
  }
}

pub fn State.job_of(self, contest_id: Str, user_id: Str) -> Job? {
  post = try @posts.get((contest_id, user_id))
  if post.is_active { post.job } else { none }
}

pub fn State.stage_of(self, contest_id: Str) -> Stage? { @contests.get(contest_id)?.stage }

fn State.is_on_duty(self, contest_id: Str, user_id: Str, job: Job) -> Bool {
  @contests.get(contest_id)?.stage == :shearing
    and @posts.get((contest_id, user_id)) == Post { job, is_active: true }
}
