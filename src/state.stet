// What the server saves. Rows are held in memory, and each change is synced to a log on disk before
// the reply is sent.
part finalists
part rules
part upgrades
part whole_draw

import server/members
import server/private_rows { Private }
import server/saved_state
import server/store
import ../share/contest { Details, Job, Stage }
import ../share/marks { FaultCount, Timing }
import ./qualifying { Final }
import ./roles { Role }

// A form shows the message that follows each `where`.
pub type UserName = Text
  where not it.is_blank() and it.char_count() <= 100, "Enter a name of up to 100 characters."

pub data Contest { details: Details, stage: Stage = :entries_open }

// Someone's job in one contest. Once shearing starts it's kept even if they stand down, as a record
// of what they may have seen.
pub data Post { job: Job, is_active: Bool = true }

pub data PostIndexes { holder: store.Index<Text> }

pub PostIndexes is store.Indexes<(Text, Text), Post> {
  fn add_keys(edit self, post_key: (Text, Text), post: Post) {
    if post.is_active { @holder.add(post_key.1) }
  }
}

pub data Spot { heat: Int, stand: Int }

// A shearer in one contest. A late entry's heat depends on which times were saved at that moment,
// so it's kept. Use `heats.lined_up` for anyone's.
pub data Entry {
  name: UserName,
  user_id: Text?,
  is_withdrawn: Bool = false,
  late_spot: Spot? = none,
}

// A pen as its judge may know it. It's empty if its shearer has withdrawn.
pub data Pen { is_empty: Bool = false }

// `start_id` says which start of a stopwatch gave this time, or is none if it was typed or
// corrected.
pub data Clocked { timing: Timing, start_id: Int? = none }

pub Clocked is store.Row { start_id as "run_id" }

pub data FinalIndexes { earlier: store.Index<Text> }

pub FinalIndexes is store.Indexes<Text, Final> {
  fn add_keys(edit self, _id: Text, final: Final) { @earlier.add_unique(final.earlier_id) }
}

pub type State {
  // By user id. Show these to others, and not email addresses.
  pub names: store.Table<Text, UserName> = store.Table(),
  pub contests: store.Table<Text, Contest> = store.Table(),       // by id
  pub entries: store.Table<(Text, Text), Entry> = store.Table(),  // by contest and id

  // A final is a contest that also has a row here, under the same id.
  pub finals: store.Table<Text, Final, store.InMemory, FinalIndexes> = store.Table(),

  // By contest and user.
  pub posts: store.Table<(Text, Text), Post, store.InMemory, PostIndexes> = store.Table(),

  // These go by contest and pen number. The draw has the id of each pen's entry, which is the
  // contest's secret.
  pub pens: store.Table<(Text, Int), Pen> = store.Table(),
  pub draw: store.Table<(Text, Int), Private<Text>> = store.Table(),

  // Each official's part has a table of its own.
  pub timings: store.Table<(Text, Text), Clocked> = store.Table(),          // by contest and entry
  pub board_faults: store.Table<(Text, Text), FaultCount> = store.Table(),  // by contest and entry
  pub pen_faults: store.Table<(Text, Int), FaultCount> = store.Table(),     // by contest and pen
}

pub State is store.Tables

pub const database = saved_state.Database<State>.new()

// Users sign in with an email address that they've shown is theirs. Their session is in a cookie.
pub const store_options: saved_state.Options = saved_state.Options {
  members: members.Options {
    token_transport: :cookie,
    names: :confirmed_emails,
    // So that an admin who leaves can be removed by another. Any admin can then demote or disable
    // the rest.
    top_role: Role.admin.rank(),
  },
}

pub fn State.job_of(self, contest_id: Str, user_id: Str) -> Job? {
  // The rules and the mutations both call this, so only this claim would notice a mistake in it.
  claim every job: Job {
    (result == job) == (@posts.get((contest_id, user_id)) == Post { job, is_active: true })
  }

  post = try @posts.get((contest_id, user_id))
  if post.is_active { post.job } else { none }
}

// Whether someone has a job in a contest that this organiser doesn't run. An entry comes with the
// job of shearer, which a withdrawal doesn't end.
pub fn State.has_job_beyond(self, user_id: Str, organiser_id: Str) -> Bool {
  claim result == any id: Text {
    @posts.row((id, user_id))?.is_active == true
      and @posts.row((id, organiser_id)) != Post { job: :organiser, is_active: true }
  }

  held = @posts.all_with_key(it => it.holder, user_id).keys()
  held.any(key => @job_of(key.0, organiser_id) != :organiser)
}

// Deleting an invitation removes its name, but can't touch the contests in which it was given a
// job.
pub fn State.has_account(self, user_id: Str) -> Bool { @names.has(user_id) }

pub fn State.stage_of(self, contest_id: Str) -> Stage? { @contests.get(contest_id)?.stage }

pub fn State.round_before(self, contest_id: Str) -> Text? {
  @finals.read(contest_id, final => copy final.earlier_id)
}

pub fn State.final_after(self, contest_id: Str) -> Text? {
  @finals.find(it => it.earlier, contest_id)?.0
}

pub spec fn State.is_pen_of(self, contest_id: Text, number: Int, entry_id: Text) -> Bool {
  @drawn_for(contest_id, number) == entry_id
}

pub spec fn State.drawn_for(self, contest_id: Text, number: Int) -> Text? {
  sealed = try @draw.row((contest_id, number))
  sealed.read(private_rows.read_as(contest_id))
}
