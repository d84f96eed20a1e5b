// The rules that every change has to follow, whichever mutation, job or sign-up made it.
part of state

pub State is saved_state.Stored {
  keeps_members = true
  keeps_jobs = true
  staff_role = Role.organiser.rank()  // The lowest rank for an export that takes `Staff`.

  // A change that breaks a rule isn't saved. `proved require` also has `stet prove` show that no
  // mutation can break it.
  fn rules(before: State, after: State, edit tx: saved_state.Tx) {
    // A new table won't compile until it's listed here, as a reminder to give it a rule.
    State {
      names,
      contests: _,
      finals: _,
      posts: _,
      entries: _,
      pens: _,
      draw,
      timings: _,
      board_faults: _,
      pen_faults: _,
    } = after

    only_own_name = names.all_changes(before.names, (user_id, _, _) => user_id == tx.user_id)
    is_staff = tx.role >= Role.organiser.rank()
    tx.guard_rule("only staff can set someone else's name", only_own_name or is_staff)

    kept_people = tx.keeps_rule(
      "only an admin removes or renames someone in a contest that they don't run",
      may_remove_people(before, after, tx.user_id, tx.role),
    )
    proved require kept_people

    kept_contests = tx.keeps_rule(
      "only its organiser changes a contest, and not after release",
      may_change_contests(before, after, tx.user_id, is_staff),
    )
    proved require kept_contests

    kept_scoring = tx.keeps_rule(
      "a contest that has started keeps its scoring, and never reopens",
      started_contests_hold(before, after),
    )
    proved require kept_scoring

    kept_stages = tx.keeps_rule("a contest skips no stage", skips_no_stage(before, after))
    proved require kept_stages

    kept_posts = tx.keeps_rule(
      "only an organiser appoints an official",
      may_change_posts(before, after, tx.user_id, tx.role),
    )
    proved require kept_posts

    kept_jobs = tx.keeps_rule("nobody changes jobs once shearing starts", jobs_hold(before, after))
    proved require kept_jobs

    kept_entries = tx.keeps_rule(
      "only an organiser changes an entry, apart from one's own before the start",
      may_change_entries(before, after, tx.user_id),
    )
    proved require kept_entries

    kept_field = tx.keeps_rule(
      "an entry keeps its account, and stays once shearing starts",
      entries_hold(before, after),
    )
    proved require kept_field

    kept_spots = tx.keeps_rule(
      "a late entry has its heat and stand saved, and keeps them",
      late_spots_hold(before, after),
    )
    proved require kept_spots

    kept_finals = tx.keeps_rule(
      "only an organiser makes a final or scratches someone else, and not once it starts",
      may_change_finals(before, after, tx.user_id),
    )
    proved require kept_finals

    kept_pens = tx.keeps_rule(
      "only an organiser draws or empties a pen",
      may_change_pens(before, after, tx.user_id),
    )
    proved require kept_pens

    kept_draw =
      tx.keeps_rule("a pen never changes hands", draw.all_old_rows(before.draw, _ => false))
    proved require kept_draw

    kept_marks = tx.keeps_rule(
      "each official enters only their own part, during the shearing",
      may_change_marks(before, after, tx.user_id),
    )
    proved require kept_marks

    if not tx.skips_proof {
      proved require if before.is_every_draw_whole() { after.is_every_draw_whole() }
      proved require if before.is_every_final_exact() { after.is_every_final_exact() }
    }
  }

  // These are tested after each change, and on all the rows that another build has saved.
  fn invariants(before: State, after: State, edit checks: saved_state.Checks) {
    var touched = contests_touched(before, after)
    are_whole = touched.all(id => after.has_whole_draw(id))
    checks.guard_rule("once shearing starts, each shearer has exactly one pen", are_whole)

    _ = after.finals.all_changes(before.finals, (id, _, _) => note(edit touched, id))
    _ = after.posts.all_changes(before.posts, (key, _, _) => note(edit touched, key.0))
    are_exact = touched.all(id => after.has_just_its_finalists(id))
    checks.guard_rule("a final's shearers are exactly those who qualified", are_exact)
  }
}

fn may_remove_people(before: State, after: State, user_id: Str, rank: Int) -> Bool {
  after.names.all_changes(before.names, (id, old_name, new_name) => {
    is_new_or_own = new_name is not none and (old_name is none or id == user_id)
    is_new_or_own or rank >= Role.admin.rank() or not before.has_job_beyond(id, user_id)
  })
}

fn may_change_contests(before: State, after: State, user_id: Str, is_staff: Bool) -> Bool {
  after.contests.all_changes(before.contests, (id, old_contest, _) => {
    is_staff and (old_contest is none or before.is_in_charge(id, user_id))
  })
}

fn started_contests_hold(before: State, after: State) -> Bool {
  after.contests.all_changes(before.contests, (_, old_contest, new_contest) => {
    previous = old_contest else return true
    if previous.stage is :entries_open { return true }
    changed = new_contest else return false
    changed.stage is not :entries_open and changed.details.format == previous.details.format
  })
}

fn skips_no_stage(before: State, after: State) -> Bool {
  after.contests.all_changes(before.contests, (_, old_contest, new_contest) => {
    (old_contest?.stage, new_contest?.stage) is not (none, some(:shearing | :released))
      | (some(:entries_open), some(:released))
  })
}

// People can also make themselves a shearer while entries are open, or the organiser of a contest
// that they're creating. An admin can make themselves the organiser of any, until its release.
// A new final's officials come from the earlier round. Its shearers follow its list, whoever
// changes that, and src/finalists.stet allows no others.
fn may_change_posts(before: State, after: State, user_id: Str, rank: Int) -> Bool {
  after.posts.all_changes(before.posts, (key, old_post, new_post) => {
    (contest_id, holder_id) = key
    stage = before.stage_of(contest_id)
    just_shears = not before.has_started(contest_id)
      and (old_post?.job else :shearer) == :shearer
      and (new_post?.job else :shearer) == :shearer
    takes_charge = new_post?.job == :organiser
      and (stage is none or (rank >= Role.admin.rank() and stage != :released))
    comes_through = stage is none
      and after.round_before(contest_id) is some(earlier_id)
      and new_post?.job == before.job_of(earlier_id, holder_id)
    before.is_in_charge(contest_id, user_id)
      or (holder_id == user_id and ((just_shears and stage is not none) or takes_charge))
      or (just_shears and after.finals.has(contest_id))
      or comes_through
  })
}

fn jobs_hold(before: State, after: State) -> Bool {
  after.posts.all_changes(before.posts, (key, old_post, new_post) => {
    old_post is none or old_post?.job == new_post?.job or before.stage_of(key.0) == :entries_open
  })
}

// Until a final starts, its entries follow its list, which has a rule of its own.
fn may_change_entries(before: State, after: State, user_id: Str) -> Bool {
  after.entries.all_changes(before.entries, (key, old_entry, new_entry) => {
    is_own = (old_entry is none or old_entry?.user_id == user_id)
      and (new_entry is none or new_entry?.user_id == user_id)
    before.is_in_charge(key.0, user_id)
      or (is_own and before.stage_of(key.0) == :entries_open)
      or (after.finals.has(key.0) and not before.has_started(key.0))
  })
}

// Whoever has an entry's account is sent its scorecard.
fn entries_hold(before: State, after: State) -> Bool {
  after.entries.all_changes(before.entries, (key, old_entry, new_entry) => {
    previous = old_entry else return true
    changed = new_entry else return before.stage_of(key.0) == :entries_open
    changed.user_id == previous.user_id
  })
}

fn late_spots_hold(before: State, after: State) -> Bool {
  after.entries.all_changes(before.entries, (key, old_entry, new_entry) => {
    changed = new_entry else return true
    match old_entry {
      some(previous) => changed.late_spot == previous.late_spot
      none => (changed.late_spot is none) == not before.has_started(key.0)
    }
  })
}

fn may_change_finals(before: State, after: State, user_id: Str) -> Bool {
  after.finals.all_changes(before.finals, (id, old_final, new_final) => {
    match (old_final, new_final) {
      (none, some(made)) => before.stage_of(id) is none
        and before.stage_of(made.earlier_id) == :released
        and before.job_of(made.earlier_id, user_id) == :organiser
      (_, none) => before.stage_of(id) == :entries_open and after.stage_of(id) is none
      (some(previous), some(changed)) => before.stage_of(id) == :entries_open
        and changed == Final { ..previous, scratched: changed.scratched }
        and (before.is_in_charge(id, user_id) or only_scratches_own(previous, changed, user_id))
    }
  })
}

fn only_scratches_own(previous: Final, changed: Final, user_id: Str) -> Bool {
  previous.qualifiers.all((id, qualifier) => {
    previous.scratched.has(id) == changed.scratched.has(id)
      or (changed.scratched.has(id) and qualifier.user_id == user_id)
  })
}

fn may_change_pens(before: State, after: State, user_id: Str) -> Bool {
  after.draw.all_changes(before.draw, (key, _, _) => before.is_in_charge(key.0, user_id))
    and after.pens.all_changes(before.pens, (key, _, _) => before.is_in_charge(key.0, user_id))
}

fn may_change_marks(before: State, after: State, user_id: Str) -> Bool {
  times = after.timings.all_changes(before.timings, (key, _, _) => {
    before.is_on_duty(key.0, user_id, :timekeeper)
  })

  boards = after.board_faults.all_changes(before.board_faults, (key, _, _) => {
    before.is_on_duty(key.0, user_id, :board_judge)
  })

  pens = after.pen_faults.all_changes(before.pen_faults, (key, _, _) => {
    before.is_on_duty(key.0, user_id, :pen_judge)
  })

  times and boards and pens
}

fn State.has_started(self, contest_id: Str) -> Bool {
  @stage_of(contest_id) is some(:shearing | :released)
}

fn State.is_in_charge(self, contest_id: Str, user_id: Str) -> Bool {
  @stage_of(contest_id) != :released and @job_of(contest_id, user_id) == :organiser
}

fn State.is_on_duty(self, contest_id: Str, user_id: Str, job: Job) -> Bool {
  @stage_of(contest_id) == :shearing and @job_of(contest_id, user_id) == job
}
