// These tests break each rule in `State.rules` on purpose. The mutations never do, so nothing else
// would notice if a rule were weakened or removed.
import ../share/contest { Format }
import ./helpers { usual_details }
import ./qualifying { Qualifier }

const organiser_rank = Role.organiser.rank()

// The contest "open", at `stage`. Each job is held by a user whose id is that job's name.
fn sample_state(stage: Stage) -> State {
  var sample = State {}
  sample.contests.insert("open", Contest { details: usual_details(), stage })
  for job in Job.all {
    sample.names.insert(job.name, job.label)
    sample.posts.insert(("open", job.name), Post { job })
  }

  sample.entries.insert(("open", "1"), Entry { name: "Ann", user_id: "shearer" })
  if stage is not :entries_open { add_pen(edit sample, 100, "1") }
  sample
}

fn add_pen(edit db: State, number: Int, entry_id: Str, owner: Str = "open") {
  db.draw.put(("open", number), Private(owner, Text(entry_id)))
  db.pens.put(("open", number), Pen {})
}

const second_stand = Spot { heat: 1, stand: 2 }

fn add_bo(edit db: State) {
  db.entries.put(("open", "2"), Entry { name: "Bo", user_id: none, late_spot: second_stand })
}

fn withdraw_ann(edit db: State) {
  _ = db.entries.update(("open", "1"), entry => { entry.is_withdrawn = true })
}

// The first rule that stops `user_id` from making this edit to the sample.
fn broken_rule(
  user_id: Str,
  role: Int = organiser_rank,
  stage: Stage = :shearing,
  make_edit: fn(edit State),
) -> Text? {
  rule_broken_from(sample_state(stage), user_id, role, make_edit)
}

fn rule_broken_from(before: State, user_id: Str, role: Int, make_edit: fn(edit State)) -> Text? {
  var after = copy before, tx = saved_state.fake_tx(user_id, Moment.epoch(), role)
  make_edit(edit after)
  saved_state.run_rules(before, after, edit tx)
  tx.broken_rule.map(name => "{name}")
}

fn is_allowed(
  user_id: Str,
  role: Int = organiser_rank,
  stage: Stage = :shearing,
  make_edit: fn(edit State),
) -> Bool {
  broken_rule(user_id, role, stage, make_edit) is none
}

test "only staff can set someone else's name" {
  expect is_allowed("ann", role: 0, current => current.names.put("ann", "Ann"))
  expect not is_allowed("bo", role: 0, current => current.names.put("ann", "Ann"))
  expect is_allowed("bo", current => current.names.put("ann", "Ann"))
}

test "only an admin removes or renames someone in a contest that they don't run" {
  (user_id, rank) = (each("organiser", "stranger"), each(organiser_rank, Role.admin.rank()))
  (removed, stage) = (each("pen_judge", "shearer"), each(Stage.all))
  expected = user_id == "organiser" or rank == Role.admin.rank()
  expect is_allowed(user_id, rank, stage, db => db.names.remove(removed)) == expected
  expect is_allowed(user_id, rank, stage, db => db.names.put(removed, "Gus")) == expected
}

test "only its organiser changes a contest" {
  renamed = Contest { details: Details { ..usual_details(), title: "Novice" }, stage: :shearing }
  user_id = each("organiser", "timekeeper", "shearer", "stranger")
  expect is_allowed(user_id, db => db.contests.put("open", renamed)) == (user_id == "organiser")
  expect not is_allowed(user_id, role: 0, db => db.contests.put("new", Contest {
    details: usual_details(),
  }))
}

test "only an organiser appoints an official" {
  post = Post { job: each(:organiser, :timekeeper, :board_judge, :pen_judge) }
  expect is_allowed("organiser", db => db.posts.put(("open", "ann"), post))
  expect not is_allowed(each("ann", "timekeeper"), db => db.posts.put(("open", "ann"), post))
  expect is_allowed("ann", role: Role.admin.rank(), db => db.posts.put(("open", "ann"), post))
    == (post.job is :organiser)
}

test "nobody gives themselves a job once it's too late" {
  (stage, job) = (each(Stage.all), each(Job.shearer, Job.organiser))
  is_in_time = if job is :shearer { stage is :entries_open } else { stage is not :released }
  expect is_allowed("ann", Role.admin.rank(), stage, db => db.posts.put(("open", "ann"), Post {
    job,
  })) == is_in_time
}

test "a contest skips no stage" {
  stage = each(Stage.all)
  contest = Contest { details: usual_details(), stage }
  expect is_allowed("organiser", db => db.contests.put("new", contest)) == (stage is :entries_open)
  expect is_allowed("organiser", stage: :entries_open, db => {
    db.contests.put("open", contest)
    if stage is not :entries_open { add_pen(edit db, 100, "1") }
  }) == (stage is not :released)
}

test "nobody changes jobs once shearing starts" {
  stage = each(Stage.entries_open, Stage.shearing)
  key: (Text, Text) = ("open", "timekeeper")
  is_early = stage is :entries_open
  expect is_allowed("organiser", stage: stage, db => db.posts.remove(key)) == is_early
  expect is_allowed("organiser", stage: stage, db => db.posts.put(key, Post { job: :pen_judge }))
    == is_early
}

test "each official enters only their own part, during the shearing" {
  (job, stage) = (each(Job.all), each(Stage.all))
  clocked = Clocked { timing: Timing { time: 2_000, sheep: 4 } }
  allowed = [
    is_allowed(job.name, stage: stage, db => db.timings.put(("open", "1"), clocked)),
    is_allowed(job.name, stage: stage, db => db.board_faults.put(("open", "1"), 3)),
    is_allowed(job.name, stage: stage, db => db.pen_faults.put(("open", 100), 3)),
  ]
  owners = [Job.timekeeper, Job.board_judge, Job.pen_judge]
  for i, owner in owners { expect allowed[i] == (job == owner and stage is :shearing) }
}

test "a contest that has started keeps its scoring, and never reopens" {
  rule = "a contest that has started keeps its scoring, and never reopens"
  rescored = Contest { details: Details { ..usual_details(), format: Format {} }, stage: :shearing }
  expect is_allowed("organiser", stage: :entries_open, db => {
    db.contests.put("open", rescored)
    add_pen(edit db, 100, "1")
  })

  reopened = Contest { details: usual_details() }
  expect broken_rule("organiser", db => db.contests.put("open", rescored)) == rule
  expect broken_rule("organiser", db => db.contests.put("open", reopened)) == rule
  expect broken_rule("organiser", db => db.contests.remove("open")) == rule
}

test "a pen never changes hands" {
  rule = "a pen never changes hands"
  expect broken_rule("organiser", db => add_pen(edit db, 100, "2")) == rule
  expect broken_rule("organiser", db => db.draw.remove(("open", 100))) == rule
}

test "only an organiser changes an entry, apart from one's own before the start" {
  (user_id, stage) = (each("organiser", "shearer", "timekeeper"), each(Stage.all))
  expected = match stage {
    :entries_open => user_id != "timekeeper"
    :shearing => user_id == "organiser"
    :released => false
  }

  renamed = Entry { name: "Anne", user_id: "shearer" }
  expect is_allowed(user_id, stage: stage, db => db.entries.put(("open", "1"), renamed)) == expected
  expect is_allowed(user_id, stage: stage, db => db.entries.remove(("open", "1")))
    == (expected and stage is :entries_open)
}

test "an entry keeps its account, and stays once shearing starts" {
  rule = "an entry keeps its account, and stays once shearing starts"
  relinked = Entry { name: "Ann", user_id: each(some("pen_judge"), none) }
  expect broken_rule("organiser", db => db.entries.put(("open", "1"), relinked)) == rule
  expect broken_rule("organiser", db => db.entries.remove(("open", "1"))) == rule
}

test "a late entry has its heat and stand saved, and keeps them" {
  rule = "a late entry has its heat and stand saved, and keeps them"
  moved = Entry { name: "Ann", user_id: "shearer", late_spot: second_stand }
  unplaced = Entry { name: "Bo", user_id: none }
  expect broken_rule("organiser", db => db.entries.put(("open", "1"), moved)) == rule
  expect broken_rule("organiser", db => db.entries.put(("open", "2"), unplaced)) == rule
  expect broken_rule("organiser", stage: :entries_open, db => add_bo(edit db)) == rule
}

test "only an organiser draws or empties a pen" {
  rule = "only an organiser draws or empties a pen"
  (user_id, stage) = (each("organiser", "pen_judge"), each(Stage.shearing, Stage.released))
  expected = user_id == "organiser" and stage is :shearing
  emptied = Pen { is_empty: true }
  expect is_allowed(user_id, stage: stage, db => {
    withdraw_ann(edit db)
    db.pens.put(("open", 100), emptied)
  }) == expected

  expect is_allowed(user_id, stage: stage, db => {
    add_bo(edit db)
    add_pen(edit db, 101, "2")
  }) == expected

  if not expected {
    expect broken_rule(user_id, stage: stage, db => db.pens.put(("open", 100), emptied)) == rule
    expect broken_rule(
      user_id,
      stage: stage,
      db => db.draw.put(("open", 101), Private("open", Text("1"))),
    ) == rule
  }
}

const one_pen_each = "once shearing starts, each shearer has exactly one pen"

test "nobody is left without a pen, or given two" {
  expect broken_rule("organiser", db => add_bo(edit db)) == one_pen_each
  expect broken_rule("organiser", db => add_pen(edit db, 101, "1")) == one_pen_each

  // The counts agree here, but the new pen is Ann's, nobody's or another contest's.
  (entry_id, owner) = each(("1", "open"), ("3", "open"), ("2", "novice"))
  expect broken_rule("organiser", db => {
    add_bo(edit db)
    add_pen(edit db, 101, entry_id, owner)
  }) == one_pen_each
}

test "pens are drawn as shearing starts, and no sooner" {
  started = Contest { details: usual_details(), stage: :shearing }
  for refusal in [
    broken_rule("organiser", stage: :entries_open, db => db.contests.put("open", started)),
    broken_rule("organiser", stage: :entries_open, db => add_pen(edit db, 100, "1")),
    broken_rule("organiser", stage: :entries_open, db => withdraw_ann(edit db)),
  ] {
    expect refusal == one_pen_each
  }
}

test "the pen judge's sheet has just the pens of those who are still in" {
  for refusal in [
    broken_rule("organiser", db => withdraw_ann(edit db)),
    broken_rule("organiser", db => db.pens.put(("open", 100), Pen { is_empty: true })),
    broken_rule("organiser", db => db.pens.put(("open", 101), Pen {})),
    broken_rule("organiser", db => db.pens.remove(("open", 100))),
  ] {
    expect refusal == one_pen_each
  }
}

test "a released contest can't be reopened" {
  reopened = Contest { details: usual_details(), stage: :shearing }
  expect not is_allowed("organiser", stage: :released, db => db.contests.put("open", reopened))
}

// Adds the final of "open", with the same organiser. Ann and Bo are in it, and Cy is its reserve.
fn add_final(edit db: State) {
  var qualifiers = Map<Text, Qualifier>()
  for at, name in ["Ann", "Bo", "Cy"] {
    qualifiers[name] = Qualifier {
      earlier_entry_id: "{at + 1}",
      name,
      user_id: name,
      place: at + 1,
      tenths_needed: none,
    }
  }

  db.contests.put("final", Contest { details: usual_details() })
  db.finals.put("final", Final { earlier_id: "open", cut: 2, qualifiers })
  db.posts.put(("final", "organiser"), Post { job: :organiser })
  for name in ["Ann", "Bo"] { seat(edit db, name) }
}

fn seat(edit db: State, name: Str) {
  db.entries.put(("final", name), Entry { name, user_id: name })
  db.posts.put(("final", name), Post { job: :shearer })
}

test "a final is made by a released round's organiser, with that round's officials" {
  (user_id, stage) = (each("organiser", "timekeeper", "stranger"), each(Stage.all))
  job = each(Job.pen_judge, Job.timekeeper)
  expect is_allowed(user_id, stage: stage, db => {
    add_final(edit db)
    db.posts.put(("final", "pen_judge"), Post { job })
  }) == (user_id == "organiser" and stage is :released and job is :pen_judge)
}

fn unseat(edit db: State, name: Str) {
  db.entries.remove(("final", name))
  db.posts.remove(("final", name))
}

fn scratch(edit db: State, name: Str) {
  _ = db.finals.update("final", final => { final.scratched.add(name) })
}

// The first rule that stops `user_id` from making this edit, once the final is at `stage`.
fn broken_in_final(user_id: Str, stage: Stage = :entries_open, make_edit: fn(edit State)) -> Text? {
  var before = sample_state(:released)
  add_final(edit before)
  before.contests.put("final", Contest { details: usual_details(), stage })
  for at, name in ["Ann", "Bo"] {
    if stage is :entries_open { continue }
    before.draw.put(("final", at), Private("final", Text(name)))
    before.pens.put(("final", at), Pen {})
  }

  rule_broken_from(before, user_id, organiser_rank, make_edit)
}

const list_rule =
  "only an organiser makes a final or scratches someone else, and not once it starts"

test "a shearer is only scratched by an organiser or themselves, before the start" {
  (user_id, stage) = (each("organiser", "Cy", "Ann", "stranger"), each(Stage.all))
  may_scratch = user_id is "organiser" | "Cy" and stage is :entries_open
  expect broken_in_final(user_id, stage, db => scratch(edit db, "Cy"))
    == if may_scratch { none } else { some(Text(list_rule)) }
}

test "a final keeps its cut and its qualifiers, and stays a final" {
  for refusal in [
    broken_in_final("organiser", db => _ = db.finals.update("final", it => { it.cut = 3 })),
    broken_in_final("organiser", db => _ = db.finals.update("final", it => it.qualifiers.clear())),
    broken_in_final("organiser", db => db.finals.remove("final")),
  ] {
    expect refusal == list_rule
  }
}

test "a final's shearers are exactly those who qualified" {
  expect broken_in_final("Bo", db => {
    scratch(edit db, "Bo")
    unseat(edit db, "Bo")
    seat(edit db, "Cy")
  }) is none

  renamed = Entry { name: "Anne", user_id: "Ann" }
  for refusal in [
    broken_in_final("organiser", db => scratch(edit db, "Bo")),
    broken_in_final("organiser", db => unseat(edit db, "Bo")),
    broken_in_final("organiser", db => seat(edit db, "Cy")),
    broken_in_final("stranger", db => seat(edit db, "stranger")),
    broken_in_final("organiser", db => db.entries.put(("final", "Ann"), renamed)),
    broken_in_final("organiser", :shearing, db => db.entries.put(("final", "Ann"), renamed)),
    broken_in_final("stranger", db => db.posts.remove(("final", "Ann"))),
    broken_in_final("stranger", db => db.posts.put(("final", "Gus"), Post { job: :shearer })),
    broken_in_final("organiser", db => db.posts.put(("final", "Cy"), Post { job: :pen_judge })),
  ] {
    expect refusal == "a final's shearers are exactly those who qualified"
  }
}
