// These tests break each rule in `State.rules` on purpose. The mutations never do, so nothing else
// would notice if a rule were weakened or removed.
import ../share/contest { Format }
import ./helpers { open_final }

const organiser_rank = Role.organiser.rank()

// The contest "open", at `stage`. Each job is held by a user whose id is that job's name.
fn sample_state(stage: Stage) -> State {
  var sample = State {}
  sample.contests.insert("open", Contest { details: open_final(), stage })
  for job in Job.all { sample.posts.insert(("open", job.name), Post { job }) }
  sample.entries.insert(("open", "1"), Entry { name: "Ann", user_id: "shearer" })
  sample.draw.insert(("open", 100), Private("open", Text("1")))
  sample
}

// Returns whether the rules let `user_id` make this edit to the sample.
fn is_allowed(
  user_id: Str,
  role: Int = organiser_rank,
  stage: Stage = :shearing,
  make_edit: fn(edit State),
) -> Bool {
  before = sample_state(stage)
  var after = copy before, tx = saved_state.fake_tx(user_id, Moment.epoch(), role)
  make_edit(edit after)
  saved_state.run_rules(before, after, edit tx)
  tx.broken_rule is none
}

test "only staff can set someone else's name" {
  expect is_allowed("ann", role: 0, current => current.names.put("ann", "Ann"))
  expect not is_allowed("bo", role: 0, current => current.names.put("ann", "Ann"))
  expect is_allowed("bo", current => current.names.put("ann", "Ann"))
}

test "only its organiser changes a contest" {
  renamed = Contest { details: Details { ..open_final(), title: "Novice" }, stage: :shearing }
  user_id = each("organiser", "timekeeper", "shearer", "stranger")
  expect is_allowed(user_id, db => db.contests.put("open", renamed)) == (user_id == "organiser")
  expect not is_allowed(user_id, role: 0, db => db.contests.put("new", Contest {
    details: open_final(),
  }))
}

test "only an organiser appoints an official" {
  post = Post { job: each(:organiser, :timekeeper, :board_judge, :pen_judge) }
  expect is_allowed("organiser", db => db.posts.put(("open", "ann"), post))
  expect not is_allowed(each("ann", "timekeeper"), db => db.posts.put(("open", "ann"), post))
  expect is_allowed("ann", role: Role.admin.rank(), db => db.posts.put(("open", "ann"), post))
    == (post.job is :organiser)
}

test "nobody changes jobs once shearing starts" {
  stage = each(Stage.entries_open, Stage.shearing)
  key: (Text, Text) = ("open", "timekeeper")
  is_early = stage is :entries_open
  expect is_allowed("organiser", stage: stage, db => db.posts.remove(key)) == is_early
  expect is_allowed("organiser", stage: stage, db => db.posts.put(key, Post { job: :pen_judge }))
    == is_early
}

test "each official enters only their own part, during the shearing" {
  (job, stage) = (each(Job.all), each(Stage.all))
  clocked = Clocked { timing: Timing { time: 2_000, sheep: 4 } }
  allowed = [
    is_allowed(job.name, stage: stage, db => db.timings.put(("open", "1"), clocked)),
    is_allowed(job.name, stage: stage, db => db.board_faults.put(("open", "1"), 3)),
    is_allowed(job.name, stage: stage, db => db.pen_faults.put(("open", 100), 3)),
  ]
  owners = [Job.timekeeper, Job.board_judge, Job.pen_judge]
  for i, owner in owners { expect allowed[i] == (job == owner and stage is :shearing) }
}

test "a contest that has started keeps its scoring, and never reopens" {
  rescored = Contest { details: Details { ..open_final(), format: Format {} }, stage: :shearing }
  expect is_allowed("organiser", stage: :entries_open, db => db.contests.put("open", rescored))
  expect not is_allowed("organiser", db => db.contests.put("open", rescored))
  expect not is_allowed("organiser", db => db.contests.put("open", Contest {
    details: open_final(),
  }))

  expect not is_allowed("organiser", db => db.contests.remove("open"))
}

test "a pen never changes hands" {
  expect not is_allowed("organiser", db => db.draw.put(("open", 100), Private("open", Text("2"))))
  expect not is_allowed("organiser", db => db.draw.remove(("open", 100)))
}

test "only an organiser changes an entry, apart from one's own before the start" {
  (user_id, stage) = (each("organiser", "shearer", "timekeeper"), each(Stage.all))
  expected = match stage {
    :entries_open => user_id != "timekeeper"
    :shearing => user_id == "organiser"
    :released => false
  }

  expect is_allowed(user_id, stage: stage, db => db.entries.remove(("open", "1"))) == expected
}

test "only an organiser draws or empties a pen" {
  (user_id, stage) = (each("organiser", "pen_judge"), each(Stage.shearing, Stage.released))
  expected = user_id == "organiser" and stage is :shearing
  expect is_allowed(user_id, stage: stage, db => db.pens.put(("open", 100), Pen { is_empty: true }))
    == expected
  expect is_allowed(
    user_id,
    stage: stage,
    db => db.draw.put(("open", 101), Private("open", Text("1"))),
  ) == expected
}

test "a released contest can't be reopened" {
  reopened = Contest { details: open_final(), stage: :shearing }
  expect not is_allowed("organiser", stage: :released, db => db.contests.put("open", reopened))
}
