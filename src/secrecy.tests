// Each of these plays a scene twice, changing only a secret, and fails if any route then sends an
// outsider something different.
import calls { Edit, Seen }
import test_tabs { css }
import server/scenarios { anonymous }
import server/two_worlds
import ../share/contest { Job }
import ./helpers { Shed, reading_of, released_heats, shearing_shed, staffed_shed }
import ./main { play }
import ./draw
import ./entries
import ./board_judging
import ./pen_judging
import ./people { invitation_for, with_pam_judging }
import ./roles { Role }
import ./results { Progress }
import ./standings

with scenarios

// The two worlds draw the same numbers in the same order, so Ann and Bo have each other's pens.
test "the pen judge can't tell whose pen is whose" {
  set_time_limit(10m)
  two_worlds.run(play, worlds => {
    shed = shearing_shed(["Cy"])
    _ = worlds.secretly_either(
      owner: shed.organiser,
      outsiders: [shed.pen_judge, anonymous()],
      () => enter_both(shed, "Ann", "Bo"),
      () => enter_both(shed, "Bo", "Ann"),
    )
    shed.time("Ann", 200)
    shed.judge_board("Ann", 4)
    shed.judge_pen(shed.entrants()[1].name, 9)
    releasing = Server.results.release(shed.id, Seen.of(List<standings.Card>()))
    expect shed.pen_judge.send(releasing) fails e and e.kind is :forbidden
    expect shed.pen_judge.send(shed.making_final(2)) fails e and e.kind is :forbidden
  })
}

// The same pen is emptied in both worlds, but it's Ann's in one and Bo's in the other.
test "the pen judge can't tell who was withdrawn, or reinstated" {
  set_time_limit(10m)
  two_worlds.run(play, worlds => {
    shed = shearing_shed(["Cy"])
    _ = worlds.secretly_either(
      owner: shed.organiser,
      outsiders: [shed.pen_judge],
      () => enter_both(shed, "Ann", "Bo"),
      () => enter_both(shed, "Bo", "Ann"),
    )
    [_, gone, back] = shed.entrants() else never
    for entrant in [gone, back] {
      shed.set_withdrawn(entrant.name, true)
      expect shed.judge_pen(entrant.name, 9) fails e and e.message.contains("withdrawn")
    }

    shed.set_withdrawn(back.name, false)
    shed.judge_pen(back.name, 9)
    shed.try_hard_writes(shed.pen_judge, gone.id)
  })
}

// Gus and Hal haven't accepted their invitations, so staff can still do things to their accounts.
test "whatever their role, the pen judge can't tell whose account was entered late" {
  set_time_limit(10m)
  role = each(Role.all)
  two_worlds.run(play, worlds => {
    (shed, pam) = with_pam_judging(role)
    (gus_id, hal_id) = (shed.user_id("Gus"), shed.user_id("Hal"))
    _ = worlds.secretly_either(
      owner: shed.organiser,
      outsiders: [pam],
      () => shed.organiser.post_call(Server.entries.add(shed.id, "Gus", gus_id)),
      () => shed.organiser.post_call(Server.entries.add(shed.id, "Hal", hal_id)),
    )
    shed.try_hard_writes(pam, shed.entrant("Ann").id)
    _ = pam.post_call(invitation_for("Gus"))
    _ = pam.post_call(Server.people.withdraw(gus_id))
  })
}

fn enter_both(shed: Shed, first: Str, second: Str) -> scenarios.Reply {
  shed.enter(first)
  shed.organiser.post_call(Server.entries.add(shed.id, second, none))
}

test "no official can tell what another has entered" {
  set_time_limit(10m)
  job = each(Job.timekeeper, Job.board_judge, Job.pen_judge)
  two_worlds.run(play, worlds => {
    shed = shearing_shed(["Ann"])
    ann = shed.entrant("Ann")
    (owner, others) = match job {
      :timekeeper => (shed.timekeeper, [shed.board_judge, shed.pen_judge])
      :board_judge => (shed.board_judge, [shed.timekeeper, shed.pen_judge])
      else => (shed.pen_judge, [shed.timekeeper, shed.board_judge])
    }

    _ = worlds.secretly_either(
      owner: owner,
      outsiders: others,
      () => save_mark(shed, job, ann, 3),
      () => save_mark(shed, job, ann, 8),
    )
    for other in others { shed.try_hard_writes(other, ann.id) }
  })
}

fn save_mark(
  shed: Shed,
  job: Job,
  entrant: entries.Entrant,
  amount: FaultCount,
) -> scenarios.Reply {
  (time, count) = (Edit.of(none, reading_of(60 * amount)), Edit.of(none, some(amount)))
  match job {
    :timekeeper => shed.timekeeper.post_call(Server.timekeeping.record(shed.id, entrant.id, time))
    :board_judge =>
      shed.board_judge.post_call(Server.board_judging.record(shed.id, entrant.id, count))
    else =>
      shed.pen_judge.post_call(Server.pen_judging.record(shed.id, entrant.pen else never, count))
  }
}

// The start list names them all. Jack's five minutes come between their three and eight.
test "a shearer can't tell which rival is ahead of them, and which behind" {
  set_time_limit(10m)
  two_worlds.run(play, worlds => {
    shed = staffed_shed()
    jack = shed.enter_with_account("Jack")
    for name in ["Ann", "Bo"] { shed.enter(name) }
    shed.start()
    [_, ann, bo] = shed.entrants() else never
    _ = worlds.secretly_either(
      owner: shed.timekeeper,
      outsiders: [jack],
      () => time_both(shed, ann, bo),
      () => time_both(shed, bo, ann),
    )
    shed.score("Jack", 300, 4, 4)
    for name in ["Ann", "Bo"] {
      shed.judge_board(name, 4)
      shed.judge_pen(name, 4)
    }

    shed.try_hard_writes(jack, ann.id)
  })
}

fn time_both(shed: Shed, faster: entries.Entrant, slower: entries.Entrant) -> scenarios.Reply {
  expect save_mark(shed, :timekeeper, faster, 3).status() == 200
  save_mark(shed, :timekeeper, slower, 8)
}

test "a shearer can't tell their own pen's count, or any mark of a rival's" {
  set_time_limit(10m)
  (job, name) = each(
    (Job.pen_judge, "Jack"),
    (Job.pen_judge, "Ann"),
    (Job.board_judge, "Ann"),
    (Job.timekeeper, "Ann"),
  )
  two_worlds.run(play, worlds => {
    shed = shearing_shed(["Ann"])
    jack = shed.enter_with_account("Jack")
    marks = [
      (Job.timekeeper, shed.timekeeper),
      (Job.board_judge, shed.board_judge),
      (Job.pen_judge, shed.pen_judge),
    ]
    for entrant in shed.entrants() {
      for (marker, official) in marks {
        if marker == job and entrant.name == name {
          _ = worlds.secretly_either(
            owner: official,
            outsiders: [jack],
            () => save_mark(shed, marker, entrant, 3),
            () => save_mark(shed, marker, entrant, 8),
          )
        } else {
          expect save_mark(shed, marker, entrant, 5).status() == 200
        }
      }
    }

    shed.try_hard_writes(jack, shed.entrant("Ann").id)
  })
}

test "no round tells an official, a finalist or a reserve of a mark in the final" {
  set_time_limit(10m)
  job = each(Job.timekeeper, Job.board_judge, Job.pen_judge)
  two_worlds.run(play, worlds => {
    heats = staffed_shed()
    heats.enter("Ann")
    (bo, eve) = (heats.enter_with_account("Bo"), heats.enter_with_account("Eve"))
    heats.start()
    for at, name in ["Ann", "Bo", "Eve"] { heats.score(name, 200 + at, 4, 4) }
    heats.release()
    final = heats.final(2)
    final.start()
    (owner, others) = match job {
      :timekeeper => (final.timekeeper, [final.pen_judge, eve])
      :board_judge => (final.board_judge, [final.pen_judge, bo])
      else => (final.pen_judge, [final.timekeeper, bo])
    }

    ann = final.entrant("Ann")
    _ = worlds.secretly_either(
      owner: owner,
      outsiders: others,
      () => save_mark(final, job, ann, 3),
      () => save_mark(final, job, ann, 8),
    )
    for other in others {
      final.try_hard_writes(other, ann.id)
      _ = other.post_call(Server.entries.enter_myself(final.id))
      _ = other.post_call(Server.entries.pull_out(final.id))
    }
  })
}

// Eve is the last on the list, and the only one who hasn't shorn.
test "a final's progress doesn't tell its pen judge whether a withdrawn shearer had shorn"
    with test_tabs {
  play(() => {
    final = released_heats().0.final(5)
    final.start()
    for name in ["Ann", "Bo", "Dot", "Cy"] { final.score(name, 600, 5, 5, sheep: 10) }
    final.judge_pen("Eve", 5)
    final.set_withdrawn(each("Ann", "Eve"), true)
    expect final.pen_judge.open_tab("/contests/{final.id}").texts(css(".progress strong"))
      == ["4 of 4"]
    final.stand_down("Pat")
    expect final.pen_judge.send(Server.results.progress(final.id))
      == Progress { shearers: 4, times: none, boards: none, pens: 4 }
  })
}

test "a final doesn't start with one finalist, since the list would say whose the pen is" {
  play(() => {
    final = released_heats().0.final(2)
    for name in ["Bo", "Dot", "Cy", "Eve", "Fay"] { final.scratch(name) }
    expect final.organiser.send(Server.draw.still_needed(final.id)) == [Job.shearer]
    expect final.start() fails e and e.message.contains("two finalists")
    final.restore("Fay")
    final.start()
  })
}
