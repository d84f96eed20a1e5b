import test_tabs { css }
import server/scenarios { becomes_true }
import ./account { joined, signed_in }
import ./helpers { Shed, staffed_shed }
import ./main { play }
import ./people { invitation_for, invited }
import ./contests
import ./draw
import ./entries

with scenarios

test "an organiser replaces a judge, who is left with no job" with test_tabs {
  play(() => {
    (shed, _) = (staffed_shed(), invited("ann"))
    tab = shed.organiser.open_tab("/contests/{shed.id}/officials")
    tab.click("Stand down Pat")
    expect tab.is_visible("Nobody yet")
    tab.click("Appoint a pen judge")
    tab.type("Person", "ann@")
    tab.click("ann (ann@example.com)")
    tab.click("Appoint")
    expect tab.texts(css("article strong")) == ["Tim", "Bea", "ann", "Olive"]
    expect shed.pen_judge.send(Server.contests.one(shed.id)).my_job is none
  })
}

test "nobody has two jobs in one contest" {
  play(() => {
    shed = staffed_shed()
    expect shed.appoint("Olive", :pen_judge) fails e
      and e.message == "Olive is already an organiser here, and can only have one job."
  })
}

test "a job needs an account that can do it" {
  play(() => {
    (shed, (_, ann_id)) = (staffed_shed(), invited("ann"))
    expect shed.appoint("ann", :organiser) fails e
      and e.message.contains("make them an organiser first")
    signed_in("admin").send(Server.people.set_disabled(ann_id, true))
    for user_id in [ann_id, "nobody"] {
      expect shed.organiser.send(Server.officials.appoint(shed.id, :timekeeper, user_id)) fails e
        and e.message.contains("working account")
    }
  })
}

test "an official can't appoint or dismiss anyone, or take charge" with test_tabs {
  play(() => {
    (shed, _) = (staffed_shed(), invited("ann"))
    tim = shed.timekeeper
    expect tim.open_tab("/contests/{shed.id}/officials").count(css("main button")) == 0
    seen = Seen.of(tim.send(Server.officials.list(shed.id))[0])
    for call in [
      shed.appointing("ann", :pen_judge),
      Server.officials.stand_down(shed.id, seen),
      Server.officials.step_in(shed.id),
    ] {
      expect tim.send(call) fails e and e.kind is :forbidden
    }
  })
}

test "an organiser can't abandon a contest, and an admin can step in" with test_tabs {
  play(() => {
    shed = staffed_shed()
    expect shed.stand_down("Olive") fails e and e.message.contains("Only another organiser")
    tab = signed_in("admin").open_tab("/contests/{shed.id}/officials")
    tab.click("Step in as an organiser")
    tab.click("Stand down Olive")
    expect tab.texts(css("article strong")) == ["Tim", "Bea", "Pat", "Admin"]
  })
}

test "a judge whose invitation is deleted leaves a vacancy" {
  play(() => {
    shed = staffed_shed()
    shed.enter("Ann")
    shed.stand_down("Pat")
    shed.organiser.send(Server.people.invite("Gus", "mistyped@example.com", :member))
    shed.appoint("Gus", :pen_judge)
    shed.organiser.send(Server.people.withdraw(shed.user_id("Gus")))
    expect shed.start() fails e and e.message == "Shearing can't start without a pen judge."
  })
}

test "the page isn't ready while the only pen judge is disabled" with test_tabs {
  is_replaced = each(false, true)
  play(() => {
    (shed, admin, _) = (staffed_shed(), signed_in("admin"), invited("ann"))
    shed.enter("Bo")
    tab = shed.organiser.open_tab("/contests/{shed.id}")
    expect tab.is_visible("Ready when you are")
    admin.send(Server.people.set_disabled(shed.user_id("Pat"), true))
    expect becomes_true(5s, () => tab.is_visible("You still need a pen judge."))
    expect not tab.is_visible("Ready when you are")
    expect shed.start() fails e
      and e.message == "Shearing can't start without a pen judge whose account is enabled."

    if is_replaced {
      shed.appoint("ann", :pen_judge)
    } else {
      admin.send(Server.people.set_disabled(shed.user_id("Pat"), false))
    }

    expect becomes_true(5s, () => tab.is_visible("Ready when you are"))
    tab.click("Start shearing")
    tab.click("Draw pens and start")
    expect tab.is_visible("Shearing is under way")
  })
}

test "a disabled official is marked for the organiser, and can be stood down" with test_tabs {
  play(() => {
    shed = staffed_shed()
    signed_in("admin").send(Server.people.set_disabled(shed.user_id("Pat"), true))
    address = "/contests/{shed.id}/officials"
    expect shed.timekeeper.open_tab(address).count(css("article .badge")) == 0
    tab = shed.organiser.open_tab(address)
    expect tab.texts(css("article .row:has(.badge) strong")) == ["Pat"]
    expect tab.texts(css("article .badge")) == ["Account disabled"]
    tab.click("Stand down Pat")
    expect tab.is_visible("Nobody yet")
  })
}

type Fate = kept | disabled | enabled_again | deleted

fn meet(shed: Shed, user_id: Str, fate: Fate) {
  if fate is :disabled | :enabled_again {
    signed_in("admin").send(Server.people.set_disabled(user_id, true))
  }

  if fate is :enabled_again {
    signed_in("admin").send(Server.people.set_disabled(user_id, false))
  }

  if fate is :deleted { shed.organiser.send(Server.people.withdraw(user_id)) }
}

test "nothing is needed, and shearing starts, just when each sheet has someone whose account works" {
  set_time_limit(3m)
  (job, holder) = each((Job.timekeeper, "Tim"), (Job.board_judge, "Bea"), (Job.pen_judge, "Pat"))
  (fate, is_relief) = (each(Fate.all), each(false, true))
  play(() => {
    shed = staffed_shed()
    shed.enter("Ann")
    if not is_relief { shed.stand_down(holder) }
    shed.organiser.send(invitation_for("Gus"))
    gus_id = shed.user_id("Gus")
    shed.appoint("Gus", job)
    meet(shed, gus_id, fate)

    listed = shed.organiser.send(Server.officials.list(shed.id))
    expect listed.any(it => it.user_id == gus_id) == (fate is not :deleted)
    is_filled = is_relief or fate is :kept | :enabled_again
    expect shed.organiser.send(Server.draw.still_needed(shed.id))
      == if is_filled { [] } else { [job] }
    expect shed.organiser.post_call(Server.draw.start(shed.id)).status()
      == if is_filled { 200 } else { 400 }
  })
}

test "a shearer has an account until it's deleted" {
  fate = each(Fate.all)
  play(() => {
    shed = staffed_shed()
    shed.organiser.send(invitation_for("Gus"))
    shed.organiser.send(Server.entries.add(shed.id, "Gus", shed.user_id("Gus")))
    meet(shed, shed.user_id("Gus"), fate)
    expect shed.entrant("Gus").has_account == (fate is not :deleted)
  })
}
