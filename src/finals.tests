// Making a final. helpers.scored_heats has the earlier round's places.
import calls { Edit, Seen }
import tasks
import server/scenarios
import ./account { signed_in }
import ./contests
import ./entries
import ./helpers { usual_details, released_heats, scored_heats, shearing_shed }
import ./main { play }
import ./officials
import ./people { invitation_for, invited }
import ./results { Progress }

with scenarios

test "a final has the same officials, and everyone level at the cut, in order of place" {
  play(() => {
    (heats, bo, eve) = released_heats()
    final = heats.final(3)
    expect final.stands() == "Ann 1.1, Bo 1.2, Dot 1.3, Cy 1.4"
    expect bo.send(Server.officials.list(final.id)) == bo.send(Server.officials.list(heats.id))
    expect bo.send(Server.entries.my_slot(final.id))?.stand == 2
    expect eve.send(Server.contests.one(final.id)).my_job is none

    // No mark or pen carries over.
    expect final.entrants().all(it => it.pen is none)
    final.start()
    expect bo.send(Server.results.progress(final.id))
      == Progress { shearers: 4, times: 0, boards: 0, pens: 0 }
  })
}

test "level shearers go in order of heat and stand, with a late entry after the rest" {
  play(() => {
    shed = shearing_shed(["Zoe", "Wes", "Yan"])
    shed.score("Yan", 200, 4, 4)
    for name in ["Vi", "Xu"] { shed.enter(name) }
    for name in ["Vi", "Wes", "Zoe"] { shed.score(name, 200, 4, 4) }
    shed.score("Xu", 190, 4, 4)
    shed.release()
    expect shed.final(2).stands() == "Xu 1.1, Zoe 1.2, Wes 1.3, Yan 1.4, Vi 2.1"
  })
}

test "nobody enters a final, or is added, removed or renamed, before or after the start" {
  play(() => {
    (heats, _, eve) = released_heats()
    final = heats.final(3)
    if each(false, true) { final.start() }
    ann_id = final.entrant("Ann").id
    for reply in [
      eve.post_call(Server.entries.enter_myself(final.id)),
      final.organiser.post_call(Server.entries.add(final.id, "Eve", final.user_id("Eve"))),
      final.organiser.post_call(Server.entries.add(final.id, "Gus", none)),
      final.organiser.post_call(Server.entries.rename(final.id, ann_id, Edit.of("Ann", "Eve"))),
      final.organiser.post_call(Server.entries.remove(final.id, ann_id, Seen.of("Ann"))),
    ] {
      expect reply.status() == 400
    }

    expect final.stands() == "Ann 1.1, Bo 1.2, Dot 1.3, Cy 1.4"
  })
}

test "only a released round's organiser makes a final, for 2 up to the number ranked" {
  play(() => {
    (heats, bo, _) = scored_heats()
    expect heats.final(3) fails e and e.message.contains("released")
    heats.release()
    for person in [heats.timekeeper, bo, invited("Oscar", :organiser).0, signed_in("admin")] {
      expect person.send(heats.making_final(3)) fails e and e.kind is :forbidden
    }

    for cut in [Int.min_value(), 0, 1, 7] {
      expect heats.final(cut) fails e and e.message == "From 2 to 6 can go through."
    }

    expect heats.final(6).stands() == "Ann 1.1, Bo 1.2, Dot 1.3, Cy 1.4, Eve 2.1, Fay 2.2"
  })
}

test "a round in which only one was ranked has no final" {
  play(() => {
    shed = shearing_shed(["Ann", "Bo"])
    shed.score("Ann", 200, 4, 4)
    shed.release()
    expect shed.final(each(1, 2)) fails e and e.message.contains("needs two")
  })
}

test "two requests at the same moment make one final, and deleting it allows another" {
  set_time_limit(3m)
  play(() => {
    shed = shearing_shed(["Ann", "Bo"])
    for name in ["Ann", "Bo"] { shed.score(name, 200, 4, 4) }
    shed.release()
    simulate(only: [], () => {
      replies = tasks.map_index(2, _ => shed.organiser.post_call(shed.making_final(2)))
      expect replies.map(reply => reply.status()).sorted() == [200, 400]
    })

    [made] = shed.organiser.send(Server.contests.list()).filter(it => it.id != shed.id) else never
    shed.organiser.send(Server.contests.delete(made.id))
    expect shed.final(2).stands() == "Ann 1.1, Bo 1.2"
  })
}

test "only those who could be appointed today keep their jobs" {
  play(() => {
    (shed, admin) = (shearing_shed(["Ann", "Bo"]), signed_in("admin"))
    for name in ["Oscar", "Otto"] {
      _ = invited(name, :organiser)
      shed.appoint(name, :organiser)
    }

    for name in ["Gus", "Hal"] {
      admin.send(invitation_for(name))
      shed.appoint(name, :pen_judge)
    }

    for name in ["Ann", "Bo"] { shed.score(name, 200, 4, 4) }
    shed.stand_down("Tim")
    shed.release()
    admin.send(Server.people.set_disabled(shed.user_id("Bea"), true))
    admin.send(Server.people.set_role(shed.user_id("Otto"), :member))
    admin.send(Server.people.withdraw(shed.user_id("Hal")))
    kept = admin.send(Server.officials.list(shed.final(2).id))
    expect kept.map(it => "{it.name} {it.job.name}").sorted()
      == ["Gus pen_judge", "Olive organiser", "Oscar organiser", "Pat pen_judge"]
  })
}
