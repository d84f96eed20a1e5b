// The qualifiers' list, and scratching. helpers.scored_heats has the earlier round's places.
import tasks
import server/scenarios { anonymous, kill, start }
import ./account { joined, signed_in }
import ./contests
import ./entries
import ./helpers { Shed, released_heats }
import ./main { play }
import ./officials
import ./people
import ./draw

with scenarios

const seconds_needed: List<Int?> = [none, none, none, none, 201, 267]

test "everyone signed in sees who was ranked, and the seconds that would have got them through" {
  play(() => {
    (heats, _, _) = released_heats()
    final = heats.final(3)
    listed = joined("sam").send(Server.rounds.qualifiers(final.id)).listed
    expect listed.map(it => "{it.place} {it.name} {it.status.name}").join(", ")
      == "1 Ann finalist, 2 Bo finalist, 3 Dot finalist, 3 Cy finalist, 5 Eve reserve, 6 Fay reserve"
    expect listed.map(it => it.tenths_needed) == seconds_needed
    expect heats.standings()[5].placing?.tenths_needed == 134
    expect anonymous().send(Server.rounds.qualifiers(final.id)) fails e and e.kind is :signed_out
    expect heats.qualifiers() fails e and e.kind is :not_found
  })
}

test "finalists and stands follow each scratching, and a restored shearer pushes a reserve out" {
  play(() => {
    (heats, bo, eve) = released_heats()
    final = heats.final(3)
    bo.send(Server.entries.pull_out(final.id))
    expect final.stands() == "Ann 1.1, Dot 1.2, Cy 1.3"
    expect bo.send(Server.entries.enter_myself(final.id)) fails e and e.kind is :invalid

    final.scratch("Cy")
    expect final.stands() == "Ann 1.1, Dot 1.2, Eve 1.3" and final.names_of(:scratched) == "Bo, Cy"
    expect eve.send(Server.entries.my_slot(final.id)).map(it => (it.heat, it.stand)) == (1, 3)
    expect final.qualifiers().map(it => it.tenths_needed) == seconds_needed

    final.restore("Bo")
    listed = final.qualifiers()
    kill()
    start([])
    expect final.qualifiers() == listed and listed.map(it => it.tenths_needed) == seconds_needed
    expect final.stands() == "Ann 1.1, Bo 1.2, Dot 1.3" and final.names_of(:reserve) == "Eve, Fay"
    expect eve.send(Server.contests.one(final.id)).my_job is none
    expect bo.send(Server.contests.one(final.id)).my_job == :shearer
  })
}

test "a job scratches a reserve, who can't be restored until they've stood down" {
  play(() => {
    final = released_heats().0.final(3)
    expect final.appoint("Bo", :board_judge) fails e and e.message.contains("one job")
    final.appoint("Eve", :board_judge)
    expect final.names_of(:scratched) == "Eve"
    for name in ["Bo", "Cy"] { final.scratch(name) }
    expect final.stands() == "Ann 1.1, Dot 1.2, Fay 1.3"
    expect final.restore("Eve") fails e and e.message.contains("is a board judge here")
    final.stand_down("Eve")
    expect final.names_of(:scratched) == "Bo, Cy, Eve"
    final.restore("Eve")
    expect final.stands() == "Ann 1.1, Dot 1.2, Eve 1.3"
  })
}

test "an admin who steps in is scratched as a reserve, and refused as a finalist" {
  play(() => {
    (heats, bo, eve) = released_heats()
    final = heats.final(3)
    for name in ["Bo", "Eve"] {
      signed_in("admin").send(Server.people.set_role(final.user_id(name), :admin))
    }

    expect bo.send(Server.officials.step_in(final.id)) fails e and e.message.contains("one job")
    eve.send(Server.officials.step_in(final.id))
    expect final.names_of(:scratched) == "Eve"
  })
}

test "only the final's organiser scratches or restores, and only someone who is listed" {
  play(() => {
    (heats, bo, eve) = released_heats()
    (final, is_scratched) = (heats.final(3), each(true, false))
    for person in [bo, eve, final.timekeeper, signed_in("admin")] {
      expect person.send(final.scratching("Bo", is_scratched)) fails e and e.kind is :forbidden
    }

    expect final.scratch("Gus") fails e and e.kind is :not_found
  })
}

test "the list stops changing at the start, and nobody replaces a withdrawn finalist" {
  play(() => {
    (heats, bo, _) = released_heats()
    final = heats.final(3)
    listed = final.qualifiers()
    final.start()
    for name in ["Ann", "Cy"] { final.set_withdrawn(name, true) }
    expect final.scratch(each("Bo", "Fay")) fails e and e.message.contains("too late")
    expect bo.send(Server.entries.pull_out(final.id)) fails e and e.message.contains("too late")
    final.appoint("Eve", :board_judge)
    expect final.qualifiers() == listed and final.stands() == "Ann 1.1, Bo 1.2, Dot 1.3, Cy 1.4"
  })
}

test "a pull-out, an appointment and the start can come at the same moment" {
  set_time_limit(5m)
  play(() => {
    (heats, bo, _) = released_heats()
    final = heats.final(3)
    final.scratch("Cy")
    appointing = final.appointing("Eve", :pen_judge)
    simulate(only: [], () => {
      [pulled_out, appointed, started] = tasks.map_index(3, i => match i {
        0 => bo.post_call(Server.entries.pull_out(final.id)).status()
        1 => final.organiser.post_call(appointing).status()
        else => final.organiser.post_call(Server.draw.start(final.id)).status()
      }) else never

      expect started == 200
      expect final.stands() == match (pulled_out, appointed) {
        (200, 200) => "Ann 1.1, Dot 1.2, Fay 1.3"
        (200, 400) => "Ann 1.1, Dot 1.2, Eve 1.3"
        (400, 200) => "Ann 1.1, Bo 1.2, Dot 1.3"
        else => panic("the replies were {pulled_out} and {appointed}")
      }
    })
  })
}
