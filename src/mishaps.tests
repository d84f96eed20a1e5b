// What happens between people, and when the network or the server fails.
import calls { Edit }
import tasks
import test_tabs { css }
import server/scenarios { kill, start, wait }
import ./account { joined }
import ./helpers { scored_shed, shearing_shed, staffed_shed }
import ./main { play }
import ./pen_judging
import ./draw
import ./entries
import ./results

with scenarios

test "three officials save at the same moment, and every part is kept" {
  play(() => {
    shed = shearing_shed(["Ann"])
    _ = tasks.map_index(3, i => match i {
      0 => shed.time("Ann", 200)
      1 => shed.judge_board("Ann", 4)
      else => shed.judge_pen("Ann", 8)
    })

    expect shed.standings()[0].placing?.total == 13
  })
}

test "a mark that races the release either stops it or is refused" {
  set_time_limit(2m)
  play(() => {
    shed = shearing_shed(["Ann"])
    shed.score("Ann", 200, 4, 4)
    releasing = shed.releasing()
    correcting = Server.pen_judging.record(shed.id, shed.pen_of("Ann"), Edit.of(some(4), some(9)))
    simulate(only: [], () => {
      replies = tasks.map_index(2, i => if i == 0 {
        shed.organiser.post_call(releasing)
      } else {
        shed.pen_judge.post_call(correcting)
      })

      expect replies.count(reply => reply.status() == 200) == 1
    })
  })
}

test "an entry that races the start gets a pen or is refused" {
  set_time_limit(2m)
  play(() => {
    (shed, bo) = (staffed_shed(), joined("bo"))
    shed.enter("Ann")
    simulate(only: [], () => {
      replies = tasks.map_index(2, i => if i == 0 {
        shed.organiser.post_call(Server.draw.start(shed.id))
      } else {
        bo.post_call(Server.entries.enter_myself(shed.id))
      })

      expect shed.entrants().size == replies.count(reply => reply.status() == 200)
      expect shed.entrants().all(it => it.pen is not none)
    })
  })
}

test "a mark that arrives while the organiser is deciding stops the release" with test_tabs {
  play(() => {
    (shed, _) = scored_shed()
    tab = shed.organiser.open_tab("/contests/{shed.id}/results")
    tab.click("Release results")
    shed.judge_board("Sione", 2)
    wait(2s)
    tab.click("Release")
    expect tab.screen().contains("The standings have just changed.")
    expect tab.is_visible("6 of 6 ranked") and tab.texts(css(".shearer a"))[0] == "Sione"
  })
}

test "a count on a stale screen doesn't overwrite a newer one unasked" with test_tabs {
  play(() => {
    shed = shearing_shed(["Ann"])
    tab = shed.board_judge.open_tab("/contests/{shed.id}/board")
    tab.type("Faults for Ann", "7")
    shed.judge_board("Ann", 5)
    tab.click("Save Ann")
    expect shed.standings()[0].card.board_faults == 5
    tab.click("Keep mine")
    tab.click("Save Ann")
    expect shed.standings()[0].card.board_faults == 7
  })
}

test "a judge whose correction arrives after the release is told so" with test_tabs {
  play(() => {
    shed = shearing_shed(["Ann"])
    shed.score("Ann", 200, 4, 4)
    tab = shed.board_judge.open_tab("/contests/{shed.id}/board")
    tab.type("Faults for Ann", "7")
    tab.set_network(:late_request(5s))
    tab.click("Save Ann")
    shed.release()
    wait(15s)
    expect tab.screen().contains("so nothing can be changed")
    expect shed.standings()[0].card.board_faults == 4
  })
}

test "a late entry is made once, with one pen, whatever the network does" with test_tabs {
  set_time_limit(2m)
  play(() => {
    shed = shearing_shed(["Ann"])
    tab = shed.organiser.open_tab("/contests/{shed.id}/shearers")
    tab.type("Shearer’s name", "Bo")
    tab.set_network(each(:lost_request(1), :lost_reply(1), :repeat(5s)))
    tab.click("Add shearer")
    wait(20s)
    expect tab.is_visible("2 shearers") and tab.value("Shearer’s name") == ""
    expect shed.pen_judge.send(Server.pen_judging.sheet(shed.id)).size == 2
  })
}

test "a restart keeps the draw, the marks and the secret" {
  play(() => {
    (shed, _) = scored_shed()
    before = shed.standings()
    kill()
    start([])
    expect shed.standings() == before
    expect shed.pen_judge.send(Server.results.visible(shed.id)).standings.is_empty()
  })
}

test "pens are drawn once, even if the server crashes or its disk fails" {
  set_time_limit(5m)
  play(() => {
    shed = staffed_shed()
    for name in ["Ann", "Bo"] { shed.enter(name) }
    same_call = shed.organiser.with_header("idempotency-key", "the-start")
    _ = simulate(() => same_call.post_call(Server.draw.start(shed.id)))
    same_call.send(Server.draw.start(shed.id))
    judged = shed.pen_judge.send(Server.pen_judging.sheet(shed.id)).map(it => it.number)
    expect judged == ["Ann", "Bo"].map(name => shed.pen_of(name)).sorted()
  })
}
