// Each of these plays a scene twice, changing only a secret, and fails if any route then sends an
// outsider something different.
import calls { Edit, Seen }
import server/scenarios { anonymous }
import server/two_worlds
import ./helpers { Shed, shearing_shed }
import ./main { play }
import ./entries
import ./board_judging
import ./pen_judging
import ./results
import ./standings

with scenarios

// The two worlds draw the same numbers in the same order, so Ann and Bo have each other's pens.
test "the pen judge can't tell whose pen is whose" {
  set_time_limit(10m)
  two_worlds.run(play, worlds => {
    shed = shearing_shed(["Cy"])
    _ = worlds.secretly_either(
      owner: shed.organiser,
      outsiders: [shed.pen_judge, anonymous()],
      () => enter_both(shed, "Ann", "Bo"),
      () => enter_both(shed, "Bo", "Ann"),
    )
    shed.time("Ann", 200)
    shed.judge_board("Ann", 4)
    shed.judge_pen(shed.entrants()[1].name, 9)
    releasing = Server.results.release(shed.id, Seen.of(List<standings.Card>()))
    expect shed.pen_judge.send(releasing) fails e and e.kind is :forbidden
  })
}

fn enter_both(shed: Shed, first: Str, second: Str) -> scenarios.Reply {
  shed.enter(first)
  shed.organiser.post_call(Server.entries.add(shed.id, second, none))
}

test "neither judge can tell what the other has counted" {
  set_time_limit(10m)
  is_board_secret = each(true, false)
  two_worlds.run(play, worlds => {
    shed = shearing_shed(["Ann"])
    (entry_id, pen) = (shed.entrant("Ann").id, shed.pen_of("Ann"))
    counts = [3, 8].map(faults => if is_board_secret {
      Server.board_judging.record(shed.id, entry_id, Edit.of(none, some(faults)))
    } else {
      Server.pen_judging.record(shed.id, pen, Edit.of(none, some(faults)))
    })

    (owner, other) = if is_board_secret {
      (shed.board_judge, shed.pen_judge)
    } else {
      (shed.pen_judge, shed.board_judge)
    }

    _ = worlds.secretly_either(
      owner: owner,
      outsiders: [other],
      () => owner.post_call(counts[0]),
      () => owner.post_call(counts[1]),
    )
  })
}
