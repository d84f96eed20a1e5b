import calls { Edit }
import server/scenarios
import ./account { joined }
import ./helpers { usual_details, shearing_shed }
import ./main { play }
import ./entries
import ./contests

with scenarios

test "until release, only the organiser sees the standings, and a shearer part of their own" {
  play(() => {
    shed = shearing_shed(["Ann", "Cy"])
    (bo, stranger) = (shed.enter_with_account("Bo"), joined("sam"))
    shed.score("Ann", 200, 4, 4)
    shed.score("Bo", 210, 4, 4)
    shed.score("Cy", 220, 4, 4)
    others = [shed.timekeeper, shed.board_judge, shed.pen_judge, stranger]
    for other in others {
      expect other.send(Server.results.visible(shed.id)).standings.is_empty()
    }

    [own] = bo.send(Server.results.visible(shed.id)).standings else panic("Bo sees just one card")
    expect own.card.name == "Bo" and own.card.pen is none
    expect own.card.timing?.time == 2_100 and own.card.board_faults == 4
    expect own.card.pen_faults is none and own.points.pen is none and own.placing is none

    shed.release()
    for other in others {
      expect other.send(Server.results.visible(shed.id)).standings == shed.standings()
    }

    expect shed.standings()[0].card.pen == shed.pen_of("Ann")
    expect shed.standings()[1].placing is some(placed)
      and placed.place == 2
      and placed.tenths_needed == 100
  })
}

test "only the organiser releases results, and only once someone has a place" {
  play(() => {
    shed = shearing_shed(["Ann"])
    expect shed.release() fails e and e.message.contains("Nobody has all three parts")
    shed.score("Ann", 200, 4, 4)
    expect shed.pen_judge.send(shed.releasing()) fails e and e.kind is :forbidden
  })
}

test "nothing can be changed after release" {
  play(() => {
    shed = shearing_shed(["Ann", "Bo"])
    shed.score("Ann", 200, 4, 4)
    shed.release()
    refusal = "The results have been released, so nothing can be changed."
    expect shed.time("Bo", 100) fails e and e.message == refusal
    expect shed.judge_board("Bo", 0) fails e and e.message == refusal
    expect shed.judge_pen("Bo", 0) fails e and e.message == refusal
    expect shed.enter("Cy") fails e and e.message == refusal
    expect shed.set_withdrawn("Ann", true) fails e and e.message == refusal
    expect shed.stand_down("Pat") fails e and e.message == refusal
    expect shed.start() fails e and e.message == refusal

    renaming = Server.entries.rename(shed.id, shed.entrant("Ann").id, Edit.of("Ann", "Cy"))
    expect shed.organiser.send(renaming) fails e and e.message == refusal
    updating = Server.contests.update(shed.id, Edit.of(usual_details(), usual_details()))
    expect shed.organiser.send(updating) fails e and e.message == refusal
  })
}
