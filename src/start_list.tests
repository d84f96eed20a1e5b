// Who is sent the start list. heats.tests, contest_day.tests and show_day.tests compare what's on
// it with plain lists.
import server/scenarios { anonymous }
import ../share/contest { Stage }
import ./account { joined, signed_in }
import ./helpers { released_heats, shearing_shed, staffed_shed }
import ./main { play }

with scenarios

test "everyone who is signed in gets the start list, but the pen judge only after release" {
  play(() => {
    shed = staffed_shed()
    shed.enter("Ann")
    bo = shed.enter_with_account("Bo")
    others = [shed.organiser, shed.timekeeper, shed.board_judge, joined("kim"), signed_in("admin")]
    asking = Server.start_list.of(shed.id)
    for stage in Stage.all {
      if stage is :shearing { shed.start() }
      if stage is :released {
        shed.score("Ann", 200, 4, 4)
        shed.release()
      }

      own = bo.send(asking)
      expect own.starters.map(it => it.slot.name) == ["Ann", "Bo"]
      expect own.my_entry_id == shed.entrant("Bo").id
      anyones = StartList { ..own, my_entry_id: none }
      for other in others { expect other.send(asking) == anyones }
      expect anonymous().send(asking) fails e and e.kind is :signed_out
      if stage is :released {
        expect shed.pen_judge.send(asking) == anyones
      } else {
        expect shed.pen_judge.send(asking) fails e and e.kind is :forbidden
      }
    }
  })
}

test "a pen judge can't get the start list by standing down, or by being an admin" {
  play(() => {
    shed = shearing_shed(["Ann", "Bo"])
    shed.stand_down("Pat")
    shed.appoint("Admin", :pen_judge)
    for judge in [shed.pen_judge, signed_in("admin")] {
      expect judge.send(Server.start_list.of(shed.id)) fails e and e.kind is :forbidden
    }
  })
}

test "a final's pen judge gets the earlier round's start list, and not the final's" {
  play(() => {
    heats = released_heats().0
    final = heats.final(3)
    expect final.pen_judge.send(Server.start_list.of(heats.id)).starters.size == 8
    expect final.pen_judge.send(Server.start_list.of(final.id)) fails e and e.kind is :forbidden
    final.start()
    expect final.pen_judge.send(Server.start_list.of(final.id)) fails e and e.kind is :forbidden
  })
}
