import calls { Edit, Seen }
import test_tabs { css }
import server/scenarios
import ../share/contest { Details, Format }
import ./account { joined }
import ./helpers { usual_details, shearing_shed, staffed_shed }
import ./main { play }
import ./people { invited }
import ./contests
import ./entries

with scenarios

test "starting gives each shearer a heat, a stand and a pen" with test_tabs {
  play(() => {
    shed = staffed_shed()
    for name in ["Cy", "Ann", "Bo"] { shed.enter(name) }
    tab = shed.organiser.open_tab("/contests/{shed.id}")
    tab.click("Start shearing")
    tab.click("Draw pens and start")
    tab.click("Shearers")
    expect tab.texts(css("tbody strong")) == ["Cy", "Ann", "Bo"]
    expect tab.texts(css("td.heat")) == ["1", "1", "2"]
    expect tab.texts(css("td.stand")) == ["1", "2", "1"]
    expect tab.texts(css(".pen-tag")) == ["Cy", "Ann", "Bo"].map(name => "{shed.pen_of(name)}")
  })
}

test "shearing can't start without a shearer and all three officials" with test_tabs {
  play(() => {
    shed = staffed_shed()
    expect shed.start() fails e and e.message == "Shearing can't start without a shearer."
    shed.enter("Ann")
    expect shed.timekeeper.send(Server.draw.start(shed.id)) fails e and e.kind is :forbidden
    shed.stand_down("Bea")
    expect shed.start() fails e and e.message == "Shearing can't start without a board judge."
    tab = shed.organiser.open_tab("/contests/{shed.id}")
    expect tab.is_visible("You still need a board judge.") and not tab.is_visible("Start shearing")
  })
}

test "pens are all different, are in no order, and stay when someone enters late" {
  play(() => {
    shed = shearing_shed(List.filled_by(12, i => "Shearer {i}"))
    drawn = shed.entrants().filter_map(it => it.pen)
    expect drawn != drawn.sorted() and drawn != drawn.sorted().reversed()
    shed.enter("Latecomer")
    expect shed.start() fails e and e.message.contains("shearing has started")
    pens = shed.entrants().filter_map(it => it.pen)
    expect pens[..12] == drawn[..] and Set.of(pens).size == 13
  })
}

// The pen judge's sheet is in order of number, so that order mustn't follow the order of entry.
test "the same entries get other pens in each contest, in every order" {
  set_time_limit(2m)
  play(() => {
    first = staffed_shed()
    var orders = Set<List<Text>>(), late_pens = Set<Int>()
    for _ in 0..40 {
      shed = first.with_another_contest()
      for name in ["Ann", "Bo", "Cy"] { shed.enter(name) }
      shed.start()
      _ = orders.add(shed.entrants().sorted_by(it => it.pen else never).map(it => Text(it.name)))
      shed.enter("Dot")
      _ = late_pens.add(shed.pen_of("Dot"))
    }

    expect orders.size == 6 and late_pens.size > 30
  })
}

test "someone who has seen the draw can't become the pen judge, or the other way round" {
  play(() => {
    shed = shearing_shed(["Ann"])
    (first, second) = each((Job.organiser, Job.pen_judge), (Job.pen_judge, Job.organiser))
    (oscar, _) = invited("Oscar", :organiser)
    shed.appoint("Oscar", first)
    shed.stand_down("Oscar")
    expect oscar.send(Server.contests.one(shed.id)).my_job is none
    expect shed.appoint("Oscar", second) fails e
      and e.message == "Oscar was {first.noun} during the shearing, so can't change jobs."
    shed.appoint("Oscar", first)
  })
}

test "once shearing starts, the scoring is fixed and entries are closed" with test_tabs {
  play(() => {
    shed = shearing_shed(["Ann"])
    rescored = Details {
      ..usual_details(),
      format: Format { ..usual_details().format, seconds_per_point: 5 },
    }

    expect shed.organiser.send(
      Server.contests.update(shed.id, Edit.of(usual_details(), rescored))
    ) fails e and e.message.contains("can't change once shearing has started")
    expect joined("bo").send(Server.entries.enter_myself(shed.id)) fails e
      and e.message.contains("too late")
    expect shed.organiser.send(
      Server.entries.remove(shed.id, shed.entrant("Ann").id, Seen.of("Ann"))
    ) fails e and e.message.contains("too late")

    tab = shed.organiser.open_tab("/contests/{shed.id}")
    tab.click("Edit details")
    expect tab.is_disabled("Seconds per point")
    tab.type("Name", "Grand Final")
    tab.click("Save")
    expect tab.texts(css("h1")) == ["Grand Final"]
  })
}

test "a contest can be deleted by its organiser, until shearing starts" with test_tabs {
  play(() => {
    shed = shearing_shed(["Ann"])
    expect shed.organiser.send(Server.contests.delete(shed.id)) fails e
      and e.message.contains("too late")
    spare = shed.organiser.send(Server.contests.create(usual_details()))
    expect shed.timekeeper.send(Server.contests.delete(spare)) fails e and e.kind is :forbidden
    tab = shed.organiser.open_tab("/contests/{spare}")
    tab.click("Delete contest")
    tab.click("Delete")
    expect tab.address() == "/" and tab.count(css(".contest-card")) == 1
  })
}
