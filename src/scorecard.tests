// Reads scorecards back from the page. helpers.scored_shed has the sums.
import calls { Edit }
import test_tabs { css }
import server/scenarios { becomes_true }
import ../share/contest { Format }
import ../share/marks { FaultCount }
import ./helpers { scored_shed, shearing_shed }
import ./main { play }
import ./pen_judging

with scenarios, test_tabs

test "after release, a shearer sees their breakdown and their rivals" {
  play(() => {
    (shed, jack) = scored_shed()
    tab = jack.open_tab("/contests/{shed.id}")
    expect tab.is_visible("You’re in heat 4, on stand 1")
    tab.click("See my scorecard")
    expect tab.count(css(".pen-tag")) == 0
    shed.release()
    expect becomes_true(5s, () => tab.texts(css(".rosette")) == ["2nd"])
    expect tab.is_visible("16.000 penalty points")
    expect tab.texts(css(".part strong")) == ["9.000", "2.500", "4.500"]
    expect tab.texts(css(".part p"))
      == ["3:00.0 is 180.0 s ÷ 20", "10 faults ÷ 4 sheep", "18 faults ÷ 4 sheep"]
    expect tab.is_visible("20.1 seconds faster")
    expect tab.is_visible("At this speed, it would have taken 5 fewer faults.")
    expect tab.texts(css(".duel h3")) == ["Behind Mere", "Ahead of Ruby"]
    expect tab.texts(css(".duel .badge")) == ["Neatness", "Speed"]
    expect tab.texts(css(".duel dd")) == [
      "2.000 better", "3.000 worse", "1.000 worse", "3.000 better", "2.000 worse", "1.000 better",
    ]
    expect tab.is_visible("Pen {shed.pen_of("Jack")}") and not tab.is_visible("Provisional")
  })
}

test "someone else's scorecard is hidden until release, and shows how a short run is scaled" {
  play(() => {
    (shed, jack) = scored_shed()
    tab = jack.open_tab("/contests/{shed.id}/scorecard?entry={shed.entrant("Wiremu").id}")
    expect tab.is_visible("There’s no scorecard for you here")
    shed.release()
    expect becomes_true(5s, () => tab.is_visible("3:15.0 is 195.0 s × 4/3 sheep ÷ 20"))
    expect tab.is_visible("16 faults ÷ 3 sheep")
  })
}

test "the organiser's copy fills in as the parts arrive, and has no place until the third" {
  play(() => {
    shed = shearing_shed(["Bo", "Ann"])
    tab = shed.organiser.open_tab("/contests/{shed.id}/scorecard?entry={shed.entrant("Ann").id}")
    shed.judge_pen("Ann", 6)
    expect becomes_true(5s, () => tab.is_visible("Not ranked. Missing time and board faults."))
    shed.time("Ann", 200)
    expect becomes_true(5s, () => tab.texts(css(".part strong")) == ["10.000", "–", "1.500"])
    expect tab.texts(css(".rosette")) == ["–"]
    shed.judge_board("Ann", 0)
    expect becomes_true(5s, () => tab.texts(css(".rosette")) == ["1st"])
    expect tab.is_visible("Provisional") and not tab.is_visible("To gain a place")
  })
}

test "until release, a shearer's card is the same whatever their pen or a rival scored" {
  play(() => {
    shed = shearing_shed(["Ann"], Format { sheep: 5 })
    tab = shed.enter_with_account("Jack").open_tab("/contests/{shed.id}/scorecard")
    shed.time("Jack", 280, sheep: 5)
    shed.judge_board("Jack", 6)
    expect becomes_true(5s, () => tab.texts(css(".part strong")) == ["14.000", "1.200", "–"])
    expect tab.texts(css(".part p"))
      == ["4:40.0 is 280.0 s ÷ 20", "6 faults ÷ 5 sheep", "Comes with the results"]
    expect tab.is_visible("The rest of your scorecard comes with the results.")
    expect tab.texts(css(".rosette")) == ["–"]

    before = tab.screen()
    shed.score("Ann", 300, 5, 10, sheep: 5)
    for change in [Edit<FaultCount?>.of(none, 3), Edit<FaultCount?>.of(3, 19)] {
      _ = shed.pen_judge.send(Server.pen_judging.record(shed.id, shed.pen_of("Jack"), change))
      tab.reload()
      expect tab.screen() == before
    }

    shed.release()
    expect becomes_true(5s, () => tab.texts(css(".part strong")) == ["14.000", "1.200", "3.800"])
    expect tab.is_visible("19.000 penalty points") and tab.texts(css(".rosette")) == ["2nd"]
    expect tab.is_visible("20.1 seconds faster")
  })
}

test "a withdrawn shearer's card says so, and still holds the pen back" {
  play(() => {
    (shed, jack) = scored_shed()
    shed.set_withdrawn("Jack", true)
    tab = jack.open_tab("/contests/{shed.id}/scorecard")
    expect tab.is_visible("Not ranked. Withdrawn.") and tab.is_visible("Comes with the results")
  })
}
