// Reads scorecards back from the page. helpers.scored_shed has the sums.
import test_tabs { css }
import server/scenarios { becomes_true }
import ./helpers { scored_shed, shearing_shed }
import ./main { play }

with scenarios, test_tabs

test "a shearer sees their breakdown, and their rivals' names after release" {
  play(() => {
    (shed, jack) = scored_shed()
    tab = jack.open_tab("/contests/{shed.id}")
    expect tab.is_visible("You’re in heat 4, on stand 1")
    tab.click("See my scorecard")
    expect tab.texts(css(".rosette")) == ["2nd"] and tab.is_visible("Provisional")
    expect tab.is_visible("16.000 penalty points") and tab.count(css(".pen-tag")) == 0
    expect tab.texts(css(".part strong")) == ["9.000", "2.500", "4.500"]
    expect tab.texts(css(".part p"))
      == ["3:00.0 is 180.0 s ÷ 20", "10 faults ÷ 4 sheep", "18 faults ÷ 4 sheep"]
    expect tab.is_visible("20.1 seconds faster")
    expect tab.is_visible("At this speed, it would have taken 5 fewer faults.")
    expect tab.texts(css(".duel h3")) == ["Behind the shearer above", "Ahead of the shearer below"]
    expect tab.texts(css(".duel .badge")) == ["Neatness", "Speed"]
    expect tab.texts(css(".duel dd")) == [
      "2.000 better", "3.000 worse", "1.000 worse", "3.000 better", "2.000 worse", "1.000 better",
    ]

    shed.release()
    expect becomes_true(5s, () => tab.texts(css(".duel h3")) == ["Behind Mere", "Ahead of Ruby"])
    expect tab.is_visible("Pen {shed.pen_of("Jack")}") and not tab.is_visible("Provisional")
  })
}

test "someone else's scorecard is hidden until release, and shows how a short run is scaled" {
  play(() => {
    (shed, jack) = scored_shed()
    tab = jack.open_tab("/contests/{shed.id}/scorecard?entry={shed.entrant("Wiremu").id}")
    expect tab.is_visible("There’s no scorecard for you here")
    shed.release()
    expect becomes_true(5s, () => tab.is_visible("3:15.0 is 195.0 s × 4/3 sheep ÷ 20"))
    expect tab.is_visible("16 faults ÷ 3 sheep")
  })
}

test "a scorecard fills in as the parts arrive, and has no place until the third" {
  play(() => {
    shed = shearing_shed(["Bo"])
    tab = shed.enter_with_account("Ann").open_tab("/contests/{shed.id}/scorecard")
    shed.judge_pen("Ann", 6)
    expect becomes_true(5s, () => tab.is_visible("Not ranked. Missing time and board faults."))
    shed.time("Ann", 200)
    expect becomes_true(5s, () => tab.texts(css(".part strong")) == ["10.000", "–", "1.500"])
    expect tab.texts(css(".rosette")) == ["–"]
    shed.judge_board("Ann", 0)
    expect becomes_true(5s, () => tab.texts(css(".rosette")) == ["1st"])
    expect not tab.is_visible("To gain a place")
  })
}
