// Reads the results back from the page. helpers.scored_shed has the sums.
import calls { Edit }
import test_tabs { css }
import server/scenarios { becomes_true }
import ../share/contest { Details, Format }
import ../share/marks { Timing }
import ./account { joined }
import ./contests
import ./helpers { usual_details, scored_shed, shearing_shed, staffed_shed }
import ./main { play }
import ./timekeeping

with scenarios, test_tabs

test "the table has each place, its points, what decided it and the time needed" {
  play(() => {
    (shed, _) = scored_shed()
    shed.release()
    tab = joined("sam").open_tab("/")
    tab.resize(1280, 900)
    tab.click("Open Shear")
    names = ["Mere", "Jack", "Ruby", "Col", "Wiremu", "Sione", "Dot"]
    expect tab.texts(css(".shearer a")) == names.map(name => Text(name))
    expect tab.texts(css("td .pen-tag")) == names.map(name => "Pen {shed.pen_of(name)}")
    expect tab.texts(css("td .place")) == ["1st", "2nd", "3rd", "4th", "5th", "–", "–"]
    expect tab.texts(css("td.time span"))
      == ["11.000", "9.000", "12.000", "10.000", "13.000", "10.500", "–"]
    expect tab.texts(css("td.board span"))
      == ["1.000", "2.500", "1.500", "3.000", "3.000", "–", "–"]
    expect tab.texts(css("td.pen span"))
      == ["3.000", "4.500", "3.500", "4.000", "5.333", "1.250", "–"]
    expect tab.texts(css("td.total strong"))
      == ["15.000", "16.000", "17.000", "17.000", "21.333", "–", "–"]
    expect tab.texts(css("td.time small"))[4] == "3:15.0 for 3"
    expect tab.texts(css("td.board small"))[4] == "9 faults"
    expect tab.texts(css("td.pen small"))[4] == "16 faults"
    expect tab.texts(css("td.decider")) == [
      "Neatness ahead of Jack",
      "Speed ahead of Ruby",
      "Neatness, in a tie ahead of Col",
      "Speed and neatness ahead of Wiremu",
      "Speed and neatness behind Col",
      "Missing board faults",
      "Withdrawn",
    ]
    expect tab.texts(css("td.needed"))
      == ["–", "20.1 s faster", "20.0 s faster", "0.1 s faster", "65.1 s faster", "–", "–"]
  })
}

test "the podium, the bars and the chart show the same scores" {
  play(() => {
    (shed, jack) = scored_shed()
    shed.release()
    tab = jack.open_tab("/contests/{shed.id}/results")
    expect tab.texts(css(".podium h2")) == ["Mere", "Jack", "Ruby"]
    expect tab.texts(css(".podium p")) == ["15.000 points", "16.000 points", "17.000 points"]
    expect tab.texts(css(".best p")) == ["Jack (2nd)", "Mere (1st)"]

    // Mere's 11, 1 and 3, out of Wiremu's 21.333.
    for (part, width) in [("time", "51.6%"), ("board", "4.7%"), ("pen", "14.1%")] {
      segment = css("tr[aria-rowindex='2'] .points-bar .{part}")
      expect tab.attribute(segment, "style") == "width: {width};"
    }

    // Time runs from 8 at x = 50 to 14 at 430, and faults from 3 at y = 250 to 9 at 10.
    for (place, x, y) in [(1, "240", "210"), (2, "113", "90"), (5, "367", "37")] {
      dot = css(".dot[data-place='{place}'] circle")
      expect tab.attribute(dot, "cx") == x and tab.attribute(dot, "cy") == y
    }

    // A total of 15 runs from 8 + 7 to 12 + 3.
    ends = ["x1", "y1", "x2", "y2"].filter_map(name => tab.attribute(css(".best-total"), name))
    expect ends == ["50", "90", "303", "250"]
  })
}

test "a dead heat shares a place, and a hopeless gap says so" {
  play(() => {
    shed = shearing_shed(["Ann", "Bo", "Cy"])
    shed.score("Ann", 100, 40, 40)
    shed.score("Bo", 200, 3, 5)
    shed.score("Cy", 200, 5, 3)
    tab = shed.organiser.open_tab("/contests/{shed.id}/results")
    expect tab.texts(css("td .place")) == ["=1st", "=1st", "3rd"]
    expect tab.texts(css("td.needed")) == ["–", "–", "Not by speed"]
  })
}

test "the organiser is warned of who has no place, and the pen judge then sees the names" {
  play(() => {
    (shed, _) = scored_shed()
    judge = shed.pen_judge.open_tab("/contests/{shed.id}/results")
    expect judge.is_visible("The results aren’t out yet") and not judge.screen().contains("Mere")

    office = shed.organiser.open_tab("/contests/{shed.id}/results")
    expect office.is_visible("5 of 6 ranked")
    office.click("Release results")
    expect office.screen().contains("Sione will have no place.")
    office.click("Release")
    expect becomes_true(5s, () => judge.screen().contains("Mere"))
  })
}

test "everyone can follow how many of each part are in, leaving out the withdrawn" {
  play(() => {
    shed = shearing_shed(["Ann", "Bo", "Cy", "Di"])
    shed.score("Di", 200, 1, 1)
    shed.set_withdrawn("Di", true)
    for name in ["Ann", "Bo"] { shed.time(name, 200) }
    shed.judge_board("Cy", 0)
    tab = joined("sam").open_tab("/contests/{shed.id}")
    expect tab.texts(css(".progress strong")) == ["2 of 3", "1 of 3", "0 of 3"]
  })
}

test "nothing decides a place when there's nobody above or below" {
  play(() => {
    shed = shearing_shed(["Ann", "Bo"])
    tab = shed.organiser.open_tab("/contests/{shed.id}/results")
    expect tab.is_disabled("Release results")
    shed.score("Ann", 200, 3, 5)
    expect becomes_true(5s, () => tab.texts(css("td.decider"))[0] == "Unopposed")
    shed.score("Bo", 200, 3, 5)
    expect becomes_true(5s, () => tab.texts(css("td.decider")) == ["A dead heat", "A dead heat"])
  })
}

// Both times come to 2.003 points.
test "a lead that's too small to show in the points is still a lead" {
  play(() => {
    shed = staffed_shed()
    slow_clock = Details { ..usual_details(), format: Format { sheep: 4, seconds_per_point: 120 } }
    _ = shed.organiser.send(Server.contests.update(shed.id, Edit.of(usual_details(), slow_clock)))
    for name in ["Ann", "Bo"] { shed.enter(name) }
    shed.start()
    for (name, time) in [("Ann", 2_403), ("Bo", 2_404)] {
      change = Edit.of(none, some(Timing { time, sheep: 4 }.reading()))
      _ = shed.timekeeper.send(Server.timekeeping.record(shed.id, shed.entrant(name).id, change))
      shed.judge_board(name, 1)
      shed.judge_pen(name, 1)
    }

    tab = shed.organiser.open_tab("/contests/{shed.id}/results")
    expect tab.texts(css(".best p")) == ["Ann (1st)", "Ann (1st) and Bo (2nd)"]
    tab.click("Bo")
    expect tab.texts(css(".duel dd")) == ["0.001 worse", "Level", "0.001 worse"]
  })
}
