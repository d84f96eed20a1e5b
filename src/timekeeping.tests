// The timekeeper's sheet and its forms. stopwatch.tests has the stopwatch.
import test_tabs { BrowserTab, css }
import server/scenarios { wait }
import ./helpers { leave_unsent, reading_of, shearing_shed, staffed_shed, two_heats }
import ./main { play }

with scenarios

test "the timekeeper enters a time, corrects it and clears it" with test_tabs {
  play(() => {
    shed = shearing_shed(["Ann", "Bo", "Cy"])
    tab = shed.timekeeper.open_tab("/contests/{shed.id}")
    tab.click("Open my sheet")
    expect tab.texts(css("form h3")) == ["Ann", "Bo"] and tab.value("Sheep for Bo") == "4"
    tab.type("Minutes for Bo", "3")
    tab.type("Seconds for Bo", "5.5")
    expect tab.texts(css("form .status")) == ["To do", "Not saved yet"]
    tab.click("Save Bo")
    expect tab.texts(css("form .status")) == ["To do", "Saved: 3:05.5 for 4 sheep"]

    tab.type("Sheep for Bo", "3")
    tab.click("Save Bo")
    expect tab.is_visible("Saved: 3:05.5 for 3 sheep") and tab.is_visible("1 of 3 saved")

    tab.click("Clear Bo")
    tab.click("Clear")
    expect tab.is_visible("0 of 3 saved") and tab.value("Minutes for Bo") == ""
    expect tab.value("Sheep for Bo") == "4"
  })
}

test "a time that can't be right is explained" with test_tabs {
  play(() => {
    shed = shearing_shed(["Ann"])
    tab = shed.timekeeper.open_tab("/contests/{shed.id}/clock")
    tab.type("Minutes for Ann", "0")
    tab.type("Seconds for Ann", "75")
    tab.click("Save Ann")
    expect tab.is_visible("Enter from 0 to 59.9.")
    tab.type("Seconds for Ann", "0")
    tab.click("Save Ann")
    expect tab.screen().contains("A time can't be zero.") and tab.is_visible("0 of 1 saved")
  })
}

test "the sheet opens at the first unfinished heat, and a withdrawal moves nobody" with test_tabs {
  play(() => {
    shed = shearing_shed(["Ann", "Bo", "Cy", "Di"])
    for name in ["Ann", "Bo"] { shed.time(name, 200) }
    shed.set_withdrawn("Cy", true)
    tab = shed.timekeeper.open_tab("/contests/{shed.id}/clock")
    expect tab.texts(css("form h3")) == ["Di"] and tab.is_visible("Stand 2")
    expect shed.time("Cy", 200) fails e and e.message == "Cy has been withdrawn."
  })
}

test "no time is taken before shearing starts" with test_tabs {
  play(() => {
    shed = staffed_shed()
    shed.enter("Ann")
    expect shed.timekeeper.open_tab("/contests/{shed.id}/clock").is_disabled("Save Ann")
    expect shed.time("Ann", 200) fails e and e.message == "Shearing hasn't started yet."
  })
}

test "a heat is ticked off only when all of its times are in" with test_tabs {
  play(() => {
    shed = shearing_shed(["Ann", "Bo", "Cy"])
    for name in ["Ann", "Cy"] { shed.time(name, 200) }
    tab = shed.timekeeper.open_tab("/contests/{shed.id}/clock")
    expect tab.texts(css("[role=tab]:has(svg)")) == ["Heat 2"]
  })
}

test "a typed time is still there after a look at another heat" with test_tabs {
  play(() => {
    shed = shearing_shed(["Ann", "Bo", "Cy"])
    tab = shed.timekeeper.open_tab("/contests/{shed.id}/clock")
    tab.type("Minutes for Ann", "3")
    tab.click("Heat 2")
    tab.click("Heat 1")
    expect tab.value("Minutes for Ann") == "3"
  })
}

test "a heat's tab goes when everyone in it is withdrawn, and comes back with them" with test_tabs {
  play(() => {
    shed = two_heats()
    tab = shed.timekeeper.open_tab("/contests/{shed.id}/clock")
    tab.click("Heat 2")
    shed.set_withdrawn("Cy", true)
    wait(5s)
    expect tab.texts(css("[role=tab]")) == ["Heat 1"] and tab.texts(css("form h3")) == ["Ann", "Bo"]

    for name in ["Ann", "Bo"] { shed.set_withdrawn(name, true) }
    wait(5s)
    expect tab.is_visible("Nobody is down to shear yet.") and tab.is_visible("0 of 0 saved")

    shed.set_withdrawn("Cy", false)
    wait(5s)
    expect tab.texts(css("[role=tab]")) == ["Heat 2"]
    expect tab.texts(css("form hgroup")) == ["Cy Stand 1"]
  })
}

test "Clear leaves a time that was corrected while it was asking" with test_tabs {
  play(() => {
    shed = shearing_shed(["Ann", "Bo"])
    shed.time("Ann", 200)
    tab = shed.timekeeper.open_tab("/contests/{shed.id}/clock")
    tab.click("Clear Ann")
    shed.replace_time(shed.timekeeper, "Ann", reading_of(210))
    wait(5s)
    tab.click("Clear")
    expect shed.times() == ["3:30.0", "none"]
  })
}
