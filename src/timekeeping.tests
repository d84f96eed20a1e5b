import test_tabs { BrowserTab, css }
import server/scenarios { wait }
import ./account { sign_in_by_form }
import ./helpers { leave_unsent, reading_of, shearing_shed, staffed_shed, two_heats }
import ./main { play }

with scenarios

test "the timekeeper enters a time, corrects it and clears it" with test_tabs {
  play(() => {
    shed = shearing_shed(["Ann", "Bo", "Cy"])
    tab = shed.timekeeper.open_tab("/contests/{shed.id}")
    tab.click("Open my sheet")
    expect tab.texts(css("form h3")) == ["Ann", "Bo"] and tab.value("Sheep for Bo") == "4"
    tab.type("Minutes for Bo", "3")
    tab.type("Seconds for Bo", "5.5")
    expect tab.texts(css("form .status")) == ["To do", "Not saved yet"]
    tab.click("Save Bo")
    expect tab.texts(css("form .status")) == ["To do", "Saved: 3:05.5 for 4 sheep"]

    tab.type("Sheep for Bo", "3")
    tab.click("Save Bo")
    expect tab.is_visible("Saved: 3:05.5 for 3 sheep") and tab.is_visible("1 of 3 saved")

    tab.click("Clear Bo")
    tab.click("Clear")
    expect tab.is_visible("0 of 3 saved") and tab.value("Minutes for Bo") == ""
    expect tab.value("Sheep for Bo") == "4"
  })
}

test "a time that can't be right is explained" with test_tabs {
  play(() => {
    shed = shearing_shed(["Ann"])
    tab = shed.timekeeper.open_tab("/contests/{shed.id}/clock")
    tab.type("Minutes for Ann", "0")
    tab.type("Seconds for Ann", "75")
    tab.click("Save Ann")
    expect tab.is_visible("Enter from 0 to 59.9.")
    tab.type("Seconds for Ann", "0")
    tab.click("Save Ann")
    expect tab.screen().contains("A time can't be zero.") and tab.is_visible("0 of 1 saved")
  })
}

test "the sheet opens at the first unfinished heat, and a withdrawal moves nobody" with test_tabs {
  play(() => {
    shed = shearing_shed(["Ann", "Bo", "Cy", "Di"])
    for name in ["Ann", "Bo"] { shed.time(name, 200) }
    shed.set_withdrawn("Cy", true)
    tab = shed.timekeeper.open_tab("/contests/{shed.id}/clock")
    expect tab.texts(css("form h3")) == ["Di"] and tab.is_visible("Stand 2")
    expect shed.time("Cy", 200) fails e and e.message == "Cy has been withdrawn."
  })
}

test "no time is taken before shearing starts" with test_tabs {
  play(() => {
    shed = staffed_shed()
    shed.enter("Ann")
    expect shed.timekeeper.open_tab("/contests/{shed.id}/clock").is_disabled("Save Ann")
    expect shed.time("Ann", 200) fails e and e.message == "Shearing hasn't started yet."
  })
}

test "the stopwatch saves each shearer as they finish, and runs through a reload" with test_tabs {
  set_time_limit(2m)
  play(() => {
    shed = shearing_shed(["Ann", "Bo"])
    tab = shed.on_the_clock()
    started_at = Clock.now()
    wait(started_at + 61_250ms - Clock.now())
    expect tab.texts(css("[role=timer]"))[0].starts_with("1:01.")
    tab.click("Stop Ann")
    tab.reload()
    wait(started_at + 75_050ms - Clock.now())
    tab.click("Stop Bo")
    expect tab.texts(css("form .status"))
      == ["Saved: 1:01.2 for 4 sheep", "Saved: 1:15.0 for 4 sheep"]
    expect tab.is_visible("Heat 1 is done.")

    // Bo hadn't finished after all, and the watch has gone on counting.
    tab.click("Clear Bo")
    tab.click("Clear")
    wait(started_at + 90_050ms - Clock.now())
    tab.click("Stop Bo")
    expect tab.is_visible("Saved: 1:30.0 for 4 sheep")
  })
}

test "a time that's stopped with no signal can be saved later" with test_tabs {
  set_time_limit(2m)
  play(() => {
    shed = shearing_shed(["Ann"])
    tab = shed.on_the_clock()
    tab.set_network(:offline)
    wait(20_050ms)
    tab.click("Stop Ann")
    wait(1m)
    expect tab.texts(css(".stop strong")) == ["Send 0:20.0"]
    tab.set_network(:ok)
    tab.reload()
    tab.click("Send Ann")
    expect tab.is_visible("Saved: 0:20.0 for 4 sheep")
  })
}

test "a heat is ticked off only when all of its times are in" with test_tabs {
  play(() => {
    shed = shearing_shed(["Ann", "Bo", "Cy"])
    for name in ["Ann", "Cy"] { shed.time(name, 200) }
    tab = shed.timekeeper.open_tab("/contests/{shed.id}/clock")
    expect tab.texts(css("[role=tab]:has(svg)")) == ["Heat 2"]
  })
}

test "a time that a relief timekeeper clears goes back on the running clock" with test_tabs {
  set_time_limit(2m)
  play(() => {
    shed = shearing_shed(["Ann", "Bo"])
    relief = shed.second_timekeeper()
    tab = shed.on_the_clock()
    wait(5_050ms)
    tab.click("Stop Ann")

    clearing = Edit.of(reading_of(5), none)
    _ = relief.send(Server.timekeeping.record(shed.id, shed.entrant("Ann").id, clearing))
    wait(5s)
    expect tab.texts(css(".stop strong")) == ["Stop", "Stop"]
  })
}

test "a typed time is still there after a look at another heat" with test_tabs {
  play(() => {
    shed = shearing_shed(["Ann", "Bo", "Cy"])
    tab = shed.timekeeper.open_tab("/contests/{shed.id}/clock")
    tab.type("Minutes for Ann", "3")
    tab.click("Heat 2")
    tab.click("Heat 1")
    expect tab.value("Minutes for Ann") == "3"
  })
}

test "a sign-out loses neither the running clock nor an unsent time" with test_tabs {
  set_time_limit(2m)
  play(() => {
    shed = shearing_shed(["Ann", "Bo"])
    tab = shed.on_the_clock()
    wait(5_050ms)
    leave_unsent(tab, "Stop Ann")
    tab.click("Sign out")
    sign_in_by_form(tab, "tim", "a-password")
    tab.visit("/contests/{shed.id}/clock")
    expect tab.texts(css(".stop strong")) == ["Send 0:05.0", "Stop"] and tab.is_enabled("Stop Bo")
  })
}

test "resetting the stopwatch says which times it would lose" with test_tabs {
  set_time_limit(2m)
  play(() => {
    tab = shearing_shed(["Ann", "Bo"]).on_the_clock()
    wait(5_050ms)
    leave_unsent(tab, "Stop Ann")
    tab.click("Reset")
    expect tab.has_text(css("dialog"), "Ann (0:05.0)")
    tab.click("Reset it")
    expect tab.texts(css(".stop strong")) == ["Stop", "Stop"] and tab.is_visible("Start heat 1")
  })
}

test "a stopwatch that an earlier release left running keeps its start and its unsent time"
    with test_tabs {
  play(() => {
    shed = shearing_shed(["Ann", "Bo"])
    tab = shed.timekeeper.open_tab("/contests/{shed.id}/clock")
    (started_at, ann) = (Clock.now() - 1m, shed.entrant("Ann").id)
    stored = "\{\"started_at\":\"{started_at}\",\"stops\":\{\"{ann}\":550\}\}"
    tab.store(:unsent, "stopwatch {shed.id} 1", stored)
    tab.reload()
    wait(started_at + 62_050ms - Clock.now())
    tab.click("Stop Bo")
    tab.click("Send Ann")
    expect shed.times() == ["0:55.0", "1:02.0"]
  })
}

test "a heat's tab goes when everyone in it is withdrawn, and comes back with them" with test_tabs {
  play(() => {
    shed = two_heats()
    tab = shed.timekeeper.open_tab("/contests/{shed.id}/clock")
    tab.click("Heat 2")
    shed.set_withdrawn("Cy", true)
    wait(5s)
    expect tab.texts(css("[role=tab]")) == ["Heat 1"] and tab.texts(css("form h3")) == ["Ann", "Bo"]

    for name in ["Ann", "Bo"] { shed.set_withdrawn(name, true) }
    wait(5s)
    expect tab.is_visible("Nobody is down to shear yet.") and tab.is_visible("0 of 0 saved")

    shed.set_withdrawn("Cy", false)
    wait(5s)
    expect tab.texts(css("[role=tab]")) == ["Heat 2"]
    expect tab.texts(css("form hgroup")) == ["Cy Stand 1"]
  })
}

test "Clear leaves a time that was corrected while it was asking" with test_tabs {
  play(() => {
    shed = shearing_shed(["Ann", "Bo"])
    shed.time("Ann", 200)
    tab = shed.timekeeper.open_tab("/contests/{shed.id}/clock")
    tab.click("Clear Ann")
    shed.replace_time(shed.timekeeper, "Ann", reading_of(210))
    wait(5s)
    tab.click("Clear")
    expect shed.times() == ["3:30.0", "none"]
  })
}
