import test_tabs { css }
import server/scenarios
import ./helpers { shearing_shed }
import ./main { play }

with scenarios

test "the board judge taps out a count, which survives a reload before it's saved" with test_tabs {
  play(() => {
    shed = shearing_shed(["Ann", "Bo", "Cy"])
    tab = shed.board_judge.open_tab("/contests/{shed.id}")
    tab.click("My sheet")
    for _ in 0..2 { tab.double_click("Add a fault for Bo") }
    tab.click("One fault fewer for Bo")
    tab.click("Heat 2")
    expect tab.texts(css("form h3")) == ["Cy"]
    tab.click("Heat 1")
    tab.reload()
    tab.click("Save Bo")
    expect tab.texts(css("form .status")) == ["To do", "Saved: 3 faults"]
  })
}

test "no faults is a mark, but a blank isn't" with test_tabs {
  play(() => {
    shed = shearing_shed(["Ann"])
    tab = shed.board_judge.open_tab("/contests/{shed.id}/board")
    tab.click("Save Ann")
    tab.type("Faults for Ann", "-1")
    tab.click("Save Ann")
    expect tab.is_visible("Enter from 0 to 999 faults.") and tab.is_visible("0 of 1 saved")
    tab.type("Faults for Ann", "0")
    tab.click("Save Ann")
    expect tab.is_visible("Saved: 0 faults") and tab.is_visible("1 of 1 saved")
  })
}
