import test_tabs { css }
import server/scenarios
import ./helpers { shearing_shed }
import ./main { play }

with scenarios

test "the pen judge works by number, and is shown no names" with test_tabs {
  play(() => {
    names: List<Text> = ["Annie", "Bruce", "Cyril", "Diana"]
    shed = shearing_shed(names)
    tab = shed.pen_judge.open_tab("/contests/{shed.id}")
    tab.click("My sheet")
    numbers = names.map(name => shed.pen_of(name)).sorted()
    expect tab.texts(css("form h3")) == numbers.map(number => "Pen {number}")
    expect not names.any(name => tab.screen().contains(name))

    pen = numbers[2]
    tab.type("Find a pen", "{pen}")
    tab.type("Faults for pen {pen}", "31")
    tab.click("Save pen {pen}")
    expect tab.texts(css("form .status")) == ["Saved: 31 faults"] and tab.is_visible("1 of 4 saved")
    tab.click("Clear pen {pen}")
    tab.click("Clear")
    expect tab.is_visible("0 of 4 saved")
  })
}

test "a withdrawn shearer's pen leaves the sheet, until they're reinstated" {
  play(() => {
    shed = shearing_shed(["Ann", "Bo"])
    shed.set_withdrawn("Ann", true)
    expect shed.pen_judge.send(Server.pen_judging.sheet(shed.id)).map(it => it.number)
      == [shed.pen_of("Bo")]
    expect shed.judge_pen("Ann", 3) fails e
      and e.message == "Pen {shed.pen_of("Ann")} has been withdrawn."
    shed.set_withdrawn("Ann", false)
    shed.judge_pen("Ann", 3)
  })
}

// This is one of the limits in README.md.
test "a late entry adds just their pen to the sheet, and the organiser is warned" with test_tabs {
  play(() => {
    shed = shearing_shed(["Ann", "Bo"])
    office = shed.organiser.open_tab("/contests/{shed.id}/shearers")
    expect office.screen().contains("don’t tell them who entered late, withdrew or was reinstated")

    before = shed.pen_judge.send(Server.pen_judging.sheet(shed.id))
    shed.enter("Cy")
    after = shed.pen_judge.send(Server.pen_judging.sheet(shed.id))
    expect after.filter(line => not before.has(line)).map(line => line.number)
      == [shed.pen_of("Cy")]
  })
}
