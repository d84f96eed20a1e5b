// In a close finish, the timekeeper has a finger on each shearer's Stop.
import test_tabs { BrowserTab, css, role }
import server/scenarios { wait }
import ../share/contest { Format }
import ./helpers { Shed, shearing_shed, two_heats, wait_until }
import ./main { play }
import ../share/marks

with scenarios, test_tabs

fn on_a_phone(shed: Shed) -> (BrowserTab, MonotonicTime) {
  tab = shed.timekeeper.open_tab("/contests/{shed.id}/clock")
  tab.resize(390, 800)
  tab.tap("Start heat 1")
  (tab, Clock.monotonic())
}

test "two fingers each stop their own shearer, as they lift" {
  set_time_limit(3m)
  (gap, bos_time) = each((0ms, "0:20.0"), (300ms, "0:20.3"))
  play(() => {
    shed = two_heats()
    (tab, start) = on_a_phone(shed)
    wait_until(start, 19s)
    tab.finger_down("Stop Ann", 30.0, 30.0, finger: 1)
    tab.finger_down("Stop Bo", 30.0, 30.0, finger: 2)
    wait(start + 20_010ms - Clock.monotonic())  // Lifting the first takes half a tenth.
    tab.finger_up(1)
    wait(gap)
    tab.finger_up(2)
    wait(1s)
    expect shed.times() == ["0:20.0", bos_time, "none"] and tab.count(role(:alert)) == 0
  })
}

test "a finger that scrolls the page stops nobody" {
  set_time_limit(3m)
  play(() => {
    shed = two_heats()
    (tab, _) = on_a_phone(shed)
    top = tab.bounding_box("Stop Ann").y
    tab.finger_down("Stop Ann", 30.0, 30.0)
    tab.finger_move("Stop Ann", 30.0, -120.0)
    tab.finger_up()
    wait(1s)
    expect tab.bounding_box("Stop Ann").y < top
    expect shed.times()[0] == "none" and tab.texts(css(".stop strong")) == ["Stop", "Stop"]
  })
}

// What Ann's Stop is given.
table Press   | stops_her: Bool {
  tap         | true
  shaky_tap   | true
  slide_down  | false
  slide_away  | false
  mouse       | true
  right_click | false
  enter       | true
  space       | true
}

// Any press ends 0.6 seconds after `start`.
fn press(tab: BrowserTab, how: Press, start: MonotonicTime) {
  if how is :tap | :shaky_tap | :slide_down | :slide_away {
    tab.finger_down("Stop Ann", 30.0, 30.0)
  }

  match how {
    :shaky_tap => tab.finger_move("Stop Ann", 22.0, 34.0)
    :slide_down => tab.finger_move("Stop Ann", 30.0, 200.0)
    :slide_away => tab.finger_move("Stop Ann", 200.0, 30.0)
    else => {}
  }

  wait_until(start, 600ms)
  match how {
    :tap | :shaky_tap | :slide_down | :slide_away => tab.finger_up()
    :mouse => tab.click("Stop Ann")
    :right_click => tab.right_click("Stop Ann")
    :enter => tab.press_in("Stop Ann", "enter")
    :space => tab.press_in("Stop Ann", "space")
  }
}

// Replies are slow, so a second send would be refused as a change to the first. Ann's button is
// taller while it waits, which moves Cy's from under a finger that's near its edge.
test "each press stops its own shearer once, or nobody, whatever other fingers are down" {
  set_time_limit(10m)
  (how, others) = (each(Press.all), each<List<Text>>([], ["Bo", "Cy"]))
  play(() => {
    shed = shearing_shed(["Ann", "Bo", "Cy"], format: Format { stands: 3 })
    (tab, start) = on_a_phone(shed)
    tab.set_network(:late_reply(450ms), optional: true)
    for i, name in others { tab.finger_down("Stop {name}", 30.0, 4.0, finger: 2 + i) }
    press(tab, how, start)
    var expected: List<Text> = [if how.stops_her { "0:00.6" } else { "none" }, "none", "none"]
    for i in reverse 0..others.size {
      wait_until(start, 1s - 100ms * i)
      tab.finger_up(2 + i)
      expected[1 + i] = marks.clock_text(10 - i)
    }

    wait(500ms)
    expect shed.times() == expected and tab.count(role(:alert)) == 0
  })
}

test "a finger does nothing to a Stop that's disabled, or if its touch is interrupted" {
  set_time_limit(3m)
  play(() => {
    shed = two_heats()
    tab = shed.timekeeper.open_tab("/contests/{shed.id}/clock")
    tab.finger_down(css(".stops"), 30.0, 30.0)  // on Ann's
    tab.finger_up()
    tab.tap("Start heat 1")
    wait(1_050ms)
    tab.tap("Stop Ann")
    tab.finger_down(css(".stops"), 30.0, 30.0)
    tab.finger_up()
    tab.finger_down("Stop Bo", 30.0, 30.0)
    tab.cancel_touch()
    expect shed.times() == ["0:01.0", "none", "none"] and tab.count(role(:alert)) == 0
  })
}
