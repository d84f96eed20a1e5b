// In a close finish, the timekeeper has a finger on each shearer's Stop.
import test_tabs { BrowserTab, css, role }
import server/scenarios { wait }
import ./helpers { Shed, two_heats, wait_until }
import ./main { play }

with scenarios, test_tabs

fn on_a_phone(shed: Shed) -> (BrowserTab, MonotonicTime) {
  tab = shed.timekeeper.open_tab("/contests/{shed.id}/clock")
  tab.resize(390, 800)
  tab.tap("Start heat 1")
  (tab, Clock.monotonic())
}

test "two fingers each stop their own shearer, as they lift" {
  set_time_limit(3m)
  (gap, bos_time) = each((0ms, "0:20.0"), (300ms, "0:20.3"))
  play(() => {
    shed = two_heats()
    (tab, start) = on_a_phone(shed)
    wait_until(start, 19s)
    tab.finger_down("Stop Ann", 30.0, 30.0, finger: 1)
    tab.finger_down("Stop Bo", 30.0, 30.0, finger: 2)
    wait_until(start, 20s)
    tab.finger_up(1)
    wait(gap)
    tab.finger_up(2)
    wait(1s)
    expect shed.times() == ["0:20.0", bos_time, "none"] and tab.count(role(:alert)) == 0
  })
}

test "a finger that scrolls the page stops nobody" {
  set_time_limit(3m)
  play(() => {
    shed = two_heats()
    (tab, _) = on_a_phone(shed)
    top = tab.bounding_box("Stop Ann").y
    tab.finger_down("Stop Ann", 30.0, 30.0)
    tab.finger_move("Stop Ann", 30.0, -120.0)
    tab.finger_up()
    wait(1s)
    expect tab.bounding_box("Stop Ann").y < top
    expect shed.times()[0] == "none" and tab.texts(css(".stop strong")) == ["Stop", "Stop"]
  })
}
