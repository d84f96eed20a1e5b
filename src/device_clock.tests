// A phone sets its own clock, and may do so in the middle of a heat.
import test_tabs { BrowserTab, css }
import server/scenarios { move_clock, wait }
import ../share/marks
import ./helpers { Shed, two_heats, wait_until }
import ./main { play }

with scenarios, test_tabs

test "a change of the device's clock changes no time, even after a reload" {
  set_time_limit(2m)
  play(() => {
    shed = two_heats()
    tab = shed.on_the_clock()
    start = Clock.monotonic()
    wait_until(start, 10s)
    move_clock(-5s)
    wait_until(start, 20s)
    tab.click("Stop Ann")
    move_clock(1h)
    wait_until(start, 22s)
    tab.reload()
    wait_until(start, 30s)
    tab.click("Stop Bo")
    expect shed.times() == ["0:20.0", "0:30.0", "none"]
  })
}

test "a closed stopwatch goes by the device's clock, and gives no time if it starts in the future" {
  set_time_limit(2m)
  play(() => {
    shed = two_heats()
    first = shed.on_the_clock()
    (start, sheet) = (Clock.monotonic(), first.address())
    first.close()
    wait(55s)
    second = shed.timekeeper.open_tab(sheet)
    wait_until(start, 1m)
    second.click("Stop Ann")
    second.close()

    move_clock(-1h)
    third = shed.timekeeper.open_tab(sheet)
    third.click("Stop Bo")
    expect shed.times() == ["1:00.0", "none", "none"]
    expect third.has_text(css("body"), "Type the time for Bo.")
    third.type("Minutes for Bo", "1")
    third.type("Seconds for Bo", "12.5")
    third.click("Save Bo")
    expect shed.times() == ["1:00.0", "1:12.5", "none"]
  })
}

// What the timekeeper's device is showing when its clock changes.
table Showing  | has_stopwatch: Bool {
  stopwatch    | true
  two_windows  | true
  heat_is_done | true
  other_heat   | false
  other_screen | false
  asleep       | false
}

fn change_clock(shed: Shed, tab: BrowserTab, showing: Showing, change: Duration) {
  match showing {
    :stopwatch => move_clock(change)
    :two_windows => {
      second = shed.timekeeper.open_tab(tab.address())
      move_clock(change)
      wait(1s)
      second.close()
    }
    :heat_is_done => {
      for name in ["Ann", "Bo"] { shed.time(name, 200) }
      wait(1s)
      expect tab.is_visible("Heat 1 is done.")
      move_clock(change)
      for name in ["Ann", "Bo"] { shed.clear_time(name, 200) }
    }
    :other_heat => {
      tab.click("Heat 2")
      move_clock(change)
      tab.click("Heat 1")
    }
    :other_screen => {
      tab.click("Overview")
      move_clock(change)
      tab.click("My sheet")
    }
    // A sleeping phone's steady clock may stand still, so the sleep itself looks like this too.
    :asleep => {
      tab.hide()
      move_clock(change)
      tab.show()
    }
  }
}

// Whatever moves the clock, Stop gives the time that has really passed, apart from any change that
// the stopwatch wasn't on the screen for. A start that such a change put in the future gives none.
test "a time is off by just the changes of the clock that the stopwatch couldn't see" {
  set_time_limit(5m)
  (showing, change) = (each(Showing.all), each(-1h, -8s, -300ms, 5s, 1h))
  play(() => {
    shed = two_heats()
    tab = shed.on_the_clock()
    start = Clock.monotonic()
    wait_until(start, 3s)
    change_clock(shed, tab, showing, change)
    unseen = if showing.has_stopwatch { 0s } else { change }
    is_lost = 3s + unseen < 0s

    wait_until(start, 10s)
    move_clock(-2s)
    tab.click("Stop Ann")
    move_clock(7s)
    tab.hide()  // as a browser does before it reloads, though a test's tab doesn't
    tab.reload()
    tab.show()
    wait_until(start, 12s)
    tab.click("Stop Bo")

    shown = [10s, 12s].map(time => marks.clock_text(max(0, (time + unseen).ms() / 100)))
    expect shed.times()[0] == if is_lost { "none" } else { shown[0] }

    // After a reload, the device's clock is all that there is to go by.
    expect shed.times()[1] == if 10s + unseen < 0s { "none" } else { shown[1] }
  })
}

test "a change of the clock just before the stopwatch leaves the screen changes no time" {
  play(() => {
    shed = two_heats()
    tab = shed.on_the_clock()
    start = Clock.monotonic()
    wait_until(start, 3s)
    move_clock(1m)
    for heat in ["Heat 2", "Heat 1"] { tab.click(heat) }
    wait_until(start, 5s)
    tab.click("Stop Ann")
    expect shed.times()[0] == "0:05.0"
  })
}
