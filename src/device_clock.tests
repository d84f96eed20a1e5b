// A phone sets its own clock, and may do so in the middle of a heat.
import test_tabs { css }
import server/scenarios { move_clock, wait }
import ./helpers { two_heats, wait_until }
import ./main { play }

with scenarios, test_tabs

test "a change of the device's clock changes no time, even after a reload" {
  set_time_limit(2m)
  play(() => {
    shed = two_heats()
    tab = shed.on_the_clock()
    start = Clock.monotonic()
    wait_until(start, 10s)
    move_clock(-5s)
    wait_until(start, 20s)
    tab.click("Stop Ann")
    move_clock(1h)
    wait_until(start, 22s)
    tab.reload()
    wait_until(start, 30s)
    tab.click("Stop Bo")
    expect shed.times() == ["0:20.0", "0:30.0", "none"]
  })
}

test "a closed stopwatch goes by the device's clock, and gives no time if it starts in the future" {
  set_time_limit(2m)
  play(() => {
    shed = two_heats()
    first = shed.on_the_clock()
    (start, sheet) = (Clock.monotonic(), first.address())
    first.close()
    wait(55s)
    second = shed.timekeeper.open_tab(sheet)
    wait_until(start, 1m)
    second.click("Stop Ann")
    second.close()

    move_clock(-1h)
    third = shed.timekeeper.open_tab(sheet)
    third.click("Stop Bo")
    expect shed.times() == ["1:00.0", "none", "none"]
    expect third.has_text(css("body"), "Type the time for Bo.")
    third.type("Minutes for Bo", "1")
    third.type("Seconds for Bo", "12.5")
    third.click("Save Bo")
    expect shed.times() == ["1:00.0", "1:12.5", "none"]
  })
}
