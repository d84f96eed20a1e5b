// A time that Reset says is lost may already be on its way to the server, or have got there.
import calls { Edit }
import test_tabs { BrowserTab, css }
import server/scenarios { TestClient, wait }
import ./helpers { Shed, reading_of, two_heats, wait_until }
import ./main { play }
import ./people { invited }
import ./officials
import ../share/marks
import ./timekeeping

with scenarios, test_tabs

fn stop_ann_at(tab: BrowserTab, start: MonotonicTime, time: Duration) {
  wait_until(start, time)
  tab.click("Stop Ann")
}

// Returns the new start.
fn restart(tab: BrowserTab, lost: Str) -> MonotonicTime {
  tab.click("Reset")
  expect tab.has_text(css("dialog"), "You’ll lose what hasn’t been sent for Ann ({lost}).")
  tab.click("Reset it")
  tab.click("Start heat 1")
  Clock.monotonic()
}

// Ann is stopped at 0:03.1 with no signal, and the heat is started again.
fn after_a_false_start(shed: Shed) -> (BrowserTab, MonotonicTime) {
  tab = shed.on_the_clock()
  start = Clock.monotonic()
  tab.set_network(:offline)
  stop_ann_at(tab, start, 3_100ms)
  (tab, restart(tab, "0:03.1"))
}

fn second_timekeeper(shed: Shed) -> TestClient {
  (client, user_id) = invited("Rua")
  shed.organiser.send(Server.officials.appoint(shed.id, :timekeeper, user_id))
  client
}

fn save_for_ann(shed: Shed, timekeeper: TestClient, reading: marks.Reading?) {
  line = copy timekeeper.send(Server.timekeeping.sheet(shed.id))[0]
  change = Edit.of(line.reading, reading)
  _ = timekeeper.send(Server.timekeeping.record(shed.id, line.slot.entry_id, change))
}

test "a time that Reset threw away isn't the mark, and the new run's is" {
  set_time_limit(2m)
  play(() => {
    shed = two_heats()
    (tab, start) = after_a_false_start(shed)
    wait(2s)
    tab.set_network(:ok)
    wait(20s)
    expect shed.times()[0] == "none" and tab.texts(css(".stop strong")) == ["Stop", "Stop"]
    stop_ann_at(tab, start, 40s)
    expect shed.times()[0] == "0:40.0"
  })
}

test "the new run's time counts, even if it's stopped before the signal returns" {
  set_time_limit(2m)
  play(() => {
    shed = two_heats()
    (tab, start) = after_a_false_start(shed)
    stop_ann_at(tab, start, 5s)
    tab.set_network(:ok)
    wait(20s)
    expect shed.times()[0] == "0:05.0"
  })
}

test "Reset leaves a time that a second timekeeper saved during the outage" {
  set_time_limit(2m)
  play(() => {
    shed = two_heats()
    rua = second_timekeeper(shed)
    (tab, _) = after_a_false_start(shed)
    save_for_ann(shed, rua, reading_of(50, sheep: 5))
    tab.set_network(:ok)
    wait(20s)
    expect shed.times()[0] == "0:50.0" and tab.texts(css(".stop strong"))[0] == "Done 0:50.0"
  })
}
