// A time that Reset says is lost may already be on its way to the server, or have got there.
import test_tabs { BrowserTab, css }
import server/scenarios { TestClient, wait }
import ./helpers { Shed, leave_unsent, reading_of, shearing_shed, two_heats, wait_until }
import ./main { play }
import ../share/marks

with scenarios, test_tabs

fn stop_ann_at(tab: BrowserTab, start: MonotonicTime, time: Duration) {
  wait_until(start, time)
  tab.click("Stop Ann")
}

// Returns the new start.
fn restart(tab: BrowserTab, lost: Str) -> MonotonicTime {
  tab.click("Reset")
  expect tab.has_text(css("dialog"), "You’ll lose what hasn’t been sent for Ann ({lost}).")
  tab.click("Reset it")
  tab.click("Start heat 1")
  Clock.monotonic()
}

// Ann is stopped at 0:03.1 with no signal, and the heat is started again.
fn after_a_false_start(shed: Shed) -> (BrowserTab, MonotonicTime) {
  tab = shed.on_the_clock()
  start = Clock.monotonic()
  tab.set_network(:offline)
  stop_ann_at(tab, start, 3_100ms)
  (tab, restart(tab, "0:03.1"))
}

test "resetting the stopwatch says which times it would lose" {
  set_time_limit(2m)
  play(() => {
    tab = shearing_shed(["Ann", "Bo"]).on_the_clock()
    wait(5_050ms)
    leave_unsent(tab, "Stop Ann")
    tab.click("Reset")
    expect tab.has_text(css("dialog"), "Ann (0:05.0)")
    tab.click("Reset it")
    expect tab.texts(css(".stop strong")) == ["Stop", "Stop"] and tab.is_visible("Start heat 1")
  })
}

test "a time that Reset threw away isn't the mark, and the next one is" {
  set_time_limit(2m)
  play(() => {
    shed = two_heats()
    (tab, start) = after_a_false_start(shed)
    wait(2s)
    tab.set_network(:ok)
    wait(20s)
    expect shed.times()[0] == "none" and tab.texts(css(".stop strong")) == ["Stop", "Stop"]
    stop_ann_at(tab, start, 40s)
    expect shed.times()[0] == "0:40.0"
  })
}

test "a time from the new start counts, even if it's stopped before the signal returns" {
  set_time_limit(2m)
  play(() => {
    shed = two_heats()
    (tab, start) = after_a_false_start(shed)
    stop_ann_at(tab, start, 5s)
    tab.set_network(:ok)
    wait(20s)
    expect shed.times()[0] == "0:05.0"
  })
}

test "Reset leaves a time that a second timekeeper saved during the outage" {
  set_time_limit(2m)
  play(() => {
    shed = two_heats()
    rua = shed.second_timekeeper()
    (tab, _) = after_a_false_start(shed)
    shed.replace_time(rua, "Ann", reading_of(50, sheep: 5))
    tab.set_network(:ok)
    wait(20s)
    expect shed.times()[0] == "0:50.0" and tab.texts(css(".stop strong"))[0] == "Done 0:50.0"
  })
}

// Whether the time reaches the server during the outage, with no word of that coming back.
type Outage = no_signal | no_replies

fn begin(tab: BrowserTab, outage: Outage) {
  tab.set_network(:offline)
  if outage is :no_replies { tab.set_network(:lost_reply(9_999), only: "/_calls/") }
}

// What happens between the Reset and the signal's return, and the time that Ann should end up with.
table Sequel          | time: Str {
  nothing             | "none"
  other_heat          | "none"
  stopped             | "0:05.0"
  stopped_the_same    | "0:03.1"
  stopped_and_reset   | "none"
  typed               | "0:40.0"
  saved_by_another    | "0:50.0"
  the_same_by_another | "0:03.1"
}

fn go_on(shed: Shed, tab: BrowserTab, start: MonotonicTime, rua: TestClient, sequel: Sequel) {
  match sequel {
    :nothing => {}
    :other_heat => for heat in ["Heat 2", "Heat 1"] { tab.click(heat) }
    :stopped => stop_ann_at(tab, start, 5s)
    :stopped_the_same => stop_ann_at(tab, start, 3_100ms)
    :stopped_and_reset => {
      stop_ann_at(tab, start, 5s)
      _ = restart(tab, "0:05.0")
    }
    :typed => {
      tab.type("Minutes for Ann", "0")
      tab.type("Seconds for Ann", "40")
      tab.click("Save Ann")
    }
    :saved_by_another => shed.replace_time(rua, "Ann", reading_of(50, sheep: 5))
    :the_same_by_another => {
      shed.replace_time(rua, "Ann", none)
      shed.replace_time(rua, "Ann", marks.Timing { time: 31, sheep: 5 }.reading())
    }
  }
}

// The page gives up on a call after 30 seconds, so the outages end before, around and after that.
test "Reset takes away the time that it names, and no other" {
  set_time_limit(10m)
  (outage, sequel, length) = (each(Outage.all), each(Sequel.all), each(8s, 32s, 70s))
  play(() => {
    shed = two_heats()
    rua = shed.second_timekeeper()
    tab = shed.on_the_clock()
    first_start = Clock.monotonic()
    tab.click("Stop Bo")
    begin(tab, outage)
    stop_ann_at(tab, first_start, 3_100ms)
    start = restart(tab, "0:03.1")
    go_on(shed, tab, start, rua, sequel)
    wait_until(start, length)
    tab.set_network(:ok)

    // Unless someone enters that time afresh, the sheet doesn't show it even for a moment.
    always(
      () => sequel.time == "0:03.1" or tab.count(css(".stop"), showing: "0:03.1") == 0,
      () => wait(20s),
    )

    // As in any long outage, a form stops trying, and keeps what was typed.
    if sequel is :typed and length > 30s { tab.click("Save Ann") }
    expect shed.times() == [sequel.time, "0:00.1", "none"]
    if sequel.time == "none" { expect tab.texts(css(".stop strong"))[0] == "Stop" }
  })
}

test "a time that's saved while Reset is asking about it is still lost" {
  set_time_limit(2m)
  play(() => {
    shed = two_heats()
    tab = shed.on_the_clock()
    tab.set_network(:offline)
    stop_ann_at(tab, Clock.monotonic(), 3_100ms)
    tab.click("Reset")
    tab.set_network(:ok)
    wait(20s)
    expect shed.times()[0] == "0:03.1" and tab.has_text(css("dialog"), "Ann (0:03.1)")
    tab.click("Reset it")
    expect shed.times()[0] == "none"
  })
}

test "Reset loses a time that another tab is still sending" {
  set_time_limit(2m)
  play(() => {
    shed = two_heats()
    tab = shed.on_the_clock()
    start = Clock.monotonic()
    other = shed.timekeeper.open_tab(tab.address())
    tab.set_network(:lost_request(9_999), only: "timekeeping/record")
    stop_ann_at(tab, start, 3_100ms)
    _ = restart(other, "0:03.1")
    tab.set_network(:ok)
    wait(20s)
    expect shed.times()[0] == "none"
  })
}

test "a time that a closed page couldn't take back stays, and can be cleared" {
  set_time_limit(2m)
  play(() => {
    shed = two_heats()
    tab = shed.on_the_clock()
    (start, sheet) = (Clock.monotonic(), tab.address())
    begin(tab, :no_replies)
    stop_ann_at(tab, start, 3_100ms)
    _ = restart(tab, "0:03.1")
    tab.set_network(:offline)
    tab.close()

    reopened = shed.timekeeper.open_tab(sheet)
    reopened.set_network(:ok)
    reopened.reload()
    wait(20s)
    expect reopened.texts(css(".stop strong")) == ["Done 0:03.1", "Stop"]
    reopened.click("Clear Ann")
    reopened.click("Clear")
    expect reopened.texts(css(".stop strong")) == ["Stop", "Stop"]
  })
}

test "a time that's typed after Reset is known to be saved, even after a look at another heat" {
  set_time_limit(2m)
  play(() => {
    shed = two_heats()
    (tab, start) = after_a_false_start(shed)
    for sequel in [Sequel.typed, :other_heat] { go_on(shed, tab, start, shed.timekeeper, sequel) }
    tab.set_network(:ok)
    wait(20s)
    expect tab.texts(css("form"))[0].ends_with("Saved: 0:40.0 for 5 sheep Clear Save")
    expect tab.is_enabled("Save Ann")
  })
}

test "Reset loses each unsent time in its own heat, and another heat's stopwatch runs on" {
  set_time_limit(2m)
  play(() => {
    shed = two_heats()
    tab = shed.timekeeper.open_tab("/contests/{shed.id}/clock?heat=2")
    tab.click("Start heat 2")
    second_start = Clock.monotonic()
    tab.click("Heat 1")
    tab.click("Start heat 1")
    start = Clock.monotonic()
    tab.set_network(:offline)
    stop_ann_at(tab, start, 2_400ms)
    wait_until(start, 2_800ms)
    tab.click("Stop Bo")
    tab.click("Reset")
    expect tab.has_text(css("dialog"), "Ann (0:02.4) and Bo (0:02.8)")
    tab.click("Reset it")
    tab.set_network(:ok)
    wait(20s)
    expect shed.times() == ["none", "none", "none"] and tab.is_visible("Start heat 1")

    tab.click("Heat 2")
    wait_until(second_start, 30s)
    tab.click("Stop Cy")
    expect shed.times() == ["none", "none", "0:30.0"]
  })
}

// An open page goes on making its release's calls, and the device keeps what that stored.
test "a time that an earlier release saved is taken back by the id in its stored stopwatch" {
  play(() => {
    shed = two_heats()
    tab = shed.timekeeper.open_tab("/contests/{shed.id}/clock")
    (started_at, ann, bo) = (Clock.now() - 1m, shed.entrant("Ann").id, shed.entrant("Bo").id)
    lost = "\{\"entry_id\":\"{bo}\",\"run_id\":6,\"time\":31\}"
    stops = "\"stops\":\{\"{ann}\":550\},\"lost\":[{lost}]"
    stored = "\{\"started_at\":\"{started_at}\",\"run_id\":7,{stops}\}"
    tab.store(:unsent, "stopwatch {shed.id} 1", stored)
    tab.reload()
    tab.click("Send Ann")
    expect shed.times()[0] == "0:55.0"

    call = "\{\"contest_id\":\"{shed.id}\",\"entry_id\":\"{ann}\",\"run_id\":7,\"time\":550\}"
    expect shed.timekeeper.post("/_calls/timekeeping/take_back", call).status() == 200
    expect shed.times()[0] == "none"
  })
}
