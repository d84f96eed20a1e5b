// Timing a heat. device_clock.tests has changes of the clock, fingers.tests has touch, and
// lost_times.tests has the times that Reset throws away.
import calls { Edit }
import test_tabs { BrowserTab, css }
import server/scenarios { wait }
import ../share/marks { clock_text }
import ./account { sign_in_by_form }
import ./helpers { Shed, leave_unsent, reading_of, shearing_shed, two_heats, wait_until }
import ./main { play }
import ./timekeeping

with scenarios, test_tabs

test "the stopwatch saves each shearer as they finish, and runs through a reload" {
  set_time_limit(2m)
  play(() => {
    shed = shearing_shed(["Ann", "Bo"])
    tab = shed.on_the_clock()
    started_at = Clock.now()
    wait(started_at + 61_250ms - Clock.now())
    expect tab.texts(css("[role=timer]"))[0].starts_with("1:01.")
    tab.click("Stop Ann")
    tab.reload()
    wait(started_at + 75_050ms - Clock.now())
    tab.click("Stop Bo")
    expect tab.texts(css("form .status"))
      == ["Saved: 1:01.2 for 4 sheep", "Saved: 1:15.0 for 4 sheep"]
    expect tab.is_visible("Heat 1 is done.")

    // Bo hadn't finished after all, and the watch has gone on counting.
    tab.click("Clear Bo")
    tab.click("Clear")
    wait(started_at + 90_050ms - Clock.now())
    tab.click("Stop Bo")
    expect tab.is_visible("Saved: 1:30.0 for 4 sheep")
  })
}

test "a time that's stopped with no signal can be saved later" {
  set_time_limit(2m)
  play(() => {
    shed = shearing_shed(["Ann"])
    tab = shed.on_the_clock()
    tab.set_network(:offline)
    wait(20_050ms)
    tab.click("Stop Ann")
    wait(1m)
    expect tab.texts(css(".stop strong")) == ["Send 0:20.0"]
    tab.set_network(:ok)
    tab.reload()
    tab.click("Send Ann")
    expect tab.is_visible("Saved: 0:20.0 for 4 sheep")
  })
}

test "a time that a relief timekeeper clears goes back on the running clock" {
  set_time_limit(2m)
  play(() => {
    shed = shearing_shed(["Ann", "Bo"])
    relief = shed.second_timekeeper()
    tab = shed.on_the_clock()
    wait(5_050ms)
    tab.click("Stop Ann")

    clearing = Edit.of(reading_of(5), none)
    _ = relief.send(Server.timekeeping.record(shed.id, shed.entrant("Ann").id, clearing))
    wait(5s)
    expect tab.texts(css(".stop strong")) == ["Stop", "Stop"]
  })
}

test "a sign-out loses neither the running clock nor an unsent time" {
  set_time_limit(2m)
  play(() => {
    shed = shearing_shed(["Ann", "Bo"])
    tab = shed.on_the_clock()
    wait(5_050ms)
    leave_unsent(tab, "Stop Ann")
    tab.click("Sign out")
    sign_in_by_form(tab, "tim", "a-password")
    tab.visit("/contests/{shed.id}/clock")
    expect tab.texts(css(".stop strong")) == ["Send 0:05.0", "Stop"] and tab.is_enabled("Stop Bo")
  })
}

test "a stopwatch that an earlier release left running keeps its start and its unsent time" {
  play(() => {
    shed = shearing_shed(["Ann", "Bo"])
    tab = shed.timekeeper.open_tab("/contests/{shed.id}/clock")
    (started_at, ann) = (Clock.now() - 1m, shed.entrant("Ann").id)
    stored = "\{\"started_at\":\"{started_at}\",\"stops\":\{\"{ann}\":550\}\}"
    tab.store(:unsent, "stopwatch {shed.id} 1", stored)
    tab.reload()
    wait(started_at + 62_050ms - Clock.now())
    tab.click("Stop Bo")
    tab.click("Send Ann")
    expect shed.times() == ["0:55.0", "1:02.0"]
  })
}

test "the stopwatch gives no time from 100 minutes on, and Reset keeps those that are saved" {
  set_time_limit(2m)
  play(() => {
    shed = two_heats()
    first = shed.on_the_clock()
    (start, sheet) = (Clock.monotonic(), first.address())
    first.close()
    wait_until(start, 99m + 50s)
    tab = shed.timekeeper.open_tab(sheet)
    wait_until(start, 99m + 55s)
    tab.click("Stop Ann")
    wait(10s)
    expect tab.texts(css("[role=timer]")) == ["–:––.–"]
    tab.click("Stop Bo")
    expect tab.has_text(css("body"), "The stopwatch has run for too long. Reset it.")
    tab.click("Reset")
    tab.click("Reset it")
    expect shed.times() == ["99:55.0", "none", "none"]
  })
}

// ## Each kind of mishap, against a plain record of Ann's time

type Step =
  | press
  | press_with_no_signal
  | press_and_change_heat
  | clear
  | save_elsewhere
  | clear_elsewhere
  | reload
  | nearly_reset

// Ann's time in seconds, as the server has it or as only the stopwatch does.
type Time = running | unsent(Int) | saved(Int)

fn Time.after(self, step: Step, now: Int) -> Time {
  match (step, self) {
    (:press | :press_and_change_heat, :running) => :saved(now)
    (:press | :press_and_change_heat, :unsent(seconds)) => :saved(seconds)
    (:press_with_no_signal, :running) => :unsent(now)
    (:save_elsewhere, _) => :saved(now)
    (:clear | :clear_elsewhere, :saved(_)) => :running
    else => self
  }
}

fn Time.button(self) -> Text {
  match self {
    :running => "Stop"
    :unsent(seconds) => "Send {clock_text(10 * seconds)}"
    :saved(seconds) => "Done {clock_text(10 * seconds)}"
  }
}

fn take_step(shed: Shed, tab: BrowserTab, time: Time, step: Step, now: Int) {
  match step {
    :press => press(tab, time)
    :press_with_no_signal => match time {
      :running => leave_unsent(tab, "Stop Ann")
      :unsent(_) => leave_unsent(tab, "Send Ann")
      :saved(_) => tab.reload()
    }
    :press_and_change_heat => {
      tab.set_network(:late_reply(1s), optional: true)
      press(tab, time)
      tab.click("Heat 2")
      wait(2s)
      tab.set_network(:ok)
      tab.click("Heat 1")
    }
    :clear => if time is :saved(_) {
      tab.click("Clear Ann")
      tab.click("Clear")
    }
    :save_elsewhere => shed.replace_time(shed.timekeeper, "Ann", reading_of(now))
    :clear_elsewhere => shed.replace_time(shed.timekeeper, "Ann", none)
    :reload => tab.reload()
    :nearly_reset => {
      tab.click("Reset")
      warning: Text = if time is :unsent(seconds) {
        " You’ll lose what hasn’t been sent for Ann ({clock_text(10 * seconds)})."
      } else {
        ""
      }

      expect tab.is_visible("Times that are saved will stay.{warning}")
      tab.click("Cancel")
    }
  }
}

fn press(tab: BrowserTab, time: Time) {
  match time {
    :running => tab.click("Stop Ann")
    :unsent(_) => tab.click("Send Ann")
    :saved(_) => {}
  }
}

test "the stopwatch offers a time just until one is saved" {
  set_time_limit(10m)
  steps: List<Step> = [
    each(:press, :press_with_no_signal, :press_and_change_heat),
    each(Step.all),
    each(:clear, :clear_elsewhere),
    :press,
  ]
  play(() => {
    shed = shearing_shed(["Ann", "Bo", "Cy"])
    tab = shed.on_the_clock()
    started_at = Clock.now()
    var time = Time.running
    for i, step in steps {
      now = 1 + 5 * i
      wait(started_at + 1s * now + 50ms - Clock.now())
      take_step(shed, tab, time, step, now)
      time = time.after(step, now)
      wait(2s)
      expect tab.texts(css(".stop strong")) == [time.button(), "Stop"]
    }
  })
}
