// Times a shearer through each kind of mishap, and compares her button with a plain record.
import test_tabs { BrowserTab, css }
import server/scenarios { wait }
import ../share/marks { clock_text }
import ./helpers { Shed, leave_unsent, reading_of, shearing_shed, two_heats, wait_until }
import ./main { play }

with scenarios, test_tabs

type Step =
  | press
  | press_with_no_signal
  | press_and_change_heat
  | clear
  | save_elsewhere
  | clear_elsewhere
  | reload
  | nearly_reset

// Ann's time in seconds, as the server has it or as only the stopwatch does.
type Time = running | unsent(Int) | saved(Int)

fn Time.after(self, step: Step, now: Int) -> Time {
  match (step, self) {
    (:press | :press_and_change_heat, :running) => :saved(now)
    (:press | :press_and_change_heat, :unsent(seconds)) => :saved(seconds)
    (:press_with_no_signal, :running) => :unsent(now)
    (:save_elsewhere, _) => :saved(now)
    (:clear | :clear_elsewhere, :saved(_)) => :running
    else => self
  }
}

fn Time.button(self) -> Text {
  match self {
    :running => "Stop"
    :unsent(seconds) => "Send {clock_text(10 * seconds)}"
    :saved(seconds) => "Done {clock_text(10 * seconds)}"
  }
}

fn take_step(shed: Shed, tab: BrowserTab, time: Time, step: Step, now: Int) {
  match step {
    :press => press(tab, time)
    :press_with_no_signal => match time {
      :running => leave_unsent(tab, "Stop Ann")
      :unsent(_) => leave_unsent(tab, "Send Ann")
      :saved(_) => tab.reload()
    }
    :press_and_change_heat => {
      tab.set_network(:late_reply(1s), optional: true)
      press(tab, time)
      tab.click("Heat 2")
      wait(2s)
      tab.set_network(:ok)
      tab.click("Heat 1")
    }
    :clear => if time is :saved(_) {
      tab.click("Clear Ann")
      tab.click("Clear")
    }
    :save_elsewhere => shed.replace_time(shed.timekeeper, "Ann", reading_of(now))
    :clear_elsewhere => shed.replace_time(shed.timekeeper, "Ann", none)
    :reload => tab.reload()
    :nearly_reset => {
      tab.click("Reset")
      warning: Text = if time is :unsent(seconds) {
        " You’ll lose what hasn’t been sent for Ann ({clock_text(10 * seconds)})."
      } else {
        ""
      }

      expect tab.is_visible("Times that are saved will stay.{warning}")
      tab.click("Cancel")
    }
  }
}

fn press(tab: BrowserTab, time: Time) {
  match time {
    :running => tab.click("Stop Ann")
    :unsent(_) => tab.click("Send Ann")
    :saved(_) => {}
  }
}

test "the stopwatch offers a time just until one is saved" {
  set_time_limit(10m)
  steps: List<Step> = [
    each(:press, :press_with_no_signal, :press_and_change_heat),
    each(Step.all),
    each(:clear, :clear_elsewhere),
    :press,
  ]
  play(() => {
    shed = shearing_shed(["Ann", "Bo", "Cy"])
    tab = shed.on_the_clock()
    started_at = Clock.now()
    var time = Time.running
    for i, step in steps {
      now = 1 + 5 * i
      wait(started_at + 1s * now + 50ms - Clock.now())
      take_step(shed, tab, time, step, now)
      time = time.after(step, now)
      wait(2s)
      expect tab.texts(css(".stop strong")) == [time.button(), "Stop"]
    }
  })
}

test "the stopwatch gives no time from 100 minutes on, and Reset keeps those that are saved" {
  set_time_limit(2m)
  play(() => {
    shed = two_heats()
    first = shed.on_the_clock()
    (start, sheet) = (Clock.monotonic(), first.address())
    first.close()
    wait_until(start, 99m + 50s)
    tab = shed.timekeeper.open_tab(sheet)
    wait_until(start, 99m + 55s)
    tab.click("Stop Ann")
    wait(10s)
    expect tab.texts(css("[role=timer]")) == ["–:––.–"]
    tab.click("Stop Bo")
    expect tab.has_text(css("body"), "The stopwatch has run for too long. Reset it.")
    tab.click("Reset")
    tab.click("Reset it")
    expect shed.times() == ["99:55.0", "none", "none"]
  })
}
