// A run can't be shorn again, so a mark has to last from when it's made until it's saved.
import calls { Edit }
import test_tabs { BrowserTab, css }
import server/scenarios { becomes_true, wait }
import ./account { sign_in_by_form, signed_in }
import ./helpers { leave_unsent, reading_of, shearing_shed, two_heats }
import ./main { play }
import ./entries

with scenarios, test_tabs

table Mark     | official: Str | screen: Str {
  stopped_time | "tim"         | "clock"
  typed_time   | "tim"         | "clock"
  board_count  | "bea"         | "board"
  pen_count    | "pat"         | "pens"
}

type Interruption = reload | other_shearers | other_screen | sign_out

// Gives Ann 7 seconds or 7 faults, and returns the button that would save that.
fn make(tab: BrowserTab, mark: Mark, pen: Int) -> Text {
  match mark {
    :stopped_time => {
      tab.click("Start heat 1")
      wait(7_050ms)
      leave_unsent(tab, "Stop Ann")
      "Send Ann"
    }
    :typed_time => {
      tab.type("Minutes for Ann", "0")
      tab.type("Seconds for Ann", "7")
      "Save Ann"
    }
    :board_count => {
      for _ in 0..7 { tab.click("Add a fault for Ann") }
      "Save Ann"
    }
    :pen_count => {
      tab.type("Faults for pen {pen}", "7")
      "Save pen {pen}"
    }
  }
}

fn interrupt(tab: BrowserTab, mark: Mark, interruption: Interruption) {
  match interruption {
    :reload => tab.reload()
    :other_shearers if mark is :pen_count => {
      tab.type("Find a pen", "0")
      tab.type("Find a pen", "")
    }
    :other_shearers => {
      tab.click("Heat 2")
      tab.click("Heat 1")
    }
    :other_screen => {
      tab.click("Overview")
      tab.click("My sheet")
    }
    :sign_out => {
      sheet = tab.address()
      tab.click("Sign out")
      sign_in_by_form(tab, mark.official, "a-password")
      tab.visit(sheet)
    }
  }
}

test "each kind of mark can still be saved after each kind of interruption" {
  set_time_limit(5m)
  (mark, interruption) = (each(Mark.all), each(Interruption.all))
  play(() => {
    shed = shearing_shed(["Ann", "Bo", "Cy"])
    tab = signed_in(mark.official).open_tab("/contests/{shed.id}/{mark.screen}")
    save_button = make(tab, mark, shed.pen_of("Ann"))
    interrupt(tab, mark, interruption)
    tab.click(save_button)

    card = copy shed.standings()[0].card
    match mark {
      :stopped_time | :typed_time => expect card.timing?.reading() == reading_of(7)
      :board_count => expect card.board_faults == 7
      :pen_count => expect card.pen_faults == 7
    }
  })
}

fn look_at_heat_2(tab: BrowserTab) {
  tab.click("Heat 2")
  tab.click("Heat 1")
}

fn first_status(tab: BrowserTab) -> Text { copy tab.texts(css("form .status"))[0] }

test "a count that's being sent is still on the sheet after a look at another heat" {
  play(() => {
    shed = two_heats()
    tab = shed.board_judge.open_tab("/contests/{shed.id}/board")
    tab.set_network(:offline)
    for _ in 0..7 { tab.click("Add a fault for Ann") }
    tab.click("Save Ann")
    look_at_heat_2(tab)
    expect tab.value("Faults for Ann") == "7" and first_status(tab) == "Not saved yet"
    wait(10s)
    tab.set_network(:ok)
    expect becomes_true(10s, () => first_status(tab) == "Saved: 7 faults")
    expect tab.value("Faults for Ann") == "7" and tab.is_enabled("Add a fault for Ann")
  })
}

test "a typed time that's being sent is still on the sheet after a look at another heat" {
  play(() => {
    shed = two_heats()
    tab = shed.timekeeper.open_tab("/contests/{shed.id}/clock")
    tab.set_network(:offline)
    tab.type("Minutes for Ann", "3")
    tab.type("Seconds for Ann", "20.0")
    tab.click("Save Ann")
    look_at_heat_2(tab)
    expect ["Minutes", "Seconds", "Sheep"].map(it => tab.value("{it} for Ann"))
      == ["3", "20.0", "5"]
    expect first_status(tab) == "Not saved yet"
    wait(10s)
    tab.set_network(:ok)
    expect becomes_true(10s, () => first_status(tab) == "Saved: 3:20.0 for 5 sheep")
  })
}

test "a pen's correction stays on the sheet through a long outage, and can then be saved" {
  play(() => {
    shed = two_heats()
    shed.judge_pen("Ann", 3)
    (pen, other_pen) = (shed.pen_of("Ann"), shed.pen_of("Bo"))
    tab = shed.pen_judge.open_tab("/contests/{shed.id}/pens")
    tab.set_network(:offline)
    tab.type("Faults for pen {pen}", "13")
    tab.click("Save pen {pen}")
    for number in [other_pen, pen] { tab.type("Find a pen", "{number}") }
    for _ in 0..2 {
      expect tab.value("Faults for pen {pen}") == "13"
      expect first_status(tab) == "Not saved. It’s still 3 faults"
      wait(2m)
    }

    tab.set_network(:ok)
    tab.click("Save pen {pen}")
    expect shed.standings()[0].card.pen_faults == 13
  })
}

// Where the official looks while a save is getting no answer.
type Glance = nowhere | other_shearers | other_screen | reload | second_tab

fn glance(tab: BrowserTab, mark: Mark, at: Glance) -> BrowserTab {
  match at {
    :nowhere => {}
    :other_shearers => interrupt(tab, mark, :other_shearers)
    :other_screen => {
      tab.click("Overview")
      wait(1m)  // A link waits until the save has given up.
      tab.click("My sheet")
    }
    :reload => tab.reload()
    :second_tab => return signed_in(mark.official).open_tab(tab.address())
  }

  copy tab
}

test "a sheet shows what was entered, as not saved, for as long as it isn't" {
  set_time_limit(10m)
  (mark, at) = (each(Mark.typed_time, :board_count, :pen_count), each(Glance.all))
  is_correction = each(false, true)
  play(() => {
    shed = two_heats()
    if is_correction { shed.score("Ann", 3, 3, 3, sheep: 5) }
    (field, subject): (Text, Text) = match mark {
      :board_count => ("Faults", "Ann")
      :pen_count => ("Faults", "pen {shed.pen_of("Ann")}")
      else => ("Seconds", "Ann")
    }

    first = signed_in(mark.official).open_tab("/contests/{shed.id}/{mark.screen}")
    if mark is :typed_time { first.type("Minutes for Ann", "0") }
    first.type("{field} for {subject}", "7")
    first.set_network(:lost_request(9_999))
    first.click("Save {subject}")
    tab = glance(first, mark, at)
    for _ in 0..4 {
      expect tab.value("{field} for {subject}") == "7"
      expect tab.texts(css("form", showing: "Not saved")).size == 1
      wait(9s)
    }
  })
}

test "a form doesn't say To do for a time that's stopped, or typed in another tab" {
  play(() => {
    shed = two_heats()
    tab = shed.on_the_clock()
    other = shed.timekeeper.open_tab(tab.address())
    other.type("Minutes for Bo", "3")
    other.type("Seconds for Bo", "20")
    tab.set_network(:offline)
    tab.click("Stop Ann")
    wait(1s)
    expect tab.texts(css("form .status")) == ["Not saved yet", "Not saved yet"]
  })
}

test "a correction that's being sent is locked, and shows the parts that weren't changed too" {
  play(() => {
    shed = two_heats()
    shed.time("Ann", 200, sheep: 5)
    tab = shed.timekeeper.open_tab("/contests/{shed.id}/clock")
    tab.set_network(:offline)
    tab.type("Sheep for Ann", "4")
    tab.click("Save Ann")
    look_at_heat_2(tab)
    fields = ["Minutes for Ann", "Seconds for Ann", "Sheep for Ann"]
    expect fields.map(it => tab.value(it)) == ["3", "20.0", "4"]
    expect fields.all(it => tab.attribute(it, "readonly") is not none)
    expect tab.is_disabled("Save Ann") and tab.is_disabled("Clear Ann")
    expect first_status(tab) == "Not saved. It’s still 3:20.0 for 5 sheep"
    tab.set_network(:ok)
    expect becomes_true(10s, () => first_status(tab) == "Saved: 3:20.0 for 4 sheep")
  })
}

// The device knows a field by its label, which has the name that the shearer had at Save.
test "a time that's being sent stays on its form if the shearer is renamed" {
  play(() => {
    shed = two_heats()
    tab = shed.timekeeper.open_tab("/contests/{shed.id}/clock")
    tab.type("Minutes for Ann", "3")
    tab.type("Seconds for Ann", "20")
    tab.set_network(:lost_request(9_999), only: "timekeeping/record")
    tab.click("Save Ann")
    renaming = Server.entries.rename(shed.id, shed.entrant("Ann").id, Edit.of("Ann", "Zoe"))
    _ = shed.organiser.send(renaming)
    second = shed.timekeeper.open_tab(tab.address())
    expect ["Minutes", "Seconds", "Sheep"].map(it => second.value("{it} for Zoe"))
      == ["3", "20", "5"]
    expect second.is_disabled("Save Zoe")
  })
}
