// A run can't be shorn again, so a mark has to last from when it's made until it's saved.
import test_tabs { BrowserTab }
import server/scenarios { wait }
import ./account { sign_in_by_form, signed_in }
import ./helpers { reading_of, shearing_shed }
import ./main { play }

with scenarios, test_tabs

table Mark     | official: Str | screen: Str {
  stopped_time | "tim"         | "clock"
  typed_time   | "tim"         | "clock"
  board_count  | "bea"         | "board"
  pen_count    | "pat"         | "pens"
}

type Interruption = reload | other_shearers | other_screen | sign_out

// Gives Ann 7 seconds or 7 faults, and returns the button that would save that.
fn make(tab: BrowserTab, mark: Mark, pen: Int) -> Text {
  match mark {
    :stopped_time => {
      tab.click("Start heat 1")
      wait(7_050ms)
      tab.set_network(:lost_request(99))
      tab.click("Stop Ann")
      tab.reload()  // so that the page stops trying
      tab.set_network(:ok)
      "Send Ann"
    }
    :typed_time => {
      tab.type("Minutes for Ann", "0")
      tab.type("Seconds for Ann", "7")
      "Save Ann"
    }
    :board_count => {
      for _ in 0..7 { tab.click("Add a fault for Ann") }
      "Save Ann"
    }
    :pen_count => {
      tab.type("Faults for pen {pen}", "7")
      "Save pen {pen}"
    }
  }
}

fn interrupt(tab: BrowserTab, mark: Mark, interruption: Interruption) {
  match interruption {
    :reload => tab.reload()
    :other_shearers if mark is :pen_count => {
      tab.type("Find a pen", "0")
      tab.type("Find a pen", "")
    }
    :other_shearers => {
      tab.click("Heat 2")
      tab.click("Heat 1")
    }
    :other_screen => {
      tab.click("Overview")
      tab.click("My sheet")
    }
    :sign_out => {
      sheet = tab.address()
      tab.click("Sign out")
      sign_in_by_form(tab, mark.official, "a-password")
      tab.visit(sheet)
    }
  }
}

test "each kind of mark can still be saved after each kind of interruption" {
  set_time_limit(5m)
  (mark, interruption) = (each(Mark.all), each(Interruption.all))
  play(() => {
    shed = shearing_shed(["Ann", "Bo", "Cy"])
    tab = signed_in(mark.official).open_tab("/contests/{shed.id}/{mark.screen}")
    save_button = make(tab, mark, shed.pen_of("Ann"))
    interrupt(tab, mark, interruption)
    tab.click(save_button)

    card = copy shed.standings()[0].card
    match mark {
      :stopped_time | :typed_time => expect card.timing?.reading() == reading_of(7)
      :board_count => expect card.board_faults == 7
      :pen_count => expect card.pen_faults == 7
    }
  })
}
