// Reads the start list back from the page.
import calls { Edit }
import test_tabs { BrowserTab, css }
import server/scenarios { TestClient, anonymous, becomes_true, kill, start }
import ../share/contest { Details, Format }
import ./account { joined }
import ./contests
import ./entries
import ./finals
import ./helpers { Shed, usual_details, shearing_shed, staffed_shed }
import ./main { play }

with scenarios, test_tabs

const can_change = "Heats and stands can still change until shearing starts."
const first_heat = "Heat 1: 1 Ann, 2 Bo, 3 Cy, 4 Dot"
const second_heat = "Heat 2: 1 Eve, 2 Fay"

fn on_stands(stands: Int) -> Details { Details { ..usual_details(), format: Format { stands } } }

// It comes with a client for Bo.
fn six_on_four_stands() -> (Shed, TestClient) {
  shed = staffed_shed(format: on_stands(4).format)
  shed.enter("Ann")
  bo = shed.enter_with_account("Bo")
  for name in ["Cy", "Dot", "Eve", "Fay"] { shed.enter(name) }
  (shed, bo)
}

fn open_list(person: TestClient, shed: Shed) -> BrowserTab {
  person.open_tab("/contests/{shed.id}/start-list")
}

fn heats_in(tab: BrowserTab) -> List<Text> {
  titles = tab.texts(css(".heat h3"))
  List.filled_by(titles.size, at => {
    cells = tab.texts(css(".heat:nth-child({at + 1}) td"))
    "{titles[at]}: {cells.chunks(2).map(row => row.join(" ")).join(", ")}"
  })
}

fn comes_to_show(tab: BrowserTab, heats: [Text]) -> Bool {
  becomes_true(40s, () => heats_in(tab)[..] == heats)
}

test "a spectator and a shearer see the heats before the start, and a visitor no names" {
  set_time_limit(2m)
  play(() => {
    (shed, bo) = six_on_four_stands()
    kim = joined("kim").open_tab("/contests/{shed.id}")
    kim.click("Start list")
    expect heats_in(kim) == [first_heat, second_heat] and kim.is_visible(can_change)
    expect kim.count(css(".mine")) == 0 and not kim.is_visible("Nobody has entered yet.")

    own = open_list(bo, shed)
    expect heats_in(own) == ["Heat 1: 1 Ann, 2 Bo You, 3 Cy, 4 Dot", second_heat]
    expect own.texts(css(".mine strong")) == ["Bo"] and own.is_visible(can_change)

    visitor = open_list(anonymous(), shed)
    expect visitor.is_visible("Sign in") and not visitor.received_text().contains("Fay")

    kim.visit("/contests/{shed.with_another_contest().id}/start-list")
    expect kim.is_visible("Nobody has entered yet.") and heats_in(kim).is_empty()
  })
}

test "before the start it follows pull-outs, the number of stands and entries" {
  set_time_limit(2m)
  play(() => {
    (shed, bo) = six_on_four_stands()
    kim = open_list(joined("kim"), shed)
    bo.send(Server.entries.pull_out(shed.id))
    expect comes_to_show(kim, ["Heat 1: 1 Ann, 2 Cy, 3 Dot, 4 Eve", "Heat 2: 1 Fay"])
    _ = shed.organiser.send(Server.contests.update(shed.id, Edit.of(on_stands(4), on_stands(2))))
    full: List<Text> = ["Heat 1: 1 Ann, 2 Cy", "Heat 2: 1 Dot, 2 Eve"]
    expect comes_to_show(kim, full + ["Heat 3: 1 Fay"])
    bo.send(Server.entries.enter_myself(shed.id))
    expect comes_to_show(kim, full + ["Heat 3: 1 Fay, 2 Bo"])
  })
}

test "a withdrawn shearer stays on their stand, and is marked until they're reinstated" {
  set_time_limit(2m)
  play(() => {
    shed = six_on_four_stands().0
    kim = open_list(joined("kim"), shed)
    shed.start()
    shed.set_withdrawn("Cy", true)
    expect comes_to_show(kim, ["Heat 1: 1 Ann, 2 Bo, 3 Cy Withdrawn, 4 Dot", second_heat])
    expect not kim.is_visible(can_change)
    shed.set_withdrawn("Cy", false)
    expect comes_to_show(kim, [first_heat, second_heat])
  })
}

test "late entries appear in their heats, and stay there after a restart and the release" {
  set_time_limit(2m)
  play(() => {
    (shed, bo) = six_on_four_stands()
    tab = open_list(bo, shed)
    shed.start()
    shed.enter("Gus")
    var heats: List<Text> = ["Heat 1: 1 Ann, 2 Bo You, 3 Cy, 4 Dot", "{second_heat}, 3 Gus"]
    expect comes_to_show(tab, heats)
    before = tab.screen()
    shed.score("Eve", 300, 5, 5)
    tab.reload()
    expect tab.screen() == before
    shed.enter("Hal")
    heats.push("Heat 3: 1 Hal")
    expect comes_to_show(tab, heats)

    kill()
    start([])
    tab.reload()
    expect heats_in(tab) == heats
    shed.release()
    expect becomes_true(40s, () => tab.is_visible("Results out"))
    expect heats_in(tab) == heats and not tab.is_visible(can_change)
  })
}

// test/printed_start_list.sh checks that no heat is split across pages.
test "200 shearers print with the contest's name and date, and only the draw has their pens" {
  set_time_limit(5m)
  play(() => {
    names = List.filled_by(200, i => "Shearer-{i}")
    shed = shearing_shed(names, on_stands(6).format)
    tab = open_list(shed.organiser, shed)
    expect tab.is_visible("Print")
    tab.set_printing(true)
    expect tab.is_visible("Open Shear") and tab.is_visible("March 6, 2027 · Glenmore Station")
    heats = heats_in(tab)
    expect heats.size == 34 and heats[33] == "Heat 34: 1 Shearer-198, 2 Shearer-199"
    expect tab.texts(css(".heat strong")) == names and not tab.is_visible("Print")
    pens = shed.entrants().map(it => "{it.pen else never}")
    for word in tab.screen().words() { expect not pens.any(pen => pen.bytes == word) }

    tab.set_printing(false)
    tab.click("Shearers")
    tab.set_printing(true)
    expect tab.texts(css(".pen-tag")) == pens
  })
}

test "a final's list has no reserves, follows a scratching, and leaves the first round's alone" {
  set_time_limit(2m)
  play(() => {
    shed = six_on_four_stands().0
    shed.start()
    for at, name in ["Fay", "Ann", "Eve", "Bo", "Cy", "Dot"] { shed.score(name, 200 + at, 4, 4) }
    shed.release()
    final = Shed { ..shed, id: shed.organiser.send(Server.finals.create(shed.id, on_stands(2), 3)) }
    kim = open_list(joined("kim"), final)
    expect heats_in(kim) == ["Heat 1: 1 Fay, 2 Ann", "Heat 2: 1 Eve"]
    final.scratch("Ann")
    expect comes_to_show(kim, ["Heat 1: 1 Fay, 2 Eve", "Heat 2: 1 Bo"])
    for name in ["Fay", "Eve", "Bo", "Cy", "Dot"] { final.scratch(name) }
    expect becomes_true(5s, () => kim.is_visible("Everyone has been scratched."))
    kim.visit("/contests/{shed.id}/start-list")
    expect heats_in(kim) == [first_heat, second_heat]
  })
}

test "a spectator who is made pen judge loses the list until the results are out" {
  set_time_limit(2m)
  play(() => {
    shed = six_on_four_stands().0
    shed.start()
    kim = open_list(joined("kim"), shed)
    shed.appoint("kim", :pen_judge)
    refusal = "A pen judge can't see the start list until the results are out."
    expect becomes_true(5s, () => kim.is_visible(refusal)) and heats_in(kim).is_empty()

    kim.visit("/contests/{shed.id}")
    shed.enter("Gus Grant")
    shed.score("Ann", 200, 4, 4)
    expect not kim.is_visible("Start list") and not kim.received_text().contains("Gus Grant")
    shed.release()
    expect becomes_true(5s, () => kim.is_visible("Start list"))
    kim.click("Start list")
    expect heats_in(kim) == [first_heat, "{second_heat}, 3 Gus Grant"]
  })
}

test "the organiser is warned to keep the list from the pen judge, and from a relief one" {
  set_time_limit(2m)
  play(() => {
    (shed, bo) = six_on_four_stands()
    expect open_list(bo, shed).count(css(".alert")) == 0
    tab = open_list(shed.organiser, shed)
    expect tab.has_text(css(".alert"), "where the pen judge won’t see it")
    tab.click("Officials")
    tab.click("Appoint a pen judge")
    expect tab.count(css(".alert")) == 0
    shed.start()
    expect becomes_true(5s, () => tab.count(css(".alert", showing: "the start list")) == 1)
    tab.click("Cancel")
    tab.click("Appoint a timekeeper")
    expect tab.count(css(".alert")) == 0
  })
}
