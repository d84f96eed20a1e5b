// The setting "Unshorn sheep count double", from the form to the scorecard.
import calls { Edit }
import test_tabs { css }
import server/scenarios
import ../share/contest { Details, Format }
import ./account { signed_in }
import ./contests
import ./helpers { Shed, shearing_shed }
import ./main { play }

with scenarios, test_tabs

const setting = "Unshorn sheep count double"

// Ann shears all five, for 15 + 1 + 2 = 18.
fn shed_with_ann(others: [Text], doubles_unshorn: Bool = true) -> Shed {
  shed = shearing_shed([Text("Ann")] + others, Format { sheep: 5, doubles_unshorn })
  shed.score("Ann", 300, 5, 10, sheep: 5)
  shed
}

test "the setting is on for a new contest, unless the organiser turns it off" {
  is_wanted = each(true, false)
  play(() => {
    admin = signed_in("admin")
    tab = admin.open_tab("/")
    tab.click("New contest")
    tab.type("Name", "Novice")
    tab.type("Date", "2027-03-06")
    expect tab.is_checked(setting)
    if not is_wanted { tab.click(setting) }
    tab.click("Create contest")
    expect admin.send(Server.contests.list())[0].details.format.doubles_unshorn == is_wanted
    expect tab.has_text(css(".part.time"), setting) == is_wanted

    tab.click("Edit details")
    tab.click(setting)
    tab.click("Save")
    expect tab.has_text(css(".part.time"), setting) != is_wanted
  })
}

test "one good sheep loses to a fair run of five" {
  play(() => {
    shed = shed_with_ann(["Bo"])
    shed.score("Bo", 55, 1, 1, sheep: 1)
    tab = shed.organiser.open_tab("/contests/{shed.id}/results")
    expect tab.texts(css(".shearer a")) == ["Ann", "Bo"]
    expect tab.texts(css("td.total strong")) == ["18.000", "26.750"]
    expect tab.texts(css("td.decider")) == ["Speed ahead of Bo", "Speed behind Ann"]
    expect tab.texts(css("td.needed")) == ["–", "19.5 s faster"]
    expect tab.texts(css(".best p")) == ["Ann (1st)", "Bo (2nd)"]

    tab.click("Bo")
    expect tab.texts(css(".part strong")) == ["24.750", "1.000", "1.000"]
    expect tab.texts(css(".part.time p")) == [
      "0:55.0 is 55.0 s × 9/1 sheep ÷ 20",
      "{setting}, so 1 shorn and 4 unshorn are charged as 9.",
    ]
    expect tab.texts(css(".duel dd")) == ["9.750 worse", "1.000 better", "8.750 worse"]
  })
}

test "with the setting off, that one sheep wins" {
  play(() => {
    shed = shed_with_ann(["Bo"], doubles_unshorn: false)
    shed.score("Bo", 55, 1, 1, sheep: 1)
    tab = shed.organiser.open_tab("/contests/{shed.id}/results")
    expect tab.texts(css(".shearer a")) == ["Bo", "Ann"]
    expect tab.texts(css("td.total strong")) == ["15.750", "18.000"]
    tab.click("Bo")
    expect tab.texts(css(".part.time p")) == ["0:55.0 is 55.0 s × 5/1 sheep ÷ 20"]
  })
}

test "a run that's one short is charged, a longer one isn't, and the setting is then fixed" {
  play(() => {
    shed = shed_with_ann(["Cy", "Dot"])
    shed.score("Cy", 240, 4, 8, sheep: 4)
    shed.score("Dot", 360, 6, 12, sheep: 6)
    tab = shed.organiser.open_tab("/contests/{shed.id}/results")
    expect tab.texts(css(".shearer a")) == ["Ann", "Dot", "Cy"]
    expect tab.texts(css("td .place")) == ["=1st", "=1st", "3rd"]
    expect tab.texts(css("td.time span")) == ["15.000", "15.000", "18.000"]
    expect tab.texts(css("td.total strong")) == ["18.000", "18.000", "21.000"]
    expect tab.texts(css("td.needed")) == ["–", "–", "40.0 s faster"]
    tab.click("Dot")
    expect tab.texts(css(".part.time p")) == ["6:00.0 is 360.0 s × 5/6 sheep ÷ 20"]

    saved = shed.organiser.send(Server.contests.one(shed.id)).details
    turned_off = Details { ..saved, format: Format { ..saved.format, doubles_unshorn: false } }
    expect shed.organiser.send(Server.contests.update(shed.id, Edit.of(saved, turned_off))) fails e
      and e.message.contains("can't change once shearing has started")
    tab.click("Overview")
    tab.click("Edit details")
    expect tab.is_disabled(setting)
  })
}

test "a shearer sees the charge before release" {
  play(() => {
    shed = shed_with_ann([])
    bo = shed.enter_with_account("Bo")
    shed.time("Bo", 55, sheep: 1)
    tab = bo.open_tab("/contests/{shed.id}/scorecard")
    expect tab.texts(css(".part.time strong")) == ["24.750"]
    expect tab.has_text(css(".part.time"), "are charged as 9.")
  })
}
