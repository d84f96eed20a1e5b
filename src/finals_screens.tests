// Reads a final back from the page. helpers.scored_heats has the earlier round's places.
import test_tabs { css }
import server/scenarios { becomes_true }
import ../share/contest { Details, Format }
import ./account { joined }
import ./contests
import ./helpers { released_heats, shearing_shed }
import ./main { play }

with scenarios, test_tabs

test "an organiser makes a final from the results, starting from that round's details" {
  set_time_limit(2m)
  play(() => {
    (heats, bo, _) = released_heats()
    expect not bo.open_tab("/contests/{heats.id}/results").is_visible("Make a final")
    tab = heats.organiser.open_tab("/contests/{heats.id}/results")
    expect tab.is_visible("Results of this round")
    tab.click("Make a final")
    expect tab.value("Name") == "Heats" and tab.value("Sheep each") == "5"
    tab.type("Name", "Final")
    tab.type("Sheep each", "10")
    tab.type("How many go through", "7")
    tab.click("Create final")
    expect tab.is_visible("From 2 to 6 can go through.")
    tab.type("How many go through", "3")
    tab.click("Create final")

    expect tab.texts(css("td strong")) == ["Ann", "Bo", "Dot", "Cy", "Eve", "Fay"]
    expect tab.texts(css("td.earlier")) == ["1st", "2nd", "=3rd", "=3rd", "5th", "6th"]
    expect tab.texts(css("td.qualified")).join(" ")
      == "Finalist Finalist Finalist Finalist Reserve Reserve"
    expect tab.texts(css("td.needed")) == ["–", "–", "–", "–", "20.1 s faster", "26.7 s faster"]
    earlier = bo.send(Server.contests.one(heats.id)).details
    expect bo.send(Server.contests.list()).first_where(it => it.is_final)?.details
      == Details { ..earlier, title: "Final", format: Format { sheep: 10 } }

    tab.click("Round 1: Heats")
    tab.click("Results")
    expect tab.texts(css("h1")) == ["Heats"] and not tab.is_visible("Make a final")
    tab.click("Round 2: Final")
    tab.click("Delete contest")
    tab.click("Delete")
    tab.click("Heats")
    expect tab.is_visible("Make a final") and tab.count(css(".rounds")) == 0
  })
}

test "a reserve can't enter, and sees her heat once the organiser scratches someone" {
  set_time_limit(2m)
  play(() => {
    (heats, bo, eve) = released_heats()
    final = heats.final(3)
    reserve = eve.open_tab("/")
    expect reserve.is_visible("Finals to come") and reserve.is_visible("Qualifiers only")
    reserve.click("Final")
    expect reserve.is_visible("See who qualified") and not reserve.is_visible("Enter this contest")

    finalist = bo.open_tab("/contests/{final.id}")
    finalist.click("Pull out")
    finalist.click("Scratch me")
    finalist.click("See who qualified")
    expect finalist.is_visible("3 finalists") and finalist.count(css("td button")) == 0

    office = final.organiser.open_tab("/contests/{final.id}/shearers")
    expect not office.is_visible("Add shearer")
    office.click("Change Cy")
    expect not office.is_visible("Rename")
    office.click("Scratch")
    expect becomes_true(5s, () => reserve.is_visible("You’re in heat 1, on stand 3"))

    office.click("Qualifiers")
    office.click("Restore Bo")
    office.click("Scratch Fay")
    expect office.texts(css("td.qualified")).join(" ")
      == "Finalist Finalist Finalist Scratched Reserve Scratched"
    expect becomes_true(5s, () => reserve.is_visible("See who qualified"))

    final.start()
    expect becomes_true(5s, () => office.count(css("td button")) == 0)
  })
}

test "the list says when no time would have done, and the organiser when finalists are short" {
  play(() => {
    shed = shearing_shed(["Ann", "Bo", "Cy"])
    for name in ["Ann", "Bo"] { shed.score(name, 200, 4, 4) }
    shed.score("Cy", 100, 40, 40)
    shed.release()
    final = shed.final(2)
    for name in ["Ann", "Bo"] { final.scratch(name) }
    expect joined("sam").open_tab("/contests/{final.id}/qualifiers").texts(css("td.needed"))
      == ["–", "–", "Not by speed"]
    office = final.organiser.open_tab("/contests/{final.id}")
    expect office.is_visible("You still need two finalists.")
      and not office.is_visible("Add shearers")
  })
}
