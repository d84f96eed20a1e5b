// Reads a final back from the page. helpers.scored_heats has the earlier round's places.
import test_tabs { css }
import server/scenarios { becomes_true }
import ../share/contest { Details, Format }
import ./account { joined }
import ./contests
import ./helpers { released_heats, shearing_shed }
import ./main { play }

with scenarios, test_tabs

test "an organiser makes a final from the results, starting from that round's details" {
  set_time_limit(2m)
  play(() => {
    (heats, bo, _) = released_heats()
    expect not bo.open_tab("/contests/{heats.id}/results").is_visible("Make a final")
    tab = heats.organiser.open_tab("/contests/{heats.id}/results")
    expect tab.is_visible("Results of this round")
    tab.click("Make a final")
    expect tab.value("Name") == "Heats" and tab.value("Sheep each") == "5"
    tab.type("Name", "Final")
    tab.type("Sheep each", "10")
    tab.type("How many go through", "7")
    tab.click("Create final")
    expect tab.is_visible("From 2 to 6 can go through.")
    tab.type("How many go through", "3")
    tab.click("Create final")

    expect tab.texts(css("td strong")) == ["Ann", "Bo", "Dot", "Cy", "Eve", "Fay"]
    expect tab.texts(css("td.earlier")) == ["1st", "2nd", "=3rd", "=3rd", "5th", "6th"]
    expect tab.texts(css("td.qualified")).join(" ")
      == "Finalist Finalist Finalist Finalist Reserve Reserve"
    expect tab.texts(css("td.needed")) == ["–", "–", "–", "–", "20.1 s faster", "26.7 s faster"]
    earlier = bo.send(Server.contests.one(heats.id)).details
    expect bo.send(Server.contests.list()).first_where(it => it.is_final)?.details
      == Details { ..earlier, title: "Final", format: Format { sheep: 10 } }

    tab.click("Round 1: Heats")
    tab.click("Results")
    expect tab.texts(css("h1")) == ["Heats"] and not tab.is_visible("Make a final")
    tab.click("Round 2: Final")
    tab.click("Delete contest")
    tab.click("Delete")
    tab.click("Heats")
    expect tab.is_visible("Make a final") and tab.count(css(".rounds")) == 0
  })
}

test "a reserve can't enter, and sees her heat once the organiser scratches someone" {
  set_time_limit(2m)
  play(() => {
    (heats, bo, eve) = released_heats()
    final = heats.final(3)
    reserve = eve.open_tab("/")
    expect reserve.is_visible("Finals to come") and reserve.is_visible("Qualifiers only")
    reserve.click("Final")
    expect reserve.is_visible("See who qualified") and not reserve.is_visible("Enter this contest")

    finalist = bo.open_tab("/contests/{final.id}")
    finalist.click("Pull out")
    finalist.click("Scratch me")
    finalist.click("See who qualified")
    expect finalist.is_visible("3 finalists") and finalist.count(css("td button")) == 0

    office = final.organiser.open_tab("/contests/{final.id}/shearers")
    expect not office.is_visible("Add shearer")
    office.click("Change Cy")
    expect not office.is_visible("Rename")
    office.click("Scratch")
    expect becomes_true(5s, () => reserve.is_visible("You’re in heat 1, on stand 3"))

    office.click("Qualifiers")
    office.click("Restore Bo")
    office.click("Scratch Fay")
    expect office.texts(css("td.qualified")).join(" ")
      == "Finalist Finalist Finalist Scratched Reserve Scratched"
    expect becomes_true(5s, () => reserve.is_visible("See who qualified"))

    final.start()
    expect becomes_true(5s, () => office.count(css("td button")) == 0)
  })
}

test "the list says when no time would have done, and the organiser when finalists are short" {
  play(() => {
    shed = shearing_shed(["Ann", "Bo", "Cy"])
    for name in ["Ann", "Bo"] { shed.score(name, 200, 4, 4) }
    shed.score("Cy", 100, 40, 40)
    shed.release()
    final = shed.final(2)
    for name in ["Ann", "Bo"] { final.scratch(name) }
    expect joined("sam").open_tab("/contests/{final.id}/qualifiers").texts(css("td.needed"))
      == ["–", "–", "Not by speed"]
    office = final.organiser.open_tab("/contests/{final.id}")
    expect office.is_visible("You still need two finalists.")
      and not office.is_visible("Add shearers")
  })
}

test "a released final's overall list links to each shearer's last ranked scorecard" {
  set_time_limit(2m)
  play(() => {
    (heats, bo, _) = released_heats()
    final = heats.scored_final()
    tab = bo.open_tab("/contests/{final.id}/results")
    expect not tab.is_visible("Overall")
    final.release()
    expect becomes_true(5s, () => tab.is_visible("Overall"))
    tab.click("Overall")
    expect tab.is_visible("Print")
    expect tab.texts(css("td a")) == ["Cy", "Bo", "Dot", "Ann", "Eve", "Fay", "Gus", "Hal"]
    expect tab.texts(css("td.overall-place"))
      == ["1st", "2nd", "3rd", "4th", "5th", "6th", "–", "–"]
    expect tab.texts(css("td.total"))
      == ["32.000", "32.000", "33.000", "18.000", "21.000", "22.000", "–", "–"]
    expect tab.texts(css("td.round"))[2..7]
      == ["Round 2: Final", "Round 1: Heats", "Round 1: Heats", "Round 1: Heats", "Never ranked"]

    for (name, title, total) in [("Dot", "Final", "33.000"), ("Ann", "Heats", "18.000")] {
      tab.visit("/contests/{final.id}/overall")
      tab.click(name)
      expect tab.texts(css("h1")) == [Text(title)]
      expect tab.texts(css(".grand-total strong")) == [Text(total)]
    }

    expect not tab.is_visible("Overall")
  })
}

test "a shared overall place is marked, and the next is skipped" {
  play(() => {
    final = released_heats().0.final(2)
    final.start()
    for name in ["Ann", "Bo"] { final.score(name, 600, 5, 5, sheep: 10) }
    final.release()
    tab = final.pen_judge.open_tab("/contests/{final.id}/overall")
    expect tab.texts(css("td.overall-place"))
      == ["=1st", "=1st", "=3rd", "=3rd", "5th", "6th", "–", "–"]
  })
}

test "on a phone the overall list has each name beside its place, and as large" {
  set_time_limit(2m)
  play(() => {
    long_name = "Dot Te Rangihiroa-Featherstonehaugh of Glenmore Station"
    names: List<Text> = ["Fay", "Ann", "Eve", "Bo", "Cy", long_name]
    heats = shearing_shed(names)
    for at, name in names { heats.score(name, 200 + at, 4, 4) }
    heats.release()
    final = heats.final(3)
    final.scratch("Ann")
    final.start()
    for at, name in ["Bo", "Fay", "Eve"] { final.score(name, 500 + at, 4, 4) }
    final.release()
    tab = joined("kim").open_tab("/contests/{final.id}/overall")
    tab.resize(390, 1400)
    place = tab.bounding_box(css("td strong", text: "1st"))
    name = tab.bounding_box(css("td a", text: "Bo"))
    expect (name.y, name.height) == (place.y, place.height)
    expect place.x + place.width < name.x < place.x + 100
    wrapped = tab.bounding_box(css("td a", text: long_name))
    expect (wrapped.x, wrapped.y) == (name.x, tab.bounding_box(css("td strong", text: "6th")).y)
    expect not tab.overflows_horizontally(css("html, .overall"))
  })
}

// On the screen, the table only draws the rows that are in view.
test "a long overall list is printed whole" {
  set_time_limit(2m)
  play(() => {
    heats = shearing_shed(List.filled_by(80, i => "Shearer {i}"))
    for i in 0..2 { heats.score("Shearer {i}", 200 + i, 4, 4) }
    heats.release()
    final = heats.final(2)
    final.start()
    final.score("Shearer 1", 500, 4, 4)
    final.release()
    tab = final.organiser.open_tab("/contests/{final.id}/overall")
    tab.set_printing(true)
    expect tab.count(css("td a")) == 80 and not tab.is_visible("Print")
  })
}
