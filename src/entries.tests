import tasks
import test_tabs { css }
import server/scenarios { becomes_true }
import ./account { joined }
import ./helpers { staffed_shed, two_heats }
import ./main { play }
import ./contests

with scenarios

test "an organiser adds, renames and removes shearers" with test_tabs {
  play(() => {
    (shed, ann) = (staffed_shed(), joined("ann"))
    tab = shed.organiser.open_tab("/contests/{shed.id}/shearers")
    tab.type("Shearer’s name", "Bo")
    tab.click("Add shearer")
    tab.type("Shearer’s name", "Ann")
    tab.type("Their account, if they have one", "ann@")
    tab.click("ann (ann@example.com)")
    tab.click("Add shearer")
    expect ann.send(Server.contests.one(shed.id)).my_job == :shearer

    tab.click("Change Bo")
    tab.click("Rename")
    tab.type("New name", "Beau")
    tab.click("Save")
    expect tab.texts(css("tbody strong")) == ["Beau", "Ann"]

    tab.click("Change Ann")
    tab.click("Remove")
    expect becomes_true(1s, () => tab.is_visible("1 shearer"))
    expect ann.send(Server.contests.one(shed.id)).my_job is none
  })
}

test "a member enters themselves, and pulls out" with test_tabs {
  play(() => {
    shed = staffed_shed()
    shed.enter("Bo")
    tab = joined("ann").open_tab("/contests/{shed.id}")
    tab.click("Enter this contest")
    expect tab.is_visible("You’re in heat 1, on stand 2") and shed.entrant("ann").has_account
    expect tab.texts(css(".stats dd")) == ["2", "4", "2"]
    tab.click("Pull out")
    expect tab.texts(css(".stats dd")) == ["1", "4", "2"]
    expect tab.is_visible("Enter this contest") and not tab.screen().contains("only for")
    expect shed.entrants().map(it => it.name) == ["Bo"]
  })
}

test "an official can't shear, or manage the entries" {
  play(() => {
    shed = staffed_shed()
    shed.enter("Ann")
    (judge, ann) = (shed.pen_judge, shed.entrant("Ann"))
    expect judge.send(Server.entries.enter_myself(shed.id)) fails e
      and e.message.contains("only have one job")
    replies = [
      judge.post_call(Server.entries.list(shed.id)),
      judge.post_call(Server.entries.add(shed.id, "Bo", none)),
      judge.post_call(Server.entries.rename(shed.id, ann.id, Edit.of("Ann", "Bo"))),
      judge.post_call(Server.entries.remove(shed.id, ann.id, Seen.of(ann.name))),
    ]
    expect replies.all(reply => reply.status() == 403)
  })
}

test "a name is entered once, however it's spelled and however many try at once" {
  play(() => {
    shed = staffed_shed()
    names = ["Ann Lee", "ann lee", " ANN LEE "]
    replies =
      tasks.map_index(3, i => shed.organiser.post_call(Server.entries.add(shed.id, names[i], none)))
    expect replies.count(reply => reply.status() == 200) == 1

    shed.enter("Bo")
    renaming = Server.entries.rename(shed.id, shed.entrant("Bo").id, Edit.of("Bo", "Ann Lee"))
    expect shed.organiser.send(renaming) fails e
      and e.message.contains("Ann Lee is already entered")
  })
}

test "after the start, it's the organiser who withdraws a shearer" with test_tabs {
  play(() => {
    shed = staffed_shed()
    ann = shed.enter_with_account("Ann")
    shed.start()
    expect ann.send(Server.entries.pull_out(shed.id)) fails e and e.message.contains("too late")

    office = shed.organiser.open_tab("/contests/{shed.id}/shearers")
    office.click("Change Ann")
    office.click("Withdraw")
    tab = ann.open_tab("/contests/{shed.id}")
    expect tab.is_visible("You’ve been withdrawn")
    office.click("Change Ann")
    office.click("Reinstate")
    expect becomes_true(5s, () => tab.is_visible("You’re in heat 1, on stand 1"))
  })
}

test "a name that only differs by a space, or by a phone's apostrophe, is already entered" {
  (first, again) = each(("Ann Lee", "Ann  Lee"), ("Bo O'Neil", "Bo O’Neil"))
  play(() => {
    shed = staffed_shed()
    shed.enter(first)
    expect shed.enter(again) fails e and e.message.contains("is already entered")
  })
}

table Word         | plain: Str | typed: Str {
  ann              | "Ann"      | "ANN"
  anne             | "Anne"     | "An\u{ad}ne"
  lee              | "Lee"      | "\u{200e}Lee"
  annlee           | "Annlee"   | "Ann\u{200b}lee"
  rene             | "Rene"     | "rene"
  rene_with_accent | "René"     | "Rene\u{301}"
  o_neil           | "O'Neil"   | "O’Neil"
}

table Gap         | typed: Str {
  space           | " "
  two_spaces      | "  "
  tab             | "\t"
  new_line        | "\n"
  no_break        | "\u{a0}"
  with_zero_width | " \u{200b} "
}

type Spelling = List<(Word, Gap)> where it.size <= 3

test "names are the same just when they read the same" (first: Spelling, other: Spelling) {
  words = first.map(it => it.0)
  for second in [first, other] {
    typed = second.map(((word, gap)) => "{gap.typed}{word.typed}").join("")
    expect is_same_name(words.map(word => word.plain).join(" "), typed)
      == (words == second.map(it => it.0))
  }
}

test "a shearer can be renamed in another case, and keeps their stand, pen and total"
    with test_tabs {
  play(() => {
    shed = two_heats()
    shed.score("Ann", 300, 5, 10, sheep: 5)
    ann = shed.entrant("Ann")
    _ = shed.organiser.send(Server.entries.rename(shed.id, ann.id, Edit.of("Ann", "ANN")))
    expect shed.entrant("ANN") == Entrant { ..ann, name: "ANN" }
    expect shed.standings()[0].placing?.total == 18.000

    tab = shed.timekeeper.open_tab("/contests/{shed.id}/clock")
    expect tab.texts(css("form h3")) == ["ANN", "Bo"]
    tab.click("Start list")
    expect tab.texts(css(".heat strong")) == ["ANN", "Bo", "Cy"]
    expect shed.organiser.send(Server.entries.rename(shed.id, ann.id, Edit.of("ANN", "bo"))) fails e
      and e.message.contains("bo is already entered")
  })
}
