import test_tabs { css }
import time
import server/scenarios { anonymous }
import ./account { joined, signed_in }
import ./helpers { usual_details }
import ./main { play }
import ./people { invited }

with scenarios

test "an organiser creates a contest, and is told of a mistake" with test_tabs {
  play(() => {
    tab = signed_in("admin").open_tab("/")
    expect tab.is_visible("No contests yet")
    tab.click("New contest")
    tab.type("Name", "Novice")
    tab.type("Venue", "Top shed")
    tab.type("Date", "2027-03-06")
    tab.type("Sheep each", "0")
    tab.click("Create contest")
    expect tab.is_visible("Enter from 1 to 50 sheep.")
    tab.type("Sheep each", "2")
    tab.click("Create contest")
    tab.click("Edit details")
    tab.type("Name", "Novice Final")
    tab.click("Save")
    tab.visit("/")
    expect tab.texts(css(".contest-card h3")) == ["Novice Final"]
    expect tab.texts(css(".contest-card .badge")) == ["Entries open", "You’re an organiser"]
  })
}

test "contests are listed by date, latest first, even if it has passed" {
  play(() => {
    admin = signed_in("admin")
    for day in ["2027-03-06", "2099-01-01", "2019-03-02"] {
      date = time.Date.parse(day) else never
      _ = admin.send(Server.contests.create(Details { ..usual_details(), date }))
    }

    expect admin.send(Server.contests.list()).map(it => Int(it.details.date.year))
      == [2099, 2027, 2019]
  })
}

test "a member can't create a contest, and a visitor can't see any" with test_tabs {
  play(() => {
    ann = joined("ann")
    expect not ann.open_tab("/").is_visible("New contest")
    expect ann.send(Server.contests.create(usual_details())) fails e and e.kind is :forbidden
    expect anonymous().send(Server.contests.list()) fails e and e.kind is :signed_out
  })
}

test "only a contest's own organiser changes it, and not once they're demoted" {
  play(() => {
    (admin, (olive, olive_id)) = (signed_in("admin"), invited("olive", :organiser))
    id = olive.send(Server.contests.create(usual_details()))
    saving = Server.contests.update(id, Edit.of(usual_details(), usual_details()))
    _ = olive.send(saving)
    expect admin.send(saving) fails e
      and e.message == "That's only for an organiser of this contest."
    admin.send(Server.people.set_role(olive_id, :member))
    expect olive.send(saving) fails e and e.kind is :forbidden
  })
}
