import calls { ExportCall }
import test_tabs { BrowserTab, css, open_tab }
import server/scenarios { TestClient, anonymous, checkpoint, wait }
import ./account { mailed_code, signed_in }
import ./contests
import ./entries
import ./helpers { Shed, shearing_shed, staffed_shed, two_heats }
import ./main { play }
import ./people
import ./reset
import ./roles { Role }

pub fn invitation_for(name: Str, role: Role = :member) -> ExportCall<()> {
  Server.people.invite(name, "{name.lower_ascii()}@example.com", role)
}

// Returns someone whom the admin has invited, and their account's id.
pub fn invited(name: Str, role: Role = :member) -> (TestClient, Text) {
  (admin, since) = (signed_in("admin"), checkpoint())
  admin.send(invitation_for(name, role))
  anonymous().send(Server.reset.set_password(mailed_code(name, since), "a-password"))
  (signed_in(name), id_of(admin, name))
}

fn id_of(staff: TestClient, name: Str) -> Text {
  everyone = staff.send(Server.people.list())
  copy (everyone.first_where(it => it.email == "{name.lower_ascii()}@example.com")
    else panic("not listed")).id
}

test "an admin invites someone as an organiser, demotes them, and disables them"
    with scenarios, test_tabs {
  play(() => {
    (office, since) = (signed_in("admin").open_tab("/account"), checkpoint())
    office.click("People")
    office.type("Their name", "ann")
    office.type("Their email", "ann@example.com")
    office.type("Their role", "organiser")
    office.click("Invite")
    anonymous().send(Server.reset.set_password(mailed_code("ann", since), "a-password"))

    ann = signed_in("ann")
    expect ann.send(Server.people.list()).size == 2
    office.click("Make ann@example.com member")
    expect ann.send(Server.people.list()) fails e and e.kind is :forbidden
    office.click("Disable ann@example.com")
    expect ann.send(Server.people.list()) fails e and e.kind is :signed_out
  })
}

test "organisers can't give a role, or change their equals or an admin" with scenarios {
  play(() => {
    ((ann, _), _) = (invited("ann", :organiser), invited("bo", :organiser))
    expect ann.send(invitation_for("cy", :organiser)) fails e and e.kind is :forbidden
    for person in ann.send(Server.people.list()) {
      expect ann.send(Server.people.set_disabled(person.id, true)) fails e and e.kind is :forbidden
    }
  })
}

test "an admin can disable another, even the first, but not themselves" with scenarios {
  play(() => {
    ((ann, ann_id), first) = (invited("ann", :admin), signed_in("admin"))
    ann.send(Server.people.set_disabled(id_of(ann, "admin"), true))
    expect first.send(Server.people.list()) fails e and e.kind is :signed_out
    expect ann.send(Server.people.set_disabled(ann_id, true)) fails e and e.kind is :forbidden
  })
}

test "only an admin disables or enables an account" with scenarios, test_tabs {
  play(() => {
    (first, second, admin) = (staffed_shed(), staffed_shed("2"), signed_in("admin"))
    pat_id = first.user_id("Pat")
    for is_disabled in [true, false] {
      changing = Server.people.set_disabled(pat_id, is_disabled)
      for shed in [first, second] {
        expect shed.organiser.send(changing) fails e and e.kind is :forbidden
      }

      admin.send(changing)
      tab = first.organiser.open_tab("/people")
      expect tab.is_visible("member, disabled") == is_disabled
      expect tab.count(css("li button")) == 0
    }
  })
}

test "an organiser can't enable someone by inviting them again" with scenarios {
  play(() => {
    (shed, inviting) = (staffed_shed(), invitation_for("Gus"))
    shed.organiser.send(inviting)
    signed_in("admin").send(Server.people.set_disabled(shed.user_id("Gus"), true))
    expect shed.organiser.send(inviting) fails e and e.kind is :invalid
    expect shed.organiser.send(Server.people.list()).any(it => it.name == "Gus" and it.is_disabled)
  })
}

// Where Gus, who hasn't accepted his invitation, stands in the first organiser's contest.
table Tie    | keeps_him: Bool {
  no_job     | false
  judge      | true
  stood_down | false
  shearer    | true
  withdrawn  | true
  past_judge | true
}

fn tie_gus(shed: Shed, gus_id: Str, tie: Tie) {
  if tie is :judge | :stood_down | :past_judge { shed.appoint("Gus", :pen_judge) }
  if tie is :shearer | :withdrawn {
    shed.organiser.send(Server.entries.add(shed.id, "Gus", gus_id))
  }

  if tie is :stood_down { shed.stand_down("Gus") }
  if tie is :withdrawn { shed.set_withdrawn("Gus", true) }
  if tie is :past_judge {
    shed.score("Ann", 200, 4, 4)
    shed.release()
  }
}

type Deleter = own_organiser | other_organiser | admin

test "an invitation can be deleted, and that's offered, unless it's in someone else's contest"
    with scenarios, test_tabs {
  set_time_limit(3m)
  (tie, who) = (each(Tie.all), each(Deleter.all))
  play(() => {
    shed = shearing_shed(["Ann"])
    shed.organiser.send(invitation_for("Gus"))
    gus_id = shed.user_id("Gus")
    tie_gus(shed, gus_id, tie)
    deleter = match who {
      :own_organiser => copy shed.organiser
      :other_organiser => staffed_shed("2").organiser
      :admin => signed_in("admin")
    }

    is_refused = who is :other_organiser and tie.keeps_him
    tab = deleter.open_tab("/people")
    if is_refused {
      expect tab.count(css("li button")) == 0
      expect deleter.send(Server.people.withdraw(gus_id)) fails e and e.kind is :forbidden
    } else {
      tab.click("Delete gus@example.com")
    }

    expect deleter.send(Server.people.list()).any(it => it.id == gus_id) == is_refused
  })
}

test "an organiser can't delete an invitation that two contests share, or an equal's"
    with scenarios {
  play(() => {
    (first, second) = (staffed_shed(), staffed_shed("2"))
    signed_in("admin").send(invitation_for("Oscar", :organiser))
    first.organiser.send(invitation_for("Gus"))
    for shed in [first, second] { tie_gus(shed, shed.user_id("Gus"), :judge) }
    for person in first.organiser.send(Server.people.list()).filter(it => it.is_invited) {
      expect not person.may_delete
      expect first.organiser.send(Server.people.withdraw(person.id)) fails e
        and e.kind is :forbidden
    }
  })
}

test "inviting someone again is refused on the same terms as deleting their invitation"
    with scenarios {
  set_time_limit(3m)
  (tie, who) = (each(Tie.all), each(Deleter.all))
  play(() => {
    (shed, other) = (shearing_shed(["Ann"]), invited("Oscar", :organiser).0)
    start = checkpoint()
    shed.organiser.send(invitation_for("Gus"))
    (gus_id, first_code) = (shed.user_id("Gus"), mailed_code("Gus", start))
    tie_gus(shed, gus_id, tie)
    inviter = match who {
      :own_organiser => copy shed.organiser
      :other_organiser => other
      :admin => signed_in("admin")
    }

    (since, again) = (checkpoint(), Server.people.invite("Angus", "Gus@Example.com", :member))
    if who is :other_organiser and tie.keeps_him {
      expect inviter.send(again) fails e and e.kind is :forbidden
      wait(5m)
      expect since.outgoing_calls("MAIL gus@example.com").is_empty()
      expect shed.user_id("Gus") == gus_id
      anonymous().send(Server.reset.set_password(first_code, "a-password"))
    } else {
      inviter.send(again)
      expect shed.user_id("Angus") == gus_id
      anonymous().send(Server.reset.set_password(mailed_code("Gus", since), "a-password"))
    }
  })
}

test "repeating a disabled invitation is refused as disabled, even in someone else's contest"
    with scenarios {
  play(() => {
    (shed, (oscar, _)) = (staffed_shed(), invited("Oscar", :organiser))
    shed.organiser.send(invitation_for("Gus"))
    tie_gus(shed, shed.user_id("Gus"), :judge)
    signed_in("admin").send(Server.people.set_disabled(shed.user_id("Gus"), true))
    expect oscar.send(invitation_for("Gus")) fails e and e.kind is :invalid
    expect oscar.send(Server.people.withdraw(shed.user_id("Gus"))) fails e
      and e.message == "They're in a contest that you don't run, so ask an admin."
  })
}

// Pam has the organiser role, and judges the pens. Gus and Hal haven't accepted their invitations.
pub fn with_pam_judging(role: Role = :organiser) -> (Shed, TestClient) {
  (shed, (pam, _)) = (two_heats(), invited("Pam", role))
  shed.appoint("Pam", :pen_judge)
  for name in ["Gus", "Hal"] { shed.organiser.send(invitation_for(name)) }
  (shed, pam)
}

fn offers_delete(tab: BrowserTab, names: [Str]) -> List<Bool> {
  names.map(name => tab.is_visible("Delete {name}@example.com"))
}

const judges_refusal = "You're a pen judge, so until the results are out, ask an admin to delete or repeat an invitation."

test "People doesn't tell a pen judge who entered late" with scenarios, test_tabs {
  set_time_limit(2m)
  play(() => {
    (shed, pam) = with_pam_judging()
    shed.appoint("Admin", :pen_judge)
    (tab, admins_tab) = (pam.open_tab("/people"), signed_in("admin").open_tab("/people"))
    first_seen = tab.screen()
    expect offers_delete(admins_tab, ["gus", "hal"]) == [true, true]

    shed.organiser.send(Server.entries.add(shed.id, "Gus", shed.user_id("Gus")))
    for has_stood_down in [false, true] {
      if has_stood_down { shed.stand_down("Pam") }
      wait(1m)
      expect tab.screen() == first_seen and offers_delete(tab, ["gus", "hal"]) == [false, false]
      expect tab.has_text(css("main"), "ask an admin")
      expect offers_delete(admins_tab, ["gus", "hal"]) == [true, true]
      expect not admins_tab.has_text(css("main"), "ask an admin")

      since = checkpoint()
      for name in ["Gus", "Hal"] {
        for call in [Server.people.withdraw(shed.user_id(name)), invitation_for(name)] {
          expect pam.send(call) fails e and e.kind is :forbidden and e.message == judges_refusal
        }
      }

      wait(1m)
      expect since.outgoing_calls("MAIL").is_empty()
    }

    since = checkpoint()
    pam.send(invitation_for("Ida"))
    anonymous().send(Server.reset.set_password(mailed_code("Ida", since), "a-password"))

    shed.score("Ann", 200, 4, 4)
    shed.release()
    wait(5s)
    expect offers_delete(tab, ["gus", "hal"]) == [false, true]
    expect not tab.has_text(css("main"), "ask an admin")
    pam.send(Server.people.withdraw(shed.user_id("Hal")))
    expect pam.send(Server.people.withdraw(shed.user_id("Gus"))) fails e and e.kind is :forbidden
  })
}

test "a pen judge is refused in the same words for every invitation, from their appointment on"
    with scenarios {
  play(() => {
    (shed, (pam, _), admin) = (staffed_shed(), invited("Pam", :organiser), signed_in("admin"))
    pam.send(invitation_for("Gus"))
    admin.send(invitation_for("Hal"))
    admin.send(Server.people.set_disabled(shed.user_id("Hal"), true))
    admin.send(invitation_for("Oscar", :organiser))
    shed.appoint("Pam", :pen_judge)
    for name in ["Gus", "Hal", "Oscar"] {
      expect pam.send(Server.people.withdraw(shed.user_id(name))) fails e
        and e.message == judges_refusal
      for email in ["{name}@Example.com", " {name}@example.com "] {
        expect pam.send(Server.people.invite(name, email, :member)) fails e
          and e.message == judges_refusal
      }
    }

    // Before the start, someone who stands down has no more part in the contest.
    shed.stand_down("Pam")
    pam.send(Server.people.withdraw(shed.user_id("Gus")))
  })
}

test "a pen judge can delete no invitation while a final has kept them in that job"
    with scenarios, test_tabs {
  play(() => {
    (shed, pam) = with_pam_judging()
    for name in ["Ann", "Bo"] { shed.score(name, 200, 4, 4) }
    shed.release()
    tab = pam.open_tab("/people")
    expect offers_delete(tab, ["gus"]) == [true]

    final = shed.final(2)
    wait(5s)
    expect offers_delete(tab, ["gus"]) == [false]
    expect pam.send(Server.people.withdraw(shed.user_id("Gus"))) fails e
      and e.message == judges_refusal

    shed.organiser.send(Server.contests.delete(final.id))
    wait(5s)
    tab.click("Delete gus@example.com")
    expect not pam.send(Server.people.list()).any(it => it.name == "Gus")
  })
}
