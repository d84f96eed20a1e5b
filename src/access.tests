import calls { Edit, Seen }
import server/access_test { Customer }
import server/scenarios { anonymous }
import server/two_worlds
import ./account { joined, signed_in }
import ./helpers { Shed, usual_details, reading_of, shearing_shed, staffed_shed }
import ./main { play }
import ./people { invited }
import ./entries
import ./contests
import ./finals
import ./officials
import ./results
import ./timekeeping
import ./board_judging
import ./pen_judging

// This fails if a user can see or change what's another's, or use what's only for staff. It finds
// each export by itself, so whatever is meant to be shared has to be listed.
test "each route keeps users apart" with scenarios {
  set_time_limit(5m)
  access_test.run(
    play,
    set_up_users,
    open_to_all + [
      // These need a job in a contest, so the test of that, below, has them.
      :untested("/_calls/contests/update"),
      :untested("/_calls/contests/delete"),
      :untested("/_calls/officials/*"),
      :untested("/_calls/entries/*"),
      :untested("/_calls/draw/*"),
      :untested("/_calls/timekeeping/*"),
      :untested("/_calls/board_judging/*"),
      :untested("/_calls/pen_judging/*"),
      :untested("/_calls/results/*"),
      :untested("/_calls/finals/*"),
    ],
  )
}

// The test above lets a `:shared` route send anything. This one plays a scene twice, changing only
// a secret, and fails if any route then sends an outsider something different.
test "only staff can tell what a member's email address is" with scenarios {
  set_time_limit(5m)
  two_worlds.run(play, worlds => {
    (admin, (bo, _)) = (signed_in("admin"), invited("bo"))
    _ = worlds.secretly_either(
      owner: admin,
      outsiders: [bo, anonymous()],
      () => admin.post_call(Server.people.invite("Ann", "ann@example.com", :member)),
      () => admin.post_call(Server.people.invite("Ann", "amy@example.com", :member)),
    )
    _ = bo.post_call(Server.timekeeping.record("", "", Edit.of(none, reading_of(200))))
    _ = bo.post_call(Server.finals.create("", usual_details(), 2))
  })
}

// List what a lower role may use after `except`, so that a route that's added later is refused too.
const only_for_admins = """
  /_calls/people/* except /_calls/people/list /_calls/people/invite /_calls/people/withdraw
  """

// This is called for each of two users, on one server.
fn set_up_users(name: Str) -> Customer {
  (user, signed_out, admin) = (joined(name), joined("old-{name}"), signed_in("admin"))
  expect signed_out.post("/_calls/sign_out", "").status() == 204
  ((clerk, _), (leaver, leaver_id)) =
    (invited("clerk-{name}", :organiser), invited("left-{name}", :organiser))
  Customer {
    people: [user],
    staff: [copy admin, copy clerk],  // They may see every user's data.
    staff_only: ["/_calls/people/*", "/_calls/contests/create"],
    refused: [(signed_out, "/_calls/account/my_name"), (clerk, only_for_admins)],
    leavers: [(leaver, admin.new_call(Server.people.set_disabled(leaver_id, true)))],
  }
}

// Anyone may join, follow a contest and enter it.
const open_to_all: List<access_test.Exception> = [
  :shared("/_calls/account/join"),
  :shared("/_calls/reset/*"),
  :shared("/_calls/contests/list"),
  :shared("/_calls/contests/one"),
  :shared("/_calls/officials/list"),
  :shared("/_calls/draw/still_needed"),
  :shared("/_calls/results/progress"),
  :shared("/_calls/rounds/*"),
  :shared("/_calls/start_list/of"),
  :shared("/_calls/entries/enter_myself"),
]

test "a job in one contest gives nothing in another" with scenarios {
  set_time_limit(10m)
  access_test.run(
    play,
    set_up_contests,
    open_to_all + [
      // An organiser may give a job to anyone.
      :shared_input("POST /_calls/entries/add", "user_id"),
      :shared_input("POST /_calls/officials/appoint", "user_id"),
      // Anyone may ask for results. results.tests has what each of them gets.
      :shared_input("POST /_calls/results/visible", "contest_id"),
      :grants_access("POST /_calls/results/release"),
      :untested("/_calls/people/*"),  // The first test has these.
    ],
  )
}

// Takes a contest through each of its routes, so that the test has a working request to copy.
fn set_up_contests(name: Str) -> Customer {
  shed = staffed_shed(suffix: "-{name}")
  shearer = shed.enter_with_account("ann-{name}")
  shearer.send(Server.entries.pull_out(shed.id))
  shearer.send(Server.entries.enter_myself(shed.id))
  shed.enter("bo-{name}")
  spare = shed.entrant("bo-{name}")
  shed.organiser.send(Server.entries.remove(shed.id, spare.id, Seen.of(spare.name)))
  _ = shed.organiser.send(
    Server.contests.update(shed.id, Edit.of(usual_details(), usual_details()))
  )
  shed.start()
  shed.score("ann-{name}", 200, 4, 4)
  release_another_contest(shed)
  Customer {
    people: [shed.organiser, shed.timekeeper, shed.board_judge, shed.pen_judge, shearer],
    staff: [signed_in("admin")],
    staff_only: ["/_calls/officials/step_in"],
  }
}

// Releasing the first would stop all its other routes from working. Results are public, so these
// shearers' names don't have the customer's in them.
fn release_another_contest(first: Shed) {
  second = first.with_another_contest()
  for name in ["Cy", "Di"] { second.enter(name) }
  shear_and_release(second)
  final = second.final(2)
  shear_and_release(final)
  final.final(2).scratch("Di")
}

fn shear_and_release(shed: Shed) {
  shed.start()
  for entrant in shed.entrants() { shed.score(entrant.name, 200, 4, 4) }
  shed.release()
}

test "each sheet is read and written by its own official, and by nobody else" with scenarios {
  play(() => {
    shed = shearing_shed(["Ann"])
    (entry_id, pen) = (shed.entrant("Ann").id, shed.pen_of("Ann"))
    officials_first = [
      shed.timekeeper,
      shed.board_judge,
      shed.pen_judge,
      shed.organiser,
      shed.enter_with_account("Bo"),
      signed_in("admin"),
      joined("sam"),
    ]
    for i, person in officials_first {
      reads = [
        person.post_call(Server.timekeeping.sheet(shed.id)),
        person.post_call(Server.board_judging.sheet(shed.id)),
        person.post_call(Server.pen_judging.sheet(shed.id)),
      ]
      writes = [
        person.post_call(
          Server.timekeeping.record(shed.id, entry_id, Edit.of(none, reading_of(200)))
        ),
        person.post_call(Server.board_judging.record(shed.id, entry_id, Edit.of(none, some(1)))),
        person.post_call(Server.pen_judging.record(shed.id, pen, Edit.of(none, some(1)))),
      ]
      for sheet in 0..3 {
        expected = if sheet == i { 200 } else { 403 }
        expect reads[sheet].status() == expected and writes[sheet].status() == expected
      }
    }
  })
}

test "a pen judge who is also an admin still can't get at the draw" with scenarios {
  play(() => {
    shed = shearing_shed(["Ann"])
    shed.appoint("Admin", :pen_judge)
    admin = signed_in("admin")
    expect admin.send(Server.entries.list(shed.id)) fails e and e.kind is :forbidden
    expect admin.send(Server.results.visible(shed.id)).standings.is_empty()
    expect admin.send(Server.officials.step_in(shed.id)) fails e and e.message.contains("one job")
    shed.stand_down("Admin")
    expect admin.send(Server.officials.step_in(shed.id)) fails e
      and e.message.contains("can't change jobs")
  })
}

test "an official who has stood down loses their sheet, and their marks stay" with scenarios {
  play(() => {
    shed = shearing_shed(["Ann", "Bo"])
    shed.judge_board("Ann", 6)
    shed.stand_down("Bea")
    expect shed.judge_board("Bo", 2) fails e and e.kind is :forbidden
    expect shed.standings().map(it => it.card.board_faults) == [some(6), none]
  })
}
