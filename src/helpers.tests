// What the scenes share.
import calls { Edit, ExportCall, Seen }
import test_tabs { BrowserTab }
import time
import server/scenarios { TestClient, wait }
import ../share/contest { Details, Format, Job }
import ../share/marks { FaultCount, Reading, Timing }
import ./contests
import ./entries { Entrant }
import ./finals
import ./officials
import ./people { invited }
import ./standings { Standing }
import ./draw
import ./timekeeping
import ./board_judging
import ./pen_judging
import ./results
import ./rounds { Listed, Status }

// Four sheep each, on two stands, at a point for every 20 seconds. Unshorn sheep cost no extra.
pub fn usual_details() -> Details {
  date = time.Date.parse("2027-03-06") else never
  Details {
    title: "Open Shear",
    venue: "Glenmore Station",
    date,
    format: Format { sheep: 4, stands: 2, doubles_unshorn: false },
  }
}

// A contest, and a client for each of its officials.
pub data Shed {
  id: Text,
  organiser: TestClient,
  timekeeper: TestClient,
  board_judge: TestClient,
  pen_judge: TestClient,
}

// Olive organises, Tim keeps time, Bea judges on the board, and Pat judges the pens.
pub fn staffed_shed(suffix: Str = "", format: Format = usual_details().format) -> Shed {
  (organiser, _) = invited("Olive{suffix}", :organiser)
  id = organiser.send(Server.contests.create(Details { ..usual_details(), format }))
  Shed {
    timekeeper: appointed(organiser, id, "Tim{suffix}", :timekeeper),
    board_judge: appointed(organiser, id, "Bea{suffix}", :board_judge),
    pen_judge: appointed(organiser, id, "Pat{suffix}", :pen_judge),
    id,
    organiser,
  }
}

pub fn shearing_shed(names: [Text], format: Format = usual_details().format) -> Shed {
  shed = staffed_shed(format: format)
  for name in names { shed.enter(name) }
  shed.start()
  shed
}

// Five sheep each, with Ann and Bo in heat 1, and Cy in heat 2.
pub fn two_heats() -> Shed {
  shearing_shed(["Ann", "Bo", "Cy"], format: Format { stands: 2 })
}

// The same people, with the same jobs.
pub fn Shed.with_another_contest(self) -> Shed {
  id = @organiser.send(Server.contests.create(usual_details()))
  for official in @organiser.send(Server.officials.list(@id)) {
    if official.is_me { continue }
    @organiser.send(Server.officials.appoint(id, official.job, official.user_id))
  }

  Shed { ..self, id }
}

pub fn Shed.start(self) { @organiser.send(Server.draw.start(@id)) }

fn appointed(organiser: TestClient, contest_id: Str, name: Str, job: Job) -> TestClient {
  (client, user_id) = invited(name)
  organiser.send(Server.officials.appoint(contest_id, job, user_id))
  client
}

// The call that gives a job to someone who has an account.
pub fn Shed.appointing(self, name: Str, job: Job) -> ExportCall<()> {
  Server.officials.appoint(@id, job, @user_id(name))
}

pub fn Shed.appoint(self, name: Str, job: Job) { @organiser.send(@appointing(name, job)) }

// Rua is given an account, and joins Tim.
pub fn Shed.second_timekeeper(self) -> TestClient { appointed(@organiser, @id, "Rua", :timekeeper) }

pub fn Shed.user_id(self, name: Str) -> Text {
  copy (@organiser.send(Server.people.list()).first_where(it => it.name == name) else never).id
}

pub fn Shed.stand_down(self, name: Str) {
  listed = @organiser.send(Server.officials.list(@id))
  seen = Seen.of(listed.first_where(it => it.name == name) else never)
  @organiser.send(Server.officials.stand_down(@id, seen))
}

pub fn Shed.enter(self, name: Str) { @organiser.send(Server.entries.add(@id, name, none)) }

pub fn Shed.enter_with_account(self, name: Str) -> TestClient {
  (shearer, user_id) = invited(name)
  @organiser.send(Server.entries.add(@id, name, user_id))
  shearer
}

pub fn Shed.entrants(self) -> List<Entrant> { @organiser.send(Server.entries.list(@id)) }

pub fn Shed.entrant(self, name: Str) -> Entrant {
  copy (@entrants().first_where(it => it.name == name) else never)
}

pub fn Shed.pen_of(self, name: Str) -> Int { @entrant(name).pen else never }

pub fn Shed.set_withdrawn(self, name: Str, is_withdrawn: Bool) {
  @organiser.send(Server.entries.set_withdrawn(@id, @entrant(name).id, is_withdrawn))
}

pub fn reading_of(seconds: Int, sheep: Int = 4) -> Reading? {
  Timing { time: 10 * seconds, sheep }.reading()
}

pub fn Shed.time(self, name: Str, seconds: Int, sheep: Int = 4) {
  change = Edit.of(none, reading_of(seconds, sheep))
  _ = @timekeeper.send(Server.timekeeping.record(@id, @entrant(name).id, change))
}

pub fn Shed.clear_time(self, name: Str, seconds: Int) {
  change = Edit.of(reading_of(seconds), none)
  _ = @timekeeper.send(Server.timekeeping.record(@id, @entrant(name).id, change))
}

// As from another of this timekeeper's devices, whatever time is saved now.
pub fn Shed.replace_time(self, timekeeper: TestClient, name: Str, reading: Reading?) {
  lines = timekeeper.send(Server.timekeeping.sheet(@id))
  line = lines.first_where(it => it.slot.name == name) else never
  change = Edit.of(line.reading, reading)
  _ = timekeeper.send(Server.timekeeping.record(@id, line.slot.entry_id, change))
}

pub fn Shed.judge_board(self, name: Str, faults: FaultCount) {
  change = Edit<FaultCount?>.of(none, faults)
  _ = @board_judge.send(Server.board_judging.record(@id, @entrant(name).id, change))
}

pub fn Shed.judge_pen(self, name: Str, faults: FaultCount) {
  change = Edit<FaultCount?>.of(none, faults)
  _ = @pen_judge.send(Server.pen_judging.record(@id, @pen_of(name), change))
}

pub fn Shed.score(
  self,
  name: Str,
  seconds: Int,
  board: FaultCount,
  pen: FaultCount,
  sheep: Int = 4,
) {
  @time(name, seconds, sheep)
  @judge_board(name, board)
  @judge_pen(name, pen)
}

// Sends the writes whose arguments a generated test can't make up, so that it has them to copy.
pub fn Shed.try_hard_writes(self, person: TestClient, entry_id: Str) {
  _ = person.post_call(Server.timekeeping.record(@id, entry_id, Edit.of(none, reading_of(300))))
  _ = person.post_call(Server.entries.remove(@id, entry_id, Seen.of("Ann")))
  _ = person.post_call(Server.contests.update(@id, Edit.of(usual_details(), usual_details())))
  _ = person.post_call(Server.results.release(@id, Seen.of(List<standings.Card>())))
  _ = person.post_call(@making_final(2))
}

pub fn Shed.standings(self) -> List<Standing> {
  @organiser.send(Server.results.visible(@id)).standings
}

// What the server has for each shearer, as in "0:20.0", or "none".
pub fn Shed.times(self) -> List<Text> {
  lines = @timekeeper.send(Server.timekeeping.sheet(@id))
  lines.map(line => line.reading.map(it => marks.clock_text(it.timing().time)) else "none")
}

// The timekeeper's tab, once they've started heat 1.
pub fn Shed.on_the_clock(self) -> BrowserTab {
  tab = @timekeeper.open_tab("/contests/{@id}/clock")
  tab.click("Start heat 1")
  tab
}

// Presses a Stop or a Send, so that only the device has that time. The signal is then back.
pub fn leave_unsent(tab: BrowserTab, button: Str) {
  tab.set_network(:lost_request(99))
  tab.click(button)
  tab.reload()  // so that the page stops trying
  tab.set_network(:ok)
}

// Waits until the middle of the tenth in which a stopwatch that began at `start` shows `time`.
pub fn wait_until(start: MonotonicTime, time: Duration) {
  wait(start + time + 50ms - Clock.monotonic())
}

// The call that releases the standings as they are now.
pub fn Shed.releasing(self) -> ExportCall<()> {
  Server.results.release(@id, Seen.of(@standings().map(it => it.card)))
}

pub fn Shed.release(self) { @organiser.send(@releasing()) }

// A contest in which each place is decided in a different way, and a client for Jack.
pub fn scored_shed() -> (Shed, TestClient) {
  shed = shearing_shed(["Col", "Dot", "Wiremu", "Mere", "Sione", "Ruby"])
  jack = shed.enter_with_account("Jack")
  shed.score("Mere", 220, 4, 12)              // 11 + 1 + 3 = 15
  shed.score("Jack", 180, 10, 18)             // 9 + 2.5 + 4.5 = 16
  shed.score("Ruby", 240, 6, 14)              // 12 + 1.5 + 3.5 = 17
  shed.score("Col", 200, 12, 16)              // 10 + 3 + 4 = 17
  shed.score("Wiremu", 195, 9, 16, sheep: 3)  // 13 + 3 + 5.333 = 21.333
  shed.time("Sione", 210)
  shed.judge_pen("Sione", 5)
  shed.set_withdrawn("Dot", true)
  (shed, jack)
}

// Ann is 1st, Bo 2nd, Dot and Cy =3rd, Eve 5th and Fay 6th. It comes with clients for Bo and Eve.
pub fn scored_heats() -> (Shed, TestClient, TestClient) {
  shed = staffed_shed(format: Format {})
  details = Details { ..usual_details(), format: Format {} }
  heats = Details { ..details, title: "Heats" }
  _ = shed.organiser.send(Server.contests.update(shed.id, Edit.of(details, heats)))
  for name in ["Hal", "Gus", "Fay"] { shed.enter(name) }
  eve = shed.enter_with_account("Eve")
  for name in ["Dot", "Cy"] { shed.enter(name) }
  bo = shed.enter_with_account("Bo")
  shed.enter("Ann")
  shed.start()
  shed.set_withdrawn("Hal", true)
  shed.time("Gus", 290, sheep: 5)
  shed.judge_board("Gus", 5)
  shed.score("Ann", 300, 5, 10, sheep: 5)   // 15 + 1 + 2 = 18
  shed.score("Bo", 280, 6, 19, sheep: 5)    // 14 + 1.2 + 3.8 = 19
  shed.score("Dot", 320, 10, 10, sheep: 5)  // 16 + 2 + 2 = 20
  shed.score("Cy", 320, 5, 15, sheep: 5)    // 16 + 1 + 3 = 20
  shed.score("Eve", 320, 10, 15, sheep: 5)  // 16 + 2 + 3 = 21
  shed.score("Fay", 240, 4, 12)             // 18 + 1 + 3 = 22
  (shed, bo, eve)
}

pub fn released_heats() -> (Shed, TestClient, TestClient) {
  (shed, bo, eve) = scored_heats()
  shed.release()
  (shed, bo, eve)
}

// The call that makes a final of ten sheep, on four stands.
pub fn Shed.making_final(self, cut: Int, title: Str = "Final") -> ExportCall<Text> {
  Server.finals.create(@id, Details { ..usual_details(), title, format: Format { sheep: 10 } }, cut)
}

pub fn Shed.final(self, cut: Int, title: Str = "Final") -> Shed {
  Shed { ..self, id: @organiser.send(@making_final(cut, title)) }
}

// Each shearer's name, heat and stand, as in "Ann 1.1, Bo 1.2".
pub fn Shed.stands(self) -> Text {
  @entrants().map(it => "{it.name} {it.heat}.{it.stand}").join(", ")
}

pub fn Shed.qualifiers(self) -> List<Listed> {
  @pen_judge.send(Server.rounds.qualifiers(@id)).listed
}

pub fn Shed.names_of(self, status: Status) -> Text {
  @qualifiers().filter(it => it.status == status).map(it => it.name).join(", ")
}

pub fn Shed.scratching(self, name: Str, is_scratched: Bool = true) -> ExportCall<()> {
  entry_id = @qualifiers().first_where(it => it.name == name)?.entry_id else "not-listed"
  Server.finals.set_scratched(@id, entry_id, is_scratched)
}

pub fn Shed.scratch(self, name: Str) { @organiser.send(@scratching(name)) }
pub fn Shed.restore(self, name: Str) { @organiser.send(@scratching(name, is_scratched: false)) }

// Cy and Bo have the same total and Cy is neater, Dot is 3rd, and Ann has been withdrawn.
pub fn Shed.scored_final(self) -> Shed {
  final = @final(3)
  final.start()
  final.set_withdrawn("Ann", true)
  final.score("Bo", 560, 10, 30, sheep: 10)   // 28 + 1 + 3 = 32
  final.score("Cy", 600, 5, 15, sheep: 10)    // 30 + 0.5 + 1.5 = 32
  final.score("Dot", 540, 20, 40, sheep: 10)  // 27 + 2 + 4 = 33
  final
}
