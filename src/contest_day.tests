// Runs generated days on the server and on a plain list. A server that refused everything would
// keep every rule, so this also checks that just the right requests are accepted.
import calls { Edit, Seen }
import server/scenarios { Reply, kill, start }
import ../share/contest { Stage }
import ../share/marks { FaultCount, Reading }
import ./board_judging
import ./draw
import ./entries
import ./helpers { Shed, reading_of, staffed_shed }
import ./main { play }
import ./pen_judging
import ./results { Progress }
import ./start_list
import ./timekeeping

with scenarios

type Who = ann | bo | cy
type Amount = Int where 0 <= it <= 3
type Mark = time | board | pen

type Action =
  | enter(Who)
  | remove(Who)
  | set_withdrawn(Who, Bool)
  | save(Mark, Who, Amount?)
  | begin
  | release
  | crash

type Actions = List<Action> where it.size <= 12

// The marks are in the order of `Mark`.
data Line { name: Text, is_withdrawn: Bool = false, marks: List<Amount?> = [none, none, none] }
data Model { stage: Stage = :entries_open, lines: List<Line> = [] }

// Returns whether the action is allowed.
fn Model.apply(edit self, action: Action) -> Bool {
  match (action, @stage) {
    (:enter(who), :entries_open | :shearing) if @position(who) is none =>
      @lines.push(Line { name: who.name })
    (:remove(who), :entries_open) if @position(who) is some(at) => _ = @lines.remove(at)
    (:set_withdrawn(who, is_out), :shearing) if @position(who) is some(at) =>
      @lines[at].is_withdrawn = is_out
    (:save(mark, who, amount), :shearing) if @position(who) is some(at) => {
      if @lines[at].is_withdrawn { return false }
      @lines[at].marks[Int(mark)] = amount
    }
    (:begin, :entries_open) if not @lines.is_empty() => @stage = :shearing
    (:release, :shearing) if @lines.any(line => line.score() is not none) => @stage = :released
    (:crash, _) => {}
    else => return false
  }

  true
}

fn Model.position(self, who: Who) -> Size? { @lines.find_where(line => line.name == who.name) }

// The total and then the faults, in quarters of a point, leaving out the first 200 seconds.
fn Line.score(self) -> (Int, Int)? {
  [some(time), some(board), some(pen)] = @marks else return none
  if @is_withdrawn { none } else { (time + board + pen, board + pen) }
}

// Five seconds cost as much as a fault, so ties are common.
fn as_time(amount: Amount?) -> Reading? { reading_of(200 + 5 * (try amount)) }
fn as_faults(amount: Amount?) -> FaultCount? { FaultCount.of(try amount) }

fn send(shed: Shed, model: Model, action: Action) -> Reply {
  organiser = shed.organiser
  match action {
    :enter(who) => organiser.post_call(Server.entries.add(shed.id, who.name, none))
    :remove(who) => organiser.post_call(
      Server.entries.remove(shed.id, id_and_pen(shed, who).0, Seen.of(who.name))
    )
    :set_withdrawn(who, is_out) =>
      organiser.post_call(Server.entries.set_withdrawn(shed.id, id_and_pen(shed, who).0, is_out))
    :save(mark, who, amount) => {
      was = if model.position(who) is some(at) { model.lines[at].marks[Int(mark)] } else { none }
      save(shed, mark, who, was, amount)
    }
    :begin => organiser.post_call(Server.draw.start(shed.id))
    :release => organiser.post_call(shed.releasing())
    :crash => {
      kill()
      start([])
      organiser.get("/healthz")
    }
  }
}

fn save(shed: Shed, mark: Mark, who: Who, was: Amount?, now: Amount?) -> Reply {
  (id, pen) = id_and_pen(shed, who)
  (time, count) = (Edit.of(as_time(was), as_time(now)), Edit.of(as_faults(was), as_faults(now)))
  match mark {
    :time => shed.timekeeper.post_call(Server.timekeeping.record(shed.id, id, time))
    :board => shed.board_judge.post_call(Server.board_judging.record(shed.id, id, count))
    :pen => shed.pen_judge.post_call(Server.pen_judging.record(shed.id, pen, count))
  }
}

fn id_and_pen(shed: Shed, who: Who) -> (Text, Int) {
  entrants = shed.entrants()
  entrant = entrants.first_where(it => it.name == who.name) else return ("not-entered", 0)
  (entrant.id, entrant.pen else 0)
}

fn compare(shed: Shed, model: Model) {
  (rows, scores) = (shed.standings(), model.lines.filter_map(line => line.score()))
  expect rows.size == model.lines.size
  for line in model.lines {
    row = rows.first_where(it => it.card.name == line.name) else panic("{line.name} isn't listed")
    expect row.card.timing?.reading() == as_time(line.marks[0])
    expect row.card.board_faults == as_faults(line.marks[1])
    expect row.card.pen_faults == as_faults(line.marks[2])
    expect row.placing?.place == line.score().map(own => 1 + scores.count(other => other < own))
  }

  starters = shed.board_judge.send(Server.start_list.of(shed.id)).starters
  expect starters.map(it => (it.slot.name, it.is_withdrawn))
    == model.lines.map(line => (line.name, line.is_withdrawn))
  expect starters.map(it => (it.slot.heat, it.slot.stand))
    == List.filled_by(model.lines.size, at => (at / 2 + 1, at % 2 + 1))

  still_in = model.lines.filter(line => not line.is_withdrawn)
  [times, boards, pens] =
    Mark.all.map(mark => still_in.count(line => line.marks[Int(mark)] is not none)) else never
  expect shed.pen_judge.send(Server.results.progress(shed.id))
    == Progress { shearers: still_in.size, times, boards, pens }

  judged = shed.pen_judge.send(Server.pen_judging.sheet(shed.id)).map(it => (it.number, it.faults))
  penned = if model.stage is :entries_open { [] } else { still_in[..] }
  expect judged
    == penned.map(line => (shed.pen_of(line.name), as_faults(line.marks[2]))).sorted_by(it => it.0)
}

fn play_day(actions: [Action]) {
  play(() => {
    shed = staffed_shed()
    var model = Model {}
    for action in actions {
      status = send(shed, model, action).status()
      expect if model.apply(action) { status == 200 } else { status is 400 | 404 }
      compare(shed, model)
    }
  })
}

// Chance alone would seldom get as far as a release, so fixed steps lead through each stage.
test "the server agrees with a plain list" (
  early: Actions,
  during: Actions,
  late: Actions,
  amounts: [Amount; 6],
) {
  set_time_limit(10m)
  var day: List<Action> = early + [:enter(:ann), :enter(:bo), :begin]
  for i, amount in amounts { day.push(:save(Mark.all[i % 3], Who.all[i / 3], amount)) }
  play_day(day + during + [:release] + late)
}
