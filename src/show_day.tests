// Runs generated shows of three rounds, on the server and on a plain list.
import server/scenarios { Reply, TestClient, kill, start }
import ./entries
import ./helpers { Shed, staffed_shed }
import ./main { play }
import ./rounds
import ./overall
import ./start_list

with scenarios

// They enter in this order, and all have accounts.
type Who = ann | bo | cy | di | ed

// There are few ways to shear, so ties are common.
type Run = fast | steady | slow | unfinished | withdrawn

type Step = scratch(Who) | restore(Who) | pull_out(Who) | appoint(Who) | stand_down(Who) | crash
type Steps = List<Step> where it.size <= 8
type Cut = Int where 2 <= it <= 5
data Plan { cut: Cut, steps: Steps, runs: [Run; 5] }

// `latest` is their place in the last round that was released.
data Shearer {
  who: Who,
  latest: Int? = none,
  overall: Int? = none,
  last_ranked_in: Int = 1,
  is_scratched: Bool = false,
  is_judge: Bool = false,
}

// Goes down the places, and lets in all who share one for as long as there's room. `field` is in
// the order of the earlier round's stands.
fn finalists_of(field: [Shearer], cut: Int) -> List<Who> {
  var through = List<Who>()
  for place in 1..=Who.all.size {
    if through.size >= cut { break }
    through += field.filter(it => it.latest == place and not it.is_scratched).map(it => it.who)
  }

  through
}

// Returns whether the step is allowed.
fn apply(edit field: List<Shearer>, cut: Int, who: Who, step: Step) -> Bool {
  is_finalist = finalists_of(field, cut).has(who)
  edit own = field[field.find_where(it => it.who == who) else never]
  match step {
    :scratch(_) if own.latest is not none => own.is_scratched = true
    :restore(_) if own.latest is not none and not own.is_judge => own.is_scratched = false
    :pull_out(_) if is_finalist => own.is_scratched = true
    :appoint(_) if not is_finalist and not own.is_judge => {
      own.is_judge = true
      own.is_scratched = own.latest is not none
    }
    :stand_down(_) if own.is_judge => own.is_judge = false
    else => return false
  }

  true
}

fn take_step(final: Shed, clients: [TestClient], edit field: List<Shearer>, cut: Int, step: Step) {
  (who, reply) = match step {
    :scratch(who) => (who, final.organiser.post_call(final.scratching(who.name)))
    :restore(who) => (who, final.organiser.post_call(final.scratching(who.name, false)))
    :pull_out(who) => (who, clients[Int(who)].post_call(Server.entries.pull_out(final.id)))
    :appoint(who) => (who, final.organiser.post_call(final.appointing(who.name, :pen_judge)))
    :stand_down(who) => {
      if apply(edit field, cut, who, step) { final.stand_down(who.name) }
      return
    }
    :crash => {
      kill()
      start([])
      return
    }
  }

  status = reply.status()
  expect if apply(edit field, cut, who, step) { status == 200 } else { status is 400 | 403 | 404 }
}

fn compare_field(final: Shed, field: [Shearer], cut: Int) {
  through = finalists_of(field, cut)
  expect final.entrants().map(it => it.name) == through.map(who => Text(who.name))
  starters = final.timekeeper.send(Server.start_list.of(final.id)).starters
  expect starters.map(it => "{it.slot.name} {it.slot.heat}.{it.slot.stand}")
    == List.filled_by(through.size, at => "{through[at].name} {at / 4 + 1}.{at % 4 + 1}")
  expected = field.filter_map(it => {
    status = if it.is_scratched {
      "scratched"
    } else if through.has(it.who) {
      "finalist"
    } else {
      "reserve"
    }

    "{try it.latest} {it.who.name} {status}"
  })

  expect final.qualifiers().map(it => "{it.place} {it.name} {it.status.name}").sorted()
    == expected.sorted()
}

// `shorn` is in order of stand. The first two always finish, so that there can be another round.
fn shear(shed: Shed, edit field: List<Shearer>, shorn: [Who], runs: [Run], round: Int) {
  var times = Map<Who, Int>()
  shed.start()
  for at, who in shorn {
    run = if at < 2 { Run.all[Int(runs[at]) % 3] } else { runs[at] }
    if run is not :unfinished { shed.score(who.name, 200 + Int(run), 4, 4) }
    if run is :withdrawn { shed.set_withdrawn(who.name, true) }
    if run is :fast | :steady | :slow { times[who] = Int(run) }
  }

  shed.release()
  unplaced =
    field.filter(it => shorn.has(it.who) and not times.has(it.who)).filter_map(it => it.overall)
  others = field.filter(it => not shorn.has(it.who)).filter_map(it => it.overall)
  for edit it in field {
    it.latest = times.get(it.who).map(own => 1 + times.count((_, other) => other < own))
    it.is_scratched = false
    if it.latest is not none {
      (it.overall, it.last_ranked_in) = (it.latest, round)
    } else if it.overall is some(was) {
      ahead = if shorn.has(it.who) {
        unplaced.count(other => other < was)
      } else {
        unplaced.size + others.count(other => other < was)
      }

      it.overall = 1 + times.size + ahead
    }
  }

  field.sort_by(it => shorn.find(it.who) else 0)
}

test "the finalists and the overall places agree with a plain list" (
  runs: [Run; 5],
  plans: [Plan; 2],
) {
  set_time_limit(10m)
  play(() => {
    var shed = staffed_shed(), field = Who.all.map(who => Shearer { who })
    var lists = List<(Text, List<overall.Line>)>()
    clients = Who.all.map(who => shed.enter_with_account(who.name))
    shear(shed, edit field, Who.all, runs, 1)
    for at, plan in plans {
      cut = min(plan.cut, field.count(it => it.latest is not none))
      shed = shed.final(cut)
      compare_field(shed, field, cut)
      for step in plan.steps {
        take_step(shed, clients, edit field, cut, step)
        compare_field(shed, field, cut)
      }

      through = finalists_of(field, cut)
      if through.size < 2 {
        expect shed.start() fails e and e.message.contains("two finalists")
        break
      }

      shear(shed, edit field, through, plan.runs, at + 2)
      lines = shed.timekeeper.send(Server.rounds.overall_list(shed.id))
      expect lines.map(it => (it.name, it.place, it.round.number)).sorted_by(it => it.0[..])
        == field
          .map(it => (Text(it.who.name), it.overall, it.last_ranked_in))
          .sorted_by(it => it.0[..])
      places = lines.map(it => it.place else Who.all.size + 1)
      expect places == places.sorted()
      lists.push((shed.id, lines))
    }

    for (id, lines) in lists {
      expect shed.timekeeper.send(Server.rounds.overall_list(id)) == lines
    }
  })
}
