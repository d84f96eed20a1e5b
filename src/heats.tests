import tasks
import test_tabs
import server/scenarios { kill, start }
import ../share/contest { Format }
import ./board_judging
import ./entries
import ./helpers { Shed, shearing_shed, staffed_shed }
import ./main { play }
import ./start_list
import ./timekeeping

with scenarios

const four_stands = Format { sheep: 5, stands: 4 }

fn heats_and_stands(shed: Shed) -> List<(Int, Int)> {
  shed.entrants().map(it => (it.heat, it.stand))
}

test "a late entry opens a new heat once the last one has a time" with test_tabs {
  set_time_limit(2m)
  play(() => {
    shed = shearing_shed(["Ann", "Bo"], four_stands)
    tab = shed.on_the_clock()
    shed.time("Ann", 300)
    shed.enter("Cy")
    expect heats_and_stands(shed) == [(1, 1), (1, 2), (2, 1)]
    tab.reload()
    tab.click("Heat 2")
    expect tab.is_visible("Start heat 2") and tab.is_disabled("Stop Cy")
    tab.close()

    shed.enter("Dot")
    shed.time("Cy", 300)
    shed.enter("Eve")
    expected: List<(Int, Int)> = [(1, 1), (1, 2), (2, 1), (2, 2), (3, 1)]
    expect heats_and_stands(shed) == expected
    for name in ["Ann", "Cy"] { shed.clear_time(name, 300) }
    expect heats_and_stands(shed) == expected
    kill()
    start([])
    expect heats_and_stands(shed) == expected
  })
}

test "a late entry takes the next stand in a heat that has no time yet" {
  play(() => {
    shed = shearing_shed(["Ann", "Bo"], four_stands)
    shed.enter("Cy")
    expect heats_and_stands(shed) == [(1, 1), (1, 2), (1, 3)]
  })
}

test "a withdrawn shearer's time still closes their heat" {
  play(() => {
    shed = shearing_shed(["Ann", "Bo"], four_stands)
    shed.time("Bo", 300)
    shed.set_withdrawn("Bo", true)
    shed.enter("Cy")
    expect heats_and_stands(shed) == [(1, 1), (1, 2), (2, 1)]
  })
}

test "late entries that race a time each get a stand of their own" {
  set_time_limit(2m)
  play(() => {
    shed = shearing_shed(["Ann"], four_stands)
    simulate(only: [], () => {
      _ = tasks.map_index(3, i => if i == 0 { shed.time("Ann", 300) } else { shed.enter("{i}") })
      expect heats_and_stands(shed) is [(1, 1), (1, 2), (1, 3)]
        | [(1, 1), (1, 2), (2, 1)]
        | [(1, 1), (2, 1), (2, 2)]
      starters = shed.organiser.send(Server.start_list.of(shed.id)).starters
      expect starters.map(it => (it.slot.heat, it.slot.stand)) == heats_and_stands(shed)
    })
  })
}

// ## Generated days, against heats that are written on a board

// A step counts back from the latest entry, since the last heat is the one that matters.
type Back = Int where 0 <= it <= 3
type Step = toggle_time(Back) | toggle_withdrawal(Back) | restart
type Steps = List<Step> where it.size <= 4
type Few = Int where 1 <= it <= 4

data Chalked { name: Text, heat: Int, stand: Int, is_timed: Bool = false, is_out: Bool = false }

fn chalk_up(edit board: List<Chalked>, stands: Int) -> Text {
  (name, heat) = ("shearer-{board.size}", board.last()?.heat else 1)
  others = board.filter(it => it.heat == heat)
  if others.size < stands and not others.any(it => it.is_timed) {
    board.push(Chalked { name, heat, stand: others.size + 1 })
  } else {
    board.push(Chalked { name, heat: heat + 1, stand: 1 })
  }

  name
}

fn take_step(shed: Shed, edit board: List<Chalked>, step: Step) {
  match step {
    :toggle_time(back) => {
      edit line = board[max(0, board.size - 1 - back)]
      if line.is_out { return }
      if line.is_timed { shed.clear_time(line.name, 300) } else { shed.time(line.name, 300) }
      line.is_timed = not line.is_timed
    }
    :toggle_withdrawal(back) => {
      edit line = board[max(0, board.size - 1 - back)]
      line.is_out = not line.is_out
      shed.set_withdrawn(line.name, line.is_out)
    }
    :restart => {
      kill()
      start([])
    }
  }
}

fn compare(shed: Shed, board: [Chalked]) {
  expect heats_and_stands(shed) == board.map(it => (it.heat, it.stand))
  starters = shed.timekeeper.send(Server.start_list.of(shed.id)).starters
  expect starters.map(it => (it.slot.name, it.slot.heat, it.slot.stand, it.is_withdrawn))
    == board.map(it => (it.name, it.heat, it.stand, it.is_out))
  expect Set.of(starters.map(it => (it.slot.heat, it.slot.stand))).size == starters.size
  still_in = board.filter(it => not it.is_out).map(it => (it.name, it.heat, it.stand))
  for slots in [
    shed.timekeeper.send(Server.timekeeping.sheet(shed.id)).map(it => it.slot),
    shed.board_judge.send(Server.board_judging.sheet(shed.id)).map(it => it.slot),
  ] {
    expect slots.map(it => (it.name, it.heat, it.stand)) == still_in
  }
}

// Each round of steps ends with a late entry.
test "every list of heats agrees with the board" (early: Few, rounds: [Steps; 12]) {
  set_time_limit(10m)
  stands = each(1, 2, 4)
  play(() => {
    shed = staffed_shed(format: Format { stands })
    var board = List<Chalked>()
    for _ in 0..early { shed.enter(chalk_up(edit board, stands)) }
    shed.start()
    for steps in rounds {
      for step in steps { take_step(shed, edit board, step) }
      shed.enter(chalk_up(edit board, stands))
      compare(shed, board)
    }

    latecomer = shed.enter_with_account(chalk_up(edit board, stands))
    own = latecomer.send(Server.entries.my_slot(shed.id)) else never
    expect (own.heat, own.stand) == board.last().map(it => (it.heat, it.stand))
  })
}
