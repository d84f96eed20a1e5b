import test_tabs
import server/scenarios { kill, start }
import ../share/contest { Format }
import ./helpers { Shed, shearing_shed }
import ./main { play }

with scenarios

const four_stands = Format { sheep: 5, stands: 4 }

fn heats_and_stands(shed: Shed) -> List<(Int, Int)> {
  shed.entrants().map(it => (it.heat, it.stand))
}

test "a late entry opens a new heat once the last one has a time" with test_tabs {
  set_time_limit(2m)
  play(() => {
    shed = shearing_shed(["Ann", "Bo"], four_stands)
    tab = shed.timekeeper.open_tab("/contests/{shed.id}/clock")
    tab.click("Start heat 1")
    shed.time("Ann", 300)
    shed.enter("Cy")
    expect heats_and_stands(shed) == [(1, 1), (1, 2), (2, 1)]
    tab.reload()
    tab.click("Heat 2")
    expect tab.is_visible("Start heat 2") and tab.is_disabled("Stop Cy")
    tab.close()

    shed.enter("Dot")
    shed.time("Cy", 300)
    shed.enter("Eve")
    expected: List<(Int, Int)> = [(1, 1), (1, 2), (2, 1), (2, 2), (3, 1)]
    expect heats_and_stands(shed) == expected
    for name in ["Ann", "Cy"] { shed.clear_time(name, 300) }
    expect heats_and_stands(shed) == expected
    kill()
    start([])
    expect heats_and_stands(shed) == expected
  })
}

test "a late entry takes the next stand in a heat that has no time yet" {
  play(() => {
    shed = shearing_shed(["Ann", "Bo"], four_stands)
    shed.enter("Cy")
    expect heats_and_stands(shed) == [(1, 1), (1, 2), (1, 3)]
  })
}
