// The example in README.md.
import test_tabs { css }
import server/scenarios
import ./helpers { two_heats }
import ./main { play }

with scenarios, test_tabs

test "neatness decides all three places, and each shearer is told what they needed" {
  play(() => {
    shed = two_heats()
    shed.score("Ann", 300, 5, 10, sheep: 5)  // 15 + 1 + 2 = 18
    shed.score("Bo", 280, 6, 19, sheep: 5)   // 14 + 1.2 + 3.8 = 19
    shed.score("Cy", 100, 40, 60, sheep: 5)  // 5 + 8 + 12 = 25
    shed.release()
    tab = shed.organiser.open_tab("/contests/{shed.id}/results")
    tab.resize(1280, 900)
    expect tab.texts(css(".shearer a")) == ["Ann", "Bo", "Cy"]
    expect tab.texts(css("td .place")) == ["1st", "2nd", "3rd"]
    expect tab.texts(css("td.total strong")) == ["18.000", "19.000", "25.000"]
    expect tab.texts(css("td.decider"))
      == ["Neatness ahead of Bo", "Neatness ahead of Cy", "Neatness behind Bo"]
    expect tab.texts(css("td.needed")) == ["–", "20.1 s faster", "Not by speed"]

    tab.click(css(".shearer a", text: "Cy"))
    expect tab.is_visible("No speed would have been enough")
    expect tab.is_visible("At this speed, it would have taken 31 fewer faults.")
  })
}
