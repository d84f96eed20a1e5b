// Overall places. helpers.scored_heats and helpers.scored_final have the sums.
import server/scenarios { anonymous }
import ./helpers { Shed, released_heats }
import ./main { play }
import ./results
import ./rounds

with scenarios

fn Shed.overall(self) -> List<Text> {
  @pen_judge.send(Server.rounds.overall_list(@id)).map(line => match (line.place, line.total) {
    (some(place), some(total)) => "{place} {line.name} {line.round.title} {total}"
    (none, none) => "{line.name}"
    else => panic("{line.name} has only one of a place and a total")
  })
}

const after_the_final: List<Text> = [
  "1 Cy Final 32.000",
  "2 Bo Final 32.000",
  "3 Dot Final 33.000",
  "4 Ann Heats 18.000",
  "5 Eve Heats 21.000",
  "6 Fay Heats 22.000",
  "Gus",
  "Hal",
]

test "the overall list comes with a final's results, and the earlier round's stay as they were" {
  play(() => {
    (heats, bo, _) = released_heats()
    in_heats = heats.standings()
    final = heats.scored_final()
    for person in [final.organiser, final.pen_judge, bo] {
      expect person.send(Server.rounds.overall_list(final.id)) fails e and e.kind is :not_found
    }

    expect bo.send(Server.results.visible(heats.id)).standings == in_heats
    [own] = bo.send(Server.results.visible(final.id)).standings else never
    expect own.card.board_faults == 10 and own.card.pen_faults is none and own.placing is none

    final.release()
    expect final.overall() == after_the_final
    expect heats.standings() == in_heats and in_heats[0].card.name == "Ann"
    expect heats.overall() fails e and e.kind is :not_found
    expect anonymous().send(Server.rounds.overall_list(final.id)) fails e and e.kind is :signed_out
  })
}

test "a third round is made from those ranked in the second, whose list doesn't change" {
  play(() => {
    heats = released_heats().0
    final = heats.scored_final()
    final.release()
    third = final.final(2, "Grand")
    expect third.names_of(:finalist) == "Cy, Bo" and third.names_of(:reserve) == "Dot"
    expect third.qualifiers().size == 3
    third.scratch("Cy")
    third.start()
    third.score("Dot", 500, 5, 5, sheep: 10)
    third.score("Bo", 520, 5, 5, sheep: 10)
    third.release()
    expect third.overall()
      == ["1 Dot Grand 26.000", "2 Bo Grand 27.000", "3 Cy Final 32.000"] + after_the_final[3..]
    expect final.overall() == after_the_final

    for shed in [heats, final, third] {
      listed = shed.timekeeper.send(Server.rounds.list(shed.id))
      expect listed.map(it => "{it.number} {it.title}") == ["1 Heats", "2 Final", "3 Grand"]
    }
  })
}

test "those who are level share an overall place, in the final or out of it" {
  play(() => {
    final = released_heats().0.final(2)
    final.start()
    for name in ["Ann", "Bo"] { final.score(name, 600, 5, 5, sheep: 10) }
    final.release()
    expect final.overall()
      == ["1 Ann Final 31.000", "1 Bo Final 31.000", "3 Dot Heats 20.000", "3 Cy Heats 20.000"]
        + after_the_final[4..]
  })
}

test "a finalist with no place still comes ahead of a better shearer who was scratched" {
  play(() => {
    final = released_heats().0.final(2)
    final.scratch("Ann")
    expect final.stands() == "Bo 1.1, Dot 1.2, Cy 1.3"
    final.start()
    final.score("Bo", 600, 5, 5, sheep: 10)
    final.time("Dot", 500, sheep: 10)
    final.set_withdrawn("Cy", true)
    final.release()
    expect final.overall()
      == ["1 Bo Final 31.000", "2 Dot Heats 20.000", "2 Cy Heats 20.000"] + after_the_final[3..]
  })
}
