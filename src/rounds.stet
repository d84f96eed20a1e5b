// What everyone may know about a show's rounds: who went through, and the overall places.
import calls
import fields
import server/backend { User }
import ./access
import ./overall { Line, Round }
import ./qualifying { Final }
import ./standings { Standing }
import ./state { State }

// This round, and all those before and after it, in order.
export query list(user: User, db: State, contest_id: Text) -> List<Round> {
  _ = access.any_contest(db, user, contest_id)
  var last_id = contest_id
  while db.final_after(last_id) is some(later_id) { last_id = later_id }
  rounds_up_to(db, last_id)
}

fn rounds_up_to(db: State, contest_id: Str) -> List<Round> {
  var ids: List<Text> = [contest_id]
  while db.round_before(ids[0]) is some(earlier_id) { ids.insert(0, earlier_id) }
  List.filled_by(ids.size, at => {
    contest = db.contests.get(ids[at]) else panic("a round that has a final is never deleted")
    Round { id: ids[at], number: at + 1, title: contest.details.title }
  })
}

pub table Status | label: Str {
  finalist       | "Finalist"
  reserve        | "Reserve"
  scratched      | "Scratched"
}

pub data Listed { key entry_id: Text, name: Text, status: Status, place: Int, tenths_needed: Int? }

pub Listed is fields.Fields

pub data Qualifiers { cut: Int, listed: List<Listed> }

// In order of earlier place. It reads no entry, since a withdrawal here would tell the pen judge
// whose pen had just left their sheet.
export query qualifiers(user: User, db: State, contest_id: Text) -> Qualifiers {
  claim if succeeds and db.finals.row(contest_id) is some(saved) {
    every it in result.listed { (it.status is :finalist) == saved.is_finalist(it.entry_id) }
  }

  final = access.any_final(db, user, contest_id)
  listed = final.qualifiers.map((id, qualifier) => Listed {
    entry_id: id,
    name: qualifier.name,
    status: status_of(final, id),
    place: qualifier.place,
    tenths_needed: qualifier.tenths_needed,
  })

  Qualifiers { cut: final.cut, listed }
}

fn status_of(final: Final, id: Str) -> Status {
  if final.scratched.has(id) { return :scratched }
  if final.is_finalist(id) { :finalist } else { :reserve }
}

// It reads only this final and the rounds before it, which are released and so never change.
export query overall_list(user: User, db: State, contest_id: Text) -> List<Line> {
  claim if succeeds { db.contests.row(contest_id)?.stage == :released }

  _ = access.any_final(db, user, contest_id)
  if db.stage_of(contest_id) != :released {
    fail calls.not_found("The overall places come with the results.")
  }

  var lines = List<Line>()
  for round in rounds_up_to(db, contest_id) {
    rows = access.visible_standings(db, user, round.id)
    lines = match db.finals.get(round.id) {
      some(final) => overall.after_final(lines, round, by_earlier_entry(final, rows))
      none => overall.of_first_round(round, rows)
    }
  }

  lines
}

fn by_earlier_entry(final: Final, rows: [Standing]) -> Map<Text, Standing> {
  Map.of(rows, row => {
    qualifier = final.qualifiers.get(row.card.entry_id) else panic("every finalist qualified")
    (copy qualifier.earlier_entry_id, copy row)
  })
}
