// What everyone may know about a show's rounds, and about who went through.
import server/backend { User }
import ./access
import ./qualifying { Final }
import ./state { State }

pub type Status = finalist | reserve | scratched

pub data Listed { key entry_id: Text, name: Text, status: Status, place: Int, tenths_needed: Int? }
pub data Qualifiers { cut: Int, listed: List<Listed> }

// In order of earlier place. It reads no entry, since a withdrawal here would tell the pen judge
// whose pen had just left their sheet.
export query qualifiers(user: User, db: State, contest_id: Text) -> Qualifiers {
  final = access.any_final(db, user, contest_id)
  listed = final.qualifiers.map((id, qualifier) => Listed {
    entry_id: id,
    name: qualifier.name,
    status: status_of(final, id),
    place: qualifier.place,
    tenths_needed: qualifier.tenths_needed,
  })

  Qualifiers { cut: final.cut, listed }
}

fn status_of(final: Final, id: Str) -> Status {
  if final.scratched.has(id) { return :scratched }
  if final.is_finalist(id) { :finalist } else { :reserve }
}
