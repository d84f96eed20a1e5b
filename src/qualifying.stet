// Who goes through to a final.
import ./state { Entry, UserName }

// Someone who was ranked in the earlier round. That round is released, so none of this can change.
pub data Qualifier {
  earlier_entry_id: Text,
  name: UserName,
  user_id: Text?,
  place: Int,

  // To finish inside the cut. It's none if they did, or if no time would have done.
  tenths_needed: Int?,
}

pub fn Qualifier.entry(self) -> Entry { Entry { name: @name, user_id: @user_id } }

// `cut` is how many the organiser chose to go through. Each qualifier is listed under the id that
// their entry has whenever they're a finalist. Those ids are in the order that fills the heats.
pub data Final {
  earlier_id: Text,
  cut: Int,
  qualifiers: Map<Text, Qualifier>,
  scratched: Set<Text> = Set(),
}

pub fn Final.is_finalist(self, id: Str) -> Bool {
  own = @qualifiers.get(id) else return false
  above = @qualifiers.count((other_id, other) => {
    other.place < own.place and not @scratched.has(other_id)
  })

  above < @cut and not @scratched.has(id)
}

pub fn Final.id_for_account(self, user_id: Str) -> Text? {
  for id, qualifier in @qualifiers {
    if qualifier.user_id == user_id { return id }
  }

  none
}
