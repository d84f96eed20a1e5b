// Who goes through to a final.
import ../share/contest { Format }
import ./margins
import ./scoring { Run }
import ./standings { Card }
import ./state { Entry, UserName }

// Someone who was ranked in the earlier round. That round is released, so none of this can change.
pub data Qualifier {
  earlier_entry_id: Text,
  name: UserName,
  user_id: Text?,
  place: Int,

  // To finish inside the cut. It's none if they did, or if no time would have done.
  tenths_needed: Int?,
}

// `field` has all the runs that were ranked. It's none for a shearer who wasn't.
pub fn of(format: Format, field: [Run], cut: Int, card: Card, entry: Entry) -> Qualifier? {
  claim match (card.run(), result) {
    (some(run), some(it)) => it.earlier_entry_id == card.entry_id
      and (it.name, it.user_id) == (entry.name, entry.user_id)
      and it.place == scoring.place(format, run, field)
      and if it.place > cut {
        margins.is_time_to_reach(format, run, field, cut, it.tenths_needed)
      } else {
        it.tenths_needed is none
      }
    (none, none) => true
    else => false
  }

  run = try card.run()
  place = scoring.place(format, run, field)
  Qualifier {
    earlier_entry_id: card.entry_id,
    name: entry.name,
    user_id: entry.user_id,
    place,
    tenths_needed: if place > cut {
      margins.tenths_to_reach(format, run, field, cut)
    } else {
      none
    },
  }
}

pub fn Qualifier.entry(self) -> Entry { Entry { name: @name, user_id: @user_id } }

// `cut` is how many the organiser chose to go through. Each qualifier is listed under the id that
// their entry has whenever they're a finalist. Those ids are in the order that fills the heats.
pub data Final {
  earlier_id: Text,
  cut: Int,
  qualifiers: Map<Text, Qualifier>,
  scratched: Set<Text> = Set(),
}

pub fn Final.is_finalist(self, id: Str) -> Bool {
  own = @qualifiers.get(id) else return false
  above = @qualifiers.count((other_id, other) => {
    other.place < own.place and not @scratched.has(other_id)
  })

  above < @cut and not @scratched.has(id)
}

pub fn Final.id_for_account(self, user_id: Str) -> Text? {
  claim match result {
    some(id) => @qualifiers.get(id)?.user_id == user_id
    none => every _, qualifier in @qualifiers { qualifier.user_id != user_id }
  }

  for id, qualifier in @qualifiers {
    if qualifier.user_id == user_id { return id }
  }

  none
}

// ## What's proved of every list. None of it runs.

pub proof fn finalists_are_those_who_qualify(final: Final, id: Text) {
  claim final.is_finalist(id)
    == (final.contending_place(id) is some(own)
      and final.qualifiers.keys()
          .count(other => final.contending_place(other) is some(place) and place < own)
        < final.cut)
}

// Nobody is in a final while an unscratched shearer who was placed as high or higher is left out.
pub proof fn nobody_is_passed_over(final: Final, inside: Text, other: Text) {
  require final.is_finalist(inside)
  require final.contending_place(inside) is some(lower)
    and final.contending_place(other) is some(higher)
    and higher <= lower
  claim final.is_finalist(other)
}

// Nobody loses their place in a final because someone else was scratched.
pub proof fn scratching_puts_nobody_else_out(before: Final, after: Final, id: Text) {
  require identical(after, Final { ..before, scratched: after.scratched })
  require every other in before.scratched { after.scratched.has(other) }
  require before.is_finalist(id) and not after.scratched.has(id)
  claim after.is_finalist(id)
}

// Someone's earlier place, unless they're scratched or weren't ranked.
spec fn Final.contending_place(self, id: Text) -> Int? {
  if @scratched.has(id) { none } else { @qualifiers.get(id)?.place }
}
