// A contest has no pens until shearing starts. From then on each shearer has exactly one, each pen
// is a shearer's, and it's empty just when they've withdrawn.
part of state

// ## As it's proved of every change

pub spec fn State.is_every_draw_whole(self) -> Bool {
  @has_every_pen_a_shearer()
    and @has_nobody_two_pens()
    and every contest_id: Text, entry_id: Text { @has_pen_if_due(contest_id, entry_id) }
}

pub proof fn new_state_is_whole() { claim State {}.is_every_draw_whole() }

// The draws would be whole if each of these entries were given a pen.
pub spec fn State.awaits_pens(self, contest_id: Str, entry_ids: [Text]) -> Bool {
  @has_every_pen_a_shearer()
    and @has_nobody_two_pens()
    and @has_started(contest_id)
    and (every j in 0..entry_ids.size {
      every i in 0..j { entry_ids[i] != entry_ids[j] }
    })
    and (every id in entry_ids {
      @entries.row((contest_id, id))?.is_withdrawn == false
        and every number: Int { not @is_pen_of(contest_id, number, id) }
    })
    and every owner: Text, id: Text {
      @has_pen_if_due(owner, id) or (owner == contest_id and entry_ids.has(id))
    }
}

spec fn State.has_pen_if_due(self, contest_id: Text, entry_id: Text) -> Bool {
  entry = @entries.row((contest_id, entry_id)) else return true
  if not @has_started(contest_id) { return not entry.is_withdrawn }  // A new pen is never empty.
  any number: Int { @is_pen_of(contest_id, number, entry_id) }
}

spec fn State.has_every_pen_a_shearer(self) -> Bool {
  every contest_id: Text, number: Int {
    match @pens.row((contest_id, number)) {
      some(pen) => @has_started(contest_id)
        and @drawn_for(contest_id, number) is some(entry_id)
        and @entries.row((contest_id, entry_id))?.is_withdrawn == pen.is_empty
      none => @draw.row((contest_id, number)) is none
    }
  }
}

spec fn State.has_nobody_two_pens(self) -> Bool {
  every contest_id: Text, first: Int, second: Int {
    if first != second and @drawn_for(contest_id, first) is some(entry_id) {
      @drawn_for(contest_id, second) != entry_id
    }
  }
}

// ## As it's checked before a change is saved

fn contests_touched(before: State, after: State) -> Set<Text> {
  var ids = Set<Text>()
  _ = after.contests.all_changes(before.contests, (id, _, _) => note(edit ids, id))
  _ = after.entries.all_changes(before.entries, (key, _, _) => note(edit ids, key.0))
  _ = after.pens.all_changes(before.pens, (key, _, _) => note(edit ids, key.0))
  _ = after.draw.all_changes(before.draw, (key, _, _) => note(edit ids, key.0))
  ids
}

// Returns true, so that `all_changes` carries on.
fn note(edit ids: Set<Text>, id: Str) -> Bool {
  _ = ids.add(id)
  true
}

// If each shearer has a pen and there are no more pens than shearers, then none has two.
fn State.has_whole_draw(self, contest_id: Str) -> Bool {
  entries = @entries.all().under(contest_id).to_list()
  is_open = @stage_of(contest_id) == :entries_open
  if is_open and entries.any(((_, entry)) => entry.is_withdrawn) { return false }
  shearers = if is_open { [] } else { entries[..] }
  drawn = @draw.all().under(contest_id).to_list()
  if drawn.size != shearers.size or @pens.count_under(contest_id) != shearers.size { return false }
  shearers.all(((key, entry)) => {
    own = Private(contest_id, copy key.1)
    drawn.any(((pen, sealed)) => sealed == own and @pens.get(pen)?.is_empty == entry.is_withdrawn)
  })
}
