// Which heat each shearer is in, and on which stand. src/access.stet says who may see these lists.
import ../share/contest { Format }
import ./state { Entry, Spot, State }

// Makes a line for each entry from its id, its row and its spot. They're in order of entry, which
// is the order of the heats and stands.
pub fn lined_up<T: Owned>(
  db: State,
  contest_id: Str,
  format: Format,
  line_for: fn(Str, Entry, Spot) -> T,
) -> List<T> {
  entries = db.entries.all().under(contest_id).to_list()
  List.filled_by(entries.size, position => {
    (key, entry) = entries[position]
    line_for(key.1, entry, spot_of(format, position, entry))
  })
}

// Those who entered before the start fill the heats in order, and `position` counts from 0.
fn spot_of(format: Format, position: Size, entry: Entry) -> Spot {
  entry.late_spot
    else Spot { heat: position / format.stands + 1, stand: position % format.stands + 1 }
}

// ## The sheets and the start list

// Where and when someone shears.
pub data Slot { entry_id: Text, name: Text, heat: Int, stand: Int }

// A withdrawn shearer keeps their slot.
pub data Starter { slot: Slot, is_withdrawn: Bool }

pub fn starters(db: State, contest_id: Str, format: Format) -> List<Starter> {
  claim lists_each_entry_once(db, contest_id, result)
  claim gives_early_entries_a_stand_each(db, contest_id, result)

  lined_up(db, contest_id, format, (id, entry, spot) => Starter {
    slot: Slot { entry_id: id, name: entry.name, heat: spot.heat, stand: spot.stand },
    is_withdrawn: entry.is_withdrawn,
  })
}

// Those who haven't withdrawn.
pub fn slots(db: State, contest_id: Str, format: Format) -> List<Slot> {
  claim every slot in result {
    slot.name == db.entries.row((contest_id, slot.entry_id))?.name
  }

  starters(db, contest_id, format).filter(it => not it.is_withdrawn).map(it => it.slot)
}

pub spec fn lists_each_entry_once(db: State, contest_id: Str, listed: [Starter]) -> Bool {
  are_as_entered = every it in listed {
    db.entries.row((contest_id, it.slot.entry_id)) is some(entry)
      and it.slot.name == entry.name
      and it.is_withdrawn == entry.is_withdrawn
  }

  nobody_is_missing = every id: Text {
    if db.entries.row((contest_id, id)) is not none {
      any it in listed { it.slot.entry_id == id }
    }
  }

  are_as_entered and nobody_is_missing and every j in 0..listed.size {
    every i in 0..j { listed[i].slot.entry_id != listed[j].slot.entry_id }
  }
}

// next_spot has the claim for a late entry.
pub spec fn gives_early_entries_a_stand_each(
  db: State,
  contest_id: Str,
  listed: [Starter],
) -> Bool {
  every j in 0..listed.size {
    every i in 0..j {
      (first, second) = (listed[i].slot, listed[j].slot)
      if db.entries.row((contest_id, first.entry_id))?.late_spot is none
          and db.entries.row((contest_id, second.entry_id))?.late_spot is none {
        first.heat != second.heat or first.stand != second.stand
      }
    }
  }
}

// ## Late entries

pub fn spot_for_late_entry(db: State, contest_id: Str, format: Format) -> Spot {
  // A withdrawn shearer counts too, since they keep their stand and their time.
  taken = lined_up(db, contest_id, format, (id, _, spot) => Taken {
    spot,
    is_timed: db.timings.has((contest_id, id)),
  })

  next_spot(format, taken)
}

data Taken { spot: Spot, is_timed: Bool }

// The last heat's next stand, or a new heat if that one is full or has been on the clock.
fn next_spot(format: Format, taken: [Taken]) -> Spot {
  // Nobody is sent to a stand that's missing or taken, or to a heat that has a time.
  claim result.stand <= format.stands
  claim every it in taken {
    it.spot != result and not (it.is_timed and it.spot.heat == result.heat)
  }

  heat = taken.map(it => it.spot.heat).max() else 1
  last_heat = taken.filter(it => it.spot.heat == heat)
  stand = last_heat.map(it => it.spot.stand).max() else 0
  if stand < format.stands and not last_heat.any(it => it.is_timed) {
    Spot { heat, stand: stand + 1 }
  } else {
    Spot { heat: heat + 1, stand: 1 }
  }
}
