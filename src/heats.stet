// Which heat each shearer is in, and on which stand.
import ../share/contest { Format }
import ./state { Entry, Spot, State }

// Those who entered before the start fill the heats in order, and `position` counts from 0.
pub fn spot_of(format: Format, position: Size, entry: Entry) -> Spot {
  entry.late_spot
    else Spot { heat: position / format.stands + 1, stand: position % format.stands + 1 }
}

pub fn spot_for_late_entry(db: State, contest_id: Str, format: Format) -> Spot {
  // A withdrawn shearer counts too, since they keep their stand and their time.
  var taken = List<Taken>()
  for position, (key, entry) in db.entries.all().under(contest_id).to_list() {
    taken.push(Taken { spot: spot_of(format, position, entry), is_timed: db.timings.has(key) })
  }

  next_spot(format, taken)
}

data Taken { spot: Spot, is_timed: Bool }

// The last heat's next stand, or a new heat if that one is full or has been on the clock.
fn next_spot(format: Format, taken: [Taken]) -> Spot {
  // Nobody is sent to a stand that's missing or taken, or to a heat that has a time.
  claim result.stand <= format.stands
  claim every it in taken {
    it.spot != result and not (it.is_timed and it.spot.heat == result.heat)
  }

  heat = taken.map(it => it.spot.heat).max() else 1
  last_heat = taken.filter(it => it.spot.heat == heat)
  stand = last_heat.map(it => it.spot.stand).max() else 0
  if stand < format.stands and not last_heat.any(it => it.is_timed) {
    Spot { heat, stand: stand + 1 }
  } else {
    Spot { heat: heat + 1, stand: 1 }
  }
}
