// Reads what earlier releases saved.
part of state

import time
import ../share/contest { Format, SecondsPerPoint, SheepCount, StandCount, Title, Venue }

// Unshorn sheep count double in a new contest. One that was saved before that setting existed
// keeps the scoring that it had.
pub Contest is store.Row {
  version = 2

  fn upgrade(take old: ContestV1) -> Contest {
    DetailsV1 { title, venue, date, format: FormatV1 { sheep, stands, seconds_per_point } } =
      old.details
    format = Format { sheep, stands, seconds_per_point, doubles_unshorn: false }
    Contest { details: Details { title, venue, date, format }, stage: old.stage }
  }
}

data ContestV1 { details: DetailsV1, stage: Stage = :entries_open }
data DetailsV1 { title: Title, venue: Venue, date: time.Date, format: FormatV1 }

data FormatV1 {
  sheep: SheepCount = 5,
  stands: StandCount = 4,
  seconds_per_point: SecondsPerPoint = 20,
}

pub ContestV1 is store.Row
