// What the scenes share.
import time
import ../share/contest { Details, Format }

// Four sheep each, on two stands, at a point for every 20 seconds.
pub fn open_final() -> Details {
  date = time.Date.parse("2027-03-06") else never
  Details {
    title: "Open Final",
    venue: "Glenmore Station",
    date,
    format: Format { sheep: 4, stands: 2 },
  }
}
