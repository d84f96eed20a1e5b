// What the server and the page both know about a contest. A form shows the message that follows
// each `where`.
import time

pub type Title = Text
  where not it.is_blank() and it.char_count() <= 80, "Enter a name of up to 80 characters."

pub type Venue = Text where it.char_count() <= 80, "Keep the venue to 80 characters."
pub type SheepCount = Int where 1 <= it <= 50, "Enter from 1 to 50 sheep."
pub type StandCount = Int where 1 <= it <= 12, "Enter from 1 to 12 stands."
pub type SecondsPerPoint = Int where 1 <= it <= 120, "Enter from 1 to 120 seconds."

// How a contest is shorn and scored. Each heat has one shearer on each stand.
pub data Format {
  sheep: SheepCount = 5,
  stands: StandCount = 4,
  seconds_per_point: SecondsPerPoint = 20,
  doubles_unshorn: Bool = true,
}

// A run's time is scaled to this many sheep, at the pace that it was shorn.
pub fn Format.sheep_charged(self, shorn: SheepCount) -> Int {
  if @doubles_unshorn and shorn < @sheep { shorn + 2 * (@sheep - shorn) } else { @sheep }
}

pub data Details { title: Title, venue: Venue, date: time.Date, format: Format }

pub table Stage | label: Str {
  entries_open  | "Entries open"
  shearing      | "Shearing"
  released      | "Results out"
}

// What someone does in one contest. The board is the floor that the shearers work on.
pub table Job | label: Str    | noun: Str {
  organiser   | "Organiser"   | "an organiser"
  timekeeper  | "Timekeeper"  | "a timekeeper"
  board_judge | "Board judge" | "a board judge"
  pen_judge   | "Pen judge"   | "a pen judge"
  shearer     | "Shearer"     | "a shearer"
}
