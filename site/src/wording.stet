// Puts figures and lists into words.
import ../../src/overall { Round }
import ../../src/scoring { Points }
import ../../src/standings { Card, Placing }

pub fn list(items: [Text]) -> Text {
  last = items.last() else return ""
  if items.size == 1 { last } else { "{items[..items.size - 1].join(", ")} and {last}" }
}

expect list(["time"]) == "time"
expect list(["time", "board", "pen"]) == "time, board and pen"

pub fn faults(count: Int) -> Text { count.with_noun("fault", "faults") }

pub fn points(amount: Points?) -> Text {
  if amount is some(known) { "{known}" } else { "–" }
}

pub fn seconds(tenths: Int) -> Text { "{tenths / 10}.{tenths % 10}" }

pub fn ordinal(number: Int) -> Text {
  suffix = match number % 10 {
    _ if number % 100 is 11..=13 => "th"
    1 => "st"
    2 => "nd"
    3 => "rd"
    else => "th"
  }

  "{number}{suffix}"
}

expect [1, 2, 3, 4, 11, 12, 21, 113].map(n => ordinal(n)).join(" ")
  == "1st 2nd 3rd 4th 11th 12th 21st 113th"

pub fn place(placed: Placing) -> Text { place_text(placed.place, placed.is_shared) }

// `everyone` includes this shearer's own place.
pub fn place_among(own: Int, everyone: [Int]) -> Text {
  place_text(own, everyone.count(other => other == own) > 1)
}

fn place_text(number: Int, is_shared: Bool) -> Text {
  if is_shared { "={ordinal(number)}" } else { ordinal(number) }
}

// The number is given too, since a final may keep the earlier round's name.
pub fn round(of: Round) -> Text { "Round {of.number}: {of.title}" }

pub fn time_needed(placed: Placing) -> Text {
  if placed.above is none { return "–" }
  faster_by(placed.tenths_needed)
}

pub fn faster_by(needed: Int?) -> Text {
  tenths = needed else return "Not by speed"
  "{seconds(tenths)} s faster"
}

pub fn why_unranked(card: Card) -> Text {
  if card.is_withdrawn { return "Withdrawn" }
  var missing = List<Text>()
  if card.timing is none { missing.push("time") }
  if card.board_faults is none { missing.push("board faults") }
  if card.pen_faults is none { missing.push("pen faults") }
  "Missing {list(missing)}"
}
