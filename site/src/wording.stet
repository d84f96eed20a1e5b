// Puts figures and lists into words.

pub fn list(items: [Text]) -> Text {
  last = items.last() else return ""
  if items.size == 1 { last } else { "{items[..items.size - 1].join(", ")} and {last}" }
}

expect list(["time"]) == "time"
expect list(["time", "board", "pen"]) == "time, board and pen"
