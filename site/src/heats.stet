// What the timekeeper's and the board judge's sheets share.
import icons { Icon }
import widgets/tabs

// `lines` has each shearer's heat, and whether their part is in. If `chosen` isn't one of those
// heats, it shows the first that was unfinished when the screen opened.
pub view Heats(lines: List<(Int, Bool)>, edit chosen: Int, sheet: view(Int)) {
  var first_unfinished = lines.first_where(line => not line.1)?.0 else 1
  live heats = heats_of(lines)
  live shown =
    [@chosen, @first_unfinished].first_where(heat => @heats.has(heat)) else (@heats.first() else 1)

  if @heats.is_empty() {
    <p class="empty">"Nobody is down to shear yet."</p>
  } else {
    <tabs.Tabs
      id="heats"
      aria-label="Heats"
      items={@heats}
      selected={@shown}
      on.select={@chosen = value}
    >
      view label(heat) {
        "Heat {heat}"
        if not lines.has((heat, false)) { <Icon name={icons.check} class="success"/> }
      }
    </tabs.Tabs>
    <tabs.Panel id="heats" class="stack">sheet(@shown)</tabs.Panel>
  }
}

fn heats_of(lines: [(Int, Bool)]) -> List<Int> {
  var heats = List<Int>()
  for (heat, _) in lines {
    if not heats.has(heat) { heats.push(heat) }
  }

  heats
}
