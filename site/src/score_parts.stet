// Small pieces that show a score.
import icons { Icon }
import ../../src/margins { Decider }
import ../../src/scoring { Points }
import ../../src/standings { Breakdown }

// A bar with a segment for each part. A total of `longest` would fill it.
pub view PointsBar(points: Breakdown, longest: Points) {
  <div class="points-bar" aria-hidden="true">
    <i class="time" style.width="{percent(points.time, longest)}%"></i>
    <i class="board" style.width="{percent(points.board, longest)}%"></i>
    <i class="pen" style.width="{percent(points.pen, longest)}%"></i>
  </div>
}

fn percent(part: Points?, whole: Points) -> F64 {
  if whole == 0 { 0.0 } else { (1000.0 * F64(part else 0) / F64(whole)).round() / 10.0 }
}

pub view DeciderBadge(decider: Decider) {
  <span class="badge by-{decider.name}">
    match decider {
      :speed => { <Icon name={icons.zap}/> "Speed" }
      :neatness => { <Icon name={icons.sparkles}/> "Neatness" }
      :both => { <Icon name={icons.chevrons_up}/> "Speed and neatness" }
      :tie_break => { <Icon name={icons.scale}/> "Neatness, in a tie" }
    }
  </span>
}
