// How a shearer compares with those just above and below them.
import ../../src/scoring { Points }
import ../../src/standings { Duel, Placing }
import ./score_parts { DeciderBadge }
import ./wording

pub view Rivals(placed: Placing) {
  if placed.above is not none {
    <div class="card to-gain">
      <h2>"To gain a place"</h2>
      <strong>{by_speed(placed)}</strong>
      <p>{by_neatness(placed)}</p>
    </div>
  }
  <div class="duels">
    if placed.above is some(duel) {
      <DuelCard title="Behind {duel.rival}" duel={duel}/>
    }
    if placed.below is some(duel) {
      <DuelCard title="Ahead of {duel.rival}" duel={duel}/>
    }
  </div>
}

fn by_speed(placed: Placing) -> Text {
  tenths = placed.tenths_needed else return "No speed would have been enough"
  "{wording.seconds(tenths)} seconds faster"
}

fn by_neatness(placed: Placing) -> Text {
  fewer =
    placed.faults_needed else return "At this speed, even a faultless run wouldn’t have done it."
  "At this speed, it would have taken {fewer.with_noun("fewer fault", "fewer faults")}."
}

view DuelCard(title: Str, duel: Duel) {
  <article class="card stack duel">
    <div class="row">
      <h3>{title}</h3><span class="end"><DeciderBadge decider={duel.decider}/></span>
    </div>
    <dl>
      <Gap label="On time" gap={duel.time_gap}/>
      <Gap label="On faults" gap={duel.fault_gap}/>
      <Gap label="In all" gap={duel.total_gap}/>
    </dl>
  </article>
}

view Gap(label: Str, gap: Points) {
  <dt>{label}</dt>
  <dd class.success={gap < 0} class.danger={gap > 0}>
    if gap == 0 { "Level" } else if gap < 0 { "{gap.abs()} better" } else { "{gap} worse" }
  </dd>
}
