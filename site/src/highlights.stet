// The story of a contest, round its table of results.
import ../../src/standings { Standing }
import ./trade_off_chart { Dot, TradeOffChart, dots_of }
import ./wording

pub view Podium(rows: List<Standing>) {
  <div class="cards podium">
    for row in rows key row.card.entry_id {
      placed = row.placing else continue
      if placed.place > 3 { continue }
      <article class="card">
        <span class="rosette" data-place={placed.place}>{wording.place(placed)}</span>
        <hgroup><h2>{row.card.name}</h2><p>"{placed.total} points"</p></hgroup>
      </article>
    }
  </div>
}

pub view SpeedOrNeatness(rows: List<Standing>) {
  live dots = dots_of(rows)
  live fastest = dots_of(rows.filter(row => row.placing?.is_fastest == true))
  live neatest = dots_of(rows.filter(row => row.placing?.is_neatest == true))

  if @dots.size < 2 { return }
  <section>
    <h2>"Speed or neatness?"</h2>
    <div class="story">
      <div class="card"><TradeOffChart dots={@dots}/></div>
      <div class="stack">
        <Best class="time" title="Fastest" winners={@fastest}/>
        <Best class="pen" title="Neatest" winners={@neatest}/>
        <p class="muted">
          "Each dot is a shearer, numbered by place. Every point on the dashed line adds up to the best total, so the nearer a dot is to that line, the better its place."
        </p>
      </div>
    </div>
  </section>
}

view Best(title: Str, winners: List<Dot>, ...div) {
  <div class="part best" ...>
    <h3>{title}</h3>
    <p>{wording.list(winners.map(dot => "{dot.name} ({wording.ordinal(dot.place)})"))}</p>
  </div>
}
