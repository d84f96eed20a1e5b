// One shearer's breakdown, and what it would have taken to gain a place.
import icons { Icon }
import ../../share/contest { Format }
import ../../share/marks { Timing }
import ../../src/contests { Summary }
import ../../src/results
import ../../src/scoring { Points }
import ../../src/standings { Standing }
import ./contest_layout { ContestLayout }
import ./rivals { Rivals }
import ./score_parts { PointsBar }
import ./wording

// With no `entry`, it's the person's own.
view ScorecardScreen(id: Text, entry: Text? = none) at "/contests/{id}/scorecard" in ContestLayout {
  live contest = await Server.contests.one(id)
  live visible = await Server.results.visible(id)
  live entry_id: Text? = if entry is none { @visible.my_entry_id } else { entry }
  live is_held_back = @contest.stage is not :released and @contest.my_job == :shearer

  if @visible.standings.first_where(it => it.card.entry_id == @entry_id) is some(row) {
    <Heading row={row} is_released={@contest.stage is :released} is_held_back={@is_held_back}/>
    <Parts row={row} format={@contest.details.format} is_held_back={@is_held_back}/>
    if row.placing is some(placed) { <Rivals placed={placed}/> }
  } else {
    <div class="empty">
      <Icon name={icons.lock}/>
      <h2>"There’s no scorecard for you here"</h2>
      <p>"Other people’s can be seen once the results are released."</p>
    </div>
  }
}

view Heading(row: Standing, is_released: Bool, is_held_back: Bool) {
  <div class="card heading">
    <span class="rosette" data-place={row.placing?.place}>
      {row.placing.map(placed => wording.place(placed)) else "–"}
    </span>
    <div class="who">
      <h2>{row.card.name}</h2>
      <div class="row">
        if row.card.pen is some(number) { <span class="pen-tag">"Pen {number}"</span> }
        if is_held_back and not row.card.is_withdrawn {
          <span class="muted">"The rest of your scorecard comes with the results."</span>
        } else if row.placing is none {
          <span class="muted">"Not ranked. {wording.why_unranked(row.card)}."</span>
        } else if not is_released {
          <span class="badge warning">"Provisional"</span>
        }
      </div>
    </div>
    if row.placing is some(placed) {
      <p class="grand-total">
        <strong>"{placed.total}"</strong> " " <span class="muted">"penalty points"</span>
      </p>
      <div class="bar"><PointsBar points={row.points} longest={placed.total}/></div>
    }
  </div>
}

view Parts(row: Standing, format: Format, is_held_back: Bool) {
  live card = row.card
  live pen_working: Text? = if is_held_back {
    "Comes with the results"
  } else {
    @card.pen_faults.map(it => fault_working(it, @card.timing))
  }

  <div class="cards">
    <Part
      class="time"
      title="Time"
      points={row.points.time}
      working={@card.timing.map(it => time_working(it, format))}
      note={if @card.timing is some(timing) { charge_note(timing, format) } else { none }}
    />
    <Part
      class="board"
      title="Board"
      points={row.points.board}
      working={@card.board_faults.map(it => fault_working(it, @card.timing))}
    />
    <Part class="pen" title="Pen" points={row.points.pen} working={@pen_working}/>
  </div>
}

view Part(title: Str, points: Points?, working: Text?, note: Text? = none, ...div) {
  <div class="part" ...>
    <h3>{title}</h3>
    <strong>{wording.points(points)}</strong>
    <p class="muted">{working else "Not entered"}</p>
    if note is some(text) { <p class="muted">{text}</p> }
  </div>
}

fn time_working(timing: Timing, format: Format) -> Text {
  charged = format.sheep_charged(timing.sheep)
  scaling: Text = if timing.sheep == charged { "" } else { " × {charged}/{timing.sheep} sheep" }
  "{marks.clock_text(timing.time)} is {wording.seconds(timing.time)} s{scaling} ÷ {format.seconds_per_point}"
}

fn charge_note(timing: Timing, format: Format) -> Text? {
  (charged, unshorn) = (format.sheep_charged(timing.sheep), format.sheep - timing.sheep)
  if charged == format.sheep { return none }
  "Unshorn sheep count double, so {timing.sheep} shorn and {unshorn} unshorn are charged as {charged}."
}

fn fault_working(faults: Int, timing: Timing?) -> Text {
  counted = timing else return "{wording.faults(faults)}, with no sheep count"
  "{wording.faults(faults)} ÷ {counted.sheep} sheep"
}
