// A contest's first screen.
import router
import widgets/dialog
import ../../share/contest { Format }
import ../../src/contests
import ../../src/results
import ./contest_layout { ContestLayout }
import ./details_form { EditContestDialog }
import ./next_step { NextStep }

view OverviewScreen(id: Text) at "/contests/{id}" in ContestLayout {
  live contest = await Server.contests.one(id)
  live progress = await Server.results.progress(id)
  live may_manage = @contest.my_job == :organiser and @contest.stage is not :released
  var is_editing = false

  <NextStep contest={@contest}/>
  if @contest.stage is :shearing {
    <div class="cards">
      if @progress.times is some(times) {
        <Meter class="time" label="Runs timed" done={times} total={@progress.shearers}/>
      }
      if @progress.boards is some(boards) {
        <Meter class="board" label="Judged on the board" done={boards} total={@progress.shearers}/>
      }
      <Meter class="pen" label="Pens judged" done={@progress.pens} total={@progress.shearers}/>
    </div>
  } else {
    <dl class="stats">
      <div><dt>"Shearers"</dt><dd>{@progress.shearers}</dd></div>
      <div><dt>"Sheep each"</dt><dd>{@contest.details.format.sheep}</dd></div>
      <div><dt>"Stands"</dt><dd>{@contest.details.format.stands}</dd></div>
    </dl>
  }
  <section>
    <header>
      <h2>"How it’s scored"</h2>
      if @may_manage {
        <button on.click={@is_editing = true}>"Edit details"</button>
      }
      if @may_manage and @contest.stage is :entries_open { <DeleteButton contest_id={id}/> }
    </header>
    <ScoringGuide format={@contest.details.format}/>
  </section>
  if @is_editing {
    <EditContestDialog key={id} contest={@contest} on.close={@is_editing = false}/>
  }
}

view Meter(label: Str, done: Int, total: Int, ...label) {
  <label class="card progress" ...>
    <span class="muted">{label}</span>
    <strong>"{done} of {total}"</strong>
    <progress value={done} max={max(total, 1)}></progress>
  </label>
}

view DeleteButton(contest_id: Str) {
  fn delete() {
    detail = "Its entries and appointments go with it."
    if await dialog.confirm(
      "Delete this contest?",
      detail: detail,
      accept: "Delete",
      is_destructive: true,
    ) {
      await Server.contests.delete(contest_id)
      router.push("/")
    }
  }

  <button class="ghost" on.click={await delete()}>"Delete contest"</button>
}

view ScoringGuide(format: Format) {
  <div class="cards">
    <div class="part time">
      <h3>"Time"</h3>
      <p>
        "One point for every {format.seconds_per_point.with_noun("second", "seconds")} that it takes to shear {format.sheep} sheep. "
        if format.doubles_unshorn {
          "A run of more is scaled to that many. Unshorn sheep count double: each is charged at twice the shearer’s average time for a sheep."
        } else {
          "A run of more or fewer is scaled to that many."
        }
      </p>
    </div>
    <div class="part board">
      <h3>"Board"</h3>
      <p>"The faults made while shearing, such as second cuts, divided by the sheep shorn."</p>
    </div>
    <div class="part pen">
      <h3>"Pen"</h3>
      <p>
        "The nicks and ridges found afterwards, divided by the sheep shorn. This judge sees only a pen number."
      </p>
    </div>
  </div>
  <p class="muted">
    "The lowest total wins. Equal totals go to the shearer with fewer faults per sheep."
  </p>
}
