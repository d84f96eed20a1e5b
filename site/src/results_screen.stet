// The standings. The organiser watches them form and releases them, and then everyone can see them.
import calls { Seen }
import icons { Icon }
import widgets/dialog
import widgets/toasts
import ../../src/contests { Summary }
import ../../src/results
import ../../src/rounds
import ../../src/standings { Standing }
import ./contest_layout { ContestLayout }
import ./details_form { NewFinalDialog }
import ./highlights { Podium, SpeedOrNeatness }
import ./layout { PrintButton }
import ./next_step { Prompt }
import ./standings_table { StandingsTable }
import ./wording

view ResultsScreen(id: Text) at "/contests/{id}/results" in ContestLayout {
  live contest = await Server.contests.one(id)
  live visible = await Server.results.visible(id)
  live show = await Server.rounds.list(id)
  live is_released = @contest.stage is :released

  if @is_released or @contest.my_job == :organiser {
    if @contest.stage is :shearing {
      <ReleasePrompt contest_id={id} rows={@visible.standings}/>
    }
    if @is_released and @contest.my_job == :organiser and @show.last()?.id == id {
      <FinalPrompt earlier={@contest} rows={@visible.standings}/>
    }
    if @is_released { <Podium rows={@visible.standings}/> }
    <header>
      <h2>
        if @is_released { "Results of this round" } else { "Standings so far" }
      </h2>
      <PrintButton label="Print"/>
    </header>
    <StandingsTable contest_id={id} rows={@visible.standings}/>
    <SpeedOrNeatness rows={@visible.standings}/>
  } else {
    <div class="empty">
      <Icon name={icons.lock}/>
      <h2>"The results aren’t out yet"</h2>
      <p>"They’ll appear here as soon as the organiser releases them."</p>
    </div>
  }
}

view FinalPrompt(earlier: Summary, rows: List<Standing>) {
  live ranked = rows.count(row => row.placing is not none)
  var is_creating = false

  if @ranked < 2 { return }
  <Prompt
    title="Is there another round?"
    detail="Take the best shearers through to a final, with the same officials."
  >
    <button on.click={@is_creating = true}>"Make a final"</button>
  </Prompt>
  if @is_creating {
    <NewFinalDialog
      key={earlier.id}
      earlier={earlier}
      ranked={@ranked}
      on.close={@is_creating = false}
    />
  }
}

view ReleasePrompt(contest_id: Str, rows: List<Standing>) {
  live ranked = rows.count(row => row.placing is not none)
  live unfinished =
    rows.filter(row => row.placing is none and not row.card.is_withdrawn).map(row => row.card.name)

  fn release() {
    // This is taken first, so that a mark that arrives while they're deciding stops the release.
    // allow(unchecked-edit): the standings are meant to change as the organiser watches.
    seen = Seen.of(rows.map(row => row.card))
    var detail = "Everyone will see the names and the pens, and no mark can be changed afterwards."
    if not @unfinished.is_empty() { detail += " {wording.list(@unfinished)} will have no place." }
    if await dialog.confirm("Release the results?", detail: detail, accept: "Release") {
      await Server.results.release(contest_id, seen)
      toasts.show("The results are out.", kind: :success)
    }
  }

  <Prompt
    title="{@ranked} of {@ranked + @unfinished.size} ranked"
    detail="A shearer is ranked once all three parts are in. Only organisers can see this list until it’s released."
  >
    <button class="primary" disabled={@ranked == 0} on.click={await release()}>
      "Release results"
    </button>
  </Prompt>
}
