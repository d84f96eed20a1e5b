// Tells each person what there is for them to do next in a contest.
import widgets/dialog
import ../../src/contests { Summary }
import ../../src/draw
import ../../src/entries
import ./contest_layout { sheet_screen }
import ./wording

pub view NextStep(contest: Summary) {
  live id = contest.id

  match (contest.stage, contest.my_job) {
    (:released, _) => {
      <Prompt
        title="The results are out"
        detail="See who won, and whether speed or neatness did it."
      >
        <a class="button primary" href="/contests/{@id}/results">"See the results"</a>
      </Prompt>
    }
    (_, some(:shearer)) => <ShearerPrompt contest={contest}/>
    (:entries_open, some(:organiser)) => <StartPrompt contest_id={@id} is_final={contest.is_final}/>
    (:shearing, some(:organiser)) => {
      <Prompt
        title="Shearing is under way"
        detail="Send each shearer’s sheep to their pen, and release the results at the end."
      >
        <a class="button" href="/contests/{@id}/shearers">"See the pen draw"</a>
        <a class="button primary" href="/contests/{@id}/results">"See the standings"</a>
      </Prompt>
    }
    (:shearing, job) if sheet_screen(job) is some(sheet) => {
      <Prompt
        title="Shearing is under way"
        detail="You can correct your own marks until the results are released."
      >
        <a class="button primary" href="/contests/{@id}/{sheet}">"Open my sheet"</a>
      </Prompt>
    }
    (:entries_open, none) if contest.is_final => {
      <Prompt
        title="This is a final"
        detail="It’s only for those who qualified in the round before."
      >
        <a class="button primary" href="/contests/{@id}/qualifiers">"See who qualified"</a>
      </Prompt>
    }
    (:entries_open, none) => {
      <Prompt title="Fancy your chances?" detail="Entries are open until shearing starts.">
        <button class="primary" on.click={await Server.entries.enter_myself(@id)}>
          "Enter this contest"
        </button>
      </Prompt>
    }
    else => {}
  }
}

view ShearerPrompt(contest: Summary) {
  live my_slot = Server.entries.my_slot(contest.id)

  fn pull_out() {
    // In any other contest they can just enter again.
    if contest.is_final {
      detail = "You’ll be scratched, and only the organiser can restore you."
      if not await dialog.confirm("Pull out of the final?", detail: detail, accept: "Scratch me") {
        return
      }
    }

    await Server.entries.pull_out(contest.id)
  }

  loaded = @my_slot else return
  title = loaded.map(slot => "You’re in heat {slot.heat}, on stand {slot.stand}")
    else "You’ve been withdrawn"

  if contest.stage is :entries_open {
    <Prompt title={title} detail="That can change until shearing starts.">
      <button on.click={await pull_out()}>"Pull out"</button>
    </Prompt>
  } else {
    <Prompt
      title={title}
      detail="Your scorecard shows your time and board faults. The rest comes with the results."
    >
      <a class="button primary" href="/contests/{contest.id}/scorecard">"See my scorecard"</a>
    </Prompt>
  }
}

view StartPrompt(contest_id: Str, is_final: Bool) {
  live needed = Server.draw.still_needed(contest_id)

  fn start() {
    field = if is_final { "no reserve can come in" } else { "only you can add shearers" }
    detail = "After this the scoring is fixed, nobody can change jobs, and {field}."
    if await dialog.confirm("Start shearing?", detail: detail, accept: "Draw pens and start") {
      await Server.draw.start(contest_id)
    }
  }

  jobs = @needed else return

  if jobs.is_empty() {
    <Prompt
      title="Ready when you are"
      detail="Starting closes the entries, and draws a secret pen number for each shearer."
    >
      <button class="primary" on.click={await start()}>"Start shearing"</button>
    </Prompt>
  } else {
    nouns =
      jobs.map(job => Text(if is_final and job is :shearer { "two finalists" } else { job.noun }))
    <Prompt title="Get the shed ready" detail="You still need {wording.list(nouns)}.">
      <a class="button" href="/contests/{contest_id}/officials">"Appoint officials"</a>
      if is_final {
        <a class="button" href="/contests/{contest_id}/qualifiers">"See who qualified"</a>
      } else {
        <a class="button" href="/contests/{contest_id}/shearers">"Add shearers"</a>
      }
    </Prompt>
  }
}

pub view Prompt(title: Str, detail: Str, children: view()) {
  <div class="card prompt">
    <hgroup><h2>{title}</h2><p>{detail}</p></hgroup>
    <div class="row">children()</div>
  </div>
}
