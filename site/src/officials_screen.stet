// Who has each job. An organiser appoints them here.
import avatar { Avatar }
import calls
import icons { Icon }
import widgets/dialog
import ../../share/contest { Job, Stage }
import ../../src/account
import ../../src/contests { Summary }
import ../../src/officials { Official }
import ./contest_layout { ContestLayout }
import ./person_picker { PersonPicker }

const duties: List<(Job, Text)> = [
  (:timekeeper, "Enters each shearer’s time and sheep count."),
  (:board_judge, "Counts faults during the shearing."),
  (:pen_judge, "Inspects the shorn sheep, knowing only the pen number."),
  (:organiser, "Holds the pen draw and releases the results, but enters no marks."),
]

view OfficialsScreen(id: Text) at "/contests/{id}/officials" in ContestLayout {
  live contest = await Server.contests.one(id)
  live appointed = await Server.officials.list(id)
  live is_admin = await Server.account.is_admin()
  live is_open = @contest.stage is not :released
  live may_appoint = @is_open and @contest.my_job == :organiser
  var vacancy: Job? = none

  <div class="jobs">
    for (job, duty) in duties key job {
      holders = @appointed.filter(it => it.job == job)
      <article class="card stack">
        <hgroup><h2>{job.label}</h2><p>{duty}</p></hgroup>
        for holder in holders {
          <Holder
            contest_id={id}
            official={holder}
            may_stand_down={@may_appoint and not holder.is_me}
          />
        }
        if holders.is_empty() { <p class="status warning">"Nobody yet"</p> }
        if @may_appoint {
          <button on.click={@vacancy = job}>
            <Icon name={icons.user_plus}/>"Appoint {job.noun}"
          </button>
        }
      </article>
    }
  </div>
  if @is_open and @is_admin and @contest.my_job is none {
    <p><button on.click={await Server.officials.step_in(id)}>"Step in as an organiser"</button></p>
  }
  if @vacancy is some(job) {
    <AppointDialog contest_id={id} job={job} stage={@contest.stage} on.close={@vacancy = none}/>
  }
}

view Holder(contest_id: Str, official: Official, may_stand_down: Bool) {
  live decision = calls.deciding_on(official)

  <div class="row">
    <Avatar name={official.name}/>
    <strong>{official.name}</strong>
    if official.is_disabled { <span class="badge danger">"Account disabled"</span> }
    if may_stand_down {
      <button
        class="ghost small end"
        aria-label="Stand down {official.name}"
        on.click={await Server.officials.stand_down(contest_id, @decision.seen)}
      >
        "Stand down"
      </button>
    }
  </div>
}

view AppointDialog(contest_id: Str, job: Job, stage: Stage, on.close) {
  <dialog.Dialog aria-label="Choose {job.noun}" on.close={on.close()}>
    <form
      on.submit={
        await Server.officials.appoint(contest_id, job, form)
        on.close()
      }
    >
      <h2>"Choose {job.noun}"</h2>
      <PersonPicker label="Person"/>
      <p class="muted">
        "Each person has one job, and can’t change it once shearing starts. If they have no account yet, invite them under People."
      </p>
      if job is :pen_judge and stage is :shearing {
        <p class="alert warning">
          "Choose someone who hasn’t followed the start list. If they know who was withdrawn, they could work out that shearer’s pen."
        </p>
      }
      <footer>
        <button type="button" on.click={on.close()}>"Cancel"</button>
        <button class="primary">"Appoint"</button>
      </footer>
    </form>
  </dialog.Dialog>
}
