// Tells each person what there is for them to do next in a contest.
import ../../src/contests { Summary }
import ../../src/entries

pub view NextStep(contest: Summary) {
  match (contest.stage, contest.my_job) {
    (:entries_open, none) => {
      <Prompt title="Fancy your chances?" detail="Entries are open until shearing starts.">
        <button class="primary" on.click={await Server.entries.enter_myself(contest.id)}>
          "Enter this contest"
        </button>
      </Prompt>
    }
    (:entries_open, some(:shearer)) => {
      <Prompt title="You’re in" detail="Your scorecard will be here once shearing starts.">
        <button on.click={await Server.entries.pull_out(contest.id)}>"Pull out"</button>
      </Prompt>
    }
    else => {}
  }
}

pub view Prompt(title: Str, detail: Str, children: view()) {
  <div class="card prompt">
    <hgroup><h2>{title}</h2><p>{detail}</p></hgroup>
    <div class="row">children()</div>
  </div>
}
