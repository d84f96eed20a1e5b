// The first screen, which lists every contest.
import icons { Icon }
import locale
import ../../share/contest { Details, Stage }
import ../../src/account
import ../../src/contests { Summary }
import ./details_form { NewContestDialog }
import ./layout { Shell }
import ./sheep { Sheep }

table Group      | heading: Str {
  shearing       | "On the board now"
  finals_to_come | "Finals to come"
  entries_open   | "Taking entries"
  released       | "Past results"
}

table group_of(stage: Stage, is_final: Bool) -> Group {
  :shearing     | _     => :shearing
  :entries_open | true  => :finals_to_come
  :entries_open | false => :entries_open
  :released     | _     => :released
}

view ContestsScreen() at "/" in Shell {
  live summaries = await Server.contests.list()
  live may_create = await Server.account.is_staff()
  var is_creating = false

  <title>"Contests · Woolshed"</title>
  <header>
    <h1>"Contests"</h1>
    if @may_create {
      <button class="primary" on.click={@is_creating = true}>
        <Icon name={icons.plus}/>"New contest"
      </button>
    }
  </header>
  if @summaries.is_empty() {
    <div class="empty">
      <Sheep/>
      <h2>"No contests yet"</h2>
      <p>"When an organiser sets one up, shearers can enter it here."</p>
    </div>
  }
  for group in Group.all {
    listed = @summaries.filter(it => group_of(it.stage, it.is_final) == group)
    if listed.is_empty() { continue }
    <section>
      <h2>{group.heading}</h2>
      <div class="cards">
        for summary in listed { <ContestCard summary={summary}/> }
      </div>
    </section>
  }
  if @is_creating { <NewContestDialog on.close={@is_creating = false}/> }
}

view ContestCard(summary: Summary) {
  live address: Href = if summary.stage is :released {
    "/contests/{summary.id}/results"
  } else {
    "/contests/{summary.id}"
  }

  <article class="card contest-card">
    <h3><a href={@address}>{summary.details.title}</a></h3>
    <p class="muted">{when_and_where(summary.details)}</p>
    <Badges summary={summary}/>
  </article>
}

pub view Badges(summary: Summary) {
  <div class="row">
    <span
      class="badge"
      class.warning={summary.stage is :shearing}
      class.success={summary.stage is :released}
    >
      if summary.is_final and summary.stage is :entries_open {
        "Qualifiers only"
      } else {
        {summary.stage.label}
      }
    </span>
    if summary.my_job is some(job) { <span class="badge primary">"You’re {job.noun}"</span> }
  </div>
}

pub fn when_and_where(details: Details) -> Text {
  day = locale.date(details.date, :long)
  if details.venue.is_blank() { day } else { "{day} · {details.venue}" }
}
