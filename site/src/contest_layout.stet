// Goes around each of a contest's screens, with links to those that this person can use.
import drafts
import router
import ../../share/contest { Job }
import ../../src/contests
import ../../src/overall { Round }
import ../../src/rounds
import ./contests_screen { Badges, when_and_where }
import ./layout { Shell }
import ./wording

pub view ContestLayout(id: Text, children: view()) at "/contests/{id}" in Shell {
  live contest = await Server.contests.one(id)
  live show = await Server.rounds.list(id)
  live job = @contest.my_job

  <title>"{@contest.details.title} · Woolshed"</title>
  <header>
    <hgroup>
      <h1>{@contest.details.title}</h1>
      <p>{when_and_where(@contest.details)}</p>
    </hgroup>
    <Badges summary={@contest}/>
  </header>
  if @show.size > 1 { <RoundLinks show={@show} current_id={id}/> }
  <nav class="contest-nav" aria-label="This contest">
    <ScreenLink id={id} screen="" label="Overview"/>
    if @contest.is_final {
      <ScreenLink id={id} screen="qualifiers" label="Qualifiers"/>
    }
    if @job != :pen_judge or @contest.stage is :released {
      <ScreenLink id={id} screen="start-list" label="Start list"/>
    }
    if @job == :organiser { <ScreenLink id={id} screen="shearers" label="Shearers"/> }
    if sheet_screen(@job) is some(sheet) { <ScreenLink id={id} screen={sheet} label="My sheet"/> }
    if @job == :shearer { <ScreenLink id={id} screen="scorecard" label="Scorecard"/> }
    if @contest.stage is not :entries_open {
      <ScreenLink id={id} screen="results" label="Results"/>
    }
    if @contest.is_final and @contest.stage is :released {
      <ScreenLink id={id} screen="overall" label="Overall"/>
    }
    <ScreenLink id={id} screen="officials" label="Officials"/>
  </nav>
  children()
  <drafts.UnsavedDrafts/>
}

// The last part of the address at which an official enters their marks.
pub table sheet_screen(job: Job?) -> Str? {
  some(:timekeeper)  => "clock"
  some(:board_judge) => "board"
  some(:pen_judge)   => "pens"
  _                  => none
}

view RoundLinks(show: List<Round>, current_id: Str) {
  <nav class="rounds row" aria-label="Rounds">
    for round in show {
      if round.id == current_id {
        <strong aria-current="true">{wording.round(round)}</strong>
      } else {
        <a href="/contests/{round.id}">{wording.round(round)}</a>
      }
    }
  </nav>
}

view ScreenLink(id: Str, screen: Str, label: Str) {
  live is_current = (router.segments().get(2) else "") == screen
  live address: Href = if screen.is_empty() { "/contests/{id}" } else { "/contests/{id}/{screen}" }

  <a href={@address} aria-current={if @is_current { "page" }}>
    {label}
  </a>
}
