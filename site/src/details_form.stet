// The forms for a contest's details.
import editing { Draft }
import router
import widgets/dialog
import ../../share/contest { Details }
import ../../src/contests { Summary }
import ../../src/finals
import ./layout { Field }

pub view NewContestDialog(on.close) {
  var draft = Draft<Details>.blank()

  <dialog.Dialog aria-label="A new contest" on.close={on.close()}>
    <form
      edits={edit @draft}
      key={1}
      on.submit={
        id = await Server.contests.create(form)
        router.push("/contests/{id}")
      }
    >
      <h2>"A new contest"</h2>
      <DetailsFields details={edit @draft}/>
      <footer>
        <button type="button" on.click={on.close()}>"Cancel"</button>
        <button class="primary">"Create contest"</button>
      </footer>
    </form>
  </dialog.Dialog>
}

pub view NewFinalDialog(earlier: Summary, ranked: Int, on.close) {
  var draft = Draft<Details>.blank().preset((edit details) => details.set(earlier.details))

  <dialog.Dialog aria-label="A new final" on.close={on.close()}>
    <form
      edits={edit @draft}
      key={earlier.id}
      on.submit={
        id = await Server.finals.create(earlier.id, form)
        router.push("/contests/{id}/qualifiers")
      }
    >
      <h2>"A new final"</h2>
      <Field label="How many go through" name="cut" inputmode="numeric" required/>
      <p class="muted">"From 2 to {ranked}. Everyone who is level at the cut goes through too."</p>
      <DetailsFields details={edit @draft}/>
      <footer>
        <button type="button" on.click={on.close()}>"Cancel"</button>
        <button class="primary">"Create final"</button>
      </footer>
    </form>
  </dialog.Dialog>
}

pub view EditContestDialog(contest: Summary, on.close) {
  var draft = Draft.of(contest.details)

  <dialog.Dialog aria-label="The contest's details" on.close={on.close()}>
    <form
      edits={edit @draft}
      key={contest.id}
      on.submit={
        await Server.contests.update(contest.id, form)
        on.close()
      }
    >
      <h2>"The contest’s details"</h2>
      <DetailsFields details={edit @draft} is_format_fixed={contest.stage is :shearing}/>
      <footer>
        <button type="button" on.click={on.close()}>"Cancel"</button>
        <button class="primary">"Save"</button>
      </footer>
    </form>
  </dialog.Dialog>
}

view DetailsFields(edit details: Draft<Details>, is_format_fixed: Bool = false) {
  <Field label="Name" value={edit @details.title} placeholder="Open Final" required/>
  <div class="fields">
    <Field label="Venue" value={edit @details.venue}/>
    <Field label="Date" type="date" value={edit @details.date} required/>
  </div>
  <fieldset class="fields" disabled={is_format_fixed}>
    <Field label="Sheep each" inputmode="numeric" value={edit @details.format.sheep} required/>
    <Field label="Stands" inputmode="numeric" value={edit @details.format.stands} required/>
    <Field
      label="Seconds per point"
      inputmode="numeric"
      value={edit @details.format.seconds_per_point}
      required
    />
  </fieldset>
  <label>
    <input
      type="checkbox"
      checked={edit @details.format.doubles_unshorn}
      disabled={is_format_fixed}
    />
    "Unshorn sheep count double"
  </label>
}
