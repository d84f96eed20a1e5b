// The form on which either judge counts the faults of one run.
import calls { Edit }
import drafts
import editing { Draft }
import icons { Icon }
import ../../share/marks { FaultCount }
import ./mark_parts { SaveRow, held_draft }

// `subject` is a shearer or a pen, and `children` is the form's heading.
pub view TallyForm(
  id: Str,
  subject: Str,
  saved: FaultCount?,
  on.save: Edit<FaultCount?>,
  children: view(),
) {
  var draft = Draft.of(saved)
  live held = held_draft("faults {id}")
  live sent: Text? = @held.sent?.first()?.text
  live entered: Int? = if @sent is some(text) { text.trim().to_int() } else { @draft.value() }

  fn count(step: Int) {
    if FaultCount.of((@draft.value() else 0) + step) is some(faults) { @draft.set(faults) }
  }

  <form class="card mark" edits={edit @draft} key={id} on.submit={await on.save(form)}>
    children()
    <div class="tally">
      <button
        type="button"
        aria-label="One fault fewer for {subject}"
        disabled={@held.is_locked}
        on.click={count(-1)}
      >
        <Icon name={icons.minus}/>
      </button>
      <div>
        if @sent is some(text) {
          <input aria-label="Faults for {subject}" value={text} readonly/>
        } else {
          <input
            aria-label="Faults for {subject}"
            placeholder="–"
            inputmode="numeric"
            value={edit @draft}
            required
          />
        }
      </div>
      <button
        type="button"
        aria-label="Add a fault for {subject}"
        disabled={@held.is_locked}
        on.click={count(1)}
      >
        <Icon name={icons.plus}/>"Fault"
      </button>
    </div>
    <SaveRow
      subject={subject}
      saved={saved}
      saved_text={saved.map(faults => faults.with_noun("fault", "faults"))}
      entered={@entered}
      held={@held}
      on.clear={await on.save(value)}
    />
    <drafts.Autosave name={@held.name}/>
  </form>
}
