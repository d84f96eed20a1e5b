// The organiser's forms for entering a shearer, and correcting their name.
import editing { Draft }
import widgets/dialog
import ../../src/entries { Entrant }
import ./layout { Field }
import ./person_picker { PersonPicker }

pub view NewEntryForm(contest_id: Str) {
  <form
    class="card new-entry"
    on.submit={
      await Server.entries.add(contest_id, form)
      form.reset()
    }
  >
    <Field label="Shearer’s name" name="name" required autocomplete="off"/>
    <div><PersonPicker label="Their account, if they have one" is_required={false}/></div>
    <button class="primary">"Add shearer"</button>
  </form>
}

pub view RenameDialog(contest_id: Str, entrant: Entrant, on.close) {
  var draft = Draft.of(entrant.name)

  <dialog.Dialog aria-label="Rename a shearer" on.close={on.close()}>
    <form
      edits={edit @draft}
      key={entrant.id}
      on.submit={
        await Server.entries.rename(contest_id, entrant.id, form)
        on.close()
      }
    >
      <Field label="New name" value={edit @draft} required/>
      <footer>
        <button type="button" on.click={on.close()}>"Cancel"</button>
        <button class="primary">"Save"</button>
      </footer>
    </form>
  </dialog.Dialog>
}
