// What the forms for a time and for a count share. A form that appears after Save was pressed isn't
// given its draft until that's known to have failed. So until then these show the mark that's being
// sent, and lock it.
import calls { Edit }
import drafts
import widgets/dialog

// What was entered for a form, if the form hasn't been given it. Pass `name` to its Autosave.
pub helper held_draft(draft_name: Str) {
  pub live name: Text = draft_name

  // Stet doesn't document that `place` ends with the name, but has no other way to find a form's
  // draft. src/unsaved_marks.tests fails if that changes.
  live held = drafts.all.filter(it => {
    it.has_form and it.place.ends_with("#{draft_name}") and not it.unshown.is_empty()
  })

  pub live exists = not @held.is_empty()

  // The fields that were changed, if it's been sent and there's no answer yet.
  pub live sent: List<drafts.Field>? = @held.first_where(it => {
    it.status is :sending | :sending_elsewhere | :checking | :may_be_saved
  })?.unshown

  pub live is_locked = @sent is not none
}

// The foot of a form for one mark. `saved` is what the server has, and `saved_text` describes it.
// `is_begun` says that the device has a mark that's in neither the form nor its draft.
pub view SaveRow<T: Copy + Owned + Equal>(
  subject: Str,
  saved: T?,
  saved_text: Text?,
  entered: T?,
  held: held_draft,
  is_begun: Bool = false,
  on.clear: Edit<T?>,
) {
  live is_changed = entered != saved
  live is_unsaved = @is_changed or ((is_begun or held.exists) and saved is none)

  <div class="row">
    <p
      class="status"
      class.warning={@is_unsaved}
      class.success={saved is not none and not @is_unsaved}
      role="status"
    >
      match saved_text {
        some(mark) => if @is_unsaved { "Not saved. It’s still {mark}" } else { "Saved: {mark}" }
        none => if @is_unsaved { "Not saved yet" } else { "To do" }
      }
    </p>
    if saved is not none {
      <button
        type="button"
        class="ghost"
        aria-label="Clear {subject}"
        disabled={held.is_locked}
        on.click={
          // This is taken first, so that a mark that's saved while they're deciding isn't cleared.
          clearing = Edit.of(saved, none)
          question = "Clear what’s saved for {subject}?"
          if await dialog.confirm(question, accept: "Clear", is_destructive: true) {
            await on.clear(clearing)
            form.reset()
          }
        }
      >
        "Clear"
      </button>
    }
    <button class.primary={@is_changed} aria-label="Save {subject}" disabled={held.is_locked}>
      "Save"
    </button>
  </div>
}
