// What all three officials' sheets share.
import drafts
import widgets/dialog
import ../../share/contest { Stage }

pub view SheetHeader(title: Str, stage: Stage, done: Int, total: Int) {
  <header>
    <h2>{title}</h2>
    <p class="muted sheet-progress">"{done} of {total} saved"</p>
  </header>
  match stage {
    :entries_open => <p class="alert">"Your sheet opens when the organiser starts the shearing."</p>
    :shearing => {}
    :released => <p class="alert">"The results are out, so your sheet is closed."</p>
  }
}

pub fn confirm_clearing(subject: Str) -> Bool {
  await dialog.confirm("Clear what’s saved for {subject}?", accept: "Clear", is_destructive: true)
}

// What was entered for the form whose Autosave has this name, if the form hasn't been given it. A
// form that appears after Save was pressed isn't given it until that's known to have failed.
pub helper held_draft(name: Str) {
  live held = drafts.all.filter(it => {
    it.has_form and it.place.ends_with("#{name}") and not it.unshown.is_empty()
  })

  pub live exists = not @held.is_empty()

  // The fields that were changed, if it's been sent and there's no answer yet.
  pub live sent: List<drafts.Field>? = @held.first_where(it => {
    it.status is :sending | :sending_elsewhere | :checking | :may_be_saved
  })?.unshown
}

// The foot of a form for one mark. `saved` describes what the server has, and `is_begun` says that
// the device has a mark that isn't in the form. Any other attributes go to the Clear button.
pub view SaveRow(
  subject: Str,
  saved: Text?,
  is_changed: Bool,
  is_begun: Bool,
  is_locked: Bool,
  ...button,
) {
  live is_unsaved = is_changed or (is_begun and saved is none)

  <div class="row">
    <p
      class="status"
      class.warning={@is_unsaved}
      class.success={saved is not none and not @is_unsaved}
      role="status"
    >
      match saved {
        some(mark) => if @is_unsaved { "Not saved. It’s still {mark}" } else { "Saved: {mark}" }
        none => if @is_unsaved { "Not saved yet" } else { "To do" }
      }
    </p>
    if saved is not none {
      <button type="button" class="ghost" aria-label="Clear {subject}" disabled={is_locked} ...>
        "Clear"
      </button>
    }
    <button class.primary={is_changed} aria-label="Save {subject}" disabled={is_locked}>
      "Save"
    </button>
  </div>
}
