// What all three officials' sheets share.
import widgets/dialog
import ../../share/contest { Stage }

pub view SheetHeader(title: Str, stage: Stage, done: Int, total: Int) {
  <header>
    <h2>{title}</h2>
    <p class="muted sheet-progress">"{done} of {total} saved"</p>
  </header>
  match stage {
    :entries_open => <p class="alert">"Your sheet opens when the organiser starts the shearing."</p>
    :shearing => {}
    :released => <p class="alert">"The results are out, so your sheet is closed."</p>
  }
}

pub fn confirm_clearing(subject: Str) -> Bool {
  await dialog.confirm("Clear what’s saved for {subject}?", accept: "Clear", is_destructive: true)
}

// The foot of a form for one mark. `saved` describes what the server has, and any other attributes
// go to the Clear button.
pub view SaveRow(subject: Str, saved: Text?, is_changed: Bool, ...button) {
  <div class="row">
    <p
      class="status"
      class.warning={is_changed}
      class.success={saved is not none and not is_changed}
      role="status"
    >
      match saved {
        some(mark) => if is_changed { "Not saved. It’s still {mark}" } else { "Saved: {mark}" }
        none => if is_changed { "Not saved yet" } else { "To do" }
      }
    </p>
    if saved is not none {
      <button type="button" class="ghost" aria-label="Clear {subject}" ...>"Clear"</button>
    }
    <button class.primary={is_changed} aria-label="Save {subject}">"Save"</button>
  </div>
}
