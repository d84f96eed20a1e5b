// What all three officials' sheets share.
import ../../share/contest { Stage }

pub view SheetHeader(title: Str, stage: Stage, done: Int, total: Int) {
  <header>
    <h2>{title}</h2>
    <p class="muted sheet-progress">"{done} of {total} saved"</p>
  </header>
  match stage {
    :entries_open => <p class="alert">"Your sheet opens when the organiser starts the shearing."</p>
    :shearing => {}
    :released => <p class="alert">"The results are out, so your sheet is closed."</p>
  }
}
