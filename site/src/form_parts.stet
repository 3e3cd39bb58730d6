// What the page's forms share.
import widgets/dialog

// An input and its label. If what's typed is refused, Stet puts the reason after the label, inside
// the div.
pub view Field(label: Str, hint: Str = "", ...input) {
  <div class="field">
    <label>{label} <input .../></label>
    if not hint.is_empty() { <small class="muted">{hint}</small> }
  </div>
}

pub view Buttons(submit: Str, on.cancel) {
  <footer>
    <button type="button" on.click={on.cancel()}>"Cancel"</button>
    <button class="primary">{submit}</button>
  </footer>
}

pub view FormDialog(label: Str, children: view(), on.close) {
  <dialog.Dialog class="form-dialog" aria-label={label} on.close={on.close()}>
    children()
  </dialog.Dialog>
}
