// Parts that several forms use.
import form_state
import widgets/dialog

// An input and its label. If what's typed is refused, Stet puts the reason after the label, inside
// the div.
pub view Field(label: Str, ...input) {<div><label>{label} <input .../></label></div>}

pub view FormDialog(title: Str, on.close, children: view()) {
  <dialog.Dialog aria-label={title} class="form-dialog" on.close={on.close()}>
    <h2>{title}</h2>
    children()
  </dialog.Dialog>
}

pub view FormButtons(action: Str, on.cancel) {
  <footer>
    <button class="primary">{action}</button>
    <button type="button" on.click={on.cancel()}>"Cancel"</button>
  </footer>
}

// `children` is the field. The caller keeps its draft, since a view can't have one of any type.
pub view RenameDialog(title: Str, on.close, children: view(), ...form) {
  <FormDialog title={title} on.close={on.close()}>
    <form ...>
      children()
      <FormButtons action="Save" on.cancel={on.close()}/>
    </form>
  </FormDialog>
}

// For Escape, or a click outside a dialog, either of which may be a slip. It asks first if the form
// that has this id has been changed.
pub fn may_discard(form_id: Str) -> Bool {
  if not form_state.is_dirty(form_id) { return true }
  await dialog.confirm(
    "Discard your changes?",
    accept: "Discard",
    decline: "Keep writing",
    is_destructive: true,
  )
}
