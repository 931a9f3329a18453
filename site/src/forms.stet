// The parts that the forms share.
import icons { Icon }
import messages
import widgets/dialog

// An input and its label. If what's typed is refused, Stet puts the reason after the label, inside
// the div.
pub view Field(label: Str, hint: Str = "", ...input) {
  <div>
    <label>{label} <input .../></label>
    if not hint.is_empty() { <small class="muted">{hint}</small> }
  </div>
}

pub view FormDialog(title: Str, on.close, children: view()) {
  <dialog.AlertDialog aria-label={title} class="form-dialog" on.close={on.close()}>
    <h2>{title}</h2>
    children()
  </dialog.AlertDialog>
}

// A form's buttons. `children` are any others, which go first.
pub view FormButtons(submit: Str? = none, on.cancel, children: view()) {
  <footer>
    children()
    <button type="button" on.click={on.cancel()}>{say(:cancel)}</button>
    <button class="primary">{submit else say(:save)}</button>
  </footer>
}

pub view EditButton(name: Str, ...button) {
  <button class="ghost icon" aria-label={say(:edit_named(name))} ...>
    <Icon name={icons.pencil}/>
  </button>
}

pub view RemoveButton(name: Str, on.remove) {
  <button
    type="button"
    class="ghost remove"
    on.click={
      if await dialog.confirm(
        say(:remove_named(name)),
        accept: say(:remove),
        is_destructive: true,
      ) {
        await on.remove()
      }
    }
  >
    {say(:remove)}
  </button>
}

table Say                  | text: Literal? {
  save                     | `Save`
  cancel                   | `Cancel`
  remove                   | `Remove`
  edit_named(name: Text)   | `Edit {name}`
  remove_named(name: Text) | `Remove {name}?`
}

Say is translated
