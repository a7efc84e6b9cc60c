// The frame and the buttons that every form in a dialog has.
import widgets/dialog
import ./connection { OutageWarning }

pub view FormDialog(title: Str, on.close, children: view()) {
  <dialog.Dialog aria-label={title} class="form-dialog" on.close={on.close()}>
    <FormHeading title={title}/>
    children()
  </dialog.Dialog>
}

// A form in any other kind of dialog has to begin with this too, since it draws the warning.
pub view FormHeading(title: Str) {
  <OutageWarning/>
  <h2>{title}</h2>
}

pub view FormButtons(submit: Str, on.cancel) {
  <footer>
    <button type="button" on.click={on.cancel()}>"Cancel"</button>
    <button class="primary">{submit}</button>
  </footer>
}
