// The frame and the buttons that every form in a dialog has.
import widgets/dialog
import ./connection { OutageWarning }

pub view FormDialog(title: Str, ignores_click_outside: Bool = false, on.close, children: view()) {
  if ignores_click_outside {
    <dialog.AlertDialog role="dialog" aria-label={title} class="form-dialog" on.close={on.close()}>
      <Heading title={title}/>
      children()
    </dialog.AlertDialog>
  } else {
    <dialog.Dialog aria-label={title} class="form-dialog" on.close={on.close()}>
      <Heading title={title}/>
      children()
    </dialog.Dialog>
  }
}

view Heading(title: Str) {
  <OutageWarning/>
  <h2>{title}</h2>
}

pub view FormButtons(submit: Str, on.cancel) {
  <footer>
    <button type="button" on.click={on.cancel()}>"Cancel"</button>
    <button class="primary">{submit}</button>
  </footer>
}
