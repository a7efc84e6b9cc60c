// What someone is told before they take away a verdict, a copy or a drive.
import locale
import ../../src/warnings { Loss }
import ./form_dialog { FormDialog }

fn consequence(names: [Text]) -> Text {
  if names.is_empty() { return "No signed release depends on it." }
  releases = if names.size == 1 { "release" } else { "releases" }
  "This reopens the signed {releases} of {locale.list(names)}."
}

pub view LossDialog(loss: Loss, question: Str, accept: Str, on.confirm, on.close) {
  <FormDialog title={question} on.close={on.close()}>
    <form
      on.submit={
        await on.confirm()
        await on.close()
      }
    >
      <WithWarning loss={loss} accept={accept} on.cancel={on.close()}/>
    </form>
  </FormDialog>
}

// Goes around a form's fields. The warning follows what the producer signs meanwhile, and the form
// can't be sent until it's there.
pub view WithWarning(loss: Loss, accept: Str, on.cancel, children: view() = view() {}) {
  live names = Server.warnings.reopened_by(loss)

  if @names is some(names) {
    <p role="status" class={if names.is_empty() { "muted" } else { "alert danger" }}>
      {consequence(names)}
    </p>
  } else {
    <p class="muted">"Checking the signed releases…"</p>
  }
  children()
  <footer>
    <button type="button" on.click={on.cancel()}>"Cancel"</button>
    <button class="danger" disabled={@names is none}>{accept}</button>
  </footer>
}
