// What someone is told before they take away a verdict, a copy, a drive or part of the schedule.
import locale
import ../../src/warnings { Loss, Reopened }
import ./form_dialog { FormDialog }

// As in "the signed releases of Emeka and Ngozi".
fn those(what: Str, names: [Text]) -> List<Text> {
  if names.is_empty() { return [] }
  ["the {what}{if names.size == 1 { "" } else { "s" }} of {locale.list(names)}"]
}

fn is_about_schedule(loss: Loss) -> Bool {
  loss is :day(_) | :date(_, _) | :scene_on_day(_, _) | :current_day
}

fn consequence(loss: Loss, reopened: Reopened) -> Text {
  lost = those("signed release", reopened.releases) + those("sign-out", reopened.sign_outs)
  if lost.is_empty() {
    return "No {if is_about_schedule(loss) { "sign-out" } else { "signed release" }} depends on it."
  }

  "This {if loss is :current_day { "ends" } else { "reopens" }} {lost.join(", and ")}."
}

pub view LossDialog(loss: Loss, question: Str, accept: Str, on.confirm, on.close) {
  <FormDialog title={question} on.close={on.close()}>
    <form
      on.submit={
        await on.confirm()
        await on.close()
      }
    >
      <WithWarning loss={loss} accept={accept} on.cancel={on.close()}/>
    </form>
  </FormDialog>
}

// Goes around a form's fields. The warning follows what the producer signs meanwhile, and the form
// can't be sent until it's there.
pub view WithWarning(loss: Loss, accept: Str, on.cancel, children: view() = view() {}) {
  live reopened = Server.warnings.reopened_by(loss)

  if @reopened is some(reopened) {
    is_harmless = reopened.releases.is_empty() and reopened.sign_outs.is_empty()
    <p role="status" class={if is_harmless { "muted" } else { "alert danger" }}>
      {consequence(loss, reopened)}
    </p>
  } else {
    <p class="muted">"Checking the signed releases and the sign-outs…"</p>
  }
  children()
  <footer>
    <button type="button" on.click={on.cancel()}>"Cancel"</button>
    <button class="danger" disabled={@reopened is none}>{accept}</button>
  </footer>
}

// A sentence to add to another warning, if there's a sign-out to name.
pub view SignOutsReopened(loss: Loss) {
  live reopened = Server.warnings.reopened_by(loss)

  for lost in those("sign-out", @reopened?.sign_outs else []) { " This reopens {lost}." }
}
