// What someone is told before they take away a verdict, a copy or a drive.
import locale
import widgets/dialog
import ../../src/warnings { Loss }

fn consequence(names: [Text]) -> Text {
  if names.is_empty() { return "No signed release depends on it." }
  releases = if names.size == 1 { "release" } else { "releases" }
  "This reopens the signed {releases} of {locale.list(names)}."
}

pub fn confirm_loss(loss: Loss, question: Str, accept: Str) -> Bool {
  names = await Server.warnings.reopened_by(loss)
  await dialog.confirm(question, detail: consequence(names), accept: accept, is_destructive: true)
}

pub view LossWarning(loss: Loss) {
  live names = Server.warnings.reopened_by(loss)

  if @names is some(names) {
    <p role="status" class={if names.is_empty() { "muted" } else { "alert danger" }}>
      {consequence(names)}
    </p>
  } else {
    <p class="muted">"Checking the signed releases…"</p>
  }
}
