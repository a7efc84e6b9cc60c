// Where an actor stands on the current day, with the producer's buttons to sign them out.
import calls
import icons { Icon }
import widgets/dialog
import ../../share/dates
import ../../src/due_lines { DayStage }
import ../../src/sign_outs { Sheet, Terms }
import ./last_step { LastStep }
import ./wait_rows { TodayRows }

table lead(stage: DayStage) -> Str {
  :signed_out                              => "Signed out for"
  :held                                    => "Held on"
  :ready_for_release or :ready_to_sign_out => "Ready to sign out for"
  :not_called                              => "Not called on"
}

pub view SignOutSheet(name: Text, sheet: Sheet, may_sign_out: Bool) {
  if (sheet.date, sheet.today) is (some(date), some(today)) {
    <article class="card stack sign-out screen-only" aria-label="Sign-out">
      <h2>"{lead(today.stage)} {dates.describe(date)}"</h2>
      if today.sign_out is some(step) { <LastStep step={step} of={:sign_out}/> }
      if today.stage is not :held and today.carried_over.is_empty() {
        <p class="muted">"Nothing of theirs is due or carried over."</p>
      }
      <TodayRows today={today} is_full={true}/>
      if may_sign_out and today.stage is not :held {
        <Buttons name={name} terms={sheet.terms} stage={today.stage}/>
      }
    </article>
  }
}

view Buttons(name: Text, terms: Terms, stage: DayStage) {
  live signing = calls.deciding_on(terms)
  live withdrawal = calls.deciding_on(terms.basis)

  fn withdraw() {
    question = "Withdraw the sign-out of {name}?"
    detail = "They may have left already, so let them know."
    if await dialog.confirm(question, detail: detail, accept: "Withdraw it", is_destructive: true) {
      await Server.sign_outs.withdraw(@withdrawal.seen)
    }
  }

  <div class="row">
    if stage is :signed_out {
      <button on.click={await withdraw()}>"Withdraw the sign-out"</button>
    } else {
      <button
        class.primary={stage is :ready_to_sign_out}
        on.click={await Server.sign_outs.sign(@signing.seen)}
      >
        <Icon name={icons.moon}/>
        "Sign out for the day"
      </button>
    }
  </div>
}
