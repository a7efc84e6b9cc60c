// Who signed, withdrew or reopened a release or a sign-out, and when.
import widgets/relative_time { RelativeTime }
import ../../src/activity { ShownStep }

// What a step is of. It's `unnamed` where it could only be a release's.
pub table Subject | signed: Str      | withdrawn: Str       | reopened: Str {
  unnamed         | "Signed"         | "Withdrawn"          | "Reopened"
  release         | "Release signed" | "Release withdrawn"  | "Release reopened"
  sign_out        | "Signed out"     | "Sign-out withdrawn" | "Sign-out reopened"
}

pub view LastStep(step: ShownStep, of: Subject = :unnamed) {
  live who = step.byline.name

  <p class="last-step" class.reopened={step.step is :reopened(_)}>
    match step.step {
      :signed => "{of.signed} by {@who}, "
      :withdrawn => "{of.withdrawn} by {@who}, "
      :reopened(cause) => "{of.reopened} when {@who} {cause}, "
    }
    <RelativeTime at={step.byline.at} is_past={true}/>
  </p>
}
