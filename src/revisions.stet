// A press may arrive after the thing that it sets has been changed and changed back. So the page
// sends the revision that it showed, and film.stet has the saved ones.
import calls

// `what` begins the refusal, as in "The drive Blue".
pub fn check(seen: Size, saved: Size, what: Str) {
  if seen != saved {
    message = "{what} has changed since you saw it, so nothing was saved. Look again."
    fail calls.invalid(message).with_code("changed_elsewhere")
  }
}
