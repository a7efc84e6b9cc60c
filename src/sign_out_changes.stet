// What a change has done to the sign-outs, for the rules in state.stet. As in changes.stet, each
// function is given the film as it was before the change, and as it is after.
import ./changes
import ./coverage
import ./due_lines
import ./film { Film, History, SignOutChange, Stamp }
import ./history

// `producer` is the caller's stamp if they're a producer, and otherwise none. Anyone's change may
// take away a sign-out that's left with a due line.
pub fn is_made_only_by(before: Film, after: Film, producer: Stamp?) -> Bool {
  after.sign_outs.all_changes(before.sign_outs, (actor_id, earlier, later) => match later {
    some(stamp) => producer == stamp and earlier is none
    none => producer is not none or due_lines.has_due_line(after, actor_id)
  })
}

// So nothing that settles a line, or makes a day current again, can bring a sign-out back with it.
pub fn is_made_by_itself(before: Film, after: Film) -> Bool {
  after.sign_outs.all_changes(before.sign_outs, (_, _, later) => later is none)
    or (changes.leaves_script(before, after)
      and changes.leaves_schedule(before, after)
      and changes.leaves_takes_and_drives(before, after))
}

pub fn is_made_only_for_the_unreleased(before: Film, after: Film) -> Bool {
  after.sign_outs.all_changes(before.sign_outs, (actor_id, _, later) => {
    later is none
      or (after.current_day_id is not none
        and not after.signatures.has(actor_id)
        and not coverage.line_ids_of(after, actor_id).is_empty())
  })
}

pub fn ends_with_day_or_release(before: Film, after: Film) -> Bool {
  is_same_day = after.current_day_id == before.current_day_id
  (is_same_day or (after.sign_outs.size() == 0 and after.sign_out_flags.size() == 0))
    and after.signatures.all_changes(before.signatures, (actor_id, _, later) => {
      later is none or not after.sign_outs.has(actor_id)
    })
}

// One that ends with its day, a release or its actor needs no entry of its own.
pub fn records_each_step(before: Film, after: Film) -> Bool {
  after.sign_outs.all_changes(before.sign_outs, (actor_id, _, later) => {
    has_lapsed = after.current_day_id != before.current_day_id
      or after.signatures.has(actor_id)
      or not after.actors.has(actor_id)
    (later is none and has_lapsed) or has_new_step(before.history, after.history, actor_id)
  })
}

fn has_new_step(before: History, after: History, actor_id: Str) -> Bool {
  claim result == history.has_new_sign_out_step(before, after, actor_id)

  ids = after.all_with_key(it => it.sign_out, actor_id).keys()
  prove every id: Text {
    ids.has(id) == (after.row(id)?.sign_out?.actor_id == actor_id)
  }

  ids.any(id => not before.has(id))
}

pub fn records_only_true_steps(before: Film, after: Film, producer: Stamp?) -> Bool {
  after.history.all_changes(before.history, (_, _, event) => {
    SignOutChange { actor_id, step } = event?.sign_out else return true
    (was_out, is_out) = (before.sign_outs.has(actor_id), after.sign_outs.has(actor_id))
    match step {
      :signed => is_out and not was_out
      :withdrawn => was_out and not is_out and producer is not none
      :reopened(_) => was_out and not is_out and due_lines.has_due_line(after, actor_id)
    }
  })
}

pub fn keeps_flags(before: Film, after: Film) -> Bool {
  after.sign_out_flags.all_changes(before.sign_out_flags, (actor_id, _, later) => {
    is_due = due_lines.has_due_line(after, actor_id)
    if later is none {
      return not is_due or after.current_day_id != before.current_day_id
    }

    is_due and before.sign_outs.has(actor_id)
  })
}
