// What protects a sign-out and its flag. Its twin is release_rules.stet, and the rule that a
// sign-out has no due line is in `State.invariants`.
import server/saved_state { Tx }
import ../coverage
import ../due_lines
import ../film { Film, History, SignOutChange, Stamp }
import ../history
import ./changes

pub fn check(before: Film, after: Film, edit tx: Tx) {
  producer = changes.caller_if(:producer, after, tx)

  kept_signers = tx.keeps_rule(
    "only the producer signs someone out, or ends a sign-out while nothing is due",
    is_signed_only_by(before, after, producer),
  )
  proved require kept_signers

  kept_signing_apart = tx.keeps_rule(
    "a change that signs someone out leaves the script, the schedule and the takes",
    signs_by_itself(before, after),
  )
  proved require kept_signing_apart

  kept_speaking_parts = tx.keeps_rule(
    "a sign-out is for a current day, and an unreleased actor who has lines",
    signs_only_for_unreleased_speakers(before, after),
  )
  proved require kept_speaking_parts

  kept_steps = tx.keeps_rule(
    "each sign-out, and its withdrawal or reopening, is in the history",
    records_each_step(before, after),
  )
  proved require kept_steps

  kept_true_steps = tx.keeps_rule(
    "the history has no step of a sign-out that didn't happen",
    records_only_true_steps(before, after, producer),
  )
  proved require kept_true_steps

  kept_endings = tx.keeps_rule(
    "another current day ends every sign-out and flag, and a release ends its actor's",
    ends_with_day_or_release(before, after),
  )
  proved require kept_endings

  kept_flags = tx.keeps_rule(
    "only a reopened sign-out is flagged, and stays so that day while a line is due",
    keeps_flags(before, after),
  )
  proved require kept_flags
}

// `producer` is the caller's stamp if they're a producer, and otherwise none. Anyone's change may
// take away a sign-out that's left with a due line.
fn is_signed_only_by(before: Film, after: Film, producer: Stamp?) -> Bool {
  after.sign_outs.all_changes(before.sign_outs, (actor_id, earlier, later) => match later {
    some(stamp) => producer == stamp and earlier is none
    none => producer is not none or due_lines.has_due_line(after, actor_id)
  })
}

// So nothing that settles a line, or makes a day current again, can bring a sign-out back with it.
fn signs_by_itself(before: Film, after: Film) -> Bool {
  after.sign_outs.all_changes(before.sign_outs, (_, _, later) => later is none)
    or changes.leaves_shoot(before, after)
}

fn signs_only_for_unreleased_speakers(before: Film, after: Film) -> Bool {
  after.sign_outs.all_changes(before.sign_outs, (actor_id, _, later) => {
    later is none
      or (after.current_day_id is not none
        and not after.signatures.has(actor_id)
        and not coverage.line_ids_of(after, actor_id).is_empty())
  })
}

// One that ends with its day, a release or its actor needs no entry of its own.
fn records_each_step(before: Film, after: Film) -> Bool {
  after.sign_outs.all_changes(before.sign_outs, (actor_id, _, later) => {
    has_lapsed = after.current_day_id != before.current_day_id
      or after.signatures.has(actor_id)
      or not after.actors.has(actor_id)
    (later is none and has_lapsed) or has_new_step(before.history, after.history, actor_id)
  })
}

fn has_new_step(before: History, after: History, actor_id: Str) -> Bool {
  claim result == history.has_new_sign_out_step(before, after, actor_id)

  ids = after.all_with_key(it => it.sign_out, actor_id).keys()
  prove every id: Text {
    ids.has(id) == (after.row(id)?.sign_out?.actor_id == actor_id)
  }

  ids.any(id => not before.has(id))
}

fn records_only_true_steps(before: Film, after: Film, producer: Stamp?) -> Bool {
  after.history.all_changes(before.history, (_, _, event) => {
    SignOutChange { actor_id, step } = event?.sign_out else return true
    (was_out, is_out) = (before.sign_outs.has(actor_id), after.sign_outs.has(actor_id))
    match step {
      :signed => is_out and not was_out
      :withdrawn => was_out and not is_out and producer is not none
      :reopened(_) => was_out and not is_out and due_lines.has_due_line(after, actor_id)
    }
  })
}

fn ends_with_day_or_release(before: Film, after: Film) -> Bool {
  is_same_day = after.current_day_id == before.current_day_id
  (is_same_day or (after.sign_outs.size() == 0 and after.sign_out_flags.size() == 0))
    and after.signatures.all_changes(before.signatures, (actor_id, _, later) => {
      later is none or not after.sign_outs.has(actor_id)
    })
}

fn keeps_flags(before: Film, after: Film) -> Bool {
  after.sign_out_flags.all_changes(before.sign_out_flags, (actor_id, _, later) => {
    is_due = due_lines.has_due_line(after, actor_id)
    if later is none {
      return not is_due or after.current_day_id != before.current_day_id
    }

    is_due and before.sign_outs.has(actor_id)
  })
}
