// What protects a release. Its twin is sign_out_rules.stet, and the rule that a signed release has
// no uncovered line is in `State.invariants`.
import server/saved_state { Tx }
import ../coverage
import ../film { Film, History, ReleaseChange, Stamp }
import ../history
import ./changes

pub fn check(before: Film, after: Film, edit tx: Tx) {
  producer = changes.caller_if(:producer, after, tx)

  kept_signers = tx.keeps_rule(
    "only the producer signs a release, or withdraws one whose lines are covered",
    is_signed_only_by(before, after, producer),
  )
  proved require kept_signers

  kept_signing_apart =
    tx.keeps_rule("a change that signs a release does nothing else", signs_by_itself(before, after))
  proved require kept_signing_apart

  kept_speaking_parts = tx.keeps_rule(
    "an actor who has no lines isn't signed for",
    signs_only_for_speakers(before, after),
  )
  proved require kept_speaking_parts

  kept_steps = tx.keeps_rule(
    "each signing, withdrawal and reopening is in the history",
    records_each_step(before, after),
  )
  proved require kept_steps

  kept_true_steps = tx.keeps_rule(
    "the history has no signing, withdrawal or reopening that didn't happen",
    records_only_true_steps(before, after, producer),
  )
  proved require kept_true_steps
}

// `producer` is the caller's stamp if they're a producer, and otherwise none. Anyone's change may
// take away a signature that's left with an uncovered line.
fn is_signed_only_by(before: Film, after: Film, producer: Stamp?) -> Bool {
  after.signatures.all_changes(before.signatures, (actor_id, earlier, later) => match later {
    some(stamp) => producer == stamp and earlier is none
    none => producer is not none or coverage.has_uncovered_line(after, actor_id)
  })
}

// So nothing that covers a line again can bring a signature back with it.
fn signs_by_itself(before: Film, after: Film) -> Bool {
  after.signatures.all_changes(before.signatures, (_, _, later) => later is none)
    or (changes.leaves_shoot(before, after)
      and after.history.all_changes(before.history, (_, _, event) => {
        event?.release is not none or event?.sign_out?.step is some(:reopened(_))
      }))
}

fn signs_only_for_speakers(before: Film, after: Film) -> Bool {
  after.signatures.all_changes(before.signatures, (actor_id, _, later) => {
    later is none or not coverage.line_ids_of(after, actor_id).is_empty()
  })
}

fn records_each_step(before: Film, after: Film) -> Bool {
  after.signatures.all_changes(before.signatures, (actor_id, _, _) => {
    has_new_step(before.history, after.history, actor_id)
  })
}

fn has_new_step(before: History, after: History, actor_id: Str) -> Bool {
  claim result == history.has_new_release_step(before, after, actor_id)

  ids = after.all_with_key(it => it.release, actor_id).keys()
  prove every id: Text {
    ids.has(id) == (after.row(id)?.release?.actor_id == actor_id)
  }

  ids.any(id => not before.has(id))
}

fn records_only_true_steps(before: Film, after: Film, producer: Stamp?) -> Bool {
  after.history.all_changes(before.history, (_, _, event) => {
    ReleaseChange { actor_id, step } = event?.release else return true
    (was_signed, is_signed) = (before.signatures.has(actor_id), after.signatures.has(actor_id))
    match step {
      :signed => is_signed and not was_signed
      :withdrawn => was_signed and not is_signed and producer is not none
      :reopened(_) => was_signed and not is_signed and coverage.has_uncovered_line(after, actor_id)
    }
  })
}
