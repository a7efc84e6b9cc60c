// What protects a take, its copies and its verdicts.
import server/saved_state { Tx }
import ../film { Film, Judgement, Stamp, Take }
import ../roles
import ./changes

pub fn check(before: Film, after: Film, edit tx: Tx) {
  role = roles.with_rank(tx.role)
  caller = changes.caller(after, tx)
  director = changes.caller_if(:director, after, tx)

  kept_from_actors =
    tx.keeps_rule("an actor changes no take", role is not :actor or leaves_takes(before, after))
  proved require kept_from_actors

  kept_loggers = tx.keeps_rule(
    "a take is logged in the caller's own name, and keeps it",
    keeps_who_logged(before, after, caller),
  )
  proved require kept_loggers

  kept_record = tx.keeps_rule(
    "each change to a take has an entry in the history",
    changes.has_new_entry(before, after) or leaves_takes(before, after),
  )
  proved require kept_record

  kept_copies = tx.keeps_rule(
    "a take is only copied to a drive that's listed and isn't lost",
    copies_to_working_drives(before, after),
  )
  proved require kept_copies

  kept_verdicts = tx.keeps_rule(
    "only the director judges takes, and in their own name",
    is_judged_only_by(before, after, director),
  )
  proved require kept_verdicts

  kept_slates = tx.keeps_rule(
    "what has been judged isn't changed or deleted",
    leaves_judged_slates(before, after),
  )
  proved require kept_slates
  if not tx.skips_proof {
    proved require spreads_no_verdict(before, after)
  }

  kept_revisions = tx.keeps_rule(
    "a take's revision goes up exactly when its copy or its verdict changes",
    counts_verdicts_and_copies(before, after),
  )
  proved require kept_revisions
}

pub fn leaves_takes(before: Film, after: Film) -> Bool {
  after.takes.all_changes(before.takes, (_, _, _) => false)
}

fn keeps_who_logged(before: Film, after: Film, caller: Stamp) -> Bool {
  after.takes.all_changes(before.takes, (_, old_take, new_take) => {
    saved = new_take else return true
    saved.logged == (old_take?.logged else caller)
  })
}

fn copies_to_working_drives(before: Film, after: Film) -> Bool {
  after.takes.all_changes(before.takes, (_, old_take, new_take) => {
    later = new_take else return true
    later.drive_ids.all(id => {
      (old_take is some(earlier) and earlier.drive_ids.has(id))
        or after.drives.get(id)?.is_lost == false
    })
  })
}

// `director` is the caller's stamp if they're a director, and otherwise none.
fn is_judged_only_by(before: Film, after: Film, director: Stamp?) -> Bool {
  same_reasons = after.reasons.all_changes(before.reasons, (_, _, _) => false)
  (same_reasons or director is not none)
    and after.takes.all_changes(before.takes, (_, old_take, new_take) => {
      may_judge(director, old_take?.picture, new_take?.picture)
        and may_judge(director, old_take?.sound, new_take?.sound)
    })
}

fn may_judge(director: Stamp?, earlier: Judgement?, later: Judgement?) -> Bool {
  if later == earlier { return true }
  director is some(stamp) and (later is none or later?.stamp == stamp)
}

fn leaves_judged_slates(before: Film, after: Film) -> Bool {
  after.takes.all_changes(before.takes, (_, old_take, new_take) => {
    judged = old_take else return true
    (judged.picture is none and judged.sound is none)
      or (new_take?.slate == judged.slate and new_take?.scene_id == judged.scene_id)
  })
}

// What `leaves_judged_slates` is for. It's proved too, and shares no code with that, so a slip in
// one leaves the other standing.
spec fn spreads_no_verdict(before: Film, after: Film) -> Bool {
  every id: Text {
    if before.takes.row(id) is some(seen) and (seen.picture is not none or seen.sound is not none) {
      after.takes.row(id) is some(kept)
        and kept.slate == seen.slate
        and kept.scene_id == seen.scene_id
    }
  }
}

fn counts_verdicts_and_copies(before: Film, after: Film) -> Bool {
  after.takes.all_changes(before.takes, (_, old_take, new_take) => {
    (some(was), some(now)) = (old_take, new_take) else return true
    has_new_picture = was.picture?.verdict != now.picture?.verdict
    has_new_sound = was.sound?.verdict != now.sound?.verdict
    changes.is_counted(has_new_picture, was.picture_revision, now.picture_revision)
      and changes.is_counted(has_new_sound, was.sound_revision, now.sound_revision)
      and [was, now].all(either => {
        either.drive_ids.all(id => counts_copy(was, now, id))
          and either.copy_revisions.all((id, _) => counts_copy(was, now, id))
      })
  })
}

fn counts_copy(was: Take, now: Take, drive_id: Str) -> Bool {
  has_changed = was.drive_ids.has(drive_id) != now.drive_ids.has(drive_id)
  changes.is_counted(
    has_changed,
    was.copy_revisions.get(drive_id) else 0,
    now.copy_revisions.get(drive_id) else 0,
  )
}
