// What protects a drive. The copies that it holds are in take_rules.stet.
import server/saved_state { Tx }
import ../film { Drive, Film }
import ../roles
import ./changes

pub fn check(before: Film, after: Film, edit tx: Tx) {
  role = roles.with_rank(tx.role)

  kept_from_actors =
    tx.keeps_rule("an actor changes no drive", role is not :actor or leaves_drives(before, after))
  proved require kept_from_actors

  kept_losses = tx.keeps_rule(
    "a drive is only lost or found on the record, and never as part of an edit",
    reports_lost_and_found(before, after),
  )
  proved require kept_losses

  kept_revisions = tx.keeps_rule(
    "a drive's revision goes up exactly when it's lost or found",
    counts_losses(before, after),
  )
  proved require kept_revisions

  kept_labels = tx.keeps_rule(
    "no drive is given another's label",
    changes.keeps_names_apart(before.drives, after.drives, drive => drive.label),
  )
  proved require kept_labels
}

pub fn leaves_drives(before: Film, after: Film) -> Bool {
  after.drives.all_changes(before.drives, (_, _, _) => false)
}

fn reports_lost_and_found(before: Film, after: Film) -> Bool {
  after.drives.all_changes(before.drives, (_, old_drive, new_drive) => {
    (some(earlier), some(later)) = (old_drive, new_drive) else return true
    later.is_lost == earlier.is_lost
      or (later == Drive { ..earlier, is_lost: later.is_lost, revision: later.revision }
        and changes.has_new_entry(before, after))
  })
}

fn counts_losses(before: Film, after: Film) -> Bool {
  after.drives.all_changes(before.drives, (_, old_drive, new_drive) => {
    (some(was), some(now)) = (old_drive, new_drive) else return true
    changes.is_counted(was.is_lost != now.is_lost, was.revision, now.revision)
  })
}
