// Which drives hold each take.
import server/backend { Tx }
import ./drives
import ./film { Film }
import ./history
import ./revisions
import ./state { State }
import ./takes

// A take, and the revision of its copy on the drive, as the screen had them.
pub data SeenCopy { take_id: Text, revision: Size }

// A whole card is usually copied at once. A take that's already on the drive stays there once.
export mutation add(edit db: State, edit tx: Tx, seen: List<SeenCopy>, drive_id: Text) {
  claim if succeeds {
    copies_only_as_seen((old db).saved_film(), db.saved_film(), seen, drive_id)
  }

  edit film = db.film_to_change(tx, :log)
  drive = drives.find_working(film, drive_id)
  var names = List<Text>()
  for SeenCopy { take_id, revision } in seen {
    invariant copies_only_as_seen((old db).saved_film(), film, seen, drive_id)

    logged = takes.find(film, take_id)
    if logged.drive_ids.has(drive_id) { continue }
    name = takes.name_of(film, logged)
    revisions.check(revision, logged.copy_revision(drive_id), "The copy of {name} on {drive.label}")
    names.push(name)
    _ = film.takes.update(take_id, it => it.set_copy(drive_id, true))
  }

  if names.is_empty() { return }
  what = if names.size == 1 { "take {names[0]}" } else { "{names.size} takes" }
  history.record(edit film, edit tx, "copied {what} to {drive.label}")
}

// Whether each take that changed has just gained this copy, which was seen at its latest revision.
spec fn copies_only_as_seen(before: Film, after: Film, seen: [SeenCopy], drive_id: Str) -> Bool {
  every take_id: Text {
    if before.takes.row(take_id) is some(was)
        and after.takes.row(take_id) is some(now)
        and not identical(was, now) {
      seen.has(SeenCopy { take_id, revision: was.copy_revision(drive_id) })
        and not was.drive_ids.has(drive_id)
        and every id: Text {
          now.drive_ids.has(id) == (was.drive_ids.has(id) or id == drive_id)
            and now.copy_revision(id)
              == was.copy_revision(id) + (if id == drive_id { 1 } else { 0 })
        }
    }
  }
}

// For a copy that was logged by mistake, or that won't play.
export mutation remove(edit db: State, edit tx: Tx, take_id: Text, drive_id: Text) {
  edit film = db.film_to_change(tx, :log)
  logged = takes.find(film, take_id)
  if not logged.drive_ids.has(drive_id) { return }

  _ = film.takes.update(take_id, it => it.set_copy(drive_id, false))
  (name, label) = (takes.name_of(film, logged), drives.find(film, drive_id).label)
  history.record(edit film, edit tx, "removed the copy of take {name} on {label}")
}
