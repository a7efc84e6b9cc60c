// Which drives hold each take.
import server/backend { Tx }
import ./drives
import ./history
import ./state { State }
import ./takes

// A whole card is usually copied at once. A take that's already on the drive stays there once.
export mutation add(edit db: State, edit tx: Tx, take_ids: List<Text>, drive_id: Text) {
  edit film = db.film_to_change(tx, :log)
  drive = drives.find_working(film, drive_id)
  var names = List<Text>()
  for id in take_ids {
    logged = takes.find(film, id)
    if logged.drive_ids.has(drive_id) { continue }
    names.push(takes.name_of(film, logged))
    _ = film.takes.update(id, it => it.drive_ids.push(drive_id))
  }

  if names.is_empty() { return }
  what = if names.size == 1 { "take {names[0]}" } else { "{names.size} takes" }
  history.record(edit film, edit tx, "copied {what} to {drive.label}")
}

// For a copy that was logged by mistake, or that won't play.
export mutation remove(edit db: State, edit tx: Tx, take_id: Text, drive_id: Text) {
  edit film = db.film_to_change(tx, :log)
  logged = takes.find(film, take_id)
  if not logged.drive_ids.has(drive_id) { return }

  _ = film.takes.update(take_id, it => it.drive_ids.retain(id => id != drive_id))
  (name, label) = (takes.name_of(film, logged), drives.find(film, drive_id).label)
  history.record(edit film, edit tx, "removed the copy of take {name} on {label}")
}
