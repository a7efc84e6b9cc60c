// Says whose releases a change would reopen, so that whoever makes it can stop them from leaving.
import server/backend { User }
import ../share/tracks { Track }
import ./cast
import ./reopening
import ./state { State }

pub type Loss =
  | verdict(take_id: Text, track: Track)
  | one_copy(take_id: Text, drive_id: Text)
  | drive(drive_id: Text)

// Returns their names. It tries the loss on a copy of the film, so the answer comes from the same
// code that would reopen them.
export query reopened_by(user: User, db: State, loss: Loss) -> List<Text> {
  var film = copy db.film_to_read(user)

  // allow(lost-edit): This is a dry run.
  _ = match loss {
    :verdict(take_id, track) => film.takes.update(take_id, it => it.set_judgement(track, none))
    :one_copy(take_id, drive_id) => film.takes.update(take_id, it => it.set_copy(drive_id, false))
    :drive(drive_id) => film.drives.update(drive_id, it => it.is_lost = true)
  }

  reopening.due(film).map(actor_id => Text(cast.find(film, actor_id).name)).sorted()
}
