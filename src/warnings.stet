// Says whose releases and sign-outs a change would reopen, so that whoever makes it can stop them
// from leaving.
import time { Date }
import server/backend { User }
import ../share/tracks { Track }
import ./cast
import ./film { Film, Line }
import ./release_reopening
import ./schedule
import ./sign_out_reopening
import ./state { State }

pub type Loss =
  | verdict(take_id: Text, track: Track)
  | one_copy(take_id: Text, drive_id: Text)
  | drive(drive_id: Text)
  | rewrite(line_id: Text, speaker_id: Text)
  | day(day_id: Text)
  | date(day_id: Text, new_date: Date)
  | scene_on_day(scene_id: Text, day_id: Text)
  | current_day

// The actors' names.
pub data Reopened { releases: List<Text>, sign_outs: List<Text> }

// It tries the loss on a copy of the film, so the answer comes from the same code that would reopen
// them. Losing the current day ends every sign-out, so for that it names them all.
export query reopened_by(user: User, db: State, loss: Loss) -> Reopened {
  var film = copy db.film_to_read(user)

  // allow(lost-edit): This is a dry run.
  match loss {
    :verdict(take_id, track) => _ = film.takes.update(take_id, it => it.set_judgement(track, none))
    :one_copy(take_id, drive_id) =>
      _ = film.takes.update(take_id, it => it.set_copy(drive_id, false))
    :drive(drive_id) => _ = film.drives.update(drive_id, it => it.is_lost = true)
    :rewrite(line_id, speaker_id) => if film.lines.get(line_id) is some(line) {
      film.lines.put("rewritten", Line { ..line, actor_id: speaker_id })
    }
    :day(day_id) => film.days.remove(day_id)
    :date(day_id, new_date) => _ = film.days.update(day_id, it => it.date = new_date)
    :scene_on_day(scene_id, day_id) => schedule.take_off(edit film, scene_id, day_id)
    :current_day => return Reopened {
      releases: [],
      sign_outs: names(film, film.sign_outs.all().keys()),
    }
  }

  Reopened {
    releases: names(film, release_reopening.pending(film)),
    sign_outs: names(film, sign_out_reopening.pending(film)),
  }
}

fn names(film: Film, actor_ids: [Text]) -> List<Text> {
  actor_ids.map(actor_id => Text(cast.find(film, actor_id).name)).sorted()
}
