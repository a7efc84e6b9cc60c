// Logging a take, and putting it right.
import calls { Edit, Seen }
import server/backend { Tx }
import ../share/entries { Note, Number }
import ../share/tracks { Recording }
import ./drives
import ./film { Film, Line, Slate, Take }
import ./history
import ./scenes
import ./state { State }

pub data Details {
  shot: Number,
  number: Number,
  recording: Recording = :both,
  line_ids: List<Text>,
  note: Note,
}

pub data ListedTake { id: Text, details: Details }

pub fn find(film: Film, id: Str) -> Take {
  film.takes.get(id) else fail calls.not_found("That take has been deleted.")
}

// The scene, the shot and the take, as in "12A/1/3".
pub fn name_of(film: Film, logged: Take) -> Text {
  "{scenes.find(film, logged.scene_id).number}/{logged.slate.shot}/{logged.slate.number}"
}

// Those of these lines that are still in the script, each once and in the script's order.
pub fn lines_among(film: Film, line_ids: [Text]) -> List<(Text, Line)> {
  var found = List<(Text, Line)>()
  for id in Set.of(line_ids) {
    if film.lines.get(id) is some(line) { found.push((id, line)) }
  }

  found.sorted_by(((_, line)) => line.number)
}

pub fn details_of(film: Film, logged: Take) -> Details {
  Slate { shot, number, recording, line_ids } = logged.slate
  in_script = lines_among(film, line_ids).map(((id, _)) => id)
  Details { shot, number, recording, line_ids: in_script, note: logged.note }
}

export mutation log(
  edit db: State,
  edit tx: Tx,
  scene_id: Text,
  details: Details,
  drive_ids: List<Text>,
) -> Text {
  edit film = db.film_to_change(tx, :log)
  _ = scenes.find(film, scene_id)
  id = tx.new_id()
  var logged = Take {
    scene_id,
    slate: checked_slate(film, id, scene_id, details),
    note: details.note,
    logged: history.stamp(film, tx),
    drive_ids: [],
  }

  for drive_id in Set.of(drive_ids) {
    _ = drives.find_working(film, drive_id)
    logged.drive_ids.push(drive_id)
  }

  name = name_of(film, logged)
  film.takes.insert(id, logged)
  history.record(edit film, edit tx, "logged take {name}")
  id
}

fn checked_slate(film: Film, id: Str, scene_id: Str, details: Details) -> Slate {
  Details { shot, number, recording, line_ids, .. } = details
  if line_ids.any(line_id => film.lines.get(line_id)?.scene_id != scene_id) {
    fail calls.invalid("A line that you ticked has been cut or rewritten. Check the lines again.")
  }

  for other_id, other in film.takes.all_with_key(it => it.scene, scene_id).to_map() {
    if other_id != id and other.slate.shot == shot and other.slate.number == number {
      fail calls.invalid("Take {name_of(film, other)} has already been logged.", field: "number")
    }
  }

  Slate { shot, number, recording, line_ids: lines_among(film, line_ids).map(it => it.0) }
}

// The note can always be changed, and the rest only until the director has judged the take.
export mutation correct(edit db: State, edit tx: Tx, id: Text, change: Edit<Details>) -> Details {
  edit film = db.film_to_change(tx, :log)
  var logged = find(film, id)
  saved = details_of(film, logged)
  edited = change.over(saved)
  if edited == saved { return saved }

  if Details { ..edited, note: saved.note } != saved {
    check_not_judged(logged)
    logged.slate = checked_slate(film, id, logged.scene_id, edited)
  }

  logged.note = edited.note
  film.takes.put(id, logged)
  history.record(edit film, edit tx, "corrected take {name_of(film, logged)}")
  details_of(film, logged)
}

export mutation delete(edit db: State, edit tx: Tx, seen: Seen<ListedTake>) {
  edit film = db.film_to_change(tx, :log)
  id = seen.value.id
  logged = find(film, id)
  seen.check_unchanged(ListedTake { id, details: details_of(film, logged) })
  check_not_judged(logged)
  film.takes.remove(id)
  history.record(edit film, edit tx, "deleted take {name_of(film, logged)}")
}

fn check_not_judged(logged: Take) {
  if logged.is_judged() {
    fail calls.invalid("The director has judged this take. Ask them to clear their verdict first.")
  }
}
