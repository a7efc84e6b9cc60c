// A take with all that the crew is shown of it.
import server/backend { User }
import ../share/line_numbers
import ../share/progress { Coverage }
import ../share/tracks { Track, Verdict }
import ./account { Byline }
import ./cast
import ./coverage { Copies }
import ./drives { ListedDrive }
import ./film { Film, Take }
import ./state { State }
import ./takes { Details }

pub data Ruling { verdict: Verdict, byline: Byline, reason: Text }

pub data TakeCard {
  key id: Text,
  scene_id: Text,
  name: Text,
  details: Details,
  lines: Text,  // as in "lines 1–4, 7"
  speakers: Text,
  picture: Ruling?,
  sound: Ruling?,
  drives: List<ListedDrive>,
  copies: Copies,
  coverage: Coverage,  // how far this take alone brings its lines
  logged: Byline,
  picture_revision: Size,
  sound_revision: Size,
  copy_revisions: Map<Text, Size>,
}

pub fn TakeCard.ruling(self, track: Track) -> Ruling? { track.pick(@picture, @sound) }

pub fn card(db: State, user: User, id: Str) -> TakeCard {
  film = db.film_to_read(user)
  logged = takes.find(film, id)
  TakeCard {
    id,
    scene_id: logged.scene_id,
    name: takes.name_of(film, logged),
    details: takes.details_of(film, logged),
    lines: describe_lines(film, logged),
    speakers: speakers_in(film, logged),
    picture: ruling(db, user, id, logged, :picture),
    sound: ruling(db, user, id, logged, :sound),
    drives: logged.drive_ids.map(drive_id => drives.listed(film, drive_id)),
    copies: coverage.copies_of(film, logged),
    coverage: Coverage {
      picture: coverage.of_take(film, logged, :picture),
      sound: coverage.of_take(film, logged, :sound),
    },
    logged: account.byline(db, logged.logged),
    picture_revision: logged.picture_revision,
    sound_revision: logged.sound_revision,
    copy_revisions: logged.copy_revisions,
  }
}

pub fn describe_lines(film: Film, logged: Take) -> Text {
  line_numbers.describe(takes.lines_among(film, logged.slate.line_ids).map(it => it.1.number))
}

pub fn speakers_in(film: Film, logged: Take) -> Text {
  cast.names(film, takes.lines_among(film, logged.slate.line_ids).map(it => it.1.actor_id))
}

fn ruling(db: State, user: User, id: Str, logged: Take, track: Track) -> Ruling? {
  judgement = try logged.judgement(track)
  stored = db.film_to_read(user).reasons.get((id, track.name))
  reason = if stored is some(hidden) { state.secret(user, hidden) } else { "" }
  Ruling { verdict: judgement.verdict, byline: account.byline(db, judgement.stamp), reason }
}

export query one(user: User, db: State, id: Text) -> TakeCard { card(db, user, id) }

// In the order that they were logged.
export query of_scene(user: User, db: State, scene_id: Text) -> List<TakeCard> {
  ids = db.film_to_read(user).takes.all_with_key(it => it.scene, scene_id).keys()
  ids.map(id => card(db, user, id))
}
