// Works out which lines are covered. Nothing here is saved, so it can't fall behind the takes.
import ../share/progress { Coverage, Progress }
import ../share/tracks { Track }
import ./film { Film, Take }

// ## The rule, as the brief gives it
// These are only for claims, and share no code with the functions below.

pub spec fn is_covered(film: Film, line_id: Str) -> Bool {
  has_usable(film, line_id, :picture) and has_usable(film, line_id, :sound)
}

spec fn has_usable(film: Film, line_id: Str, track: Track) -> Bool {
  any take_id: Text {
    film.takes.row(take_id) is some(logged)
      and logged.slate.line_ids.has(line_id)
      and is_usable(film, logged, track)
  }
}

spec fn is_usable(film: Film, logged: Take, track: Track) -> Bool {
  is_accepted = if track == :picture {
    logged.picture?.verdict == :accepted and logged.slate.recording != :sound_only
  } else {
    logged.sound?.verdict == :accepted and logged.slate.recording != :picture_only
  }

  is_accepted and is_on_two_drives(film, logged)
}

spec fn is_on_two_drives(film: Film, logged: Take) -> Bool {
  any one in logged.drive_ids {
    any other in logged.drive_ids {
      one != other
        and film.drives.row(one)?.is_lost == false
        and film.drives.row(other)?.is_lost == false
    }
  }
}

pub spec fn has_a_line(film: Film, actor_id: Str) -> Bool {
  any line_id: Text { film.lines.row(line_id)?.actor_id == actor_id }
}

pub spec fn is_all_covered(film: Film, actor_id: Str) -> Bool {
  every line_id: Text {
    if film.lines.row(line_id)?.actor_id == actor_id { is_covered(film, line_id) }
  }
}

// ## The code

// How many copies of a take there are. It's `lost` if it was copied, but only to drives that are
// gone.
pub type Copies = lost | not_copied | one | enough

pub fn copies_of(film: Film, logged: Take) -> Copies {
  claim (result == :enough) == is_on_two_drives(film, logged)

  if logged.drive_ids.is_empty() { return :not_copied }
  first = logged.drive_ids.first_where(id => is_working(film, id)) else return :lost
  if logged.drive_ids.any(id => id != first and is_working(film, id)) { :enough } else { :one }
}

fn is_working(film: Film, drive_id: Str) -> Bool { film.drives.get(drive_id)?.is_lost == false }

// How far this one take brings the picture or the sound of its lines.
pub fn of_take(film: Film, logged: Take, track: Track) -> Progress {
  claim (result == :usable) == is_usable(film, logged, track)

  if not logged.slate.recording.has(track) { return :to_shoot }
  match (logged.judgement(track)?.verdict, copies_of(film, logged)) {
    (some(:rejected), _) | (_, :lost) => :to_shoot
    (none, _) => :to_judge
    (some(:accepted), :enough) => :usable
    (some(:accepted), _) => :to_copy
  }
}

// A line's picture and sound may come from different takes.
pub fn of_line(film: Film, line_id: Str) -> Coverage {
  claim result.is_covered() == is_covered(film, line_id)

  takes = film.takes.all_with_key(it => it.line, line_id).values()
  Coverage { picture: best(film, takes, :picture), sound: best(film, takes, :sound) }
}

fn best(film: Film, takes: [Take], track: Track) -> Progress {
  claim (result == :usable) == (any logged in takes { is_usable(film, logged, track) })

  takes.map(logged => of_take(film, logged, track)).max_by(step => Int(step)) else :to_shoot
}

pub fn line_ids_of(film: Film, actor_id: Str) -> List<Text> {
  claim every line_id: Text {
    result.has(line_id) == (film.lines.row(line_id)?.actor_id == actor_id)
  }

  film.lines.all_with_key(it => it.actor, actor_id).keys()
}

pub fn has_uncovered_line(film: Film, actor_id: Str) -> Bool {
  claim result == not is_all_covered(film, actor_id)

  line_ids_of(film, actor_id).any(line_id => not of_line(film, line_id).is_covered())
}
