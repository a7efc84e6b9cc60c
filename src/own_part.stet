// What an actor who signs in is shown: their own lines and scenes, and whether they can go home. It
// says nothing of takes, verdicts or anyone else's lines.
part account_links

import time { Date }
import server/private_rows { Reader }
import ./cast { CastMember }
import ./coverage
import ./due_lines { DayStage }
import ./film { Film }
import ./own_scenes { SceneList }
import ./parts

pub data OwnLine { key id: Text, scene: Text, number: Int, words: Text, is_covered: Bool }

// `date` is the current day's, which is all that they're told of a day that isn't theirs.
pub data OwnDay { date: Date, stage: DayStage, due_count: Int, next_date: Date? }

pub data OwnPart {
  actor: CastMember,
  released_at: Moment?,
  lines: List<OwnLine>,
  today: OwnDay?,
  scene_lists: List<SceneList>,
}

// Whether it has just that actor's lines, and is right about each one, their release, their day and
// their scenes.
pub spec fn is_true_of(film: Film, own: OwnPart) -> Bool {
  has_own_lines = every line_id: Text {
    (any line in own.lines { line.id == line_id })
      == (film.lines.row(line_id)?.actor_id == own.actor.id)
  }

  has_own_lines
    and (every line in own.lines { line.is_covered == coverage.is_covered(film, line.id) })
    and own.released_at == film.signatures.row(own.actor.id)?.at
    and is_true_today(film, own.actor.id, own.today)
    and has_true_lists(film, own.actor.id, own.today, own.scene_lists)
}

spec fn is_true_today(film: Film, actor_id: Str, today: OwnDay?) -> Bool {
  today?.stage == due_lines.first_that_fits(film, actor_id)
    and if today is some(day) {
      film.current_day_id is some(day_id)
        and film.days.row(day_id)?.date == day.date
        and due_lines.is_next_date(film, actor_id, day.next_date)
    }
}

spec fn has_true_lists(film: Film, actor_id: Str, today: OwnDay?, lists: [SceneList]) -> Bool {
  (every list in lists { own_scenes.is_true_list(film, actor_id, list) }) and every date: Date {
    (any list in lists { list.date == date })
      == (is_date_to_list(today, date)
        and any scene_id: Text { own_scenes.is_theirs_on(film, actor_id, scene_id, date) })
  }
}

spec fn is_date_to_list(today: OwnDay?, date: Date) -> Bool {
  day = today else return false
  day.next_date == date
    or (day.date == date and day.stage != :signed_out and day.stage != :not_called)
}

// The reader's owner is the actor's id, so it can't open anyone else's words.
pub fn read_with(film: Film, reader: Reader) -> OwnPart {
  claim if succeeds { result.actor.id == reader.owner and is_true_of(film, result) }

  // Nobody is given a date to come back on without being told what's shot then.
  claim if succeeds and result.today?.next_date is some(next) {
    any list in result.scene_lists { list.date == next }
  }

  lines = parts.lines_of(film, reader.owner).map(line => OwnLine {
    id: line.id,
    scene: line.scene,
    number: line.number,
    words: words_of(film, reader, line.id),
    is_covered: line.coverage.is_covered(),
  })

  released_at = film.signatures.get(reader.owner)?.at
  today = today_of(film, reader.owner)
  scene_lists = lists_for(film, reader.owner, today)
  OwnPart { actor: cast.listed(film, reader.owner), released_at, lines, today, scene_lists }
}

fn lists_for(film: Film, actor_id: Str, today: OwnDay?) -> List<SceneList> {
  claim has_true_lists(film, actor_id, today, result)

  day = today else return []
  var dates = List<Date>()
  if day.stage is not (:signed_out | :not_called) { dates.push(day.date) }
  if day.next_date is some(next) { dates.push(next) }
  dates.filter_map(date => own_scenes.list_for(film, actor_id, date))
}

fn today_of(film: Film, actor_id: Str) -> OwnDay? {
  claim is_true_today(film, actor_id, result)

  // Nobody who's still needed is told to stay away without being given a day to come back.
  claim if result is some(day) and day.stage == :not_called {
    day.next_date is some(next) and next > day.date
  }

  OwnDay {
    date: try due_lines.current_date(film),
    stage: try due_lines.stage_of(film, actor_id),
    due_count: due_lines.due_ids(film, actor_id).size,
    next_date: due_lines.next_date(film, actor_id),
  }
}

fn words_of(film: Film, reader: Reader, line_id: Str) -> Text {
  stored = film.words.get(line_id) else panic("every line is given its words")
  stored.read(reader) else panic("a line's words belong to its speaker")
}
