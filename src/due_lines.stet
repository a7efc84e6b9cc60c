// Works out which lines are due, and where that leaves an actor on the current day. Nothing here is
// saved, so it can't fall behind the takes or the schedule.
import time { Date }
import ./coverage
import ./film { Film }

// ## The rule, as the producer gives it
// These are only for claims, and share no code with the functions below.

pub spec fn has_current_day(film: Film) -> Bool {
  film.current_day_id is some(id) and film.days.row(id) is not none
}

// Whether the scene is on a day with this date, which is after the current one.
spec fn is_on_later_date(film: Film, scene_id: Str, date: Date) -> Bool {
  film.current_day_id is some(current_id)
    and film.days.row(current_id) is some(current)
    and date > current.date
    and film.scenes.row(scene_id) is some(scene)
    and any day_id in scene.day_ids { film.days.row(day_id)?.date == date }
}

pub spec fn is_due(film: Film, line_id: Str) -> Bool {
  film.lines.row(line_id) is some(line)
    and not coverage.is_covered(film, line_id)
    and every date: Date { not is_on_later_date(film, line.scene_id, date) }
}

pub spec fn has_none_due(film: Film, actor_id: Str) -> Bool {
  every line_id: Text {
    if film.lines.row(line_id)?.actor_id == actor_id { not is_due(film, line_id) }
  }
}

spec fn is_left_until(film: Film, line_id: Str, date: Date) -> Bool {
  film.lines.row(line_id) is some(line)
    and not coverage.is_covered(film, line_id)
    and is_on_later_date(film, line.scene_id, date)
}

// Whether a later day with this date has an uncovered line of theirs.
spec fn is_wanted_on(film: Film, actor_id: Str, date: Date) -> Bool {
  any line_id: Text {
    film.lines.row(line_id)?.actor_id == actor_id and is_left_until(film, line_id, date)
  }
}

pub spec fn is_next_date(film: Film, actor_id: Str, next: Date?) -> Bool {
  (if next is some(date) { is_wanted_on(film, actor_id, date) }) and every other: Date {
    if is_wanted_on(film, actor_id, other) { next is some(date) and date <= other }
  }
}

spec fn has_line_today(film: Film, actor_id: Str) -> Bool {
  any line_id: Text {
    film.lines.row(line_id) is some(line)
      and line.actor_id == actor_id
      and film.scenes.row(line.scene_id) is some(scene)
      and any day_id in scene.day_ids { film.current_day_id == day_id }
  }
}

pub spec fn first_that_fits(film: Film, actor_id: Str) -> DayStage? {
  if not has_current_day(film) or film.signatures.row(actor_id) is not none { return none }
  if film.sign_outs.row(actor_id) is not none { return :signed_out }
  if not coverage.has_a_line(film, actor_id) { return none }
  if not has_none_due(film, actor_id) { return :held }
  if coverage.is_all_covered(film, actor_id) { return :ready_for_release }
  if has_line_today(film, actor_id) { :ready_to_sign_out } else { :not_called }
}

// ## The code

pub fn current_date(film: Film) -> Date? { film.days.get(try film.current_day_id)?.date }

fn later_dates(film: Film, scene_id: Str) -> List<Date> {
  claim every date: Date { result.has(date) == is_on_later_date(film, scene_id, date) }

  today = current_date(film) else return []
  scene = film.scenes.get(scene_id) else return []
  scene.day_ids.filter_map(id => film.days.get(id)?.date).filter(date => date > today)
}

pub fn is_on_later_day(film: Film, scene_id: Str) -> Bool {
  claim result == any date: Date { is_on_later_date(film, scene_id, date) }

  not later_dates(film, scene_id).is_empty()
}

pub fn is_on_current_day(film: Film, scene_id: Str) -> Bool {
  film.current_day_id is some(id) and film.scenes.get(scene_id) is some(it) and it.day_ids.has(id)
}

pub fn due_ids(film: Film, actor_id: Str) -> List<Text> {
  claim every line_id: Text {
    result.has(line_id) == (film.lines.row(line_id)?.actor_id == actor_id and is_due(film, line_id))
  }

  coverage.line_ids_of(film, actor_id).filter(id => {
    film.lines.get(id) is some(line)
      and not is_on_later_day(film, line.scene_id)
      and not coverage.of_line(film, id).is_covered()
  })
}

pub fn has_due_line(film: Film, actor_id: Str) -> Bool {
  claim result == not has_none_due(film, actor_id)

  not due_ids(film, actor_id).is_empty()
}

pub fn next_date(film: Film, actor_id: Str) -> Date? {
  claim is_next_date(film, actor_id, result)

  dates = coverage.line_ids_of(film, actor_id).flat_map(id => dates_wanted(film, id))
  prove every date: Date { dates.has(date) == is_wanted_on(film, actor_id, date) }
  dates.min()
}

fn dates_wanted(film: Film, line_id: Str) -> List<Date> {
  claim every date: Date { result.has(date) == is_left_until(film, line_id, date) }

  line = film.lines.get(line_id) else return []
  dates = later_dates(film, line.scene_id)
  if dates.is_empty() or coverage.of_line(film, line_id).is_covered() { [] } else { dates }
}

// ## Where an actor stands

pub type DayStage = signed_out | held | ready_for_release | ready_to_sign_out | not_called

// It's none if no day is current, if they're released, or if they have no lines and no sign-out.
pub fn stage_of(film: Film, actor_id: Str) -> DayStage? {
  claim result == first_that_fits(film, actor_id)

  if current_date(film) is none or film.signatures.has(actor_id) { return none }
  if film.sign_outs.has(actor_id) { return :signed_out }
  lines = film.lines.all_with_key(it => it.actor, actor_id).values()
  if lines.is_empty() { return none }
  if has_due_line(film, actor_id) { return :held }
  if not coverage.has_uncovered_line(film, actor_id) { return :ready_for_release }
  is_called = lines.any(line => is_on_current_day(film, line.scene_id))
  if is_called { :ready_to_sign_out } else { :not_called }
}
