// The shooting days, the scenes that are on each, and which day is current.
import calls { Edit, Seen }
import time { Date }
import server/backend { Tx, User }
import ../share/dates
import ./film { Film, ShootingDay }
import ./history
import ./scenes
import ./state { State }

pub data ListedDay { key id: Text, date: Date }

// `revision` counts the changes of current day.
pub data Calendar { days: List<ListedDay>, current: ListedDay?, revision: Size }

fn listed(film: Film, id: Str) -> ListedDay {
  day = film.days.get(id) else fail calls.not_found("That day has been removed.")
  ListedDay { id, date: day.date }
}

pub fn in_order(film: Film) -> List<ListedDay> {
  days = film.days.all().map(row => ListedDay { id: row.key(), date: row.value().date })
  days.sorted_by(day => day.date)
}

export query calendar(user: User, db: State) -> Calendar {
  film = db.film_to_read(user)
  days = in_order(film)
  current = days.first_where(day => film.current_day_id == day.id)
  Calendar { days, current, revision: film.day_revision }
}

// ## Days

export mutation add(edit db: State, edit tx: Tx, date: Date) -> Text {
  edit film = db.film_to_change(tx, :schedule)
  check_date_is_free(film, date)
  id = tx.new_id()
  film.days.insert(id, ShootingDay { date })
  history.record(edit film, edit tx, "added {dates.describe(date)} to the schedule")
  id
}

export mutation redate(edit db: State, edit tx: Tx, id: Text, change: Edit<Date>) -> Date {
  edit film = db.film_to_change(tx, :schedule)
  saved = listed(film, id)
  date = change.over(saved.date)
  if date == saved.date { return date }

  check_not_current(film, id)
  check_date_is_free(film, date)
  film.days.put(id, ShootingDay { date })
  (from, to) = (dates.describe(saved.date), dates.describe(date))
  history.record(edit film, edit tx, "redated {from} as {to}")
  date
}

export mutation remove(edit db: State, edit tx: Tx, seen: Seen<ListedDay>) {
  edit film = db.film_to_change(tx, :schedule)
  day = listed(film, seen.value.id)
  seen.check_unchanged(day)
  check_not_current(film, day.id)
  for scene_id in film.scenes.all().keys() {
    if is_on(film, scene_id, day.id) { take_off(edit film, scene_id, day.id) }
  }

  film.days.remove(day.id)
  history.record(edit film, edit tx, "removed {dates.describe(day.date)} from the schedule")
}

fn check_date_is_free(film: Film, date: Date) {
  if film.days.all().values().any(day => day.date == date) {
    fail calls.invalid("{dates.describe(date)} is already a shooting day.")
  }
}

fn check_not_current(film: Film, id: Str) {
  if film.current_day_id == id {
    fail calls.invalid("The current day can't be redated or removed.")
  }
}

// ## Their scenes

fn is_on(film: Film, scene_id: Str, day_id: Str) -> Bool {
  film.scenes.get(scene_id) is some(scene) and scene.day_ids.has(day_id)
}

pub fn take_off(edit film: Film, scene_id: Str, day_id: Str) {
  _ = film.scenes.update(scene_id, scene => scene.day_ids.retain(id => id != day_id))
}

// A scene that's already on the day stays there once.
export mutation add_scenes(
  edit db: State,
  edit tx: Tx,
  seen: Seen<ListedDay>,
  scene_ids: List<Text>,
) {
  edit film = db.film_to_change(tx, :schedule)
  day = listed(film, seen.value.id)
  seen.check_unchanged(day)
  var numbers = List<Text>()
  spec start = film
  for scene_id in scene_ids {
    invariant if numbers.is_empty() { identical(film, start) }

    scene = scenes.find(film, scene_id)
    if scene.day_ids.has(day.id) { continue }
    numbers.push(scene.number)
    _ = film.scenes.update(scene_id, it => it.day_ids.push(day.id))
  }

  if numbers.is_empty() { return }
  what = "{if numbers.size == 1 { "scene" } else { "scenes" }} {numbers.join(", ")}"
  history.record(edit film, edit tx, "put {what} on {dates.describe(day.date)}")
}

export mutation remove_scene(edit db: State, edit tx: Tx, seen: Seen<ListedDay>, scene_id: Text) {
  edit film = db.film_to_change(tx, :schedule)
  day = listed(film, seen.value.id)
  seen.check_unchanged(day)
  if not is_on(film, scene_id, day.id) { return }

  take_off(edit film, scene_id, day.id)
  number = scenes.find(film, scene_id).number
  history.record(edit film, edit tx, "took scene {number} off {dates.describe(day.date)}")
}

// ## The current day

// The day to make current, if any, and the calendar's revision, as the producer saw them.
pub data Choice { day: ListedDay?, revision: Size }

export mutation make_current(edit db: State, edit tx: Tx, seen: Seen<Choice>) {
  edit film = db.film_to_change(tx, :schedule)
  day = seen.value.day.map(it => listed(film, it.id))
  seen.check_unchanged(Choice { day, revision: film.day_revision })
  if day?.id == film.current_day_id { return }

  film.current_day_id = day?.id
  film.day_revision += 1
  film.sign_outs.clear()
  film.sign_out_flags.clear()
  what = if day is some(chosen) { dates.describe(chosen.date) } else { "no day" }
  history.record(edit film, edit tx, "made {what} current")
}
