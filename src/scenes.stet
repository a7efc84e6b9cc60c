// The film's scenes.
import calls { Edit, Seen }
import fields
import unicode
import extra/text_order
import server/backend { Tx, User }
import ../share/dates
import ../share/entries { Caption, SceneNumber }
import ./cast
import ./coverage
import ./film { Film, Scene }
import ./history
import ./schedule
import ./spelling
import ./state { State }

pub data Details { number: SceneNumber, heading: Caption }
pub data Heading { key id: Text, details: Details }

pub data SceneRow {
  key id: Text,
  number: Text,
  heading: Text,
  speakers: Text,
  line_count: Int,
  uncovered_count: Int,
  take_count: Int,
}

pub SceneRow is fields.Fields

fn Details.new(scene: Scene) -> Details { Details { number: scene.number, heading: scene.heading } }

pub fn find(film: Film, id: Str) -> Scene {
  film.scenes.get(id) else fail calls.not_found("That scene has been removed.")
}

// Scene 2 comes before 10, and 10 before 10A.
pub fn in_order(film: Film) -> List<(Text, Scene)> {
  claim every (id, scene) in result { film.scenes.row(id) == scene }
  claim every id: Text {
    film.scenes.row(id) is none or any listed in result { listed.0 == id }
  }

  var all = film.scenes.all().to_list()
  text_order.sort_by(edit all, ((_, scene)) => scene.number)
  all
}

export query list(user: User, db: State) -> List<SceneRow> {
  film = db.film_to_read(user)
  in_order(film).map(((id, scene)) => summarize(film, id, scene))
}

fn summarize(film: Film, id: Str, scene: Scene) -> SceneRow {
  lines = film.lines.all_with_key(it => it.scene, id).to_list()
  SceneRow {
    id,
    number: scene.number,
    heading: scene.heading,
    speakers: cast.names(film, lines.map(((_, line)) => line.actor_id)),
    line_count: lines.size,
    uncovered_count: lines.count(
      ((line_id, _)) => not coverage.of_line(film, line_id).is_covered()
    ),
    take_count: film.takes.count_by(it => it.scene, id),
  }
}

export query one(user: User, db: State, id: Text) -> Heading {
  Heading { id, details: Details(find(db.film_to_read(user), id)) }
}

export mutation add(edit db: State, edit tx: Tx, details: Details) -> Text {
  edit film = db.film_to_change(tx, :plan)
  id = tx.new_id()
  scene = checked(film, id, details)
  film.scenes.insert(id, scene)
  history.record(edit film, edit tx, "added scene {scene.number}")
  id
}

export mutation update(edit db: State, edit tx: Tx, id: Text, change: Edit<Details>) -> Details {
  edit film = db.film_to_change(tx, :plan)
  saved = find(film, id)
  scene = Scene { ..checked(film, id, change.over(Details(saved))), day_ids: saved.day_ids }
  film.scenes.put(id, scene)
  if scene.number != saved.number {
    history.record(edit film, edit tx, "renumbered scene {saved.number} as {scene.number}")
  }

  Details(scene)
}

fn checked(film: Film, id: Str, details: Details) -> Scene {
  number = SceneNumber.of(unicode.trim(details.number).upper_ascii())
    else fail calls.invalid("Enter a scene number, such as 12 or 12A.", field: "number")

  for other_id, other in film.scenes.all().to_map() {
    if other_id != id
        and spelling.key_with_spaces(other.number) == spelling.key_with_spaces(number) {
      fail calls.invalid("There's already a scene {other.number}.", field: "number")
    }
  }

  Scene { number, heading: details.heading }
}

export mutation remove(edit db: State, edit tx: Tx, seen: Seen<Heading>) {
  edit film = db.film_to_change(tx, :plan)
  id = seen.value.id
  scene = find(film, id)
  seen.check_unchanged(Heading { id, details: Details(scene) })
  if film.takes.count_by(it => it.scene, id) > 0 {
    fail calls.invalid("This scene has takes, so it stays in the log. Cut its lines instead.")
  }

  if film.lines.count_by(it => it.scene, id) > 0 {
    fail calls.invalid("This scene still has lines. Cut those first.")
  }

  film.scenes.remove(id)
  days = schedule.in_order(film).filter(day => scene.day_ids.has(day.id))
  on_dates = days.map(day => dates.describe(day.date)).join(", ")
  also = if days.is_empty() { "" } else { ", and so took it off {on_dates}" }
  history.record(edit film, edit tx, "removed scene {scene.number}{also}")
}
