// The scenes that an actor's phone lists for a date. They're only those in which the actor has a
// line, since an actor sees no scene that isn't theirs.
import time { Date }
import ./coverage
import ./film { Film, Scene }
import ./scenes

// The count is of this actor's lines alone.
pub data OwnScene { key id: Text, number: Text, heading: Text, uncovered_count: Int }

pub data SceneList { key date: Date, scenes: List<OwnScene> }

// ## The rule, as the producer gives it
// These are only for claims, and share no code with the functions below.

pub spec fn is_theirs_on(film: Film, actor_id: Str, scene_id: Str, date: Date) -> Bool {
  film.scenes.row(scene_id) is some(scene)
    and (any day_id in scene.day_ids { film.days.row(day_id)?.date == date })
    and has_line_in(film, actor_id, scene_id)
}

spec fn is_their_line_in(film: Film, actor_id: Str, scene_id: Str, line_id: Str) -> Bool {
  film.lines.row(line_id) is some(line) and line.actor_id == actor_id and line.scene_id == scene_id
}

spec fn has_line_in(film: Film, actor_id: Str, scene_id: Str) -> Bool {
  any line_id: Text { is_their_line_in(film, actor_id, scene_id, line_id) }
}

// Whether it has each of their uncovered lines in the scene once, and nothing else.
spec fn is_all_left(film: Film, actor_id: Str, scene_id: Str, ids: [Text]) -> Bool {
  ids.all_distinct(id => id) and every id: Text {
    ids.has(id)
      == (is_their_line_in(film, actor_id, scene_id, id) and not coverage.is_covered(film, id))
  }
}

spec fn is_count_left(film: Film, actor_id: Str, scene_id: Str, count: Int) -> Bool {
  any ids: List<Text> {
    is_all_left(film, actor_id, scene_id, ids) and ids.size == count
  }
}

// Whether it has just their scenes on its date, and is right about each one.
pub spec fn is_true_list(film: Film, actor_id: Str, list: SceneList) -> Bool {
  has_their_scenes = every scene_id: Text {
    (any shown in list.scenes { shown.id == scene_id })
      == is_theirs_on(film, actor_id, scene_id, list.date)
  }

  has_their_scenes and every shown in list.scenes {
    film.scenes.row(shown.id) is some(scene)
      and shown.number == scene.number
      and shown.heading == scene.heading
      and is_count_left(film, actor_id, shown.id, shown.uncovered_count)
  }
}

// ## The code

// It's in the schedule's order, and is none if they have no scene on that date.
pub fn list_for(film: Film, actor_id: Str, date: Date) -> SceneList? {
  claim (result is none)
    == every scene_id: Text { not is_theirs_on(film, actor_id, scene_id, date) }
  claim if result is some(list) { list.date == date and is_true_list(film, actor_id, list) }

  on_date = scenes.in_order(film).filter(((_, scene)) => is_on(film, scene, date))
  own = on_date.filter_map(((id, scene)) => {
    uncovered_count = try count_left(film, actor_id, id)
    OwnScene { id, number: scene.number, heading: scene.heading, uncovered_count }
  })

  if own.is_empty() { none } else { SceneList { date, scenes: own } }
}

fn is_on(film: Film, scene: Scene, date: Date) -> Bool {
  scene.day_ids.any(id => film.days.get(id)?.date == date)
}

// It's none if they have no line in the scene.
fn count_left(film: Film, actor_id: Str, scene_id: Str) -> Int? {
  claim (result is not none) == has_line_in(film, actor_id, scene_id)
  claim if result is some(count) { is_count_left(film, actor_id, scene_id, count) }

  in_scene = film.lines.all_with_key(it => it.scene, scene_id).keys()
  own = in_scene.filter(id => film.lines.get(id)?.actor_id == actor_id)
  prove every id: Text {
    own.has(id) == is_their_line_in(film, actor_id, scene_id, id)
  }

  if own.is_empty() { return none }
  left = own.filter(id => not coverage.of_line(film, id).is_covered())
  prove is_all_left(film, actor_id, scene_id, left)
  left.size
}
