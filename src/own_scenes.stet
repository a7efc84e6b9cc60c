// The scenes that an actor's phone lists for a date. They're only those in which the actor has a
// line, since an actor sees no scene that isn't theirs.
import time { Date }
import ./film { Film, Scene }
import ./parts { PartLine }
import ./scenes

// The count is of this actor's lines alone.
pub data OwnScene { key id: Text, number: Text, heading: Text, uncovered_count: Int }

pub data SceneList { key date: Date, scenes: List<OwnScene> }

// It's in the schedule's order, and is none if they have no scene on that date.
pub fn list_for(film: Film, part: [PartLine], date: Date) -> SceneList? {
  own = scenes.in_order(film).filter_map(((id, scene)) => {
    if is_on(film, scene, date) { own_scene(part, id, scene) } else { none }
  })

  if own.is_empty() { none } else { SceneList { date, scenes: own } }
}

fn is_on(film: Film, scene: Scene, date: Date) -> Bool {
  scene.day_ids.any(id => film.days.get(id)?.date == date)
}

fn own_scene(part: [PartLine], id: Str, scene: Scene) -> OwnScene? {
  lines = part.filter(line => line.scene_id == id)
  if lines.is_empty() { return none }
  uncovered_count = lines.count(line => not line.coverage.is_covered())
  OwnScene { id, number: scene.number, heading: scene.heading, uncovered_count }
}
