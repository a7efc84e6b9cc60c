// The schedule as the crew reads it: what's left to cover on each day, and what has no day.
import server/backend { User }
import ./cast
import ./coverage
import ./film { Film, Scene }
import ./scenes
import ./schedule { ListedDay }
import ./state { State }

pub data SceneCount { key id: Text, number: Text, heading: Text, uncovered_count: Int }
pub data ActorCount { key id: Text, name: Text, uncovered_count: Int }

// Its actors are those who have a line in its scenes.
pub data DaySheet { day: ListedDay, scenes: List<SceneCount>, actors: List<ActorCount> }

pub data Sheets { days: List<DaySheet>, need_a_day: List<SceneCount> }

// A scene, and how many lines each of its speakers has left in it, by their id.
data Tally { count: SceneCount, day_ids: List<Text>, by_actor: Map<Text, Int> }

export query all(user: User, db: State) -> Sheets {
  film = db.film_to_read(user)
  tallies = scenes.in_order(film).map(((id, scene)) => tally(film, id, scene))
  days = schedule.in_order(film)

  // Until a day is current, all of them are still to come.
  ahead = days[(days.find_where(day => film.current_day_id == day.id) else 0)..]
  left_behind = tallies.filter(it => {
    it.count.uncovered_count > 0 and not ahead.any(day => it.day_ids.has(day.id))
  })

  Sheets {
    days: days.map(day => sheet(film, day, tallies.filter(it => it.day_ids.has(day.id)))),
    need_a_day: left_behind.map(it => it.count),
  }
}

fn tally(film: Film, id: Str, scene: Scene) -> Tally {
  var by_actor = Map<Text, Int>()
  for (line_id, line) in film.lines.all_with_key(it => it.scene, id).to_list() {
    is_covered = coverage.of_line(film, line_id).is_covered()
    by_actor.get_or_insert(line.actor_id, 0) += if is_covered { 0 } else { 1 }
  }

  Scene { number, heading, day_ids } = scene
  count = SceneCount { id, number, heading, uncovered_count: by_actor.values().sum() }
  Tally { count, day_ids, by_actor }
}

fn sheet(film: Film, day: ListedDay, tallies: [Tally]) -> DaySheet {
  speakers = cast.in_order(film).filter(actor => tallies.any(it => it.by_actor.has(actor.id)))
  actors = speakers.map(actor => ActorCount {
    id: actor.id,
    name: actor.details.name,
    uncovered_count: tallies.sum(it => it.by_actor.get(actor.id) else 0),
  })

  DaySheet { day, scenes: tallies.map(it => it.count), actors }
}
