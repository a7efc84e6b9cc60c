// The whole cast at a glance: who can go home, and what everyone else is waiting for.
import server/backend { User }
import ../share/line_numbers
import ../share/progress { Progress }
import ./cast { CastMember }
import ./coverage
import ./film { Film }
import ./own_part { OwnPart }
import ./parts { PartLine }
import ./releases { Stage, Step }
import ./state { State }

pub data SceneLines { key scene_id: Text, scene: Text, numbers: Text }

// The lines of an actor's that have come this far and no further.
pub data Wait { key progress: Progress, count: Int, scenes: List<SceneLines> }

pub data Standing {
  actor: CastMember,
  stage: Stage,
  is_called_back: Bool,
  last_step: Step?,
  line_count: Int,
  covered_count: Int,
  waits: List<Wait>,
}

// The first screen, which for an actor has only their own part.
pub type Home = everyone(List<Standing>) | own(OwnPart?)

export query home(user: User, db: State) -> Home {
  if not state.rights_of(user).has(:see) { return :own(db.part_of(user)) }
  film = db.film_to_read(user)
  :everyone(cast.in_order(film).map(actor => standing(db, film, actor)))
}

// Whatever screen the crew is on, it shows this.
export query called_back_count(user: User, db: State) -> Int {
  film = db.film_to_read(user)
  film.actors.all().keys().count(actor_id => is_called_back(film, actor_id))
}

// Whether an actor who was told that they could go is needed after all.
fn is_called_back(film: Film, actor_id: Str) -> Bool {
  latest = film.history.all_with_key(it => it.release, actor_id).values().last()
  latest?.release?.step is some(:reopened(_)) and releases.stage_of(film, actor_id) is :needed
}

fn standing(db: State, film: Film, actor: CastMember) -> Standing {
  spec is_signed = film.signatures.row(actor.id) is not none
  spec is_all_covered = coverage.is_all_covered(film, actor.id)
  claim if succeeds {
    result.actor == actor and (result.stage == :released) == is_signed
  }

  claim if succeeds {
    (result.stage == :needed) == (not is_signed and not is_all_covered)
  }

  claim if succeeds {
    (result.covered_count == result.line_count) == is_all_covered
  }

  part = parts.lines_of(film, actor.id)
  Standing {
    actor,
    stage: releases.stage_of(film, actor.id),
    is_called_back: is_called_back(film, actor.id),
    last_step: releases.steps_of(db, film, actor.id).last(),
    line_count: part.size,
    covered_count: part.count(line => line.coverage.is_covered()),
    waits: Progress.all.filter_map(progress => wait_at(progress, part)),
  }
}

fn wait_at(progress: Progress, part: [PartLine]) -> Wait? {
  waiting = part.filter(line => line.coverage.overall() == progress)
  if progress is :usable or waiting.is_empty() { return none }

  var scenes = List<SceneLines>()
  for scene_id, scene in Map.of(waiting, line => (line.scene_id, line.scene)) {
    numbers = waiting.filter(line => line.scene_id == scene_id).map(line => line.number)
    scenes.push(SceneLines { scene_id, scene, numbers: line_numbers.describe(numbers) })
  }

  Wait { progress, count: waiting.size, scenes }
}
