// The whole cast at a glance: who can go home, and what everyone else is waiting for.
import time { Date }
import server/backend { User }
import ../share/line_numbers
import ../share/progress { Progress }
import ./account
import ./activity { ShownStep }
import ./cast { CastMember }
import ./coverage
import ./due_lines { DayStage }
import ./film { Film }
import ./own_part { OwnPart }
import ./parts { PartLine }
import ./releases { Stage }
import ./sign_outs
import ./state { State }

pub data SceneLines { key scene_id: Text, scene: Text, numbers: Text }

// The lines of an actor's that have come this far and no further.
pub data Wait { key progress: Progress, count: Int, scenes: List<SceneLines> }

// How an actor stands on the current day. `sign_out` is its signing while they're signed out, and
// its reopening while that's flagged.
pub data Today {
  stage: DayStage,
  due: List<Wait>,
  carried_over: List<SceneLines>,
  next_date: Date?,
  sign_out: ShownStep?,
}

// `waits` has all of their uncovered lines, whether or not they're due. `is_called_back` is whether
// their release is flagged, and `last_step` is their release's too. `today` has their sign-out's.
pub data Standing {
  actor: CastMember,
  stage: Stage,
  is_called_back: Bool,
  last_step: ShownStep?,
  line_count: Int,
  covered_count: Int,
  waits: List<Wait>,
  today: Today?,
}

// The first screen, which for an actor has only their own part.
pub type Home = everyone(List<Standing>, current_date: Date?) | own(OwnPart?)

export query home(user: User, db: State) -> Home {
  if not state.rights_of(user).has(:see) { return :own(db.part_of(user)) }
  film = db.film_to_read(user)
  standings = cast.in_order(film).map(actor => standing(db, film, actor))
  :everyone(standings, due_lines.current_date(film))
}

// Unlike `is_called_back`, this counts an actor who has a flag of either kind, or both. Every crew
// screen shows it.
export query called_back_count(user: User, db: State) -> Int {
  film = db.film_to_read(user)
  actor_ids = film.actors.all().keys()
  actor_ids.count(id => sign_outs.is_flagged(film, id) or releases.is_flagged(film, id))
}

fn standing(db: State, film: Film, actor: CastMember) -> Standing {
  spec is_signed = film.signatures.row(actor.id) is not none
  spec is_all_covered = coverage.is_all_covered(film, actor.id)
  claim if succeeds {
    result.actor == actor and (result.stage == :released) == is_signed
  }

  claim if succeeds {
    (result.stage == :needed) == (not is_signed and not is_all_covered)
  }

  claim if succeeds {
    (result.covered_count == result.line_count) == is_all_covered
  }

  claim if succeeds {
    result.today?.stage == due_lines.first_that_fits(film, actor.id)
  }

  part = parts.lines_of(film, actor.id)
  Standing {
    actor,
    stage: releases.stage_of(film, actor.id),
    is_called_back: releases.is_flagged(film, actor.id),
    last_step: releases.steps_of(db, film, actor.id).last(),
    line_count: part.size,
    covered_count: part.count(line => line.coverage.is_covered()),
    waits: waits_of(part),
    today: today_of(db, film, actor.id, part),
  }
}

pub fn today_of(db: State, film: Film, actor_id: Str, part: [PartLine]) -> Today? {
  stage = try due_lines.stage_of(film, actor_id)
  due_ids = Set.of(due_lines.due_ids(film, actor_id))
  Today {
    stage,
    due: waits_of(part.filter(line => due_ids.has(line.id))),
    carried_over: carried_over(film, part),
    next_date: due_lines.next_date(film, actor_id),
    sign_out: sign_out_step(db, film, actor_id),
  }
}

pub fn carried_over(film: Film, part: [PartLine]) -> List<SceneLines> {
  by_scene(part.filter(line => {
    not line.coverage.is_covered()
      and due_lines.is_on_current_day(film, line.scene_id)
      and due_lines.is_on_later_day(film, line.scene_id)
  }))
}

fn sign_out_step(db: State, film: Film, actor_id: Str) -> ShownStep? {
  if film.sign_outs.get(actor_id) is some(stamp) {
    return ShownStep { step: :signed, byline: account.byline(db, stamp) }
  }

  flag = try film.sign_out_flags.get(actor_id)
  ShownStep { step: :reopened(flag.cause), byline: account.byline(db, flag.stamp) }
}

fn waits_of(lines: [PartLine]) -> List<Wait> {
  Progress.all.filter_map(progress => wait_at(progress, lines))
}

fn wait_at(progress: Progress, part: [PartLine]) -> Wait? {
  waiting = part.filter(line => line.coverage.overall() == progress)
  if progress is :usable or waiting.is_empty() { return none }
  Wait { progress, count: waiting.size, scenes: by_scene(waiting) }
}

fn by_scene(lines: [PartLine]) -> List<SceneLines> {
  var scenes = List<SceneLines>()
  for scene_id, scene in Map.of(lines, line => (line.scene_id, line.scene)) {
    numbers = lines.filter(line => line.scene_id == scene_id).map(line => line.number)
    scenes.push(SceneLines { scene_id, scene, numbers: line_numbers.describe(numbers) })
  }

  scenes
}
