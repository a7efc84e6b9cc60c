// How an actor stands on the current day, as the crew is shown it. due_lines.stet decides that.
import time { Date }
import ./account
import ./activity { ShownStep }
import ./due_lines { DayStage }
import ./film { Film }
import ./parts { PartLine }
import ./state { State }
import ./waits { by_scene, SceneLines, Wait, waits_of }

// `sign_out` is its signing while they're signed out, and its reopening while that's flagged.
pub data Today {
  stage: DayStage,
  due: List<Wait>,
  carried_over: List<SceneLines>,
  next_date: Date?,
  sign_out: ShownStep?,
}

pub fn today_of(db: State, film: Film, actor_id: Str, part: [PartLine]) -> Today? {
  stage = try due_lines.stage_of(film, actor_id)
  due_ids = Set.of(due_lines.due_ids(film, actor_id))
  Today {
    stage,
    due: waits_of(part.filter(line => due_ids.has(line.id))),
    carried_over: carried_over(film, part),
    next_date: due_lines.next_date(film, actor_id),
    sign_out: sign_out_step(db, film, actor_id),
  }
}

pub fn carried_over(film: Film, part: [PartLine]) -> List<SceneLines> {
  by_scene(part.filter(line => {
    not line.coverage.is_covered()
      and due_lines.is_on_current_day(film, line.scene_id)
      and due_lines.is_on_later_day(film, line.scene_id)
  }))
}

fn sign_out_step(db: State, film: Film, actor_id: Str) -> ShownStep? {
  if film.sign_outs.get(actor_id) is some(stamp) {
    return ShownStep { step: :signed, byline: account.byline(db, stamp) }
  }

  flag = try film.sign_out_flags.get(actor_id)
  ShownStep { step: :reopened(flag.cause), byline: account.byline(db, flag.stamp) }
}
