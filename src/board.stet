// The whole cast at a glance: who can go home, and what everyone else is waiting for.
import time { Date }
import server/backend { User }
import ./activity { ShownStep }
import ./cast { CastMember }
import ./coverage
import ./due_lines
import ./film { Film }
import ./own_part { OwnPart }
import ./parts
import ./releases { Stage }
import ./sign_outs
import ./state { State }
import ./today { Today, today_of }
import ./waits { Wait, waits_of }

// `waits` has all of their uncovered lines, whether or not they're due. `is_called_back` is whether
// their release is flagged, and `last_step` is their release's too. `today` has their sign-out's.
pub data Standing {
  actor: CastMember,
  stage: Stage,
  is_called_back: Bool,
  last_step: ShownStep?,
  line_count: Int,
  covered_count: Int,
  waits: List<Wait>,
  today: Today?,
}

// The first screen, which for an actor has only their own part.
pub type Home = everyone(List<Standing>, current_date: Date?) | own(OwnPart?)

export query home(user: User, db: State) -> Home {
  if not state.rights_of(user).has(:see) { return :own(db.part_of(user)) }
  film = db.film_to_read(user)
  standings = cast.in_order(film).map(actor => standing(db, film, actor))
  :everyone(standings, due_lines.current_date(film))
}

// Unlike `is_called_back`, this counts an actor who has a flag of either kind, or both. Every crew
// screen shows it.
export query called_back_count(user: User, db: State) -> Int {
  film = db.film_to_read(user)
  actor_ids = film.actors.all().keys()
  actor_ids.count(id => sign_outs.is_flagged(film, id) or releases.is_flagged(film, id))
}

fn standing(db: State, film: Film, actor: CastMember) -> Standing {
  spec is_signed = film.signatures.row(actor.id) is not none
  spec is_all_covered = coverage.is_all_covered(film, actor.id)
  claim if succeeds {
    result.actor == actor and (result.stage == :released) == is_signed
  }

  claim if succeeds {
    (result.stage == :needed) == (not is_signed and not is_all_covered)
  }

  claim if succeeds {
    (result.covered_count == result.line_count) == is_all_covered
  }

  claim if succeeds {
    result.today?.stage == due_lines.first_that_fits(film, actor.id)
  }

  part = parts.lines_of(film, actor.id)
  Standing {
    actor,
    stage: releases.stage_of(film, actor.id),
    is_called_back: releases.is_flagged(film, actor.id),
    last_step: releases.steps_of(db, film, actor.id).last(),
    line_count: part.size,
    covered_count: part.count(line => line.coverage.is_covered()),
    waits: waits_of(part),
    today: today_of(db, film, actor.id, part),
  }
}
