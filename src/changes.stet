// What a change has done to the film, for the rules in state.stet. Each function is given the film
// as it was before the change, and as it is after.
import ./coverage
import ./film { Film, Judgement, Stamp }

pub fn leaves_script(before: Film, after: Film) -> Bool {
  after.title == before.title
    and after.actors.all_changes(before.actors, (_, _, _) => false)
    and after.accounts.all_changes(before.accounts, (_, _, _) => false)
    and after.scenes.all_changes(before.scenes, (_, _, _) => false)
    and after.lines.all_changes(before.lines, (_, _, _) => false)
    and after.words.all_changes(before.words, (_, _, _) => false)
}

pub fn leaves_speakers(before: Film, after: Film) -> Bool {
  after.lines.all_changes(before.lines, (_, old_line, new_line) => {
    (some(earlier), some(later)) = (old_line, new_line) else return true
    earlier.actor_id == later.actor_id and earlier.scene_id == later.scene_id
  })
}

pub fn leaves_takes_and_drives(before: Film, after: Film) -> Bool {
  after.takes.all_changes(before.takes, (_, _, _) => false)
    and after.drives.all_changes(before.drives, (_, _, _) => false)
}

// `director` is the caller's stamp if they're a director, and otherwise none.
pub fn is_judged_only_by(before: Film, after: Film, director: Stamp?) -> Bool {
  same_reasons = after.reasons.all_changes(before.reasons, (_, _, _) => false)
  (same_reasons or director is not none)
    and after.takes.all_changes(before.takes, (_, old_take, new_take) => {
      may_judge(director, old_take?.picture, new_take?.picture)
        and may_judge(director, old_take?.sound, new_take?.sound)
    })
}

fn may_judge(director: Stamp?, earlier: Judgement?, later: Judgement?) -> Bool {
  if later == earlier { return true }
  director is some(stamp) and (later is none or later?.stamp == stamp)
}

pub fn leaves_judged_slates(before: Film, after: Film) -> Bool {
  after.takes.all_changes(before.takes, (_, old_take, new_take) => {
    judged = old_take else return true
    (judged.picture is none and judged.sound is none)
      or (new_take?.slate == judged.slate and new_take?.scene_id == judged.scene_id)
  })
}

// `producer` is the caller's stamp if they're a producer, and otherwise none. Anyone's change may
// take away a signature that's left with an uncovered line.
pub fn is_signed_only_by(before: Film, after: Film, producer: Stamp?) -> Bool {
  after.signatures.all_changes(before.signatures, (actor_id, _, signature) => match signature {
    some(stamp) => producer == stamp
    none => producer is not none or coverage.has_uncovered_line(after, actor_id)
  })
}

pub fn only_adds_history(before: Film, after: Film, caller: Stamp) -> Bool {
  after.history.all_changes(before.history, (_, old_event, new_event) => {
    old_event is none and new_event?.stamp == caller
  })
}

pub fn has_new_entry(before: Film, after: Film) -> Bool {
  after.history.size() > before.history.size()
}

pub fn keeps_who_logged(before: Film, after: Film, caller: Stamp) -> Bool {
  after.takes.all_changes(before.takes, (_, old_take, new_take) => {
    saved = new_take else return true
    saved.logged == (old_take?.logged else caller)
  })
}
