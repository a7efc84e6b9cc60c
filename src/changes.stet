// What a change has done to the film, for the rules in state.stet. Each function is given the film
// as it was before the change, and as it is after.
import ./coverage
import ./film { Drive, Film, History, Judgement, ReleaseChange, Rewording, Stamp, Take }
import ./history
import ./spelling { label_key }

pub fn leaves_script(before: Film, after: Film) -> Bool {
  after.title == before.title
    and after.actors.all_changes(before.actors, (_, _, _) => false)
    and after.accounts.all_changes(before.accounts, (_, _, _) => false)
    and after.scenes.all_changes(before.scenes, (_, _, _) => false)
    and after.lines.all_changes(before.lines, (_, _, _) => false)
    and after.words.all_changes(before.words, (_, _, _) => false)
}

pub fn leaves_schedule(before: Film, after: Film) -> Bool {
  after.current_day_id == before.current_day_id
    and after.days.all_changes(before.days, (_, _, _) => false)
    and after.scenes.all_changes(before.scenes, (_, old_scene, new_scene) => {
      (old_scene?.day_ids else []) == (new_scene?.day_ids else [])
    })
}

pub fn keeps_dates_apart(before: Film, after: Film) -> Bool {
  after.days.all_changes(before.days, (id, _, new_day) => {
    day = new_day else return true
    after.days.all().to_list().all(((other_id, other)) => other_id == id or other.date != day.date)
  })
}

pub fn keeps_current_day(before: Film, after: Film) -> Bool {
  has_changed = after.current_day_id != before.current_day_id
  is_counted(has_changed, before.day_revision, after.day_revision)
    and (not has_changed or after.current_day_id.map(id => after.days.has(id)) != false)
    and after.days.all_changes(
      before.days,
      (id, old_day, _) => old_day is none or before.current_day_id != id,
    )
}

pub fn leaves_speakers(before: Film, after: Film) -> Bool {
  after.lines.all_changes(before.lines, (_, old_line, new_line) => {
    (some(earlier), some(later)) = (old_line, new_line) else return true
    earlier.actor_id == later.actor_id and earlier.scene_id == later.scene_id
  })
}

pub fn counts_changes_to_lines(before: Film, after: Film) -> Bool {
  after.line_revisions.all_changes(
    before.line_revisions,
    (_, was, now) => (now else 0) >= (was else 0),
  )
    and after.lines.all_changes(before.lines, (id, _, _) => counts_line(before, after, id))
    and after.words.all_changes(before.words, (id, _, _) => counts_line(before, after, id))
}

fn counts_line(before: Film, after: Film, id: Str) -> Bool {
  line = before.lines.get(id) else after.lines.get(id) else return true
  after.line_revision(line.actor_id) > before.line_revision(line.actor_id)
}

pub fn leaves_takes_and_drives(before: Film, after: Film) -> Bool {
  after.takes.all_changes(before.takes, (_, _, _) => false)
    and after.drives.all_changes(before.drives, (_, _, _) => false)
}

pub fn reports_lost_and_found(before: Film, after: Film) -> Bool {
  after.drives.all_changes(before.drives, (_, old_drive, new_drive) => {
    (some(earlier), some(later)) = (old_drive, new_drive) else return true
    later.is_lost == earlier.is_lost
      or (later == Drive { ..earlier, is_lost: later.is_lost, revision: later.revision }
        and has_new_entry(before, after))
  })
}

pub fn counts_losses(before: Film, after: Film) -> Bool {
  after.drives.all_changes(before.drives, (_, old_drive, new_drive) => {
    (some(was), some(now)) = (old_drive, new_drive) else return true
    is_counted(was.is_lost != now.is_lost, was.revision, now.revision)
  })
}

pub fn counts_verdicts_and_copies(before: Film, after: Film) -> Bool {
  after.takes.all_changes(before.takes, (_, old_take, new_take) => {
    (some(was), some(now)) = (old_take, new_take) else return true
    has_new_picture = was.picture?.verdict != now.picture?.verdict
    has_new_sound = was.sound?.verdict != now.sound?.verdict
    is_counted(has_new_picture, was.picture_revision, now.picture_revision)
      and is_counted(has_new_sound, was.sound_revision, now.sound_revision)
      and [was, now].all(either => {
        either.drive_ids.all(id => counts_copy(was, now, id))
          and either.copy_revisions.all((id, _) => counts_copy(was, now, id))
      })
  })
}

fn counts_copy(was: Take, now: Take, drive_id: Str) -> Bool {
  has_changed = was.drive_ids.has(drive_id) != now.drive_ids.has(drive_id)
  is_counted(
    has_changed,
    was.copy_revisions.get(drive_id) else 0,
    now.copy_revisions.get(drive_id) else 0,
  )
}

fn is_counted(has_changed: Bool, earlier: Size, later: Size) -> Bool {
  if has_changed { later > earlier } else { later == earlier }
}

pub fn keeps_labels_apart(before: Film, after: Film) -> Bool {
  after.drives.all_changes(before.drives, (id, old_drive, new_drive) => {
    drive = new_drive else return true
    old_drive?.label == drive.label or is_only_label(after, id, label_key(drive.label))
  })
}

fn is_only_label(film: Film, id: Str, key: Str) -> Bool {
  claim result == every other_id: Text {
    if other_id != id and film.drives.row(other_id) is some(other) { label_key(other.label) != key }
  }

  film.drives.all()
    .to_list()
    .all(((other_id, other)) => other_id == id or label_key(other.label) != key)
}

// An earlier build may have saved a name twice, so this only looks at names that are new.
pub fn keeps_actors_apart(before: Film, after: Film) -> Bool {
  after.actors.all_changes(before.actors, (id, old_actor, new_actor) => {
    actor = new_actor else return true
    old_actor?.name == actor.name or is_only_name(after, id, label_key(actor.name))
  })
}

fn is_only_name(film: Film, id: Str, key: Str) -> Bool {
  claim result == every other_id: Text {
    if other_id != id and film.actors.row(other_id) is some(other) { label_key(other.name) != key }
  }

  film.actors.all()
    .to_list()
    .all(((other_id, other)) => other_id == id or label_key(other.name) != key)
}

pub fn copies_to_working_drives(before: Film, after: Film) -> Bool {
  after.takes.all_changes(before.takes, (_, old_take, new_take) => {
    later = new_take else return true
    later.drive_ids.all(id => {
      (old_take is some(earlier) and earlier.drive_ids.has(id))
        or after.drives.get(id)?.is_lost == false
    })
  })
}

// `director` is the caller's stamp if they're a director, and otherwise none.
pub fn is_judged_only_by(before: Film, after: Film, director: Stamp?) -> Bool {
  same_reasons = after.reasons.all_changes(before.reasons, (_, _, _) => false)
  (same_reasons or director is not none)
    and after.takes.all_changes(before.takes, (_, old_take, new_take) => {
      may_judge(director, old_take?.picture, new_take?.picture)
        and may_judge(director, old_take?.sound, new_take?.sound)
    })
}

fn may_judge(director: Stamp?, earlier: Judgement?, later: Judgement?) -> Bool {
  if later == earlier { return true }
  director is some(stamp) and (later is none or later?.stamp == stamp)
}

// What `leaves_judged_slates` is for. It's proved too, and shares no code with that, so a slip in
// one leaves the other standing.
pub spec fn spreads_no_verdict(before: Film, after: Film) -> Bool {
  every id: Text {
    if before.takes.row(id) is some(seen) and (seen.picture is not none or seen.sound is not none) {
      after.takes.row(id) is some(kept)
        and kept.slate == seen.slate
        and kept.scene_id == seen.scene_id
    }
  }
}

pub fn leaves_judged_slates(before: Film, after: Film) -> Bool {
  after.takes.all_changes(before.takes, (_, old_take, new_take) => {
    judged = old_take else return true
    (judged.picture is none and judged.sound is none)
      or (new_take?.slate == judged.slate and new_take?.scene_id == judged.scene_id)
  })
}

// `producer` is the caller's stamp if they're a producer, and otherwise none. Anyone's change may
// take away a signature that's left with an uncovered line.
pub fn is_signed_only_by(before: Film, after: Film, producer: Stamp?) -> Bool {
  after.signatures.all_changes(before.signatures, (actor_id, earlier, later) => match later {
    some(stamp) => producer == stamp and earlier is none
    none => producer is not none or coverage.has_uncovered_line(after, actor_id)
  })
}

// So nothing that covers a line again can bring a signature back with it.
pub fn signs_by_itself(before: Film, after: Film) -> Bool {
  after.signatures.all_changes(before.signatures, (_, _, later) => later is none)
    or (leaves_script(before, after)
      and leaves_takes_and_drives(before, after)
      and leaves_schedule(before, after)
      and after.history.all_changes(before.history, (_, _, event) => {
        event?.release is not none or event?.sign_out?.step is some(:reopened(_))
      }))
}

pub fn signs_only_for_speakers(before: Film, after: Film) -> Bool {
  after.signatures.all_changes(before.signatures, (actor_id, _, later) => {
    later is none or not coverage.line_ids_of(after, actor_id).is_empty()
  })
}

pub fn records_each_step(before: Film, after: Film) -> Bool {
  after.signatures.all_changes(before.signatures, (actor_id, _, _) => {
    has_new_step(before.history, after.history, actor_id)
  })
}

fn has_new_step(before: History, after: History, actor_id: Str) -> Bool {
  claim result == history.has_new_release_step(before, after, actor_id)

  ids = after.all_with_key(it => it.release, actor_id).keys()
  prove every id: Text {
    ids.has(id) == (after.row(id)?.release?.actor_id == actor_id)
  }

  ids.any(id => not before.has(id))
}

pub fn records_only_true_steps(before: Film, after: Film, producer: Stamp?) -> Bool {
  after.history.all_changes(before.history, (_, _, event) => {
    ReleaseChange { actor_id, step } = event?.release else return true
    (was_signed, is_signed) = (before.signatures.has(actor_id), after.signatures.has(actor_id))
    match step {
      :signed => is_signed and not was_signed
      :withdrawn => was_signed and not is_signed and producer is not none
      :reopened(_) => was_signed and not is_signed and coverage.has_uncovered_line(after, actor_id)
    }
  })
}

pub fn only_adds_history(before: Film, after: Film, caller: Stamp) -> Bool {
  after.history.all_changes(before.history, (_, old_event, new_event) => {
    old_event is none and new_event?.stamp == caller
  })
}

pub fn records_lines_and_takes(before: Film, after: Film) -> Bool {
  has_new_entry(before, after)
    or (after.lines.all_changes(before.lines, (_, _, _) => false)
      and after.words.all_changes(before.words, (_, _, _) => false)
      and after.takes.all_changes(before.takes, (_, _, _) => false))
}

// A line keeps its takes for as long as it keeps its id.
pub fn records_rewordings(before: Film, after: Film) -> Bool {
  after.words.all_changes(before.words, (line_id, old_words, new_words) => {
    (some(earlier), some(later)) = (old_words, new_words) else return true
    has_new_rewording(before.history, after.history, Rewording {
      line_id,
      before: earlier,
      after: later,
    })
  })
}

fn has_new_rewording(before: History, after: History, rewording: Rewording) -> Bool {
  claim result == any id: Text {
    before.row(id) is none and after.row(id)?.rewording == rewording
  }

  ids = after.all_with_key(it => it.reworded, rewording.line_id).keys()
  prove every id: Text {
    ids.has(id) == (after.row(id)?.rewording?.line_id == rewording.line_id)
  }

  ids.any(id => not before.has(id) and after.get(id)?.rewording == rewording)
}

pub fn records_links(before: Film, after: Film) -> Bool {
  has_new_entry(before, after) or after.accounts.all_changes(before.accounts, (_, _, _) => false)
}

pub fn has_new_entry(before: Film, after: Film) -> Bool {
  after.history.size() > before.history.size()
}

pub fn keeps_who_logged(before: Film, after: Film, caller: Stamp) -> Bool {
  after.takes.all_changes(before.takes, (_, old_take, new_take) => {
    saved = new_take else return true
    saved.logged == (old_take?.logged else caller)
  })
}
