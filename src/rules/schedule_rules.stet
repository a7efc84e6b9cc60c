// What protects the shooting days, their scenes and which is current.
import server/saved_state { Tx }
import ../film { Film }
import ../roles
import ./changes

pub fn check(before: Film, after: Film, edit tx: Tx) {
  role = roles.with_rank(tx.role)

  kept_schedule = tx.keeps_rule(
    "only the producer changes the schedule, and each change has an entry in the history",
    leaves_schedule(before, after) or (role is :producer and changes.has_new_entry(before, after)),
  )
  proved require kept_schedule

  kept_dates = tx.keeps_rule("no day is given another's date", keeps_dates_apart(before, after))
  proved require kept_dates

  kept_current_day = tx.keeps_rule(
    "the current day is in the schedule, keeps its date, and has its changes counted",
    keeps_current_day(before, after),
  )
  proved require kept_current_day
}

pub fn leaves_schedule(before: Film, after: Film) -> Bool {
  after.current_day_id == before.current_day_id
    and after.days.all_changes(before.days, (_, _, _) => false)
    and after.scenes.all_changes(before.scenes, (_, old_scene, new_scene) => {
      (old_scene?.day_ids else []) == (new_scene?.day_ids else [])
    })
}

fn keeps_dates_apart(before: Film, after: Film) -> Bool {
  after.days.all_changes(before.days, (id, _, new_day) => {
    day = new_day else return true
    after.days.all().to_list().all(((other_id, other)) => other_id == id or other.date != day.date)
  })
}

fn keeps_current_day(before: Film, after: Film) -> Bool {
  has_changed = after.current_day_id != before.current_day_id
  changes.is_counted(has_changed, before.day_revision, after.day_revision)
    and (not has_changed or after.current_day_id.map(id => after.days.has(id)) != false)
    and after.days.all_changes(
      before.days,
      (id, old_day, _) => old_day is none or before.current_day_id != id,
    )
}
