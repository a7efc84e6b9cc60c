// Proves that the crew's exports refuse an actor, and the producer's refuse everyone else, in words
// that say nothing of the film. Nothing calls this code. Add a case for each new export.
part of state

import calls { Edit, Seen }
import error
import time { Date }
import extra/data_table { Query }
import ../share/entries { Caption, Note, Words }
import ../share/tracks { Verdict }
import ./activity
import ./board
import ./cast
import ./copies
import ./day_sheets
import ./drives
import ./judging
import ./lines
import ./parts
import ./pasting
import ./releases
import ./scenes
import ./schedule
import ./sign_outs
import ./take_cards
import ./take_log
import ./takes
import ./title
import ./warnings

fn is_refused(needed: Right, call: fn() fails calls.CallError | error.Error) -> Bool {
  call() catch failure {
    return failure is calls.CallError(refused) and refused == calls.forbidden(refusal(needed))
  }

  false
}

// ## Reading the film

pub type Reading =
  | activity_newest(Text?)
  | board_called_back_count
  | cast_list
  | day_sheets_all
  | drives_list
  | drives_holdings
  | drives_short_count
  | judging_queue
  | judging_needed_count
  | lines_of_scene(Text)
  | own_part_links
  | parts_evidence(Text)
  | releases_one(Text)
  | scenes_list
  | scenes_one(Text)
  | schedule_calendar
  | sign_outs_one(Text)
  | take_cards_one(Text)
  | take_cards_of_scene(Text)
  | take_log_page(Query)
  | take_log_sheet
  | title_get
  | warnings_reopened_by(warnings.Loss)

pub fn an_actor_reads_nothing(call: Reading, user: User, db: State) -> Bool fails nothing {
  claim result

  if roles.with_rank(user.role) is not :actor { return true }
  is_refused(:see, () => match call {
    :activity_newest(before) => _ = activity.newest(user, db, before)
    :board_called_back_count => _ = board.called_back_count(user, db)
    :cast_list => _ = cast.list(user, db)
    :day_sheets_all => _ = day_sheets.all(user, db)
    :drives_list => _ = drives.list(user, db)
    :drives_holdings => _ = drives.holdings(user, db)
    :drives_short_count => _ = drives.short_count(user, db)
    :judging_queue => _ = judging.queue(user, db)
    :judging_needed_count => _ = judging.needed_count(user, db)
    :lines_of_scene(scene_id) => _ = lines.of_scene(user, db, scene_id)
    :own_part_links => _ = own_part.links(user, db)
    :parts_evidence(actor_id) => _ = parts.evidence(user, db, actor_id)
    :releases_one(actor_id) => _ = releases.one(user, db, actor_id)
    :scenes_list => _ = scenes.list(user, db)
    :scenes_one(id) => _ = scenes.one(user, db, id)
    :schedule_calendar => _ = schedule.calendar(user, db)
    :sign_outs_one(actor_id) => _ = sign_outs.one(user, db, actor_id)
    :take_cards_one(id) => _ = take_cards.one(user, db, id)
    :take_cards_of_scene(scene_id) => _ = take_cards.of_scene(user, db, scene_id)
    :take_log_page(query) => _ = take_log.page(user, db, query)
    :take_log_sheet => _ = take_log.sheet(user, db)
    :title_get => _ = title.get(user, db)
    :warnings_reopened_by(loss) => _ = warnings.reopened_by(user, db, loss)
  })
}

// ## The cast and the script

pub type Planning =
  | cast_add(cast.Details)
  | cast_update(Text, Edit<cast.Details>)
  | cast_remove(Seen<cast.CastMember>)
  | lines_add(Text, Text, Caption, Words)
  | lines_update(Text, Edit<lines.Details>, Bool)
  | lines_cut(Seen<List<lines.ListedLine>>)
  | own_part_link(Text, Text?)
  | pasting_add(Text, pasting.Dialogue)
  | scenes_add(scenes.Details)
  | scenes_update(Text, Edit<scenes.Details>)
  | scenes_remove(Seen<scenes.Heading>)
  | title_set(Edit<Caption>)

pub fn only_the_producer_plans(call: Planning, user: User, edit db: State, edit tx: Tx) -> Bool
    fails nothing {
  claim result

  if roles.with_rank(tx.role) is :producer { return true }
  is_refused(:plan, () => match call {
    :cast_add(details) => _ = cast.add(edit db, edit tx, details)
    :cast_update(id, change) => _ = cast.update(edit db, edit tx, id, change)
    :cast_remove(seen) => cast.remove(edit db, edit tx, seen)
    :lines_add(scene_id, actor_id, numbers, words) =>
      lines.add(edit db, edit tx, scene_id, actor_id, numbers, words)
    :lines_update(id, change, is_correction) =>
      _ = lines.update(user, edit db, edit tx, id, change, is_correction)
    :lines_cut(seen) => lines.cut(user, edit db, edit tx, seen)
    :own_part_link(user_id, actor_id) => own_part.link(edit db, edit tx, user_id, actor_id)
    :pasting_add(scene_id, dialogue) => pasting.add(edit db, edit tx, scene_id, dialogue)
    :scenes_add(details) => _ = scenes.add(edit db, edit tx, details)
    :scenes_update(id, change) => _ = scenes.update(edit db, edit tx, id, change)
    :scenes_remove(seen) => scenes.remove(edit db, edit tx, seen)
    :title_set(change) => _ = title.set(edit db, edit tx, change)
  })
}

// ## The schedule

pub type Scheduling =
  | schedule_add(Date)
  | schedule_redate(Text, Edit<Date>)
  | schedule_remove(Seen<schedule.ListedDay>)
  | schedule_add_scenes(Seen<schedule.ListedDay>, List<Text>)
  | schedule_remove_scene(Seen<schedule.ListedDay>, Text)
  | schedule_make_current(Seen<schedule.Choice>)

pub fn only_the_producer_schedules(call: Scheduling, edit db: State, edit tx: Tx) -> Bool
    fails nothing {
  claim result

  if roles.with_rank(tx.role) is :producer { return true }
  is_refused(:schedule, () => match call {
    :schedule_add(date) => _ = schedule.add(edit db, edit tx, date)
    :schedule_redate(id, change) => _ = schedule.redate(edit db, edit tx, id, change)
    :schedule_remove(seen) => schedule.remove(edit db, edit tx, seen)
    :schedule_add_scenes(seen, scene_ids) => schedule.add_scenes(edit db, edit tx, seen, scene_ids)
    :schedule_remove_scene(seen, scene_id) =>
      schedule.remove_scene(edit db, edit tx, seen, scene_id)
    :schedule_make_current(seen) => schedule.make_current(edit db, edit tx, seen)
  })
}

// ## Takes, drives and copies

pub type Logging =
  | copies_add(List<copies.SeenCopy>, Text)
  | copies_remove(Text, Text)
  | drives_add(drives.Details)
  | drives_update(Text, Edit<drives.Details>)
  | drives_set_lost(Seen<drives.ListedDrive>, Size, Bool)
  | drives_remove(Seen<drives.ListedDrive>)
  | takes_log(Text, takes.Details, List<Text>)
  | takes_correct(Text, Edit<takes.Details>)
  | takes_delete(Seen<takes.ListedTake>)

pub fn an_actor_logs_nothing(call: Logging, edit db: State, edit tx: Tx) -> Bool fails nothing {
  claim result

  if roles.with_rank(tx.role) is not :actor { return true }
  is_refused(:log, () => match call {
    :copies_add(seen, drive_id) => copies.add(edit db, edit tx, seen, drive_id)
    :copies_remove(take_id, drive_id) => copies.remove(edit db, edit tx, take_id, drive_id)
    :drives_add(details) => _ = drives.add(edit db, edit tx, details)
    :drives_update(id, change) => _ = drives.update(edit db, edit tx, id, change)
    :drives_set_lost(seen, revision, is_lost) =>
      drives.set_lost(edit db, edit tx, seen, revision, is_lost)
    :drives_remove(seen) => drives.remove(edit db, edit tx, seen)
    :takes_log(scene_id, details, drive_ids) =>
      _ = takes.log(edit db, edit tx, scene_id, details, drive_ids)
    :takes_correct(id, change) => _ = takes.correct(edit db, edit tx, id, change)
    :takes_delete(seen) => takes.delete(edit db, edit tx, seen)
  })
}

// ## Releases, sign-outs and verdicts

pub type Signing = releases_sign(Seen<releases.Terms>) | releases_withdraw(Seen<releases.Terms>)

pub fn only_the_producer_signs(call: Signing, edit db: State, edit tx: Tx) -> Bool fails nothing {
  claim result

  if roles.with_rank(tx.role) is :producer { return true }
  is_refused(:sign, () => match call {
    :releases_sign(seen) => releases.sign(edit db, edit tx, seen)
    :releases_withdraw(seen) => releases.withdraw(edit db, edit tx, seen)
  })
}

pub type SigningOut =
  | sign_outs_sign(Seen<sign_outs.Terms>)
  | sign_outs_withdraw(Seen<sign_outs.Basis>)

pub fn only_the_producer_signs_out(call: SigningOut, edit db: State, edit tx: Tx) -> Bool
    fails nothing {
  claim result

  if roles.with_rank(tx.role) is :producer { return true }
  is_refused(:sign_out, () => match call {
    :sign_outs_sign(seen) => sign_outs.sign(edit db, edit tx, seen)
    :sign_outs_withdraw(seen) => sign_outs.withdraw(edit db, edit tx, seen)
  })
}

// `judge` reads the take first, so that's what an actor is refused.
pub fn an_actor_judges_nothing(
  user: User,
  edit db: State,
  edit tx: Tx,
  seen: Seen<judging.Subject>,
  revision: Size,
  verdict: Verdict?,
  reason: Note,
) -> Bool fails nothing {
  claim result

  if roles.with_rank(user.role) is not :actor { return true }
  is_refused(:see, () => judging.judge(user, edit db, edit tx, seen, revision, verdict, reason))
}
