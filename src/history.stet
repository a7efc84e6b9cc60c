// The record of who did what. An entry's `what` isn't private, so put no words or reasons in it.
import server/saved_state { Tx }
import ./film { Event, Film, History, ReleaseChange, Rewording, SignOutChange, Stamp }

pub fn stamp(film: Film, tx: Tx) -> Stamp {
  Stamp { by: tx.user_id, at: tx.now, renamings: film.former_names_of(tx.user_id).size }
}

// `what` follows the person's name, as in "Kemi rejected the sound of 4/1/2".
pub fn record(
  edit film: Film,
  edit tx: Tx,
  what: Str,
  release: ReleaseChange? = none,
  rewording: Rewording? = none,
  sign_out: SignOutChange? = none,
) {
  event = Event { stamp: stamp(film, tx), what, release, rewording, sign_out }
  film.history.insert(tx.new_id(), event)
}

// What the change from `before` to `after` recorded last.
pub fn last_recorded(before: Film, after: Film) -> Text? {
  if after.history.size() == before.history.size() { return none }
  after.history.all().reversed().limit(1).values().first()?.what
}

pub spec fn has_only_grown(before: History, after: History, by: Stamp) -> Bool {
  every id: Text {
    if before.row(id) is some(event) {
      after.row(id) is some(kept) and identical(kept, event)
    } else {
      after.row(id) is none or after.row(id)?.stamp == by
    }
  }
}

pub spec fn has_new_release_step(before: History, after: History, actor_id: Str) -> Bool {
  any id: Text {
    before.row(id) is none and after.row(id)?.release?.actor_id == actor_id
  }
}

pub spec fn has_new_sign_out_step(before: History, after: History, actor_id: Str) -> Bool {
  any id: Text {
    before.row(id) is none and after.row(id)?.sign_out?.actor_id == actor_id
  }
}

// The store's `count_by` stops counting here, so a claim about a count has to stop here too. No
// film could have so many entries.
const most_counted = 1 << 50

pub spec fn release_step_count(entries: History, actor_id: Str) -> Int {
  min(entries.rows_with(it => it.release, actor_id).size(), most_counted)
}

pub spec fn sign_out_step_count(entries: History, actor_id: Str) -> Int {
  min(entries.rows_with(it => it.sign_out, actor_id).size(), most_counted)
}
