// Reopens the sign-outs that are left with a due line, and keeps each flagged until nothing is due.
// State runs this at the end of every change, so no mutation has to remember to.
import server/saved_state { Tx }
import ./due_lines
import ./film { Film, Recall, SignOutChange }
import ./history

// The actors who are signed out and have a due line.
pub fn wanted(film: Film) -> List<Text> {
  claim every actor_id: Text {
    result.has(actor_id)
      == (film.sign_outs.row(actor_id) is not none and not due_lines.has_none_due(film, actor_id))
  }

  film.sign_outs.all().keys().filter(actor_id => due_lines.has_due_line(film, actor_id))
}

// `cause` is what the caller did, in the history's words.
pub fn reopen_due(edit film: Film, edit tx: Tx, cause: Str) {
  for actor_id in wanted(film) {
    film.sign_outs.remove(actor_id)
    film.recalls.put(actor_id, Recall { cause, stamp: history.stamp(film, tx) })
    name = film.actors.get(actor_id)?.name else "an actor"
    change = SignOutChange { actor_id, step: :reopened(cause) }
    history.record(edit film, edit tx, "reopened the sign-out of {name}", sign_out: change)
  }
}

pub fn drop_settled(edit film: Film) {
  settled = film.recalls.all().keys().filter(id => not due_lines.has_due_line(film, id))
  for actor_id in settled { film.recalls.remove(actor_id) }
}
