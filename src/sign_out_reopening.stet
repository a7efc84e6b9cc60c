// Reopens the sign-outs that are left with a due line, and keeps each flagged until nothing is due.
// State runs this at the end of every change, so no mutation has to remember to. Its twin is
// release_reopening.stet.
import server/saved_state { Tx }
import ./coverage
import ./due_lines
import ./film { Film, SignOutFlag, SignOutChange }
import ./history
import ./release_reopening

// The actors whose sign-out has to reopen, since it's signed and they have a due line.
pub fn pending(film: Film) -> List<Text> {
  claim every actor_id: Text {
    result.has(actor_id)
      == (film.sign_outs.row(actor_id) is not none and not due_lines.has_none_due(film, actor_id))
  }

  film.sign_outs.all().keys().filter(actor_id => due_lines.has_due_line(film, actor_id))
}

// `cause` is what the caller did, in the history's words.
pub fn reopen_pending(edit film: Film, edit tx: Tx, cause: Str) {
  // It reopens just those sign-outs, and the rest stay as they were made.
  claim every actor_id: Text {
    film.sign_outs.row(actor_id)
      == if due_lines.has_none_due(old film, actor_id) {
        (old film).sign_outs.row(actor_id)
      } else {
        none
      }
  }

  // It flags those, and takes the flag off everyone who has nothing due any more.
  claim every actor_id: Text {
    if due_lines.has_none_due(old film, actor_id) {
      film.sign_out_flags.row(actor_id) is none
    } else if (old film).sign_outs.row(actor_id) is not none {
      film.sign_out_flags.row(actor_id) is not none
    } else {
      film.sign_out_flags.row(actor_id) == (old film).sign_out_flags.row(actor_id)
    }
  }

  claim pending(film).is_empty()
  claim if release_reopening.pending(old film).is_empty() {
    release_reopening.pending(film).is_empty()
  }

  claim changes_no_line(old film, film)
  claim changes_only_sign_outs(old film, film)
  claim history.has_only_grown(old film.history, film.history, history.stamp(film, tx))
  claim records_reopenings(old film, film)
  claim film.history.size() >= (old film).history.size()
  claim tx.user_id == old tx.user_id and tx.role == old tx.role and tx.now == old tx.now

  drop_settled_flags(edit film)
  spec start = film
  actor_ids = pending(film)
  for done, actor_id in actor_ids {
    invariant flags_reopenings(start, film)
    invariant changes_only_sign_outs(start, film)
    invariant history.has_only_grown(start.history, film.history, history.stamp(film, tx))
    invariant records_reopenings(start, film)
    invariant film.history.size() >= start.history.size()
    invariant tx.user_id == old tx.user_id and tx.role == old tx.role and tx.now == old tx.now
    invariant every id: Text {
      film.sign_outs.row(id)
        == if actor_ids[..done].has(id) { none } else { start.sign_outs.row(id) }
    }

    film.sign_outs.remove(actor_id)
    film.sign_out_flags.put(actor_id, SignOutFlag { cause, stamp: history.stamp(film, tx) })
    name = film.actors.get(actor_id)?.name else "an actor"
    change = SignOutChange { actor_id, step: :reopened(cause) }
    history.record(edit film, edit tx, "reopened the sign-out of {name}", sign_out: change)
  }
}

fn drop_settled_flags(edit film: Film) {
  claim every actor_id: Text {
    film.sign_out_flags.row(actor_id)
      == if due_lines.has_none_due(old film, actor_id) {
        none
      } else {
        (old film).sign_out_flags.row(actor_id)
      }
  }

  claim changes_no_line(old film, film)
  claim identical(film, Film { ..old film, sign_out_flags: film.sign_out_flags })

  spec start = film
  settled = film.sign_out_flags.all().keys().filter(id => not due_lines.has_due_line(film, id))
  for done, actor_id in settled {
    invariant identical(film, Film { ..start, sign_out_flags: film.sign_out_flags })
    invariant every id: Text {
      film.sign_out_flags.row(id)
        == if settled[..done].has(id) { none } else { start.sign_out_flags.row(id) }
    }

    film.sign_out_flags.remove(actor_id)
  }
}

// Whether everyone has uncovered lines, and due ones, just if they had before.
spec fn changes_no_line(before: Film, after: Film) -> Bool {
  every id: Text {
    coverage.is_all_covered(after, id) == coverage.is_all_covered(before, id)
      and due_lines.has_none_due(after, id) == due_lines.has_none_due(before, id)
  }
}

spec fn changes_only_sign_outs(before: Film, after: Film) -> Bool {
  identical(after, Film {
    ..before,
    sign_outs: after.sign_outs,
    sign_out_flags: after.sign_out_flags,
    history: after.history,
  })
}

spec fn flags_reopenings(before: Film, after: Film) -> Bool {
  every id: Text {
    if has_lost_sign_out(before, after, id) {
      after.sign_out_flags.row(id) is not none
    } else {
      after.sign_out_flags.row(id) == before.sign_out_flags.row(id)
    }
  }
}

// Whether each sign-out that's gone has a new entry, and each new entry is the reopening of one.
spec fn records_reopenings(before: Film, after: Film) -> Bool {
  has_each = every actor_id: Text {
    if has_lost_sign_out(before, after, actor_id) {
      history.has_new_sign_out_step(before.history, after.history, actor_id)
    }
  }

  has_no_other = every id: Text {
    if before.history.row(id) is none and after.history.row(id) is some(event) {
      event.release is none
        and event.sign_out is some(SignOutChange { actor_id, step: :reopened(_) })
        and has_lost_sign_out(before, after, actor_id)
    }
  }

  has_each and has_no_other
}

spec fn has_lost_sign_out(before: Film, after: Film, actor_id: Str) -> Bool {
  before.sign_outs.row(actor_id) is not none and after.sign_outs.row(actor_id) is none
}
