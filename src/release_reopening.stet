// Reopens the releases that are left with an uncovered line. State runs this at the end of every
// change, so no mutation has to remember to. Its twin is sign_out_reopening.stet.
import server/saved_state { Tx }
import ./coverage
import ./due_lines
import ./film { Film, ReleaseChange }
import ./history

// The actors whose release has to reopen, since it's signed and they have an uncovered line.
pub fn pending(film: Film) -> List<Text> {
  claim every actor_id: Text {
    result.has(actor_id)
      == (film.signatures.row(actor_id) is not none and not coverage.is_all_covered(film, actor_id))
  }

  film.signatures.all().keys().filter(actor_id => coverage.has_uncovered_line(film, actor_id))
}

// `cause` is what the caller did, in the history's words.
pub fn reopen_pending(edit film: Film, edit tx: Tx, cause: Str) {
  // It reopens just those releases, and the rest stay as they were signed.
  claim every actor_id: Text {
    film.signatures.row(actor_id)
      == if coverage.is_all_covered(old film, actor_id) {
        (old film).signatures.row(actor_id)
      } else {
        none
      }
  }

  claim every actor_id: Text {
    coverage.is_all_covered(film, actor_id) == coverage.is_all_covered(old film, actor_id)
  }

  claim every actor_id: Text {
    due_lines.has_none_due(film, actor_id) == due_lines.has_none_due(old film, actor_id)
  }

  claim pending(film).is_empty()
  claim identical(film, Film { ..old film, signatures: film.signatures, history: film.history })
  claim history.has_only_grown(old film.history, film.history, history.stamp(film, tx))
  claim records_reopenings(old film, film)
  claim film.history.size() >= (old film).history.size()
  claim tx.user_id == old tx.user_id and tx.role == old tx.role and tx.now == old tx.now

  spec start = film
  actor_ids = pending(film)
  for done, actor_id in actor_ids {
    invariant identical(film, Film { ..start, signatures: film.signatures, history: film.history })
    invariant history.has_only_grown(start.history, film.history, history.stamp(film, tx))
    invariant records_reopenings(start, film)
    invariant film.history.size() >= start.history.size()
    invariant tx.user_id == old tx.user_id and tx.role == old tx.role and tx.now == old tx.now
    invariant every id: Text {
      film.signatures.row(id)
        == if actor_ids[..done].has(id) { none } else { start.signatures.row(id) }
    }

    film.signatures.remove(actor_id)
    name = film.actors.get(actor_id)?.name else "an actor"
    change = ReleaseChange { actor_id, step: :reopened(cause) }
    history.record(edit film, edit tx, "reopened the release of {name}", release: change)
  }

  prove every id: Text {
    coverage.is_all_covered(film, id) == coverage.is_all_covered(start, id)
  }
}

// Whether each release that's gone has a new entry, and each new entry is the reopening of one.
spec fn records_reopenings(before: Film, after: Film) -> Bool {
  has_each = every actor_id: Text {
    if has_lost_release(before, after, actor_id) {
      history.has_new_release_step(before.history, after.history, actor_id)
    }
  }

  has_no_other = every id: Text {
    if before.history.row(id) is none and after.history.row(id) is some(event) {
      event.release is some(ReleaseChange { actor_id, step: :reopened(_) })
        and has_lost_release(before, after, actor_id)
        and event.sign_out is none
    }
  }

  has_each and has_no_other
}

spec fn has_lost_release(before: Film, after: Film, actor_id: Str) -> Bool {
  before.signatures.row(actor_id) is not none and after.signatures.row(actor_id) is none
}
