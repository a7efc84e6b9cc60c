// Signing an actor out for the current day, and withdrawing that. sign_out_reopening.stet reopens
// one when it has to. This file's twin is releases.stet.
import calls { Seen }
import time { Date }
import server/backend { Tx, User }
import ../share/dates
import ./cast
import ./coverage
import ./due_lines
import ./film { Film, SignOutChange, Stamp }
import ./history
import ./parts
import ./state { State }
import ./today { carried_over, Today, today_of }
import ./waits { SceneLines }

// Whom a press is about, and how often each thing that it depends on has changed. So a press that
// arrives late is refused, even if that thing was changed back. `release_steps` is the count that a
// release's own calls send as `revision`.
pub data Basis {
  actor_id: Text,
  line_revision: Size,
  day_revision: Size,
  release_steps: Int,
  sign_out_steps: Int,
}

// What the producer is shown before she signs someone out.
pub data Terms { basis: Basis, carried_over: List<SceneLines>, next_date: Date? }

pub data Sheet { terms: Terms, date: Date?, today: Today? }

// Whether it counts every change so far.
spec fn is_current(film: Film, basis: Basis) -> Bool {
  (id, entries) = (basis.actor_id, film.history)
  basis.line_revision == (film.line_revisions.row(id) else 0)
    and basis.day_revision == film.day_revision
    and basis.release_steps == history.release_step_count(entries, id)
    and basis.sign_out_steps == history.sign_out_step_count(entries, id)
}

fn basis_of(film: Film, actor_id: Str) -> Basis {
  Basis {
    actor_id,
    line_revision: film.line_revision(actor_id),
    day_revision: film.day_revision,
    release_steps: film.history.count_by(it => it.release, actor_id),
    sign_out_steps: film.history.count_by(it => it.sign_out, actor_id),
  }
}

fn terms_of(film: Film, actor_id: Str) -> Terms {
  Terms {
    basis: basis_of(film, actor_id),
    carried_over: carried_over(film, parts.lines_of(film, actor_id)),
    next_date: due_lines.next_date(film, actor_id),
  }
}

// Whether their sign-out was reopened today, and they still have a line due.
pub fn is_flagged(film: Film, actor_id: Str) -> Bool { film.sign_out_flags.has(actor_id) }

export query one(user: User, db: State, actor_id: Text) -> Sheet {
  film = db.film_to_read(user)
  Sheet {
    terms: terms_of(film, actor_id),
    date: due_lines.current_date(film),
    today: today_of(db, film, actor_id, parts.lines_of(film, actor_id)),
  }
}

export mutation sign(edit db: State, edit tx: Tx, seen: Seen<Terms>) {
  sign_on(edit db.film_to_change(tx, :sign_out), edit tx, seen)
}

fn sign_on(edit film: Film, edit tx: Tx, seen: Seen<Terms>) {
  claim if succeeds { is_current(old film, seen.value.basis) }

  // So this same change won't reopen it.
  claim if succeeds { due_lines.has_none_due(film, seen.value.basis.actor_id) }

  actor_id = seen.value.basis.actor_id
  (name, terms) = (cast.find(film, actor_id).name, terms_of(film, actor_id))
  stamp = history.stamp(film, tx)
  date = add_sign_out(edit film, actor_id, name, stamp)
  seen.check_unchanged(terms)
  what = "signed out {name} for {dates.describe(date)}"
  history.record(edit film, edit tx, what, sign_out: SignOutChange { actor_id, step: :signed })
}

// Returns the day's date. The rules would all hold if every sign-out were refused, so this claims
// exactly when one is made.
fn add_sign_out(edit film: Film, actor_id: Str, name: Str, stamp: Stamp) -> Date {
  claim succeeds
    == (due_lines.has_current_day(old film)
      and (old film).sign_outs.row(actor_id) is none
      and (old film).signatures.row(actor_id) is none
      and coverage.has_a_line(old film, actor_id)
      and due_lines.has_none_due(old film, actor_id))
  claim if succeeds { film.sign_outs.row(actor_id) == stamp }

  date = due_lines.current_date(film)
    else fail calls.invalid("No day is current, so nobody can be signed out.")

  if film.signatures.has(actor_id) { fail calls.invalid("{name} has already been released.") }
  match due_lines.stage_of(film, actor_id) {
    none => fail calls.invalid("{name} has no lines yet. List them before you sign them out.")
    some(:signed_out) => fail calls.invalid("{name} has already been signed out.")
    some(:held) => fail calls.invalid("{name} can't go yet, because a line of theirs is due.")
    some(_) => film.sign_outs.insert(actor_id, stamp)
  }

  date
}

// For a sign-out that was made by mistake, or an actor who's wanted for something else.
export mutation withdraw(edit db: State, edit tx: Tx, seen: Seen<Basis>) {
  claim if succeeds { is_current((old db).saved_film(), seen.value) }

  edit film = db.film_to_change(tx, :sign_out)
  actor_id = seen.value.actor_id
  name = cast.find(film, actor_id).name
  if not film.sign_outs.has(actor_id) { fail calls.invalid("{name} isn't signed out.") }

  seen.check_unchanged(basis_of(film, actor_id))
  film.sign_outs.remove(actor_id)
  change = SignOutChange { actor_id, step: :withdrawn }
  history.record(edit film, edit tx, "withdrew the sign-out of {name}", sign_out: change)
}
