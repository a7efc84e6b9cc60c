// Signing an actor's release, and withdrawing that. release_reopening.stet reopens one when it has
// to. This file's twin is sign_outs.stet.
import calls { Seen }
import server/backend { Tx, User }
import ./account
import ./activity { ShownStep }
import ./cast { CastMember }
import ./coverage
import ./film { Film, ReleaseChange, Stamp }
import ./history
import ./state { State }

pub type Stage = no_lines | needed | ready | released

// `needed` is also the stage of a release that has been reopened.
pub fn stage_of(film: Film, actor_id: Str) -> Stage {
  spec is_signed = film.signatures.row(actor_id) is not none
  spec is_all_covered = coverage.is_all_covered(film, actor_id)
  claim (result == :released) == is_signed
  claim (result == :needed) == (not is_signed and not is_all_covered)
  claim (result == :ready)
    == (not is_signed and coverage.has_a_line(film, actor_id) and is_all_covered)

  if film.signatures.has(actor_id) { return :released }
  line_ids = coverage.line_ids_of(film, actor_id)
  if line_ids.is_empty() { return :no_lines }
  prove line_ids.has(line_ids[0])
  if coverage.has_uncovered_line(film, actor_id) { :needed } else { :ready }
}

// What the producer signs. `revision` counts the release's steps, so that a press which arrives
// late can't undo a newer one. A sign-out's calls send the same count as `release_steps`.
pub data Terms { actor: CastMember, line_ids: List<Text>, revision: Int }

// The steps are oldest first.
pub data Release { terms: Terms, stage: Stage, steps: List<ShownStep> }

// Whether the terms have just the lines that their actor has now, and count every step so far.
spec fn are_current(film: Film, terms: Terms) -> Bool {
  actor_id = terms.actor.id
  (every line_id: Text {
    terms.line_ids.has(line_id) == (film.lines.row(line_id)?.actor_id == actor_id)
  }) and terms.revision == history.release_step_count(film.history, actor_id)
}

fn terms_of(film: Film, actor_id: Str) -> Terms {
  claim if succeeds { result.actor.id == actor_id and are_current(film, result) }

  Terms {
    actor: cast.listed(film, actor_id),
    line_ids: coverage.line_ids_of(film, actor_id),
    revision: film.history.count_by(it => it.release, actor_id),
  }
}

pub fn steps_of(db: State, film: Film, actor_id: Str) -> List<ShownStep> {
  events = film.history.all_with_key(it => it.release, actor_id).values()
  events.filter_map(event => ShownStep {
    step: try event.release?.step,
    byline: account.byline(db, event.stamp),
  })
}

// Whether their release was reopened, and they're still needed.
pub fn is_flagged(film: Film, actor_id: Str) -> Bool {
  latest = film.history.all_with_key(it => it.release, actor_id).values().last()
  latest?.release?.step is some(:reopened(_)) and stage_of(film, actor_id) is :needed
}

export query one(user: User, db: State, actor_id: Text) -> Release {
  film = db.film_to_read(user)
  terms = terms_of(film, actor_id)
  Release { terms, stage: stage_of(film, actor_id), steps: steps_of(db, film, actor_id) }
}

export mutation sign(edit db: State, edit tx: Tx, seen: Seen<Terms>) {
  sign_on(edit db.film_to_change(tx, :sign), edit tx, seen)
}

fn sign_on(edit film: Film, edit tx: Tx, seen: Seen<Terms>) {
  claim if succeeds { are_current(old film, seen.value) }

  terms = terms_of(film, seen.value.actor.id)
  (actor_id, name) = (terms.actor.id, terms.actor.details.name)
  stamp = history.stamp(film, tx)
  add_signature(edit film, actor_id, name, stamp)
  seen.check_unchanged(terms)
  film.sign_outs.remove(actor_id)
  change = ReleaseChange { actor_id, step: :signed }
  history.record(edit film, edit tx, "signed the release of {name}", release: change)
  prove coverage.is_all_covered(film, actor_id)  // so this same change won't reopen it
}

// The rules would all hold if every release were refused, so this claims exactly when one is
// signed.
fn add_signature(edit film: Film, actor_id: Str, name: Str, stamp: Stamp) {
  claim succeeds
    == ((old film).signatures.row(actor_id) is none
      and coverage.has_a_line(old film, actor_id)
      and coverage.is_all_covered(old film, actor_id))
  claim if succeeds { film.signatures.row(actor_id) == stamp }

  match stage_of(film, actor_id) {
    :ready => film.signatures.insert(actor_id, stamp)
    :released => fail calls.invalid("The release of {name} has already been signed.")
    :no_lines => fail calls.invalid("{name} has no lines yet. List them before you sign.")
    :needed => fail calls.invalid("{name} can't go yet, because a line of theirs isn't covered.")
  }
}

// For a release that was signed by mistake, or an actor who's wanted for something else.
export mutation withdraw(edit db: State, edit tx: Tx, seen: Seen<Terms>) {
  withdraw_on(edit db.film_to_change(tx, :sign), edit tx, seen)
}

fn withdraw_on(edit film: Film, edit tx: Tx, seen: Seen<Terms>) {
  claim if succeeds { are_current(old film, seen.value) }

  terms = terms_of(film, seen.value.actor.id)
  (actor_id, name) = (terms.actor.id, terms.actor.details.name)
  if not film.signatures.has(actor_id) { fail calls.invalid("The release of {name} isn't signed.") }

  seen.check_unchanged(terms)
  film.signatures.remove(actor_id)
  change = ReleaseChange { actor_id, step: :withdrawn }
  history.record(edit film, edit tx, "withdrew the release of {name}", release: change)
}
