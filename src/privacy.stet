// Proves that an actor can't learn the director's reasons, or another actor's words or sign-out.
// Nothing calls this code. Each proof makes a call twice, changing only what's hidden, and compares
// the outcomes. `board.home` is the one export that shows an actor any of the film, and
// refusals.stet has the rest.
part of state

import calls { Edit, Seen }
import ../share/entries { Note, Words }
import ../share/tracks { Verdict }
import ./account
import ./board
import ./judging

type Outcome<T, E> = replied(T) | refused(E)

fn outcome<T, E>(call: fn() -> T fails E) -> Outcome<T, E> {
  :replied(call() catch failure { return :refused(failure) })
}

fn is_actor(user: User) -> Bool { roles.with_rank(user.role) is :actor }

pub fn reasons_and_history_change_no_home(
  edit db: State,
  user: User,
  other: Film,
) -> ProofOnly<Bool> fails nothing {
  claim result

  if not is_actor(user) { return proof_only(true) }
  before = outcome(() => board.home(user, db))
  db.film.reasons = copy other.reasons
  db.film.history = copy other.history
  after = outcome(() => board.home(user, db))
  proof_only(identical(before, after))
}

pub fn others_words_change_no_home(
  edit db: State,
  user: User,
  line_id: Str,
  words: Private<Words>,
) -> ProofOnly<Bool> fails nothing {
  claim result

  is_own_line =
    db.film.lines.get(line_id) is some(line) and db.film.accounts.get(user.id) == line.actor_id
  if not is_actor(user) or is_own_line { return proof_only(true) }
  before = outcome(() => board.home(user, db))
  db.film.words.put(line_id, words)
  after = outcome(() => board.home(user, db))
  proof_only(identical(before, after))
}

pub fn others_sign_outs_change_no_home(edit db: State, user: User, other: Film) -> ProofOnly<Bool>
    fails nothing {
  claim result

  has_same_own = db.film.accounts.get(user.id)
      .map(id => db.film.sign_outs.has(id) == other.sign_outs.has(id))
    else true
  if not is_actor(user) or not has_same_own { return proof_only(true) }
  before = outcome(() => board.home(user, db))
  db.film.sign_outs = copy other.sign_outs
  db.film.sign_out_flags = copy other.sign_out_flags
  after = outcome(() => board.home(user, db))
  proof_only(identical(before, after))
}

pub fn secrets_change_no_account(
  edit db: State,
  edit tx: Tx,
  user: User,
  name: Edit<Name>,
  other: Film,
) -> ProofOnly<Bool> fails nothing {
  claim result

  var other_db = copy db, other_tx = copy tx
  db.film.reasons = copy other.reasons
  db.film.words = copy other.words
  db.film.history = copy other.history
  db.film.days = copy other.days
  db.film.scenes = copy other.scenes
  db.film.sign_outs = copy other.sign_outs
  db.film.sign_out_flags = copy other.sign_out_flags
  (me, other_me) = (outcome(() => account.me(user, db)), outcome(() => account.me(user, other_db)))
  renamed = outcome(() => account.rename(user, edit db, edit tx, name))

  // allow(lost-edit): This second run is only compared with the first.
  other_renamed = outcome(() => account.rename(user, edit other_db, edit other_tx, name))
  proof_only(identical(me, other_me) and identical(renamed, other_renamed))
}

// `judge` saves a reason nowhere but in `reasons`, which no actor's screen depends on.
pub fn reason_is_saved_nowhere_else(
  edit db: State,
  edit tx: Tx,
  user: User,
  seen: Seen<judging.Subject>,
  revision: Size,
  verdict: Verdict?,
  reason: Note,
  other_reason: Note,
) -> ProofOnly<Bool> fails nothing {
  claim result

  var other = copy db, other_tx = copy tx
  judging.judge(user, edit db, edit tx, seen, revision, verdict, reason) catch _ {
    return proof_only(true)
  }

  // allow(lost-edit): This second run is only compared with the first.
  judging.judge(user, edit other, edit other_tx, seen, revision, verdict, other_reason) catch _ {
    return proof_only(false)
  }

  other.film.reasons = copy db.film.reasons
  proof_only(identical(db, other))
}
