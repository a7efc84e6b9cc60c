// The director's verdicts, and the takes that are waiting for one.
import calls { Seen }
import server/backend { Tx, User }
import server/private_rows { Private }
import ../share/entries { Note }
import ../share/tracks { Track, Verdict }
import ./coverage
import ./film { Film, Judgement }
import ./history
import ./revisions
import ./state { State }
import ./take_cards { Ruling, TakeCard }
import ./takes

// One half of a take, as the director saw it. If the crew has changed its lines since, the verdict
// is refused, so that it can't cover lines that the director never meant.
pub data Subject { take_id: Text, track: Track, details: takes.Details, ruling: Ruling? }

// A verdict of none clears the one that's there. Only an acceptance needs the verdict's latest
// `revision`, so that isn't part of `seen`.
export mutation judge(
  user: User,
  edit db: State,
  edit tx: Tx,
  seen: Seen<Subject>,
  revision: Size,
  verdict: Verdict?,
  reason: Note,
) {
  claim if succeeds and verdict == :accepted {
    (old db).saved_film().takes.row(seen.value.take_id) is some(was)
      and revision
        == if seen.value.track == :picture { was.picture_revision } else { was.sound_revision }
  }

  Subject { take_id, track, .. } = seen.value
  card = take_cards.card(db, user, take_id)
  ruling = card.ruling(track)

  edit film = db.film_to_change(tx, :judge)
  var logged = takes.find(film, take_id)
  if verdict == :accepted {
    what = "The verdict on the {track.name} of {card.name}"
    revisions.check(revision, logged.verdict_revision(track), what)
  }

  seen.check_unchanged(Subject { take_id, track, details: card.details, ruling })
  if not card.details.recording.has(track) {
    fail calls.invalid("No {track.name} was recorded for take {card.name}.")
  }

  logged.set_judgement(track, verdict.map(it => Judgement {
    verdict: it,
    stamp: history.stamp(film, tx),
  }))

  film.takes.put(take_id, logged)

  film.reasons.remove((take_id, track.name))
  if verdict == :rejected and not reason.is_blank() {
    film.reasons.put((take_id, track.name), Private("crew", reason))
  }

  verb = verdict?.name else "cleared the verdict on"
  history.record(edit film, edit tx, "{verb} the {track.name} of take {card.name}")
}

// The first few of some takes, oldest first, and how many there are.
pub data Pile { cards: List<TakeCard>, total: Int }

// A take is `needed` if a line is waiting for its verdict, and otherwise it's `spare`.
pub data Queue { needed: Pile, spare: Pile }

const pile_size = 24

export query queue(user: User, db: State) -> Queue {
  (needed, spare) = unjudged_ids(db.film_to_read(user))
  Queue { needed: pile(db, user, needed), spare: pile(db, user, spare) }
}

export query needed_count(user: User, db: State) -> Int {
  unjudged_ids(db.film_to_read(user)).0.size
}

fn pile(db: State, user: User, ids: [Text]) -> Pile {
  first_ids = ids[..min(ids.size, pile_size)]
  Pile { cards: first_ids.map(id => take_cards.card(db, user, id)), total: ids.size }
}

// Returns the ids of the needed takes, and of the spare ones.
fn unjudged_ids(film: Film) -> (List<Text>, List<Text>) {
  by_line = Map.of(film.lines.all().keys(), id => (id, coverage.of_line(film, id)))
  var needed = List<Text>(), spare = List<Text>()
  for row in film.takes.all() {
    logged = row.value()
    waiting = Track.all.filter(track => coverage.of_take(film, logged, track) is :to_judge)
    if waiting.is_empty() { continue }

    is_needed = logged.slate.line_ids.any(line_id => {
      by_line.get(line_id) is some(line) and waiting.any(track => line.of(track) is :to_judge)
    })

    if is_needed { needed.push(row.key()) } else { spare.push(row.key()) }
  }

  (needed, spare)
}
