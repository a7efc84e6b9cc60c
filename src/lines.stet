// The script's numbered lines, and who speaks each.
import calls { Edit, Seen }
import fields
import server/backend { Tx, User }
import server/private_rows { Private }
import ../share/entries { Caption, Number, Words }
import ../share/line_numbers
import ../share/progress { Coverage }
import ./cast
import ./coverage
import ./film { Film, Line, Rewording }
import ./history
import ./scenes
import ./state { State }

// So that a slip such as "1-999" doesn't fill a scene.
const max_added_at_once = 300

pub data Details { number: Number, actor_id: Text, words: Words }
pub data ListedLine { id: Text, details: Details }

pub data ScriptLine { key id: Text, details: Details, speaker: cast.Details, coverage: Coverage }

pub ScriptLine is fields.Fields

fn find(film: Film, id: Str) -> Line {
  film.lines.get(id) else fail calls.not_found("That line has been cut or rewritten.")
}

pub fn details_of(film: Film, user: User, id: Str) -> Details {
  line = find(film, id)
  words = if film.words.get(id) is some(stored) { state.secret(user, stored) } else { "" }
  Details { number: line.number, actor_id: line.actor_id, words }
}

export query of_scene(user: User, db: State, scene_id: Text) -> List<ScriptLine> {
  film = db.film_to_read(user)
  var script = List<ScriptLine>()
  for id in film.lines.all_with_key(it => it.scene, scene_id).keys() {
    details = details_of(film, user, id)
    speaker = cast.Details(cast.find(film, details.actor_id))
    script.push(ScriptLine { id, details, speaker, coverage: coverage.of_line(film, id) })
  }

  script.sorted_by(line => line.details.number)
}

// `numbers` is as the producer typed it, such as "1-4, 7".
export mutation add(
  edit db: State,
  edit tx: Tx,
  scene_id: Text,
  actor_id: Text,
  numbers: Caption,
  words: Words,
) {
  edit film = db.film_to_change(tx, :plan)
  listed = line_numbers.parse(numbers)
    else fail calls.invalid("Enter line numbers, such as 3 or 1-4, 7.", field: "numbers")

  if listed.size > 1 and not words.is_blank() {
    fail calls.invalid("Words go with one line at a time.", field: "words")
  }

  add_all(edit film, edit tx, scene_id, listed.map(number => Details { number, actor_id, words }))
}

spec fn has_line(film: Film, scene_id: Str, details: Details) -> Bool {
  any id: Text {
    film.lines.row(id) == Line { scene_id, actor_id: details.actor_id, number: details.number }
  }
}

spec fn rewords_nothing(before: Film, after: Film) -> Bool {
  every id: Text {
    if before.words.row(id) is not none { identical(after.words.row(id), before.words.row(id)) }
  }
}

// Whether no revision has gone down, and each line that's new or gone has raised its actor's.
spec fn counts_new_and_gone(before: Film, after: Film) -> Bool {
  (every actor_id: Text {
    after.line_revision(actor_id) >= before.line_revision(actor_id)
  })
    and every id: Text {
      is_same = after.lines.row(id) == before.lines.row(id)
        and identical(after.words.row(id), before.words.row(id))
      if not is_same and (before.lines.row(id) else after.lines.row(id)) is some(line) {
        after.line_revision(line.actor_id) > before.line_revision(line.actor_id)
      }
    }
}

pub fn add_all(edit film: Film, edit tx: Tx, scene_id: Str, added: [Details]) {
  claim if succeeds {
    every details in added { has_line(film, scene_id, details) }
  }

  scene = scenes.find(film, scene_id)
  if added.size > max_added_at_once {
    fail calls.invalid("Add at most {max_added_at_once} lines at a time.")
  }

  for done, details in added {
    invariant every earlier in added[..done] { has_line(film, scene_id, earlier) }

    // The lines that were there are left alone, which shows that each keeps its speaker.
    invariant every id: Text {
      if (old film).lines.row(id) is some(line) { film.lines.row(id) == line }
    }

    invariant rewords_nothing(old film, film)
    invariant counts_new_and_gone(old film, film)

    check_number_is_free(film, scene_id, details.number)
    insert(edit film, tx.new_id(), scene_id, details)
  }

  numbers = line_numbers.describe(added.map(details => details.number))
  history.record(edit film, edit tx, "added {numbers} to scene {scene.number}")
}

fn check_number_is_free(film: Film, scene_id: Str, number: Number) {
  if film.lines.all_with_key(it => it.scene, scene_id).values().any(line => line.number == number) {
    fail calls.invalid("This scene already has a line {number}.")
  }
}

fn insert(edit film: Film, id: Str, scene_id: Str, details: Details) {
  _ = cast.find(film, details.actor_id)
  film.lines.insert(id, Line { scene_id, actor_id: details.actor_id, number: details.number })
  film.words.insert(id, Private(details.actor_id, details.words))
  count_change(edit film, id)
}

// Call this while the line is in the script.
fn count_change(edit film: Film, id: Str) {
  line = film.lines.get(id) else return
  film.line_revisions.put(line.actor_id, film.line_revision(line.actor_id) + 1)
}

fn remove(edit film: Film, id: Str) {
  count_change(edit film, id)
  film.lines.remove(id)
  film.words.remove(id)
}

// Whether the takes of a line stop counting when it's changed like this.
fn needs_reshoot(saved: Details, edited: Details, is_correction: Bool) -> Bool {
  is_rewritten = edited.words != saved.words and not saved.words.is_blank() and not is_correction
  is_rewritten or edited.actor_id != saved.actor_id
}

// `is_correction` says that the words were only listed wrongly, so the takes have the right ones.
export mutation update(
  user: User,
  edit db: State,
  edit tx: Tx,
  id: Text,
  change: Edit<Details>,
  is_correction: Bool,
) -> Details {
  edit film = db.film_to_change(tx, :plan)
  saved = details_of(film, user, id)
  edited = change.over(saved)
  if edited != saved {
    save_edit(edit film, edit tx, id, saved, edited, is_correction)
  }

  edited
}

fn save_edit(
  edit film: Film,
  edit tx: Tx,
  id: Str,
  saved: Details,
  edited: Details,
  is_correction: Bool,
) {
  // Takes refer to a line by its id, so they stop counting exactly when that's gone.
  spec has_same_words = edited.words == saved.words or saved.words.is_blank() or is_correction
  claim if succeeds {
    (film.lines.row(id) is not none) == (has_same_words and edited.actor_id == saved.actor_id)
  }

  // Either way there's still a line to wait for, or its actor could go home without it.
  claim if succeeds and (old film).lines.row(id) is some(line) and line.actor_id == saved.actor_id {
    has_line(film, line.scene_id, edited)
  }

  scene_id = copy find(film, id).scene_id
  if edited.number != saved.number { check_number_is_free(film, scene_id, edited.number) }

  name = "line {edited.number} of scene {scenes.find(film, scene_id).number}"
  if needs_reshoot(saved, edited, is_correction) {
    new_id = tx.new_id()
    insert(edit film, new_id, scene_id, edited)
    remove(edit film, id)
    history.record(edit film, edit tx, "rewrote {name}")
    prove film.lines.row(new_id)
      == Line { scene_id, actor_id: edited.actor_id, number: edited.number }
  } else {
    _ = film.lines.update(id, line => line.number = edited.number)
    before = film.words.get(id) else panic("every line is given its words")
    after = Private(saved.actor_id, edited.words)
    film.words.put(id, after)
    count_change(edit film, id)
    rewording = if before == after { none } else { some(Rewording { line_id: id, before, after }) }
    history.record(edit film, edit tx, "corrected {name}", rewording: rewording)
  }
}

// Cuts some of one scene's lines.
export mutation cut(user: User, edit db: State, edit tx: Tx, seen: Seen<List<ListedLine>>) {
  edit film = db.film_to_change(tx, :plan)
  first = seen.value.first() else return
  scene_id = copy find(film, first.id).scene_id
  saved =
    seen.value.map(line => ListedLine { id: line.id, details: details_of(film, user, line.id) })
  seen.check_unchanged(saved)
  if saved.any(line => find(film, line.id).scene_id != scene_id) {
    fail calls.invalid("Cut the lines of one scene at a time.")
  }

  spec start = film
  for line in saved {
    invariant every id: Text {
      film.words.row(id) is none or identical(film.words.row(id), start.words.row(id))
    }

    invariant every id: Text {
      film.lines.row(id) is none or film.lines.row(id) == start.lines.row(id)
    }

    invariant counts_new_and_gone(start, film)

    remove(edit film, line.id)
  }

  numbers = line_numbers.describe(saved.map(line => line.details.number))
  scene = scenes.find(film, scene_id)
  history.record(edit film, edit tx, "cut {numbers} from scene {scene.number}")
}
