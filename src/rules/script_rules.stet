// What protects the cast and the script.
import server/saved_state { Tx }
import ../film { Film, History, Rewording }
import ../roles
import ./changes

pub fn check(before: Film, after: Film, edit tx: Tx) {
  role = roles.with_rank(tx.role)

  kept_script = tx.keeps_rule(
    "only the producer changes the cast and the script",
    role is :producer or leaves_script(before, after),
  )
  proved require kept_script

  kept_actors = tx.keeps_rule(
    "no actor is given another's name",
    changes.keeps_names_apart(before.actors, after.actors, actor => actor.name),
  )
  proved require kept_actors

  kept_links = tx.keeps_rule(
    "each change to an account's link to the cast has an entry in the history",
    records_links(before, after),
  )
  proved require kept_links

  kept_speakers =
    tx.keeps_rule("a line keeps its speaker and its scene", leaves_speakers(before, after))
  proved require kept_speakers

  kept_line_revisions = tx.keeps_rule(
    "an actor's revision goes up with each change to their lines, and never goes down",
    counts_changes_to_lines(before, after),
  )
  proved require kept_line_revisions

  kept_record = tx.keeps_rule(
    "each change to a line has an entry in the history",
    changes.has_new_entry(before, after) or leaves_lines(before, after),
  )
  proved require kept_record

  kept_wordings = tx.keeps_rule(
    "when a line's words change and it keeps its takes, the history has both wordings",
    records_rewordings(before, after),
  )
  proved require kept_wordings
}

pub fn leaves_script(before: Film, after: Film) -> Bool {
  after.title == before.title
    and after.actors.all_changes(before.actors, (_, _, _) => false)
    and after.accounts.all_changes(before.accounts, (_, _, _) => false)
    and after.scenes.all_changes(before.scenes, (_, _, _) => false)
    and leaves_lines(before, after)
}

fn leaves_lines(before: Film, after: Film) -> Bool {
  after.lines.all_changes(before.lines, (_, _, _) => false)
    and after.words.all_changes(before.words, (_, _, _) => false)
}

fn records_links(before: Film, after: Film) -> Bool {
  changes.has_new_entry(before, after)
    or after.accounts.all_changes(before.accounts, (_, _, _) => false)
}

fn leaves_speakers(before: Film, after: Film) -> Bool {
  after.lines.all_changes(before.lines, (_, old_line, new_line) => {
    (some(earlier), some(later)) = (old_line, new_line) else return true
    earlier.actor_id == later.actor_id and earlier.scene_id == later.scene_id
  })
}

fn counts_changes_to_lines(before: Film, after: Film) -> Bool {
  after.line_revisions.all_changes(
    before.line_revisions,
    (_, was, now) => (now else 0) >= (was else 0),
  )
    and after.lines.all_changes(before.lines, (id, _, _) => counts_line(before, after, id))
    and after.words.all_changes(before.words, (id, _, _) => counts_line(before, after, id))
}

fn counts_line(before: Film, after: Film, id: Str) -> Bool {
  line = before.lines.get(id) else after.lines.get(id) else return true
  after.line_revision(line.actor_id) > before.line_revision(line.actor_id)
}

// A line keeps its takes for as long as it keeps its id.
fn records_rewordings(before: Film, after: Film) -> Bool {
  after.words.all_changes(before.words, (line_id, old_words, new_words) => {
    (some(earlier), some(later)) = (old_words, new_words) else return true
    has_new_rewording(before.history, after.history, Rewording {
      line_id,
      before: earlier,
      after: later,
    })
  })
}

fn has_new_rewording(before: History, after: History, rewording: Rewording) -> Bool {
  claim result == any id: Text {
    before.row(id) is none and after.row(id)?.rewording == rewording
  }

  ids = after.all_with_key(it => it.reworded, rewording.line_id).keys()
  prove every id: Text {
    ids.has(id) == (after.row(id)?.rewording?.line_id == rewording.line_id)
  }

  ids.any(id => not before.has(id) and after.get(id)?.rewording == rewording)
}
