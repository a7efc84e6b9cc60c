// What the server saves, and the rules that every change has to follow. Rows are held in memory,
// and each change is synced to a log on disk before the reply is sent.
part access

import calls
import server/backend { User }
import server/members
import server/private_rows { Private }
import server/saved_state { Tx }
import server/store
import ../share/entries { Name }
import ./coverage
import ./film { Film, Judgement }
import ./history
import ./own_part { OwnPart }
import ./reopening
import ./roles
import ./roles { Role }

pub type State {
  // By user id. Show these to others, and not email addresses.
  pub names: store.Table<Text, Name> = store.Table(),

  // This is private, so a query or a mutation can only reach it through access.stet.
  film: Film = Film {},
}

pub State is store.Tables

pub const database = saved_state.Database<State>.new()

// Users sign in with an email address that they've shown is theirs. Their session is in a cookie.
pub const store_options: saved_state.Options = saved_state.Options {
  members: members.Options {
    token_transport: :cookie,
    names: :confirmed_emails,
    top_role: Role.producer.rank(),  // so that a producer who leaves can be removed by another
  },
}

pub State is saved_state.Stored {
  keeps_members = true
  keeps_jobs = true
  staff_role = Role.producer.rank()  // The lowest rank for an export that takes `Staff`.

  // This runs at the end of every change, just before the rules.
  fn add_to_change(before: State, edit after: State, edit tx: Tx) {
    cause = history.last_recorded(before.film, after.film) else "made a change"
    reopening.reopen_uncovered(edit after.film, edit tx, cause)
  }

  // The rule that the app is for. A new build also tests it on the rows that it starts with.
  fn invariants(_before: State, after: State, edit checks: saved_state.Checks) {
    kept_covered = checks.keeps_rule(
      "nobody has a signed release while one of their lines is uncovered",
      reopening.due(after.film).is_empty(),
    )
    proved require kept_covered
  }

  // This runs after every change, and if a rule is broken, nothing is saved. Each `proved require`
  // shows that no mutation can break its rule, including any that's added later.
  fn rules(before: State, after: State, edit tx: Tx) {
    // A new table won't compile until it's listed here.
    State { names, film: now } = after
    Film {
      title,
      actors,
      accounts,
      scenes,
      lines,
      drives,
      takes,
      history: events,
      signatures,
      words,
      reasons,
    } = now

    was = before.film
    role = roles.with_rank(tx.role)

    only_own_name = names.all_changes(before.names, (member_id, _, _) => member_id == tx.user_id)
    tx.guard_rule("only the producer sets someone else's name", only_own_name or role is :producer)

    same_script = title == was.title
      and actors.all_changes(was.actors, (_, _, _) => false)
      and accounts.all_changes(was.accounts, (_, _, _) => false)
      and scenes.all_changes(was.scenes, (_, _, _) => false)
      and lines.all_changes(was.lines, (_, _, _) => false)
      and words.all_changes(was.words, (_, _, _) => false)
    kept_script = tx.keeps_rule(
      "only the producer changes the cast and the script",
      same_script or role is :producer,
    )
    proved require kept_script

    same_speakers = lines.all_changes(was.lines, (_, old_line, new_line) => {
      (some(earlier), some(later)) = (old_line, new_line) else return true
      earlier.actor_id == later.actor_id and earlier.scene_id == later.scene_id
    })

    kept_speakers = tx.keeps_rule("a line keeps its speaker and its scene", same_speakers)
    proved require kept_speakers

    same_log = takes.all_changes(was.takes, (_, _, _) => false)
      and drives.all_changes(was.drives, (_, _, _) => false)
    kept_log = tx.keeps_rule("an actor changes no take or drive", same_log or role is not :actor)
    proved require kept_log

    director_id = if role is :director { some(tx.user_id) } else { none }
    only_director = takes.all_changes(was.takes, (_, old_take, new_take) => {
      may_judge(director_id, old_take?.picture, new_take?.picture)
        and may_judge(director_id, old_take?.sound, new_take?.sound)
    })

    same_reasons = reasons.all_changes(was.reasons, (_, _, _) => false)
    kept_verdicts = tx.keeps_rule(
      "only the director judges takes, and in their own name",
      only_director and (same_reasons or role is :director),
    )
    proved require kept_verdicts

    same_slates = takes.all_changes(was.takes, (_, old_take, new_take) => {
      judged = old_take else return true
      not judged.is_judged()
        or (new_take?.slate == judged.slate and new_take?.scene_id == judged.scene_id)
    })

    kept_slates = tx.keeps_rule("what has been judged isn't changed or deleted", same_slates)
    proved require kept_slates

    only_producer = signatures.all_changes(was.signatures, (actor_id, _, signature) => {
      match signature {
        some(stamp) => role is :producer and stamp.by == tx.user_id
        none => role is :producer or coverage.has_uncovered_line(now, actor_id)
      }
    })

    kept_signatures = tx.keeps_rule(
      "only the producer signs a release, or withdraws one whose lines are covered",
      only_producer,
    )
    proved require kept_signatures

    only_added = events.all_changes(was.history, (_, old_event, new_event) => {
      old_event is none and new_event?.stamp.by == tx.user_id
    })

    kept_history = tx.keeps_rule("the history only grows, in the caller's own name", only_added)
    proved require kept_history
  }
}

// `director_id` is the caller's id if they're a director, and otherwise none.
fn may_judge(director_id: Text?, earlier: Judgement?, later: Judgement?) -> Bool {
  if later == earlier { return true }
  director_id is some(id) and (later is none or later?.stamp.by == id)
}
