// What the server saves, and the rules that every change has to follow. Rows are held in memory,
// and each change is synced to a log on disk before the reply is sent.
part access
part naming
part privacy
part refusals
part rules/name_rules

import calls
import server/backend { User }
import server/members
import server/private_rows { Private }
import server/saved_state { Tx }
import server/store
import ../share/entries { Name }
import ./film { Film, Stamp }
import ./history
import ./own_part { OwnPart }
import ./release_reopening
import ./roles
import ./roles { Role }
import ./rules/changes
import ./rules/drive_rules
import ./rules/release_rules
import ./rules/schedule_rules
import ./rules/script_rules
import ./rules/sign_out_rules
import ./rules/take_rules
import ./sign_out_reopening

pub type State {
  // By user id. Show these to others, and not email addresses. Change one with `set_name`.
  pub names: store.Table<Text, Name> = store.Table(),

  // This is private, so a query or a mutation can only reach it through access.stet.
  film: Film = Film {},
}

pub State is store.Tables

pub const database = saved_state.Database<State>.new()

// Users sign in with an email address that they've shown is theirs. Their session is in a cookie.
pub const store_options: saved_state.Options = saved_state.Options {
  members: members.Options {
    token_transport: :cookie,
    names: :confirmed_emails,
    top_role: Role.producer.rank(),  // so that a producer who leaves can be removed by another
  },
}

pub State is saved_state.Stored {
  keeps_members = true
  keeps_jobs = true
  staff_role = Role.producer.rank()  // The lowest rank for an export that takes `Staff`.

  // This runs at the end of every change, just before the rules.
  fn add_to_change(before: State, edit after: State, edit tx: Tx) {
    cause = history.last_recorded(before.film, after.film) else "made a change"
    release_reopening.reopen_pending(edit after.film, edit tx, cause)
    sign_out_reopening.reopen_pending(edit after.film, edit tx, cause)
  }

  // The rules that the app is for. A new build also tests them on the rows that it starts with.
  fn invariants(_before: State, after: State, edit checks: saved_state.Checks) {
    kept_covered = checks.keeps_rule(
      "nobody has a signed release while one of their lines is uncovered",
      release_reopening.pending(after.film).is_empty(),
    )
    proved require kept_covered

    kept_none_due = checks.keeps_rule(
      "nobody is signed out while one of their lines is due",
      sign_out_reopening.pending(after.film).is_empty(),
    )
    proved require kept_none_due
  }

  // This runs after every change, and if a rule is broken, nothing is saved. Each subject's rules
  // have a file in rules/, and the one on the history, which they all rely on, is here. Each
  // `proved require` shows that no mutation can break its rule, including any that's added later.
  fn rules(before: State, after: State, edit tx: Tx) {
    // A new table won't compile until it's listed here. Give it a rule too.
    State { names: _, film: _ } = after
    Film {
      title: _,
      actors: _,
      accounts: _,
      scenes: _,
      lines: _,
      words: _,
      drives: _,
      takes: _,
      reasons: _,
      signatures: _,
      history: _,
      former_names: _,
      days: _,
      current_day_id: _,
      day_revision: _,
      sign_outs: _,
      sign_out_flags: _,
      line_revisions: _,
    } = after.film

    check_names(before, after, edit tx)
    script_rules.check(before.film, after.film, edit tx)
    schedule_rules.check(before.film, after.film, edit tx)
    drive_rules.check(before.film, after.film, edit tx)
    take_rules.check(before.film, after.film, edit tx)
    release_rules.check(before.film, after.film, edit tx)
    sign_out_rules.check(before.film, after.film, edit tx)

    // Keep a rule here. With no `proved require` of its own, this function would have to prove
    // those in rules/ itself, and couldn't pass them on to each mutation.
    caller = changes.caller(after.film, tx)
    only_adds = after.film.history.all_changes(before.film.history, (_, old_event, new_event) => {
      old_event is none and new_event?.stamp == caller
    })

    kept_history = tx.keeps_rule("the history only grows, in the caller's own name", only_adds)
    proved require kept_history
  }
}
