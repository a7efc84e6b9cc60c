// What the server saves, and the rules that every change has to follow. Rows are held in memory,
// and each change is synced to a log on disk before the reply is sent.
part access
part naming
part privacy
part refusals

import calls
import server/backend { User }
import server/members
import server/private_rows { Private }
import server/saved_state { Tx }
import server/store
import ../share/entries { Name }
import ./changes
import ./film { Film, Stamp }
import ./history
import ./own_part { OwnPart }
import ./release_reopening
import ./roles
import ./roles { Role }
import ./sign_out_changes
import ./sign_out_reopening

pub type State {
  // By user id. Show these to others, and not email addresses. Change one with `set_name`.
  pub names: store.Table<Text, Name> = store.Table(),

  // This is private, so a query or a mutation can only reach it through access.stet.
  film: Film = Film {},
}

pub State is store.Tables

pub const database = saved_state.Database<State>.new()

// Users sign in with an email address that they've shown is theirs. Their session is in a cookie.
pub const store_options: saved_state.Options = saved_state.Options {
  members: members.Options {
    token_transport: :cookie,
    names: :confirmed_emails,
    top_role: Role.producer.rank(),  // so that a producer who leaves can be removed by another
  },
}

pub State is saved_state.Stored {
  keeps_members = true
  keeps_jobs = true
  staff_role = Role.producer.rank()  // The lowest rank for an export that takes `Staff`.

  // This runs at the end of every change, just before the rules.
  fn add_to_change(before: State, edit after: State, edit tx: Tx) {
    cause = history.last_recorded(before.film, after.film) else "made a change"
    release_reopening.reopen_pending(edit after.film, edit tx, cause)
    sign_out_reopening.reopen_pending(edit after.film, edit tx, cause)
  }

  // The rules that the app is for. A new build also tests them on the rows that it starts with.
  fn invariants(_before: State, after: State, edit checks: saved_state.Checks) {
    kept_covered = checks.keeps_rule(
      "nobody has a signed release while one of their lines is uncovered",
      release_reopening.pending(after.film).is_empty(),
    )
    proved require kept_covered

    kept_none_due = checks.keeps_rule(
      "nobody is signed out while one of their lines is due",
      sign_out_reopening.pending(after.film).is_empty(),
    )
    proved require kept_none_due
  }

  // This runs after every change, and if a rule is broken, nothing is saved. Each `proved require`
  // shows that no mutation can break its rule, including any that's added later.
  fn rules(before: State, after: State, edit tx: Tx) {
    // A new table won't compile until it's listed here. Give it a rule below too.
    State { names, film: now } = after
    Film {
      title: _,
      actors: _,
      accounts: _,
      scenes: _,
      lines: _,
      words: _,
      drives: _,
      takes: _,
      reasons: _,
      signatures: _,
      history: _,
      former_names: _,
      days: _,
      current_day_id: _,
      day_revision: _,
      sign_outs: _,
      sign_out_flags: _,
      line_revisions: _,
    } = now

    was = before.film
    role = roles.with_rank(tx.role)
    caller = Stamp { by: tx.user_id, at: tx.now, renamings: now.former_names_of(tx.user_id).size }
    director = if role is :director { some(caller) } else { none }
    producer = if role is :producer { some(caller) } else { none }

    only_own_name = names.all_changes(before.names, (member_id, _, _) => member_id == tx.user_id)
    kept_own_name = tx.keeps_rule(
      "only the producer sets someone else's name",
      only_own_name or role is :producer,
    )
    proved require kept_own_name

    kept_names = tx.keeps_rule(
      "a name that's replaced is kept, and the history has an entry for it",
      keeps_former_names(before, after),
    )
    proved require kept_names
    if not tx.skips_proof {
      proved require shows_same_names(before, after)
    }

    kept_names_few = tx.keeps_rule(
      "nobody's former names grow without limit",
      now.former_names.all_changes(was.former_names, (_, _, former) => {
        (former?.size else 0) <= max_renamings
      }),
    )
    proved require kept_names_few

    kept_script = tx.keeps_rule(
      "only the producer changes the cast and the script",
      role is :producer or changes.leaves_script(was, now),
    )
    proved require kept_script

    kept_actors =
      tx.keeps_rule("no actor is given another's name", changes.keeps_actors_apart(was, now))
    proved require kept_actors

    kept_schedule = tx.keeps_rule(
      "only the producer changes the schedule, and each change has an entry in the history",
      changes.leaves_schedule(was, now) or (role is :producer and changes.has_new_entry(was, now)),
    )
    proved require kept_schedule

    kept_dates =
      tx.keeps_rule("no day is given another's date", changes.keeps_dates_apart(was, now))
    proved require kept_dates

    kept_current_day = tx.keeps_rule(
      "the current day is in the schedule, keeps its date, and has its changes counted",
      changes.keeps_current_day(was, now),
    )
    proved require kept_current_day

    kept_speakers =
      tx.keeps_rule("a line keeps its speaker and its scene", changes.leaves_speakers(was, now))
    proved require kept_speakers

    kept_line_revisions = tx.keeps_rule(
      "an actor's revision goes up with each change to their lines, and never goes down",
      changes.counts_changes_to_lines(was, now),
    )
    proved require kept_line_revisions

    kept_log = tx.keeps_rule(
      "an actor changes no take or drive",
      role is not :actor or changes.leaves_takes_and_drives(was, now),
    )
    proved require kept_log

    kept_losses = tx.keeps_rule(
      "a drive is only lost or found on the record, and never as part of an edit",
      changes.reports_lost_and_found(was, now),
    )
    proved require kept_losses

    kept_revisions = tx.keeps_rule(
      "a revision goes up exactly when its copy, its drive's loss or its verdict changes",
      changes.counts_losses(was, now) and changes.counts_verdicts_and_copies(was, now),
    )
    proved require kept_revisions

    kept_labels =
      tx.keeps_rule("no drive is given another's label", changes.keeps_labels_apart(was, now))
    proved require kept_labels

    kept_copies = tx.keeps_rule(
      "a take is only copied to a drive that's listed and isn't lost",
      changes.copies_to_working_drives(was, now),
    )
    proved require kept_copies

    kept_loggers = tx.keeps_rule(
      "a take is logged in the caller's own name, and keeps it",
      changes.keeps_who_logged(was, now, caller),
    )
    proved require kept_loggers

    kept_verdicts = tx.keeps_rule(
      "only the director judges takes, and in their own name",
      changes.is_judged_only_by(was, now, director),
    )
    proved require kept_verdicts

    kept_slates = tx.keeps_rule(
      "what has been judged isn't changed or deleted",
      changes.leaves_judged_slates(was, now),
    )
    proved require kept_slates
    if not tx.skips_proof {
      proved require changes.spreads_no_verdict(was, now)
    }

    kept_signatures = tx.keeps_rule(
      "only the producer signs a release, or withdraws one whose lines are covered",
      changes.is_signed_only_by(was, now, producer),
    )
    proved require kept_signatures

    kept_signing_apart = tx.keeps_rule(
      "a change that signs a release does nothing else",
      changes.signs_by_itself(was, now),
    )
    proved require kept_signing_apart

    kept_speaking_parts = tx.keeps_rule(
      "an actor who has no lines isn't signed for",
      changes.signs_only_for_speakers(was, now),
    )
    proved require kept_speaking_parts

    kept_steps = tx.keeps_rule(
      "each signing, withdrawal and reopening is in the history",
      changes.records_each_step(was, now),
    )
    proved require kept_steps

    kept_true_steps = tx.keeps_rule(
      "the history has no signing, withdrawal or reopening that didn't happen",
      changes.records_only_true_steps(was, now, producer),
    )
    proved require kept_true_steps

    kept_sign_outs = tx.keeps_rule(
      "only the producer signs someone out, or ends a sign-out while nothing is due",
      sign_out_changes.is_made_only_by(was, now, producer),
    )
    proved require kept_sign_outs

    kept_signing_out_apart = tx.keeps_rule(
      "a change that signs someone out leaves the script, the schedule and the takes",
      sign_out_changes.is_made_by_itself(was, now),
    )
    proved require kept_signing_out_apart

    kept_sign_outs_fitting = tx.keeps_rule(
      "a sign-out is for a current day, and an unreleased actor who has lines",
      sign_out_changes.is_made_only_for_the_unreleased(was, now),
    )
    proved require kept_sign_outs_fitting

    kept_sign_outs_ending = tx.keeps_rule(
      "another current day ends every sign-out and flag, and a release ends its actor's",
      sign_out_changes.ends_with_day_or_release(was, now),
    )
    proved require kept_sign_outs_ending

    kept_sign_out_steps = tx.keeps_rule(
      "each sign-out, and its withdrawal or reopening, is in the history",
      sign_out_changes.records_each_step(was, now),
    )
    proved require kept_sign_out_steps

    kept_true_sign_out_steps = tx.keeps_rule(
      "the history has no step of a sign-out that didn't happen",
      sign_out_changes.records_only_true_steps(was, now, producer),
    )
    proved require kept_true_sign_out_steps

    kept_flags = tx.keeps_rule(
      "only a reopened sign-out is flagged, and stays so that day while a line is due",
      sign_out_changes.keeps_flags(was, now),
    )
    proved require kept_flags

    kept_record = tx.keeps_rule(
      "each change to a line or a take has an entry in the history",
      changes.records_lines_and_takes(was, now),
    )
    proved require kept_record

    kept_wordings = tx.keeps_rule(
      "when a line's words change and it keeps its takes, the history has both wordings",
      changes.records_rewordings(was, now),
    )
    proved require kept_wordings

    kept_links = tx.keeps_rule(
      "each change to an account's link to the cast has an entry in the history",
      changes.records_links(was, now),
    )
    proved require kept_links

    kept_history = tx.keeps_rule(
      "the history only grows, in the caller's own name",
      changes.only_adds_history(was, now, caller),
    )
    proved require kept_history
  }
}
