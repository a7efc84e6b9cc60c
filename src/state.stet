// What the server saves, and the rules that every change has to follow. Rows are held in memory,
// and each change is synced to a log on disk before the reply is sent.
part access

import calls
import server/backend { User }
import server/members
import server/saved_state { Tx }
import server/store
import ../share/entries { Name }
import ./film { Film }
import ./roles
import ./roles { Role }

pub type State {
  // By user id. Show these to others, and not email addresses.
  pub names: store.Table<Text, Name> = store.Table(),

  // This is private, so a query or a mutation can only reach it through access.stet.
  film: Film = Film {},
}

pub State is store.Tables

pub const database = saved_state.Database<State>.new()

// Users sign in with an email address that they've shown is theirs. Their session is in a cookie.
pub const store_options: saved_state.Options = saved_state.Options {
  members: members.Options {
    token_transport: :cookie,
    names: :confirmed_emails,
    top_role: Role.producer.rank(),  // so that a producer who leaves can be removed by another
  },
}

pub State is saved_state.Stored {
  keeps_members = true
  keeps_jobs = true
  staff_role = Role.producer.rank()  // The lowest rank for an export that takes `Staff`.

  // This runs after every change, and if a rule is broken, nothing is saved. Each `proved require`
  // shows that no mutation can break its rule, including any that's added later.
  fn rules(before: State, after: State, edit tx: Tx) {
    // A new table won't compile until it's listed here.
    State { names, film: Film { actors } } = after
    is_producer = tx.role == Role.producer.rank()

    only_own_name = names.all_changes(before.names, (member_id, _, _) => member_id == tx.user_id)
    tx.guard_rule("only the producer can set someone else's name", only_own_name or is_producer)

    same_cast = actors.all_changes(before.film.actors, (_, _, _) => false)
    kept_cast = tx.keeps_rule("only the producer changes the cast", is_producer or same_cast)
    proved require kept_cast
  }
}
