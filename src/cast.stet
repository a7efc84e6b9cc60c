// The actors in the film, and the accounts that are linked to them.
import calls { Edit, Seen }
import extra/text_order
import server/backend { Tx, User }
import ../share/entries { Caption, Name }
import ./film { Actor, Film }
import ./history
import ./spelling { key_without_spaces }
import ./state { State }

pub data Details { name: Name, character: Caption }
pub data CastMember { key id: Text, details: Details }

pub fn Details.new(actor: Actor) -> Details {
  Details { name: actor.name, character: actor.character }
}

pub fn find(film: Film, id: Str) -> Actor {
  film.actors.get(id) else fail calls.not_found("That actor has been removed from the cast.")
}

pub fn listed(film: Film, id: Str) -> CastMember {
  CastMember { id, details: Details(find(film, id)) }
}

// Each actor's name once, in alphabetical order.
pub fn names(film: Film, actor_ids: [Text]) -> Text {
  var found = List<Text>()
  for id in Set.of(actor_ids) { found.push(find(film, id).name) }
  found.sorted().join(", ")
}

pub fn in_order(film: Film) -> List<CastMember> {
  var all = film.actors.all().keys().map(id => listed(film, id))
  text_order.sort_by(edit all, member => member.details.name)
  all
}

export query list(user: User, db: State) -> List<CastMember> { in_order(db.film_to_read(user)) }

export mutation add(edit db: State, edit tx: Tx, details: Details) -> Text {
  edit film = db.film_to_change(tx, :plan)
  id = tx.new_id()
  check_name_is_free(film, id, details.name)
  film.actors.insert(id, Actor { name: details.name, character: details.character })
  history.record(edit film, edit tx, "added {details.name} to the cast")
  id
}

export mutation update(edit db: State, edit tx: Tx, id: Text, change: Edit<Details>) -> Details {
  edit film = db.film_to_change(tx, :plan)
  saved = Details(find(film, id))
  edited = change.over(saved)
  film.actors.put(id, Actor { name: edited.name, character: edited.character })
  if edited.name != saved.name {
    check_name_is_free(film, id, edited.name)
    history.record(edit film, edit tx, "renamed {saved.name} as {edited.name}")
  }

  edited
}

// An account is linked to one member of the cast. If its actor were listed twice, their phone would
// say that they can go once one of their parts was released.
fn check_name_is_free(film: Film, id: Str, name: Str) {
  claim succeeds == every other_id: Text {
    if other_id != id and film.actors.row(other_id) is some(other) {
      key_without_spaces(other.name) != key_without_spaces(name)
    }
  }

  for other_id, other in film.actors.all().to_map() {
    if other_id != id and key_without_spaces(other.name) == key_without_spaces(name) {
      fail calls.invalid(
        "There's already an actor called {other.name}. A second part's lines go under the same actor, and two people need different names.",
        field: "name",
      )
    }
  }
}

export mutation remove(edit db: State, edit tx: Tx, seen: Seen<CastMember>) {
  user_names = copy db.names
  edit film = db.film_to_change(tx, :plan)
  saved = listed(film, seen.value.id)
  seen.check_unchanged(saved)
  (id, name) = (saved.id, saved.details.name)
  if film.lines.count_by(it => it.actor, id) > 0 {
    fail calls.invalid("{name} still has lines. Cut them or give them to someone else first.")
  }

  if film.signatures.has(id) {
    fail calls.invalid("{name} has a signed release, so stays on the list.")
  }

  spec start = film
  for user_id, actor_id in film.accounts.all().to_map() {
    invariant identical(film, Film { ..start, accounts: film.accounts, history: film.history })
    invariant history.has_only_grown(start.history, film.history, history.stamp(film, tx))
    invariant film.history.size() >= start.history.size()
    invariant every key: Text {
      film.history.row(key)?.release == start.history.row(key)?.release
        and film.history.row(key)?.sign_out == start.history.row(key)?.sign_out
    }

    if actor_id != id { continue }
    user_name = user_names.get(user_id) else panic("every account is given a name")
    set_link(edit film, edit tx, user_id, user_name, none)
  }

  film.actors.remove(id)
  film.sign_outs.remove(id)
  history.record(edit film, edit tx, "removed {name} from the cast")
}

// Links an account to this member of the cast, or to nobody.
pub fn set_link(edit film: Film, edit tx: Tx, user_id: Str, user_name: Str, actor_id: Text?) {
  whose = "the account of {user_name}"
  what = match (film.accounts.get(user_id), actor_id) {
    (none, some(to)) => "linked {whose} to {find(film, to).name}"
    (some(from), none) => "unlinked {whose} from {find(film, from).name}"
    (some(from), some(to)) if from != to =>
      "relinked {whose} from {find(film, from).name} to {find(film, to).name}"
    else => return
  }

  if actor_id is some(id) { film.accounts.put(user_id, id) } else { film.accounts.remove(user_id) }
  history.record(edit film, edit tx, "{what} in the cast")
}
