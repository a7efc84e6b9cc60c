// The calls with which the producer links each actor's account to the cast. This is only a part of
// own_part so that they keep their addresses, own_part/links and own_part/link.
part of own_part

import calls
import server/backend { Tx, User }
import ./account
import ./state { State }

pub data Link { user_id: Text, actor_id: Text }

export query links(user: User, db: State) -> List<Link> {
  db.film_to_read(user).accounts
    .all()
    .map(row => Link { user_id: row.key(), actor_id: row.value() })
}

// Says which member of the cast an account belongs to, if any.
export mutation link(edit db: State, edit tx: Tx, user_id: Text, actor_id: Text?) {
  name = account.name_of(db, user_id)
  edit film = db.film_to_change(tx, :plan)
  if tx.members.get(user_id) is none { fail calls.not_found("That account has been removed.") }
  cast.set_link(edit film, edit tx, user_id, name, actor_id)
}
