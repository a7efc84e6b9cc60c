// Signing in, and a user's own account.
import calls { Edit }
import server/backend { Password, Session, Tx, User }
import ../share/entries { Name }
import ./film { Stamp }
import ./roles
import ./roles { Role }
import ./state { database, Right, State }

pub fn name_of(db: State, user_id: Str) -> Text { db.names.get(user_id) else "" }

pub data Byline { name: Text, at: Moment }

pub fn byline(db: State, stamp: Stamp) -> Byline {
  Byline { name: db.name_on(stamp), at: stamp.at }
}

pub data Me { name: Name, role: Role, rights: List<Right> }

export query me(user: User, db: State) -> Me {
  Me { name: own_name(db, user), role: roles.with_rank(user.role), rights: state.rights_of(user) }
}

fn own_name(db: State, user: User) -> Name {
  db.names.get(user.id) else panic("every account is given a name")
}

// The first producer's account comes from the server's settings, which don't say who they are.
export mutation rename(user: User, edit db: State, edit tx: Tx, name: Edit<Name>) -> Name {
  new_name = name.over(own_name(db, user))
  db.set_name(edit tx, tx.user_id, new_name)
  new_name
}

// A script is a secret, so the producer invites everyone. The page never calls this, and it's only
// here to tell anyone who does why they can't join.
export mutation join(
  edit session: Session,
  name: Name,
  email: Text,
  password: Password,
  code: Text?,
) by anyone {
  safe to repeat

  _ = (session, name, email, password, code)  // The call keeps its fields.
  fail calls.forbidden("You need an invitation to join.")
}

export mutation sign_in(edit session: Session, email: Text, password: Password) by anyone {
  safe to repeat

  backend.sign_in(edit session, email, password, database)
}

export mutation change_password(
  edit session: Session,
  user: User,
  old_password: Password,
  new_password: Password,
) {
  backend.change_password(edit session, user, old_password, new_password, database, (_, _) => {})
}
