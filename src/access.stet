// Who may see and do what. State's film is private, so queries and mutations get it from these
// functions, and don't test the user themselves.
part of state

// What someone may do. To plan is to list the cast, the scenes and the lines.
pub type Right = see | plan | schedule | log | judge | sign | sign_out

table may(role: Role, right: Right) -> Bool {
  :actor    | _                                        => false
  _         | :see or :log                             => true
  :director | :judge                                   => true
  :producer | :plan or :schedule or :sign or :sign_out => true
  _         | _                                        => false
}

claim every role: Role { may(role, :judge) == (role == :director) }
claim every role: Role { may(role, :sign) == (role == :producer) }

table refusal(right: Right) -> Str {
  :see      => "That's only for the crew. Your own lines are on the first screen."
  :plan     => "Only the producer can change the cast or the script."
  :schedule => "Only the producer can change the schedule."
  :log      => "Only the crew can log takes and copies."
  :judge    => "Only the director can judge takes."
  :sign     => "Only the producer can sign or withdraw a release."
  :sign_out => "Only the producer can sign someone out, or withdraw a sign-out."
}

// The page asks this, so that it offers only what the server would allow.
pub fn rights_of(user: User) -> List<Right> {
  Right.all.filter(right => may(roles.with_rank(user.role), right))
}

fn permit(rank: Int, right: Right) {
  if not may(roles.with_rank(rank), right) { fail calls.forbidden(refusal(right)) }
}

pub fn State.film_to_read(self, user: User) -> read Film {
  from self
  claim succeeds == (roles.with_rank(user.role) != :actor)

  permit(user.role, :see)
  @film
}

pub fn State.film_to_change(self, tx: Tx, right: Right) -> edit Film fails calls.CallError {
  from self

  permit(tx.role, right)
  @film
}

// For an export's claims. Code can't call it.
pub spec fn State.saved_film(self) -> Film { @film }

// Opens a line's words or the director's reason, for anyone but an actor.
pub fn secret<T: Copy + Owned>(user: User, stored: Private<T>) -> T {
  claim if succeeds { roles.with_rank(user.role) != :actor }

  permit(user.role, :see)
  stored.read(private_rows.read_as(stored.owner)) else panic("that reader is its owner's")
}

// This is all that an actor may see. It's none if their account isn't linked to the cast.
pub fn State.part_of(self, user: User) -> OwnPart? {
  claim if succeeds and result is some(own) {
    @film.accounts.row(user.id) == own.actor.id and own_part.is_true_of(@film, own)
  }

  claim if succeeds { (result is none) == (@film.accounts.row(user.id) is none) }

  actor_id = try @film.accounts.get(user.id)
  own_part.read_with(@film, private_rows.read_as(actor_id))
}
