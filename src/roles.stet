// Each account has one role, which is saved as its rank (`user.role`). A higher rank doesn't
// include a lower one's rights, since the producer can't judge takes, so access.stet says what each
// may do.

pub type Role = actor | crew | director | producer

// The gap is for roles that are added later, since a saved rank can't change its meaning.
pub table Role.rank(self) -> Int {
  :actor    => 0
  :crew     => 1
  :director => 2
  :producer => 5
}

// A rank that no role has gets the fewest rights.
pub table with_rank(rank: Int) -> Role {
  1    => :crew
  2    => :director
  5    => :producer
  else => :actor
}

claim every role: Role { with_rank(role.rank()) == role }
