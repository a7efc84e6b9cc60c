// Whether people can create their own accounts. A script is a secret, so the producer invites each.
pub const anyone_may_join = false
