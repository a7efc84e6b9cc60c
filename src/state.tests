// These tests break each rule on purpose. The mutations never do, so nothing else would notice if
// one were weakened or removed.
import ./film { Actor }

// Returns whether the rules let Ann make this edit, when she has this role.
fn is_allowed(role: Role, make_edit: fn(edit State)) -> Bool {
  before = State {}
  var after = copy before, tx = saved_state.fake_tx("ann", Moment.epoch(), role.rank())
  make_edit(edit after)
  saved_state.run_rules(before, after, edit tx)
  tx.broken_rule is none
}

test "only the producer can set someone else's name" (role: Role) {
  expect is_allowed(role, db => db.names.put("ann", "Ann"))
  expect is_allowed(role, db => db.names.put("bo", "Bo")) == (role is :producer)
}

test "only the producer changes the cast" (role: Role) {
  actor = Actor { name: "Ngozi", character: "Amara" }
  expect is_allowed(role, db => db.film.actors.put("ngozi", actor)) == (role is :producer)
}
