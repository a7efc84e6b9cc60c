// What people are called. A record keeps the name that its maker had at the time, so that nobody
// can put what they did in someone else's name by changing their own.
part of state

// Every former name is kept for good, and even an actor may change theirs.
const max_renamings = 100

pub fn State.name_on(self, stamp: Stamp) -> Text {
  @film.former_names_of(stamp.by).get(stamp.renamings) else @names.get(stamp.by) else ""
}

// Gives someone their first name, or a new one.
pub fn State.set_name(edit self, edit tx: Tx, user_id: Str, name: Name) {
  if user_id != tx.user_id { permit(tx.role, :plan) }
  earlier = @names.get(user_id)
  @names.put(user_id, name)
  if earlier is some(former) and former != name {
    if @film.former_names_of(user_id).size >= max_renamings {
      fail calls.invalid("A name can only be changed {max_renamings} times.")
    }

    @film.former_names.put(user_id, @film.former_names_of(user_id) + [former])
    whose = if user_id == tx.user_id { "their name" } else { "the name on an account" }
    history.record(edit @film, edit tx, "changed {whose} from {former} to {name}")
  }
}
