// What people are called. A record keeps the name that its maker had at the time, so that nobody
// can put what they did in someone else's name by changing their own.
part of state

// Every former name is kept for good, and even an actor may change theirs.
const max_renamings = 100

pub fn State.name_on(self, stamp: Stamp) -> Text {
  @film.former_names_of(stamp.by).get(stamp.renamings) else @names.get(stamp.by) else ""
}

// Gives someone their first name, or a new one.
pub fn State.set_name(edit self, edit tx: Tx, user_id: Str, name: Name) {
  if user_id != tx.user_id { permit(tx.role, :plan) }
  earlier = @names.get(user_id)
  @names.put(user_id, name)
  if earlier is some(former) and former != name {
    if @film.former_names_of(user_id).size >= max_renamings {
      fail calls.invalid("A name can only be changed {max_renamings} times.")
    }

    @film.former_names.put(user_id, @film.former_names_of(user_id) + [former])
    whose = if user_id == tx.user_id { "their name" } else { "the name on an account" }
    history.record(edit @film, edit tx, "changed {whose} from {former} to {name}")
  }
}

// Whether each name that a change replaced was added to its owner's former names, and nothing else
// happened to those.
fn keeps_former_names(before: State, after: State) -> Bool {
  after.names.all_changes(before.names, (user_id, earlier, _) => {
    earlier is none or has_retired_name(before, after, user_id)
  })
    and after.film.former_names.all_changes(before.film.former_names, (user_id, _, _) => {
      has_retired_name(before, after, user_id)
    })
}

fn has_retired_name(before: State, after: State, user_id: Str) -> Bool {
  name = before.names.get(user_id) else return false
  after.film.former_names_of(user_id) == before.film.former_names_of(user_id) + [name]
    and changes.has_new_entry(before.film, after.film)
}

// What that rule is for: any stamp that could have been made so far still shows the same name.
spec fn shows_same_names(before: State, after: State) -> Bool {
  every stamp: Stamp {
    if before.names.row(stamp.by) is not none
        and stamp.renamings <= before.film.former_names_of(stamp.by).size {
      after.name_on(stamp) == before.name_on(stamp)
    }
  }
}
