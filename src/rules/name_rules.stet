// What protects people's names. It's a part of state, since the names aren't in the film.
part of state

fn check_names(before: State, after: State, edit tx: Tx) {
  role = roles.with_rank(tx.role)

  only_own_name =
    after.names.all_changes(before.names, (member_id, _, _) => member_id == tx.user_id)
  kept_own_name =
    tx.keeps_rule("only the producer sets someone else's name", only_own_name or role is :producer)
  proved require kept_own_name

  kept_names = tx.keeps_rule(
    "a name that's replaced is kept, and the history has an entry for it",
    keeps_former_names(before, after),
  )
  proved require kept_names
  if not tx.skips_proof {
    proved require shows_same_names(before, after)
  }

  kept_names_few = tx.keeps_rule(
    "nobody's former names grow without limit",
    after.film.former_names.all_changes(before.film.former_names, (_, _, former) => {
      (former?.size else 0) <= max_renamings
    }),
  )
  proved require kept_names_few
}

// Whether each name that a change replaced was added to its owner's former names, and nothing else
// happened to those.
fn keeps_former_names(before: State, after: State) -> Bool {
  after.names.all_changes(before.names, (user_id, earlier, _) => {
    earlier is none or has_retired_name(before, after, user_id)
  })
    and after.film.former_names.all_changes(before.film.former_names, (user_id, _, _) => {
      has_retired_name(before, after, user_id)
    })
}

fn has_retired_name(before: State, after: State, user_id: Str) -> Bool {
  name = before.names.get(user_id) else return false
  after.film.former_names_of(user_id) == before.film.former_names_of(user_id) + [name]
    and changes.has_new_entry(before.film, after.film)
}

// What that rule is for: any stamp that could have been made so far still shows the same name.
spec fn shows_same_names(before: State, after: State) -> Bool {
  every stamp: Stamp {
    if before.names.row(stamp.by) is not none
        and stamp.renamings <= before.film.former_names_of(stamp.by).size {
      after.name_on(stamp) == before.name_on(stamp)
    }
  }
}
