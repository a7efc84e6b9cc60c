// What the rules in this folder share. Each of its other files has the rules on one subject, and
// `State.rules` gives those the film as it was before a change, and as it is after.
import server/saved_state { Tx }
import server/store
import ../film { Film, Stamp }
import ../roles
import ../roles { Role }
import ../spelling { key_without_spaces }
import ./drive_rules
import ./schedule_rules
import ./script_rules
import ./take_rules

// The stamp that has to be on whatever this change makes.
pub fn caller(after: Film, tx: Tx) -> Stamp {
  Stamp { by: tx.user_id, at: tx.now, renamings: after.former_names_of(tx.user_id).size }
}

// It's none if the caller has another role.
pub fn caller_if(role: Role, after: Film, tx: Tx) -> Stamp? {
  if roles.with_rank(tx.role) == role { some(caller(after, tx)) } else { none }
}

pub fn has_new_entry(before: Film, after: Film) -> Bool {
  after.history.size() > before.history.size()
}

pub fn is_counted(has_changed: Bool, earlier: Size, later: Size) -> Bool {
  if has_changed { later > earlier } else { later == earlier }
}

// Whether it leaves all that decides which lines are covered, and which are due.
pub fn leaves_shoot(before: Film, after: Film) -> Bool {
  script_rules.leaves_script(before, after)
    and schedule_rules.leaves_schedule(before, after)
    and take_rules.leaves_takes(before, after)
    and drive_rules.leaves_drives(before, after)
}

// An earlier build may have saved a name twice, so this only looks at names that are new.
pub fn keeps_names_apart<Row: Copy + Owned + Equal>(
  before: store.Table<Text, Row>,
  after: store.Table<Text, Row>,
  name_of: pure fn(Row) -> Text,
) -> Bool {
  after.all_changes(before, (id, old_row, new_row) => {
    name = name_of(new_row else return true)
    (old_row is some(earlier) and name_of(earlier) == name)
      or is_only_name(after, id, key_without_spaces(name), name_of)
  })
}

fn is_only_name<Row: Copy + Owned>(
  rows: store.Table<Text, Row>,
  id: Str,
  key: Str,
  name_of: pure fn(Row) -> Text,
) -> Bool {
  claim result == every other_id: Text {
    if other_id != id and rows.row(other_id) is some(other) {
      key_without_spaces(name_of(other)) != key
    }
  }

  listed = rows.all().to_list()
  prove every (other_id, other) in listed { identical(rows.row(other_id), some(other)) }
  listed.all(((other_id, other)) => other_id == id or key_without_spaces(name_of(other)) != key)
}
