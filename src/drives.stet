// The drives that takes are copied to.
import calls { Edit, Seen }
import extra/text_order
import server/backend { Tx, User }
import ../share/entries { Caption, DriveLabel }
import ./coverage
import ./film { Drive, Film }
import ./history
import ./revisions
import ./spelling { key_without_spaces }
import ./state { State }

pub data Details { label: DriveLabel, kept_by: Caption }
pub data ListedDrive { key id: Text, details: Details, is_lost: Bool }

// `only_copy_count` is how many takes would be gone if this drive were lost.
pub data Holdings { drive: ListedDrive, revision: Size, take_count: Int, only_copy_count: Int }

pub fn find(film: Film, id: Str) -> Drive {
  film.drives.get(id) else fail calls.not_found("That drive has been removed.")
}

pub fn find_working(film: Film, id: Str) -> Drive {
  drive = find(film, id)
  if drive.is_lost {
    fail calls.invalid("{drive.label} is lost, so nothing can be copied to it.")
  }

  drive
}

pub fn listed(film: Film, id: Str) -> ListedDrive {
  Drive { label, kept_by, is_lost, revision: _ } = find(film, id)
  ListedDrive { id, details: Details { label, kept_by }, is_lost }
}

fn in_order(film: Film) -> List<ListedDrive> {
  var all = film.drives.all().keys().map(id => listed(film, id))
  text_order.sort_by(edit all, drive => drive.details.label)
  all
}

export query list(user: User, db: State) -> List<ListedDrive> { in_order(db.film_to_read(user)) }

export query holdings(user: User, db: State) -> List<Holdings> {
  film = db.film_to_read(user)
  takes = film.takes.all().values()
  single_copies = takes.filter(logged => coverage.copies_of(film, logged) is :one)
  in_order(film).map(drive => Holdings {
    drive,
    revision: find(film, drive.id).revision,
    take_count: takes.count(logged => logged.drive_ids.has(drive.id)),
    only_copy_count: single_copies.count(it => not drive.is_lost and it.drive_ids.has(drive.id)),
  })
}

// How many takes are waiting for their first copy or their second.
export query short_count(user: User, db: State) -> Int {
  film = db.film_to_read(user)
  film.takes.all().values().count(logged => coverage.copies_of(film, logged) is :not_copied | :one)
}

export mutation add(edit db: State, edit tx: Tx, details: Details) -> Text {
  edit film = db.film_to_change(tx, :log)
  id = tx.new_id()
  check_label_is_free(film, id, details.label)
  film.drives.insert(id, Drive { label: details.label, kept_by: details.kept_by })
  history.record(edit film, edit tx, "added the drive {details.label}")
  id
}

export mutation update(edit db: State, edit tx: Tx, id: Text, change: Edit<Details>) -> Details {
  edit film = db.film_to_change(tx, :log)
  saved = listed(film, id)
  edited = change.over(saved.details)
  check_label_is_free(film, id, edited.label)
  film.drives.put(id, Drive { ..find(film, id), label: edited.label, kept_by: edited.kept_by })

  if edited.label != saved.details.label {
    history.record(
      edit film,
      edit tx,
      "relabeled the drive {saved.details.label} as {edited.label}",
    )
  }

  edited
}

// If one drive were listed twice, a single copy could count as two.
fn check_label_is_free(film: Film, id: Str, label: Str) {
  claim if succeeds {
    every other_id: Text {
      if other_id != id and film.drives.row(other_id) is some(other) {
        key_without_spaces(other.label) != key_without_spaces(label)
      }
    }
  }

  for other_id, other in film.drives.all().to_map() {
    if other_id != id and key_without_spaces(other.label) == key_without_spaces(label) {
      fail calls.invalid("There's already a drive called {other.label}.", field: "label")
    }
  }
}

// A drive that has failed, been wiped or gone missing holds no copies that count. Only finding one
// needs its latest `revision`, so that isn't part of `seen`.
export mutation set_lost(
  edit db: State,
  edit tx: Tx,
  seen: Seen<ListedDrive>,
  revision: Size,
  is_lost: Bool,
) {
  claim if succeeds {
    every id: Text {
      if (old db).saved_film().drives.row(id) is some(was)
          and was.is_lost
          and was.revision != revision {
        db.saved_film().drives.row(id) == was
      }
    }
  }

  edit film = db.film_to_change(tx, :log)
  saved = listed(film, seen.value.id)
  if not is_lost {
    revisions.check(revision, find(film, saved.id).revision, "The drive {saved.details.label}")
  }

  seen.check_unchanged(saved)
  if saved.is_lost == is_lost { return }

  _ = film.drives.update(saved.id, drive => {
    drive.is_lost = is_lost
    drive.revision += 1
  })

  news = if is_lost { "lost" } else { "found" }
  history.record(edit film, edit tx, "reported the drive {saved.details.label} {news}")
}

export mutation remove(edit db: State, edit tx: Tx, seen: Seen<ListedDrive>) {
  edit film = db.film_to_change(tx, :log)
  saved = listed(film, seen.value.id)
  seen.check_unchanged(saved)
  if film.takes.all().values().any(logged => logged.drive_ids.has(saved.id)) {
    fail calls.invalid("That drive holds copies. If it's gone, report it lost instead.")
  }

  film.drives.remove(saved.id)
  history.record(edit film, edit tx, "removed the drive {saved.details.label}")
}
