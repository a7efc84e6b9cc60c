// Every take in the film, a page at a time, since a feature has thousands.
import csv
import fields
import json
import text_search
import extra/data_table { Query, ServerPage }
import server/backend { User }
import ../share/tracks { Track }
import ./coverage { Copies }
import ./drives
import ./film { Film, Take }
import ./scenes
import ./state { State }
import ./take_cards
import ./takes

pub type Mark = accepted | rejected | unjudged | unrecorded

pub data LogRow {
  key id: Text,
  name: Text,
  lines: Text,
  speakers: Text,
  picture: Mark,
  sound: Mark,
  copies: Copies,
  drives: Text,  // the working ones
  copy_revisions: Map<Text, Size> = Map(),
  note: Text,
  logged_at: Moment,
}

pub LogRow is fields.Fields { skip copy_revisions }  // It's sent, but isn't a column.
pub LogRow is json.Json

fn mark_of(logged: Take, track: Track) -> Mark {
  if not logged.slate.recording.has(track) { return :unrecorded }
  match logged.judgement(track)?.verdict {
    some(:accepted) => :accepted
    some(:rejected) => :rejected
    none => :unjudged
  }
}

fn rows_as_logged(film: Film) -> List<LogRow> {
  film.takes.all().to_list().map(((id, logged)) => row_of(film, id, logged))
}

fn rows_in_script_order(film: Film) -> List<LogRow> {
  scenes.in_order(film).flat_map(((scene_id, _)) => {
    film.takes
      .all_with_key(it => it.scene, scene_id)
      .to_list()
      .sorted_by(((_, logged)) => (logged.slate.shot, logged.slate.number))
      .map(((id, logged)) => row_of(film, id, logged))
  })
}

fn row_of(film: Film, id: Str, logged: Take) -> LogRow {
  working =
    logged.drive_ids.map(drive_id => drives.find(film, drive_id)).filter(it => not it.is_lost)
  LogRow {
    id,
    name: takes.name_of(film, logged),
    lines: take_cards.describe_lines(film, logged),
    speakers: take_cards.speakers_in(film, logged),
    picture: mark_of(logged, :picture),
    sound: mark_of(logged, :sound),
    copies: coverage.copies_of(film, logged),
    drives: working.map(drive => Text(drive.label)).sorted().join(", "),
    copy_revisions: logged.copy_revisions,
    note: logged.note,
    logged_at: logged.logged.at,
  }
}

export query page(user: User, db: State, query: Query) -> ServerPage<LogRow> {
  film = db.film_to_read(user)
  order = query.order("-logged_at")
  var found = if order.field == "name" { rows_in_script_order(film) } else { rows_as_logged(film) }
  for word in query.search_words() {
    found.retain(
      row => text_search.contains("{row.name} {row.speakers} {row.drives} {row.note}", word)
    )
  }

  keep_checked(edit found, query.filter_values("picture"), row => row.picture.name)
  keep_checked(edit found, query.filter_values("sound"), row => row.sound.name)
  keep_checked(edit found, query.filter_values("copies"), row => row.copies.name)

  if order.is_descending { found.reverse() }
  query.page_of(found)
}

fn keep_checked(edit found: List<LogRow>, checked: [Text], value_of: fn(LogRow) -> Text) {
  if not checked.is_empty() { found.retain(row => checked.has(value_of(row))) }
}

// The whole log as CSV, in the script's order, for the editor.
export query sheet(user: User, db: State) -> Text {
  all = rows_in_script_order(db.film_to_read(user))

  // A spreadsheet would read a take such as 4/1/2 as a date, unless it's a code.
  var writer = csv.Writer.for_people(',', [:codes])
  writer.write_row(["Take", "Lines", "Cast", "Picture", "Sound", "Drives", "Note"])
  for row in all {
    LogRow { name, lines, speakers, picture, sound, drives: labels, note, .. } = row
    writer.write_row([name, lines, speakers, picture.name, sound.name, labels, note])
  }

  // The byte-order mark tells Excel that names such as Ọlá are in UTF-8.
  "\u{feff}{writer.take_text()}"
}
