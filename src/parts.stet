// An actor's part: all the lines that they speak, across the scenes.
import fields
import extra/text_order
import server/backend { User }
import ../share/entries { Number }
import ../share/progress { Coverage }
import ../share/tracks { Track }
import ./coverage
import ./film { Film }
import ./lines
import ./scenes
import ./state { State }
import ./takes

pub data PartLine { id: Text, scene_id: Text, scene: Text, number: Number, coverage: Coverage }

// In the script's order.
pub fn lines_of(film: Film, actor_id: Str) -> List<PartLine> {
  claim if succeeds {
    every line_id: Text {
      (any line in result { line.id == line_id }) == (film.lines.row(line_id)?.actor_id == actor_id)
    }
  }

  claim if succeeds {
    every line in result {
      line.coverage.is_covered() == coverage.is_covered(film, line.id)
    }
  }

  var part = List<PartLine>()
  for (id, line) in film.lines.all_with_key(it => it.actor, actor_id).to_list() {
    part.push(PartLine {
      id,
      scene_id: line.scene_id,
      scene: scenes.find(film, line.scene_id).number,
      number: line.number,
      coverage: coverage.of_line(film, id),
    })
  }

  part.sorted_by(line => (text_order.sort_key(line.scene), line.scene_id, line.number))
}

pub data TakeLink { id: Text, name: Text }

// A line, with the takes that make its picture and its sound usable.
pub data Evidence {
  key id: Text,
  line: PartLine,
  words: Text,
  picture: TakeLink?,
  sound: TakeLink?,
}

pub Evidence is fields.Fields

export query evidence(user: User, db: State, actor_id: Text) -> List<Evidence> {
  film = db.film_to_read(user)
  lines_of(film, actor_id).map(line => Evidence {
    id: line.id,
    line,
    words: lines.details_of(film, user, line.id).words,
    picture: latest_usable(film, line.id, :picture),
    sound: latest_usable(film, line.id, :sound),
  })
}

fn latest_usable(film: Film, line_id: Str, track: Track) -> TakeLink? {
  all = film.takes.all_with_key(it => it.line, line_id).to_list()
  (id, logged) = try all.last_where(((_, it)) => coverage.of_take(film, it, track) is :usable)
  TakeLink { id, name: takes.name_of(film, logged) }
}
