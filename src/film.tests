// A small film, for the tests that need no server.

pub fn judged(verdict: Verdict, by: Str = "ann") -> Judgement {
  Judgement { verdict, stamp: Stamp { by, at: Moment.epoch() } }
}

pub fn unjudged_take(line_ids: List<Text>, drive_ids: List<Text>) -> Take {
  Take {
    scene_id: "market",
    slate: Slate { shot: 1, number: 1, recording: :both, line_ids },
    note: "",
    logged: Stamp { by: "tunde", at: Moment.epoch() },
    drive_ids,
  }
}

pub fn accepted_take(line_ids: List<Text>, drive_ids: List<Text>) -> Take {
  verdict = judged(:accepted)
  Take { ..unjudged_take(line_ids, drive_ids), picture: verdict, sound: verdict }
}

// Ngozi speaks the line "greeting", and Emeka "reply". There are no takes yet.
pub fn unshot_film() -> Film {
  var film = Film {}
  film.actors.insert("ngozi", Actor { name: "Ngozi", character: "Amara" })
  film.actors.insert("emeka", Actor { name: "Emeka", character: "Obi" })
  film.scenes.insert("market", Scene { number: "1", heading: "EXT. MARKET" })
  film.lines.insert("greeting", Line { scene_id: "market", actor_id: "ngozi", number: 1 })
  film.lines.insert("reply", Line { scene_id: "market", actor_id: "emeka", number: 2 })
  film.drives.insert("red", Drive { label: "Red", kept_by: "" })
  film.drives.insert("blue", Drive { label: "Blue", kept_by: "" })
  film.drives.insert("lost", Drive { label: "Lost", kept_by: "", is_lost: true })
  film
}
