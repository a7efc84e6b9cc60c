import server/saved_state
import ./film { accepted_take, judged, unshot_film }

// Both releases are signed. Only the take "both" covers Ngozi, but Emeka also has one of his own.
fn released_film() -> Film {
  var film = unshot_film()
  film.takes.insert("both", accepted_take(["greeting", "reply"], ["red", "blue"]))
  film.takes.insert("emeka's", accepted_take(["reply"], ["red", "blue"]))
  for actor_id in ["emeka", "ngozi"] { film.signatures.insert(actor_id, judged(:accepted).stamp) }
  film
}

test "a rejection reopens only the release that's left with an uncovered line, and says why" {
  var film = released_film(), tx = saved_state.fake_tx("kemi", Moment.epoch())
  expect pending(film).is_empty()

  _ = film.takes.update("both", logged => logged.sound = judged(:rejected))
  reopen_pending(edit film, edit tx, "rejected it")
  expect film.signatures.all().keys() == ["emeka"]
  [event] = film.history.all().values() else never
  expect event.what == "reopened the release of Ngozi" and event.stamp.by == "kemi"
  expect event.release == ReleaseChange { actor_id: "ngozi", step: :reopened("rejected it") }
}
