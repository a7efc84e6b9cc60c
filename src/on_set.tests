// The people and the steps that the tests share.
import calls { Edit }
import server/scenarios { TestClient }
import ./account { signed_in }
import ./cast
import ./drives
import ./lines { ScriptLine }
import ./people { invited }
import ./scenes

// Funke is the producer, Kemi the director, and Tunde is on the crew.
pub data Unit { producer: TestClient, director: TestClient, crew: TestClient }

pub fn Unit.new() -> Unit {
  producer = signed_in("producer")
  _ = producer.send(Server.account.rename(Edit.of("Producer", "Funke")))
  Unit { producer, director: invited("Kemi", :director).0, crew: invited("Tunde", :crew).0 }
}

pub fn Unit.add_scene(self, number: Str, heading: Str = "") -> Text {
  @producer.send(Server.scenes.add(scenes.Details { number, heading }))
}

pub fn Unit.add_actor(self, name: Str, character: Str = "") -> Text {
  @producer.send(Server.cast.add(cast.Details { name, character }))
}

pub fn Unit.add_lines(self, scene_id: Str, actor_id: Str, numbers: Str, words: Str = "") {
  @producer.send(Server.lines.add(scene_id, actor_id, numbers, words))
}

pub fn Unit.lines_of(self, scene_id: Str) -> List<ScriptLine> {
  @crew.send(Server.lines.of_scene(scene_id))
}

pub fn Unit.add_drive(self, label: Str, kept_by: Str = "") -> Text {
  @crew.send(Server.drives.add(drives.Details { label, kept_by }))
}
