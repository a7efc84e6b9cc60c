// Whatever people tell apart by reading it has to read differently.
import unicode
import server/scenarios
import ./main { play }
import ./on_set { accepted_two_hander, Unit }
import ./pasting

with scenarios

// One of Unicode's invisible characters, and where it goes.
data Smudge { range: u8, offset: u8, place: u8 }

fn Smudge.over(self, text: Str) -> Text {
  ends = unicode.property_ranges("Default_Ignorable_Code_Point") else never
  start = Int(@range) % (ends.size / 2) * 2
  mark = Char.of(u32(min(ends[start] + @offset, ends[start + 1]))) else never
  at = Int(@place) % (text.size + 1)
  "{text[..at]}{mark}{text[at..]}"
}

test "nothing invisible makes a second drive, scene or actor, or picks between two actors" (
  smudges: [Smudge; 4],
) {
  play(() => {
    unit = Unit()
    (scene, _, _) = (unit.add_scene("12A"), unit.add_drive("Red"), unit.add_actor("Ngozi"))
    for i, smudge in smudges {
      expect unit.add_drive(smudge.over("Red")) fails e and e.message.contains("already a drive")
      expect unit.add_scene(smudge.over("12A")) fails e and e.message.contains("already a scene")
      expect unit.add_actor(smudge.over("Ngozi")) fails e and e.message.contains("already an actor")

      twin = "Twin {i}"
      _ = (
        unit.add_actor("Taiwo {i}", character: twin),
        unit.add_actor("Kehinde {i}", character: smudge.over(twin)),
      )
      expect unit.producer.send(Server.pasting.add(scene, "{twin}: Hello")) fails e
        and e.message.contains("fits more than one actor")
    }
  })
}

test "a space inside makes another scene or speaker, but not another actor or drive" {
  play(() => {
    (shoot, _) = accepted_two_hander()
    unit = shoot.unit
    mama_put = unit.add_actor("Mama Put")
    expect unit.add_actor("MamaPut") fails e and e.message.contains("already an actor")
    expect unit.add_drive("R e d") fails e and e.message == "There's already a drive called Red."

    _ = (unit.add_scene("4A"), unit.add_scene("4 A"))
    expect unit.add_scene("4a") fails e and e.message == "There's already a scene 4A."

    expect unit.producer.send(Server.pasting.add(shoot.scene, "MAMAPUT: Rice?")) fails e
      and e.message.starts_with("Nobody in the cast is called “MAMAPUT”.")
    unit.producer.send(Server.pasting.add(shoot.scene, "mama put: Rice?"))
    expect shoot.line(3).details.actor_id == mama_put
  })
}
