// Presses that reach the server after someone else's change.
import server/scenarios
import ./board
import ./main { play }
import ./on_set { Shoot, one_take }
import ./people { invited }
import ./copies

with scenarios

// What Ngozi's one line is waiting for.
fn progress(shoot: Shoot) -> Text {
  Text(shoot.unit.lines_of(shoot.scene)[0].coverage.overall().label)
}

test "a late “It's on Blue” doesn't bring back a copy that was removed" {
  play(() => {
    ((shoot, id), (femi, _)) = (one_take(), invited("Femi", :crew))
    late = shoot.copying([id], shoot.blue)
    femi.send(shoot.copying([id], shoot.blue))
    femi.send(Server.copies.remove(id, shoot.blue))
    expect shoot.unit.crew.send(late) fails e and e.message.contains("Look again")
    expect progress(shoot) == "To back up"

    shoot.add_copy(id, shoot.blue)
    expect shoot.stages().0 == :ready
  })
}

test "a late copy is saved after other changes, and is no error if it's there already" {
  play(() => {
    ((shoot, id), (femi, _)) = (one_take(), invited("Femi", :crew))
    (late, green) = (shoot.copying([id], shoot.blue), shoot.unit.add_drive("Green"))
    femi.send(shoot.copying([id], green))
    shoot.judge(id, :sound, none)
    shoot.judge(id, :sound, :accepted)
    if each(false, true) { femi.send(shoot.copying([id], shoot.blue)) }
    shoot.unit.crew.send(late)
    expect shoot.card(id).drives.map(it => Text(it.details.label)) == ["Red", "Green", "Blue"]
  })
}

test "a late “It's been found” doesn't bring back a drive that was lost again" {
  play(() => {
    ((shoot, id), (femi, _)) = (one_take(), invited("Femi", :crew))
    shoot.add_copy(id, shoot.blue)
    shoot.unit.set_lost(shoot.blue, true)
    late = shoot.unit.reporting(shoot.blue, false)
    for is_lost in [false, true] { femi.send(shoot.unit.reporting(shoot.blue, is_lost)) }
    expect shoot.unit.crew.send(late) fails e and e.message.contains("Look again")
    expect shoot.unit.drive(shoot.blue).is_lost
  })
}

test "a late Accept doesn't bring back an acceptance that was cleared" {
  play(() => {
    (shoot, id) = one_take()
    shoot.judge(id, :sound, none)
    late = shoot.judging(id, :sound, :accepted)
    shoot.judge(id, :sound, :accepted)
    shoot.judge(id, :sound, none)
    expect shoot.unit.director.send(late) fails e and e.message.contains("Look again")
    expect progress(shoot) == "To judge"
  })
}
