import server/scenarios
import ./main { play }
import ./on_set { Shoot, Unit }

with scenarios

test "a take has its lines and its drives once each, however they're sent" {
  play(() => {
    shoot = Shoot()
    card = shoot.card(shoot.log([3, 1, 3, 2], [shoot.red, shoot.red]))
    expect (card.name, card.lines, card.speakers) == ("4/1/1", "lines 1–3", "Emeka, Ngozi")
    expect card.drives.size == 1 and card.copies is :one and card.logged.name == "Tunde"
  })
}

test "a take can't be logged twice, with another scene's line, or onto a lost drive" {
  play(() => {
    shoot = Shoot()
    first = shoot.card(shoot.log([1], [])).details
    (crew, second) = (shoot.unit.crew, Details { ..first, number: 2 })
    expect crew.send(Server.takes.log(shoot.scene, first, [])) fails e
      and e.message == "Take 4/1/1 has already been logged."
    expect crew.send(Server.takes.log(shoot.unit.add_scene("5"), second, [])) fails e
      and e.message.starts_with("A line that you ticked")

    shoot.unit.set_lost(shoot.red, true)
    expect crew.send(Server.takes.log(shoot.scene, second, [shoot.red])) fails e
      and e.message == "Red is lost, so nothing can be copied to it."
    _ = crew.send(Server.takes.log(shoot.scene, Details { ..first, shot: 2 }, [shoot.blue]))
  })
}

test "a take is corrected and then deleted, but not from a screen that's behind" {
  play(() => {
    shoot = Shoot()
    id = shoot.log([1], [])
    (crew, logged) = (shoot.unit.crew, shoot.card(id).details)
    change = Edit.of(logged, Details { ..logged, number: 7, line_ids: shoot.line_ids([2]) })
    corrected = crew.send(Server.takes.correct(id, change))
    expect (shoot.card(id).name, shoot.card(id).lines) == ("4/1/7", "line 2")

    expect crew.send(Server.takes.delete(Seen.of(ListedTake { id, details: logged }))) fails e
      and e.code == "changed_elsewhere"
    crew.send(Server.takes.delete(Seen.of(ListedTake { id, details: corrected })))
    expect shoot.card(id) fails e and e.message == "That take has been deleted."
  })
}

test "a scene that has takes, or a drive that holds one, can't be removed" {
  play(() => {
    shoot = Shoot()
    _ = shoot.log([1], [shoot.red])
    Unit { producer, crew, .. } = shoot.unit
    scene = producer.send(Server.scenes.one(shoot.scene))
    expect producer.send(Server.scenes.remove(Seen.of(scene))) fails e
      and e.message.starts_with("This scene has takes")
    expect crew.send(Server.drives.remove(Seen.of(shoot.unit.drive(shoot.red)))) fails e
      and e.message.starts_with("That drive holds copies")
  })
}
