import test_tabs { css }
import server/scenarios
import ./main { play }
import ./on_set { Shoot, Unit }
import ./take_cards

with scenarios

test "a take has its lines and its drives once each, however they're sent" {
  play(() => {
    shoot = Shoot()
    card = shoot.card(shoot.log([3, 1, 3, 2], [shoot.red, shoot.red]))
    expect (card.name, card.lines, card.speakers) == ("4/1/1", "lines 1–3", "Emeka, Ngozi")
    expect card.drives.size == 1 and card.copies is :one and card.logged.name == "Tunde"
  })
}

test "a take can't be logged twice, with another scene's line, or onto a lost drive" {
  play(() => {
    shoot = Shoot()
    first = shoot.card(shoot.log([1], [])).details
    (crew, second) = (shoot.unit.crew, Details { ..first, number: 2 })
    expect crew.send(Server.takes.log(shoot.scene, first, [])) fails e
      and e.message == "Take 4/1/1 has already been logged."
    expect crew.send(Server.takes.log(shoot.unit.add_scene("5"), second, [])) fails e
      and e.message.starts_with("A line that you ticked")

    shoot.unit.set_lost(shoot.red, true)
    expect crew.send(Server.takes.log(shoot.scene, second, [shoot.red])) fails e
      and e.message == "Red is lost, so nothing can be copied to it."
    _ = crew.send(Server.takes.log(shoot.scene, Details { ..first, shot: 2 }, [shoot.blue]))
  })
}

test "a take can't be corrected into another take, or given another scene's line" {
  play(() => {
    shoot = Shoot()
    (_, id, elsewhere) = (shoot.log([1], []), shoot.log([1], []), shoot.unit.add_scene("5"))
    shoot.unit.add_lines(elsewhere, shoot.emeka, "1")
    logged = shoot.card(id).details
    (edited, refusal) = each(
      (Details { ..logged, number: 1 }, "Take 4/1/1 has already been logged."),
      (
        Details { ..logged, line_ids: [shoot.unit.lines_of(elsewhere)[0].id] },
        "A line that you ticked",
      ),
    )

    expect shoot.unit.crew.send(Server.takes.correct(id, Edit.of(logged, edited))) fails e
      and e.message.starts_with(refusal)
  })
}

test "a take is corrected and then deleted, but not from a screen that's behind" {
  play(() => {
    shoot = Shoot()
    id = shoot.log([1], [])
    (crew, logged) = (shoot.unit.crew, shoot.card(id).details)
    change = Edit.of(logged, Details { ..logged, number: 7, line_ids: shoot.line_ids([2]) })
    corrected = crew.send(Server.takes.correct(id, change))
    expect (shoot.card(id).name, shoot.card(id).lines) == ("4/1/7", "line 2")

    expect crew.send(Server.takes.delete(Seen.of(ListedTake { id, details: logged }))) fails e
      and e.code == "changed_elsewhere"
    crew.send(Server.takes.delete(Seen.of(ListedTake { id, details: corrected })))
    expect shoot.card(id) fails e and e.message == "That take has been deleted."
  })
}

test "a scene that has takes, or a drive that holds one, can't be removed" {
  play(() => {
    shoot = Shoot()
    holders: List<List<Text>> = [[shoot.red], [shoot.blue, shoot.red]]
    _ = shoot.log([1], holders[each(0, 1)])
    Unit { producer, crew, .. } = shoot.unit
    scene = producer.send(Server.scenes.one(shoot.scene))
    expect producer.send(Server.scenes.remove(Seen.of(scene))) fails e
      and e.message.starts_with("This scene has takes")
    expect crew.send(Server.drives.remove(Seen.of(shoot.unit.drive(shoot.red)))) fails e
      and e.message.starts_with("That drive holds copies")
  })
}

// ## Through the page

test "the crew logs two takes, and the slate follows on" with test_tabs {
  play(() => {
    shoot = Shoot()
    tab = shoot.unit.crew.open_tab("/scenes/{shoot.scene}")
    tab.click("Log a take")
    tab.type("Shot", "2")
    for box in ["Line 3", "Line 1", "Red"] { tab.click(box) }
    tab.type("Note", "Okada passed")
    tab.click("Log the take")
    expect tab.is_visible("Okada passed")

    tab.click("Log a take")
    expect (tab.value("Shot"), tab.value("Take")) == ("2", "2") and not tab.is_checked("Line 1")
    for step in ["Same as 4/2/1", "Line 2"] { tab.click(step) }
    tab.type("Picture and sound", "Sound only")
    tab.click("Log the take")
    expect tab.texts(css(".take .slate")) == ["4/2/2", "4/2/1"]
    expect tab.texts(css(".take h3")) == ["Lines 1–3", "Lines 1, 3"]

    [first, second] = shoot.unit.crew.send(Server.take_cards.of_scene(shoot.scene)) else never
    expect first.drives.map(drive => drive.id) == [shoot.red] and second.drives.is_empty()
    expect first.details.recording is :both and second.details.recording is :sound_only
  })
}

test "the crew corrects a take's lines, and deletes it" with test_tabs {
  play(() => {
    shoot = Shoot()
    _ = shoot.log([1, 2], [])
    tab = shoot.unit.crew.open_tab("/scenes/{shoot.scene}")
    for step in ["Change take 4/1/1", "Correct the take", "Line 1", "Save"] { tab.click(step) }
    expect tab.texts(css(".take h3")) == ["Line 2"]
    tab.click("4/1/1")
    expect tab.texts(css(".words")) == ["It's only me."]

    tab.click("Open the scene")
    for step in ["Change take 4/1/1", "Delete the take", "Delete"] { tab.click(step) }
    expect tab.is_visible("Nothing has been shot for this scene yet.")
  })
}

test "the lined script draws each take through its own lines, in its own colors" with test_tabs {
  play(() => {
    shoot = Shoot()
    shoot.judge(shoot.cover([1, 3]), :sound, :rejected)
    _ = shoot.log([2, 3], [], recording: :sound_only)
    tab = shoot.unit.crew.open_tab("/scenes/{shoot.scene}")
    expect tab.texts(css(".progress"))
      == ["Usable", "To shoot", "To shoot", "To judge", "Usable", "To judge"]
    expect tab.count(css(".tramline")) == 4
    for (line, name, picture, sound) in [
      (1, "4/1/1", "usable", "to_shoot"),
      (3, "4/1/1", "usable", "to_shoot"),
      (2, "4/1/2", "unrecorded", "to_judge"),
      (3, "4/1/2", "unrecorded", "to_judge"),
    ] {
      expect tab.count(
        css("[aria-label='Line {line} is in take {name}']:has(.{picture} + .{sound})")
      ) == 1
    }
  })
}

test "the shortcuts tick the lines that aren't covered, or none" with test_tabs {
  play(() => {
    shoot = Shoot()
    _ = (shoot.cover([2]), shoot.log([3], []))
    tab = shoot.unit.crew.open_tab("/scenes/{shoot.scene}")
    for step in ["Log a take", "Uncovered"] { tab.click(step) }
    expect [1, 2, 3].map(number => tab.is_checked("Line {number}")) == [true, false, true]
    for step in ["None", "Log the take"] { tab.click(step) }
    expect tab.texts(css(".take h3"))[0] == "No lines"
  })
}
