import test_tabs { css }
import server/scenarios
import ./main { play }
import ./on_set { Shoot, Unit }

with scenarios

fn numbers_in(unit: Unit, scene_id: Str) -> List<Int> {
  unit.lines_of(scene_id).map(line => Int(line.details.number))
}

test "lines are added by their numbers, and listed in order" {
  play(() => {
    unit = Unit()
    (scene, ngozi, emeka) = (unit.add_scene("4"), unit.add_actor("Ngozi"), unit.add_actor("Emeka"))
    unit.add_lines(scene, ngozi, "10, 2-3")
    unit.add_lines(scene, emeka, "1", words: "Who is there?")
    unit.add_lines(unit.add_scene("5"), emeka, "2")
    listed =
      unit.lines_of(scene).map(it => "{it.details.number} {it.speaker.name} {it.details.words}")
    expect listed == ["1 Emeka Who is there?", "2 Ngozi ", "3 Ngozi ", "10 Ngozi "]
  })
}

test "a mistake in adding lines is explained, and none of them is added" {
  play(() => {
    unit = Unit()
    (scene, ngozi) = (unit.add_scene("4"), unit.add_actor("Ngozi"))
    unit.add_lines(scene, ngozi, "3")
    (numbers, words, message) = each(
      ("1-4", "", "This scene already has a line 3."),
      ("one", "", "Enter line numbers, such as 3 or 1-4, 7."),
      ("1-2", "Hello", "Words go with one line at a time."),
      ("4-304", "", "Add at most 300 lines at a time."),
    )

    expect unit.add_lines(scene, ngozi, numbers, words: words) fails e and e.message == message
    expect unit.add_lines(scene, "nobody", "1") fails e and e.kind is :not_found
    expect unit.add_lines("nowhere", ngozi, "1") fails e and e.kind is :not_found
    expect numbers_in(unit, scene) == [3]
  })
}

test "a line needs a reshoot if it gets a new speaker or new words" {
  line = Details { number: 1, actor_id: "ngozi", words: "Good morning." }
  reworded = Details { ..line, words: each("Good night.", "") }
  expect needs_reshoot(line, reworded, false) and not needs_reshoot(line, reworded, true)
  expect needs_reshoot(line, Details { ..line, actor_id: "emeka" }, each(false, true))
  expect not needs_reshoot(line, Details { ..line, number: 2 }, false)
  expect not needs_reshoot(Details { ..line, words: "" }, line, false)
}

test "a line that has changed can't be cut or edited from a screen that's behind" {
  play(() => {
    unit = Unit()
    scene = unit.add_scene("4")
    unit.add_lines(scene, unit.add_actor("Ngozi"), "1-2")
    ScriptLine { id, details, .. } = copy unit.lines_of(scene)[0]
    renumbering = Server.lines.update(id, Edit.of(details, Details { ..details, number: 5 }), false)
    _ = unit.producer.send(renumbering)

    cutting = Server.lines.cut(Seen.of([ListedLine { id, details }]))
    expect unit.producer.send(cutting) fails e and e.code == "changed_elsewhere"
    rewording = Server.lines.update(id, Edit.of(details, Details { ..details, words: "Hi" }), false)
    expect unit.producer.send(rewording) fails e and e.code == "changed_elsewhere"
    expect numbers_in(unit, scene) == [2, 5]
  })
}

test "lines are cut from one scene at a time, and before their scene is removed" {
  play(() => {
    unit = Unit()
    (four, five, ngozi) = (unit.add_scene("4"), unit.add_scene("5"), unit.add_actor("Ngozi"))
    for scene in [four, five] { unit.add_lines(scene, ngozi, "1") }
    both = (unit.lines_of(four) + unit.lines_of(five)).map(it => ListedLine {
      id: it.id,
      details: it.details,
    })

    expect unit.producer.send(Server.lines.cut(Seen.of(both))) fails e
      and e.message == "Cut the lines of one scene at a time."
    expect unit.producer.send(
      Server.scenes.remove(Seen.of(unit.producer.send(Server.scenes.one(four))))
    ) fails e and e.message == "This scene still has lines. Cut those first."
  })
}

// ## Through the page

test "new words uncover a line, unless the producer says that they're a correction" with test_tabs {
  play(() => {
    shoot = Shoot()
    _ = shoot.cover([1])
    expect not shoot.unit.crew.open_tab("/scenes/{shoot.scene}").is_visible("Change line 1")
    tab = shoot.unit.producer.open_tab("/scenes/{shoot.scene}")
    for step in ["Change line 1", "Edit the line"] { tab.click(step) }
    tab.type("Words", "Who's there?")
    is_correction = each(false, true)
    if is_correction {
      tab.click("It's only a correction, and the takes have the right words")
    }

    tab.click("Save")
    expect tab.texts(css(".words"))[0] == "Who's there?" and tab.count(css("dialog")) == 0
    expect tab.texts(css(".progress"))[0] == if is_correction { "Usable" } else { "To shoot" }
  })
}

test "the producer adds a line, gives it to another actor, and cuts it" with test_tabs {
  play(() => {
    unit = Unit()
    (scene, emeka) = (unit.add_scene("4"), unit.add_actor("Emeka"))
    _ = unit.add_actor("Ngozi", character: "Amara")
    unit.add_lines(scene, emeka, "1-2")
    tab = unit.producer.open_tab("/scenes/{scene}")
    tab.click("Add lines")
    tab.type("Who speaks", "Amara (Ngozi)")
    tab.type("The words, if it's one line", "Come in.")
    tab.click("Add to the scene")
    expect tab.texts(css(".line-number")) == ["1", "2", "3"]
    expect tab.texts(css(".speaker")) == ["Emeka", "Emeka", "Amara"] and tab.is_visible("Come in.")

    tab.click("Change line 3")
    tab.click("Edit the line")
    tab.type("Who speaks", "Emeka")
    expect tab.is_visible("With a new speaker, this line has to be shot again.")
    tab.click("Save")
    expect tab.texts(css(".speaker")) == ["Emeka", "Emeka", "Emeka"]

    tab.click("Change line 2")
    tab.click("Cut the line")
    tab.click("Cut")
    expect numbers_in(unit, scene) == [1, 3]
    tab.click("More for this scene")
    tab.click("Cut all its lines")
    expect tab.is_visible("Cut lines 1, 3?")
    tab.click("Cut")
    expect tab.is_visible("This scene has no lines yet.")
  })
}
