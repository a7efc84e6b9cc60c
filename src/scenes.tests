import test_tabs { css }
import server/scenarios
import ./main { play }
import ./on_set { Shoot, Unit }

with scenarios

test "the producer adds, edits and removes a scene" with test_tabs {
  play(() => {
    tab = Unit().producer.open_tab("/scenes")
    expect tab.is_visible("The producer hasn't listed any scenes yet.")
    tab.click("Add a scene")
    tab.type("Scene number", " 12a")
    tab.type("Heading", "EXT. MARKET")
    tab.click("Add the scene")
    expect tab.texts(css("h1")) == ["Scene 12A"] and tab.is_visible("EXT. MARKET")

    tab.click("More for this scene")
    tab.click("Edit the scene")
    tab.type("Scene number", "13")
    tab.click("Save")
    expect tab.texts(css("h1")) == ["Scene 13"]

    tab.click("More for this scene")
    tab.click("Remove the scene")
    tab.click("Remove")
    expect tab.is_visible("The producer hasn't listed any scenes yet.")
  })
}

test "scenes are listed in the script's order" with test_tabs {
  play(() => {
    unit = Unit()
    for number in ["10A", "2", "10", "1"] { _ = unit.add_scene(number) }
    tab = unit.crew.open_tab("/scenes")
    expect tab.texts(css(".slate")) == ["1", "2", "10", "10A"]
    expect not tab.is_visible("Add a scene")
  })
}

test "each scene has its cast, its takes and the lines that are left" with test_tabs {
  play(() => {
    shoot = Shoot()
    shoot.unit.add_lines(shoot.unit.add_scene("5"), shoot.emeka, "1-2")
    _ = (shoot.cover([1]), shoot.log([2], []), shoot.unit.add_scene("6"))
    tab = shoot.unit.crew.open_tab("/scenes")
    expect tab.texts(css("tbody td:not(:has(.slate))")).filter(cell => not cell.is_empty())
      == ["Emeka, Ngozi", "2", "2 of 3", "Emeka", "0", "2 of 2", "0", "No lines"]

    _ = shoot.cover([2, 3])
    tab.reload()
    expect tab.is_visible("All covered")
  })
}

test "a scene's line is still left while either half is missing" {
  play(() => {
    shoot = Shoot()
    shoot.judge(shoot.cover([1, 2, 3]), each(:picture, :sound), :rejected)
    expect shoot.unit.crew.send(Server.scenes.list()).map(row => row.uncovered_count) == [3]
  })
}

test "two scenes can't share a number" {
  play(() => {
    unit = Unit()
    (_, id) = (unit.add_scene("4A"), unit.add_scene("5"))
    expect unit.add_scene("4a ") fails e and e.message == "There's already a scene 4A."
    change = Edit.of(Details { number: "5", heading: "" }, Details { number: "4A", heading: "" })
    expect unit.producer.send(Server.scenes.update(id, change)) fails e
      and e.message == "There's already a scene 4A."
  })
}
