import test_tabs { css }
import server/scenarios
import ./main { play }
import ./on_set { Shoot }

with scenarios

test "a line is covered by its take's second copy, until that's removed" with test_tabs {
  play(() => {
    shoot = Shoot()
    id = shoot.log([1], [shoot.red])
    shoot.accept(id)
    tab = shoot.unit.crew.open_tab("/takes/{id}")
    expect tab.is_visible("One copy")
      and tab.texts(css(".progress")) == ["To back up", "To back up"]

    tab.click("Add a copy of 4/1/1")
    expect not tab.is_visible("It's on Red")
    tab.click("It's on Blue")
    expect tab.is_visible("Backed up") and tab.texts(css(".progress")) == ["Usable", "Usable"]

    for step in ["Remove the copy of 4/1/1 on Red", "Remove"] { tab.click(step) }
    expect tab.texts(css(".drive-chip")) == ["Blue"]
    expect tab.texts(css(".progress")) == ["To back up", "To back up"]
  })
}

test "copying to the same drive again isn't a second copy, and a lost drive takes none" {
  play(() => {
    shoot = Shoot()
    (id, crew) = (shoot.log([1], []), shoot.unit.crew)
    for _ in 0..2 { crew.send(shoot.copying([id, id], shoot.red)) }
    expect shoot.card(id).drives.size == 1 and shoot.card(id).copies is :one

    shoot.unit.set_lost(shoot.blue, true)
    expect crew.send(shoot.copying([id], shoot.blue)) fails e and e.kind is :invalid
    expect crew.send(shoot.copying([id], "made up")) fails e and e.kind is :not_found
  })
}

test "each drive says what it holds, and what would be lost with it" with test_tabs {
  play(() => {
    shoot = Shoot()
    (red, blue, teal) = (shoot.red, shoot.blue, shoot.unit.add_drive("Teal"))
    _ = (shoot.log([1], [red]), shoot.log([1], [red, blue]), shoot.log([1], [red, teal]))
    shoot.unit.set_lost(teal, true)
    tab = shoot.unit.crew.open_tab("/drives")
    expect tab.texts(css(".drive .row > *"))
      == ["1 take", "3 takes", "Only copy of 2", "1 take", "Lost"]
  })
}
