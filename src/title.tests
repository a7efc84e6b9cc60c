import test_tabs { css }
import server/scenarios
import ./main { play }
import ./on_set { Shoot }

test "the producer names the film, and its releases have that name" with scenarios, test_tabs {
  play(() => {
    shoot = Shoot()
    _ = shoot.cover([2])
    tab = shoot.unit.producer.open_tab("/")
    tab.click("Name the film")
    tab.type("Title", "Go-Slow")
    tab.click("Save")
    expect shoot.unit.crew.open_tab("/").is_visible("Go-Slow")
    tab.click("Review and sign")
    expect tab.texts(css(".sheet dd")) == ["Go-Slow", "1", "1"]
  })
}
