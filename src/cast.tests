import test_tabs { css }
import server/scenarios
import ./account { signed_in }
import ./main { play }
import ./people { invited }

with scenarios

test "the producer adds an actor, whom the crew then sees" with test_tabs {
  play(() => {
    tab = signed_in("producer").open_tab("/")
    tab.click("Add an actor")
    tab.type("Name", "Ngozi Eze")
    tab.type("Character", "Amara")
    tab.click("Add to the cast")

    crews_tab = invited("tunde", :crew).0.open_tab("/")
    expect crews_tab.texts(css(".actor h3")) == ["Ngozi Eze"]
    expect not crews_tab.is_visible("Add an actor")
  })
}

test "nobody but the producer adds an actor" {
  play(() => {
    (other, _) = invited("ann", each(:actor, :crew, :director))
    expect other.send(Server.cast.add(Details { name: "Ann", character: "" })) fails e
      and e.message == "Only the producer can change the cast or the script."
  })
}
