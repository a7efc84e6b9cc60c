import test_tabs { css }
import server/scenarios
import ./account { signed_in }
import ./main { play }
import ./on_set { Shoot }
import ./people { invited }
import ./lines

with scenarios

test "the producer adds an actor, whom the crew then sees" with test_tabs {
  play(() => {
    tab = signed_in("producer").open_tab("/")
    tab.click("Add an actor")
    tab.type("Name", "Ngozi Eze")
    tab.type("Character", "Amara")
    tab.click("Add to the cast")

    crews_tab = invited("tunde", :crew).0.open_tab("/")
    expect crews_tab.texts(css(".actor h3")) == ["Ngozi Eze"]
    expect not crews_tab.is_visible("Add an actor")
  })
}

test "nobody but the producer adds or removes an actor" {
  play(() => {
    (other, _) = invited("ann", each(:actor, :crew, :director))
    expect other.send(Server.cast.add(Details { name: "Ann", character: "" })) fails e
      and e.message == "Only the producer can change the cast or the script."

    shoot = Shoot()
    extra = shoot.release(shoot.unit.add_actor("Musa")).terms.actor
    expect other.send(Server.cast.remove(Seen.of(extra))) fails e and e.kind is :forbidden
  })
}

test "the producer mends an actor's name, and removes one who has no lines" with test_tabs {
  play(() => {
    unit = Shoot().unit
    tab = unit.producer.open_tab("/cast/{unit.add_actor("Mussa")}")
    for step in ["More for this actor", "Edit the actor"] { tab.click(step) }
    tab.type("Name", "Musa")
    tab.click("Save")
    expect tab.texts(css("h1")) == ["Musa"]

    for step in ["More for this actor", "Remove from the cast", "Remove"] { tab.click(step) }
    expect tab.texts(css(".actor h3")) == ["Emeka", "Ngozi"]
  })
}

test "an actor who has lines or a signed release can't be removed" {
  play(() => {
    shoot = Shoot()
    producer = shoot.unit.producer
    removing = Server.cast.remove(Seen.of(shoot.release(shoot.emeka).terms.actor))
    expect producer.send(removing) fails e and e.message.starts_with("Emeka still has lines.")

    _ = shoot.cover([2])
    shoot.sign(shoot.emeka)
    line = copy shoot.unit.lines_of(shoot.scene)[1]
    producer.send(Server.lines.cut(Seen.of([
      lines.ListedLine { id: line.id, details: line.details },
    ])))
    expect producer.send(removing) fails e and e.message.starts_with("Emeka has a signed release")
  })
}

test "renaming an actor or their character keeps their takes and their release" {
  play(() => {
    shoot = Shoot()
    _ = shoot.cover([1, 3])
    shoot.sign(shoot.ngozi)
    saved = shoot.release(shoot.ngozi).terms.actor.details
    edited = Details { name: "Ngozi Eze", character: "Ada" }
    _ = shoot.unit.producer.send(Server.cast.update(shoot.ngozi, Edit.of(saved, edited)))
    release = shoot.release(shoot.ngozi)
    expect release.terms.actor.details == edited and release.stage is :released
  })
}
