import test_tabs { css }
import server/scenarios
import ./account { signed_in }
import ./main { play }
import ./on_set { accepted_two_hander, Shoot, two_hander }
import ./people { invited }
import ./pasting
import ./activity

with scenarios

test "the producer adds an actor, whom the crew then sees" with test_tabs {
  play(() => {
    tab = signed_in("producer").open_tab("/")
    tab.click("Add an actor")
    tab.type("Name", "Ngozi Eze")
    tab.type("Character", "Amara")
    tab.click("Add to the cast")

    crews_tab = invited("tunde", :crew).0.open_tab("/")
    expect crews_tab.texts(css(".actor h3")) == ["Ngozi Eze"]
    expect not crews_tab.is_visible("Add an actor")
  })
}

test "nobody but the producer adds or removes an actor" {
  play(() => {
    (other, _) = invited("ann", each(:actor, :crew, :director))
    expect other.send(Server.cast.add(Details { name: "Ann", character: "" })) fails e
      and e.message == "Only the producer can change the cast or the script."

    shoot = Shoot()
    extra = shoot.release(shoot.unit.add_actor("Musa")).terms.actor
    expect other.send(Server.cast.remove(Seen.of(extra))) fails e and e.kind is :forbidden
  })
}

test "the producer mends an actor's name, and removes one who has no lines" with test_tabs {
  play(() => {
    unit = Shoot().unit
    tab = unit.producer.open_tab("/cast/{unit.add_actor("Mussa")}")
    for step in ["More for this actor", "Edit the actor"] { tab.click(step) }
    tab.type("Name", "Musa")
    tab.click("Save")
    expect tab.texts(css("h1")) == ["Musa"]

    for step in ["More for this actor", "Remove from the cast", "Remove"] { tab.click(step) }
    expect tab.texts(css(".actor h3")) == ["Emeka", "Ngozi"]
  })
}

test "an actor who has lines or a signed release can't be removed" {
  play(() => {
    shoot = Shoot()
    producer = shoot.unit.producer
    removing = Server.cast.remove(Seen.of(shoot.release(shoot.emeka).terms.actor))
    expect producer.send(removing) fails e and e.message.starts_with("Emeka still has lines.")

    _ = shoot.cover([2])
    shoot.sign(shoot.emeka)
    shoot.cut(2)
    expect producer.send(removing) fails e and e.message.starts_with("Emeka has a signed release")
  })
}

test "renaming an actor or their character keeps their takes and their release" {
  play(() => {
    shoot = Shoot()
    _ = shoot.cover([1, 3])
    shoot.sign(shoot.ngozi)
    saved = shoot.release(shoot.ngozi).terms.actor.details
    edited = Details { name: "Ngozi Eze", character: "Ada" }
    _ = shoot.unit.producer.send(Server.cast.update(shoot.ngozi, Edit.of(saved, edited)))
    release = shoot.release(shoot.ngozi)
    expect release.terms.actor.details == edited and release.stage is :released
  })
}

// ## An actor who has two parts

fn rename(shoot: Shoot, id: Str, name: Str) {
  saved = shoot.release(id).terms.actor.details
  _ = shoot.unit.producer.send(Server.cast.update(id, Edit.of(saved, Details { ..saved, name })))
}

const name_is_taken = "There's already an actor called Ngozi. A second part's lines go under the "
  + "same actor, and two people need different names."

test "an actor isn't added or renamed to another's name, though a character may repeat" {
  play(() => {
    (shoot, _) = two_hander()
    unit = shoot.unit
    before = (unit.crew.send(Server.cast.list()), unit.crew.send(Server.activity.newest(none)))
    for name in ["Ngozi", " NGOZI "] {
      expect unit.add_actor(name, character: "Nurse") fails e and e.message == name_is_taken
    }

    expect rename(shoot, shoot.emeka, "ngozi") fails e and e.message == name_is_taken
    expect before
      == (unit.crew.send(Server.cast.list()), unit.crew.send(Server.activity.newest(none)))

    rename(shoot, shoot.ngozi, "NGOZI")
    _ = unit.add_actor("Ngozi Eze", character: "Amara")
    expect unit.crew.send(Server.cast.list()).map(it => it.details.name)
      == ["Emeka", "NGOZI", "Ngozi Eze"]
  })
}

test "the form says why a name is refused, and keeps what was typed" with test_tabs {
  play(() => {
    tab = two_hander().0.unit.producer.open_tab("/")
    tab.click("Add an actor")
    tab.type("Name", "Ngozi")
    tab.type("Character", "Nurse")
    tab.click("Add to the cast")
    expect tab.texts(css(".field-error")) == [name_is_taken] and tab.value("Character") == "Nurse"
  })
}

test "a second part is pasted under its actor's own name, and holds them" with test_tabs {
  play(() => {
    (shoot, _) = accepted_two_hander()
    (producer, five) = (shoot.unit.producer, shoot.unit.add_scene("5"))
    expect producer.send(Server.pasting.add(five, "NURSE: Push.")) fails e
      and e.message.contains("Add them first")
      and e.message.contains("paste it under its actor's own name")

    producer.send(Server.pasting.add(five, "NGOZI: Push."))
    expect shoot.unit.lines_of(five).map(line => line.details.actor_id) == [shoot.ngozi]
    expect shoot.sign(shoot.ngozi) fails e and e.kind is :invalid
    phone = shoot.account_of("ngozi", shoot.ngozi).open_tab("/")
    expect phone.is_visible("The crew still needs 1 of your 2 lines.")
  })
}
