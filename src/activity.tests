import test_tabs { css }
import server/scenarios
import ./main { play }
import ./on_set { Shoot, Unit, rename }
import ./people { invited }

with scenarios, test_tabs

test "the activity says who did what, newest first, and leaves out a call that was refused" {
  play(() => {
    shoot = Shoot()
    take_id = shoot.cover([2])
    shoot.sign(shoot.emeka)
    shoot.judge(take_id, :sound, :rejected, reason: "Flat")
    expect shoot.sign(shoot.emeka) fails _
    tab = shoot.unit.crew.open_tab("/")
    tab.click("Activity")
    expect tab.texts(css(".entry"))[..7] == [
      "Kemi reopened the release of Emeka",
      "Kemi rejected the sound of take 4/1/1",
      "Funke signed the release of Emeka",
      "Kemi accepted the sound of take 4/1/1",
      "Kemi accepted the picture of take 4/1/1",
      "Tunde logged take 4/1/1",
      "Tunde added the drive Blue",
    ]
  })
}

test "the second page starts where the first one ends" {
  play(() => {
    unit = Unit()
    for number in 1..=52 { _ = unit.add_scene("{number}") }
    tab = unit.crew.open_tab("/activity")
    expect tab.texts(css(".entry")).last() == "Funke added scene 3"
    tab.click("Older")
    expect tab.texts(css(".entry")) == [
      "Funke added scene 2",
      "Funke added scene 1",
      "Funke changed their name from Producer to Funke",
    ]
  })
}

test "nobody can put what they did in another name by changing their own" {
  play(() => {
    shoot = Shoot()
    crew = shoot.unit.crew
    _ = shoot.log([1], [])
    for name in ["Kemi", "Kemi"] { rename(crew, name) }
    _ = shoot.log([1], [])
    rename(crew, "Tunde B")
    expect crew.open_tab("/activity").texts(css(".entry"))[..4] == [
      "Tunde B changed their name from Kemi to Tunde B",
      "Kemi logged take 4/1/2",
      "Kemi changed their name from Tunde to Kemi",
      "Tunde logged take 4/1/1",
    ]
  })
}

test "a take, a verdict and a signature each keep the name that they were made in" {
  play(() => {
    shoot = Shoot()
    take_id = shoot.cover([2])
    shoot.sign(shoot.emeka)
    Unit { producer, director, crew } = shoot.unit
    for person in [producer, director, crew] { rename(person, "Somebody") }
    card = shoot.card(take_id)
    expect card.logged.name == "Tunde" and card.sound?.byline.name == "Kemi"
    expect producer.open_tab("/cast/{shoot.emeka}").texts(css(".hand")) == ["Funke"]
  })
}

test "an actor can't fill the server by changing their name over and over" {
  play(() => {
    (actor, _) = invited("ngozi")
    for count in 1..=100 { rename(actor, "Ngozi {count}") }
    expect rename(actor, "Ngozi again") fails e
      and e.message == "A name can only be changed 100 times."
    rename(actor, "Ngozi 100")
  })
}
