import test_tabs { css }
import server/scenarios { becomes_true }
import ./lines
import ./main { play }
import ./on_set { Shoot, Unit, one_take, rename }
import ./own_part
import ./people { id_of, invited }

with scenarios, test_tabs

test "the activity says who did what, newest first, and leaves out a call that was refused" {
  play(() => {
    shoot = Shoot()
    take_id = shoot.cover([2])
    shoot.sign(shoot.emeka)
    shoot.judge(take_id, :sound, :rejected, reason: "Flat")
    expect shoot.sign(shoot.emeka) fails _
    tab = shoot.unit.crew.open_tab("/")
    tab.click("Activity")
    expect tab.texts(css(".entry"))[..7] == [
      "Kemi reopened the release of Emeka",
      "Kemi rejected the sound of take 4/1/1",
      "Funke signed the release of Emeka",
      "Kemi accepted the sound of take 4/1/1",
      "Kemi accepted the picture of take 4/1/1",
      "Tunde logged take 4/1/1",
      "Tunde added the drive Blue",
    ]
  })
}

test "the second page starts where the first one ends" {
  play(() => {
    unit = Unit()
    for number in 1..=52 { _ = unit.add_scene("{number}") }
    tab = unit.crew.open_tab("/activity")
    expect tab.texts(css(".entry")).last() == "Funke added scene 3"
    tab.click("Older")
    expect tab.texts(css(".entry")) == [
      "Funke added scene 2",
      "Funke added scene 1",
      "Funke invited Tunde as crew",
      "Funke invited Kemi as director",
      "Funke changed their name from Producer to Funke",
    ]
  })
}

test "nobody can put what they did in another name by changing their own" {
  play(() => {
    shoot = Shoot()
    crew = shoot.unit.crew
    _ = shoot.log([1], [])
    for name in ["Kemi", "Kemi"] { rename(crew, name) }
    _ = shoot.log([1], [])
    rename(crew, "Tunde B")
    expect crew.open_tab("/activity").texts(css(".entry"))[..4] == [
      "Tunde B changed their name from Kemi to Tunde B",
      "Kemi logged take 4/1/2",
      "Kemi changed their name from Tunde to Kemi",
      "Tunde logged take 4/1/1",
    ]
  })
}

test "a take, a verdict and a signature each keep the name that they were made in" {
  play(() => {
    shoot = Shoot()
    take_id = shoot.cover([2])
    shoot.sign(shoot.emeka)
    Unit { producer, director, crew } = shoot.unit
    for person in [producer, director, crew] { rename(person, "Somebody") }
    card = shoot.card(take_id)
    expect card.logged.name == "Tunde" and card.sound?.byline.name == "Kemi"
    expect producer.open_tab("/cast/{shoot.emeka}").texts(css(".hand")) == ["Funke"]
  })
}

test "an actor can't fill the server by changing their name over and over" {
  play(() => {
    (actor, _) = invited("ngozi")
    for count in 1..=100 { rename(actor, "Ngozi {count}") }
    expect rename(actor, "Ngozi again") fails e
      and e.message == "A name can only be changed 100 times."
    rename(actor, "Ngozi 100")
  })
}

test "the crew can read who was invited, given a role or linked to the cast" {
  play(() => {
    ((shoot, _), (_, account_id)) = (one_take(), invited("Ngo"))
    Unit { producer, crew, .. } = shoot.unit
    earlier = crew.open_tab("/activity").texts(css(".entry"))
    producer.send(Server.people.invite("Kemi", "second@example.com", :director))
    for _ in 0..2 {
      producer.send(Server.people.set_role(id_of(producer, "Tunde"), :director))
    }

    producer.send(Server.own_part.link(account_id, shoot.ngozi))
    expect crew.send(Server.people.invite("Bo", "bo@example.com", :crew)) fails e
      and e.kind is :forbidden

    tab = crew.open_tab("/activity")
    added: List<Text> = [
      "Funke linked the account of Ngo to Ngozi in the cast",
      "Funke changed the role of Tunde from crew to director",
      "Funke invited Kemi as director",
    ]

    expect tab.texts(css(".entry")) == added + earlier
    expect not tab.received_text().contains("@example.com")
  })
}

// ## Corrections

test "the director reads both wordings of a correction, and the line's next actor reads neither" {
  play(() => {
    (shoot, take_id) = one_take()
    emeka = shoot.account_of("emeka", shoot.emeka)
    shoot.add_copy(take_id, shoot.blue)
    shoot.sign(shoot.ngozi)
    phone = emeka.open_tab("/")
    shoot.edit_line(1, true, line => line.words = "I sold the land.")
    expect shoot.stages().0 == :released
    tab = shoot.unit.director.open_tab("/activity")
    wordings: List<Text> = ["Before", "Who is there?", "After", "I sold the land."]
    expect tab.texts(css(".entry"))[0] == "Funke corrected line 1 of scene 4"
    expect tab.texts(css(".rewording > *")) == wordings

    shoot.edit_line(1, true, line => (line.actor_id, line.words) = (shoot.emeka, "Good evening."))
    expect becomes_true(5s, () => phone.is_visible("Good evening."))
    phone.visit("/activity")
    expect phone.has_text(css("h1"), "That's only for the crew.")
    sent = phone.received_text()
    expect sent.contains("Good evening.")
      and not sent.contains("Who is there")
      and not sent.contains("sold the land")
    tab.reload()
    expect tab.texts(css(".rewording > *")) == wordings
  })
}

table Wording | words: Str              | shown: Str {
  blank       | ""                      | "No words"
  first       | "Who is there?"         | "Who is there?"
  shouted     | "WHO is there?"         | "WHO is there?"
  quoting     | "Ọlá said “<b>go</b>”." | "Ọlá said “<b>go</b>”."
}

type AlsoChanged = nothing | number | speaker
data LineEdit { wording: Wording, also: AlsoChanged, is_correction: Bool }

test "an entry has both wordings just if the words changed and the line kept its takes" (
  edits: [LineEdit; 16],
) {
  set_time_limit(5m)
  play(() => {
    (shoot, _) = one_take()
    var earlier = Wording.first, expected = List<Text>()
    for LineEdit { wording, also, is_correction } in edits {
      saved = copy shoot.unit.lines_of(shoot.scene)[0].details
      take_id = shoot.log([saved.number], [])
      var edited = lines.Details { ..saved, words: wording.words }
      if also is :number { edited.number += 1 }
      if also is :speaker {
        edited.actor_id = if edited.actor_id == shoot.ngozi { shoot.emeka } else { shoot.ngozi }
      }

      shoot.edit_line(saved.number, is_correction, line => line = copy edited)
      if wording != earlier and not shoot.card(take_id).details.line_ids.is_empty() {
        expected = [Text(earlier.shown), Text(wording.shown)] + expected
      }

      earlier = wording
    }

    expect shoot.unit.director.open_tab("/activity").texts(css(".rewording dd")) == expected
  })
}
