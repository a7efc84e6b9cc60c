import test_tabs { BrowserTab, css }
import server/scenarios { becomes_true, wait }
import ./main { play }
import ./on_set { Shoot }
import ./week { Week }

with scenarios, test_tabs

// Both are released. The take that's returned has every line, and Emeka's sound is also in another.
fn release_with_wild_track(shoot: Shoot) -> Text {
  master = shoot.cover([1, 2, 3])
  shoot.judge(shoot.log([2], [shoot.red, shoot.blue], recording: :sound_only), :sound, :accepted)
  shoot.release_both()
  master
}

test "the director is told whose release a rejection reopens, and asking changes nothing" {
  play(() => {
    shoot = Shoot()
    _ = release_with_wild_track(shoot)
    tab = shoot.unit.director.open_tab("/scenes/{shoot.scene}")
    for (button, warning) in [
      ("Reject the picture of 4/1/1", "This reopens the signed releases of Emeka and Ngozi."),
      ("Reject the sound of 4/1/2", "No signed release depends on it."),
      ("Accept the sound of 4/1/1", "This reopens the signed release of Ngozi."),
    ] {
      tab.click(button)
      expect tab.is_visible(warning)
      tab.click("Cancel")
    }

    expect shoot.stages() == (:released, :released)
    for step in ["Reject the sound of 4/1/1", "Reject it"] { tab.click(step) }
    expect shoot.stages() == (:needed, :released)
  })
}

test "the crew is told the same before removing a copy or reporting a drive lost" {
  play(() => {
    shoot = Shoot()
    tab = shoot.unit.crew.open_tab("/takes/{release_with_wild_track(shoot)}")
    warning = "This reopens the signed releases of Emeka and Ngozi."
    tab.click("Remove the copy of 4/1/1 on Blue")
    expect tab.has_text(css("dialog"), warning)
    tab.click("Cancel")

    tab.visit("/drives")
    for step in ["Change Red", "It's lost or broken"] { tab.click(step) }
    expect tab.has_text(css("dialog"), warning)
    tab.click("Report it lost")
    expect shoot.stages() == (:needed, :needed)
  })
}

test "on a slow connection, the director can't reject before they've been warned" {
  play(() => {
    shoot = Shoot()
    tab = shoot.unit.director.open_tab("/takes/{release_with_wild_track(shoot)}")
    tab.set_network(:late_request(5s), only: "/_calls/warnings/reopened_by")
    tab.click("Reject the sound of 4/1/1")
    tab.press("enter")
    wait(10s)
    expect shoot.stages() == (:released, :released)
    expect tab.is_visible("This reopens the signed release of Ngozi.")
  })
}

test "the director is warned of a release that's signed while they're being asked" {
  play(() => {
    shoot = Shoot()
    tab = shoot.unit.director.open_tab("/takes/{shoot.cover([2])}")
    tab.click("Accept the sound of 4/1/1")
    shoot.sign(shoot.emeka)
    expect becomes_true(5s, () => tab.is_visible("This reopens the signed release of Emeka."))
  })
}

type Question = reject | clear | remove_copy | lose_drive

// Returns the tab that's asking, and the button that says yes.
fn ask(shoot: Shoot, take_id: Str, question: Question, is_slow: Bool) -> (BrowserTab, Text) {
  address = if question is :lose_drive { "/drives" } else { "/takes/{take_id}" }
  tab = shoot.unit.director.open_tab(address)
  if is_slow {
    tab.set_network(:late_request(3s), only: "/_calls/warnings/reopened_by")
  }

  if question is :lose_drive { tab.click("Change Red") }
  (opener, yes) = match question {
    :reject => ("Reject the sound of 4/1/1", "Reject it")
    :clear => ("Accept the sound of 4/1/1", "Clear it")
    :remove_copy => ("Remove the copy of 4/1/1 on Red", "Remove")
    :lose_drive => ("It's lost or broken", "Report it lost")
  }

  tab.click(opener)
  (tab, yes)
}

test "whenever a question can be answered, it names the release that a yes reopens" {
  set_time_limit(5m)
  (question, is_slow, is_signed_meanwhile) =
    (each(Question.all), each(false, true), each(false, true))

  play(() => {
    shoot = Shoot()
    take_id = shoot.cover([2])
    if not is_signed_meanwhile { shoot.sign(shoot.emeka) }
    (tab, yes) = ask(shoot, take_id, question, is_slow)
    if is_signed_meanwhile {
      shoot.sign(shoot.emeka)
      wait(10s)
    }

    expect becomes_true(10s, () => tab.is_visible(yes) and tab.is_enabled(yes))
    expect tab.has_text(css("dialog"), "This reopens the signed release of Emeka.")
    tab.click(yes)
    wait(5s)  // for the late request
    expect shoot.stages().1 == :needed and tab.count(css("dialog")) == 0
  })
}

// ## Sign-outs

test "the director is warned of both a release and a sign-out" {
  play(() => {
    week = Week()
    shoot = week.shoot
    shoot.sign_out(shoot.ngozi)
    shoot.sign(shoot.emeka)
    tab = shoot.unit.director.open_tab("/takes/{week.take_id}")
    tab.click("Reject the sound of 4/1/1")
    expect tab.is_visible("This reopens the signed release of Emeka, and the sign-out of Ngozi.")
    expect shoot.day_stage(shoot.ngozi) == :signed_out
    tab.click("Reject it")
    for actor_id in [shoot.ngozi, shoot.emeka] { expect shoot.day_stage(actor_id) == :held }
  })
}

test "the producer is warned before she takes a carried-over scene off its later day" {
  set_time_limit(2m)
  play(() => {
    week = Week()
    shoot = week.shoot
    pair = [("Ngozi", shoot.ngozi, "Scene 4, line 1"), ("Emeka", shoot.emeka, "Scene 4, line 2")]
    shoot.unit.set_lost(shoot.blue, true)
    for (name, actor_id, line) in pair {
      expect week.card(name) == ["Held", "1 to back up", line]
      expect shoot.sign_out(actor_id) fails e and e.message.contains("is due")
    }

    shoot.put_on(12, [shoot.scene])
    for (name, actor_id, line) in pair {
      shoot.sign_out(actor_id)
      expect week.card(name) == ["Signed out", "Carried over", line, "Next on 12 January 2027"]
    }

    tab = shoot.unit.producer.open_tab("/schedule")
    tab.click("Take scene 4 off 12 January 2027")
    expect tab.is_visible("This reopens the sign-outs of Emeka and Ngozi.")
    tab.click("Take it off")
    for (name, _, _) in pair { expect week.card(name)[0] == "Held: sign-out reopened" }
  })
}

test "the producer is warned before she removes a day, redates it or changes the current one" {
  play(() => {
    shoot = Week().shoot
    shoot.sign_out(shoot.ngozi)
    tab = shoot.unit.producer.open_tab("/schedule")
    (reopens, harmless) = ("This reopens the sign-out of Ngozi.", "No sign-out depends on it.")
    for (day, item, warning) in [
      (12, "Remove the day", harmless),
      (13, "Remove the day", reopens),
      (13, "Make it current", "This ends the sign-out of Ngozi."),
      (11, "Have no current day", "This ends the sign-out of Ngozi."),
    ] {
      tab.click("Change {day} January 2027")
      tab.click(item)
      expect tab.is_visible(warning)
      tab.click("Cancel")
    }

    for step in ["Change 13 January 2027", "Change the date"] { tab.click(step) }
    for (date, warning) in [("2027-01-14", harmless), ("2027-01-10", reopens)] {
      tab.type("New date", date)
      expect becomes_true(5s, () => tab.is_visible(warning))
    }

    expect shoot.day_stage(shoot.ngozi) == :signed_out
    tab.click("Redate it")
    expect shoot.day_stage(shoot.ngozi) == :held
  })
}

test "the warning on a line's new speaker names the sign-out that it reopens" {
  play(() => {
    week = Week()
    shoot = week.shoot
    shoot.sign_out(week.bisi)
    tab = shoot.unit.producer.open_tab("/scenes/{shoot.scene}")
    for step in ["Change line 1", "Edit the line"] { tab.click(step) }
    warning = "With a new speaker, this line has to be shot again."
    for (speaker, more) in [("Emeka", ""), ("Bisi", " This reopens the sign-out of Bisi.")] {
      tab.type("Who speaks", speaker)
      expect becomes_true(5s, () => tab.texts(css("dialog .alert")) == ["{warning}{more}"])
    }
  })
}
