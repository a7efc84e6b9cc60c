import test_tabs { BrowserTab, css }
import server/scenarios { becomes_true, wait }
import ./main { play }
import ./on_set { Shoot }

with scenarios, test_tabs

// Both are released. The take that's returned has every line, and Emeka's sound is also in another.
fn wrap_both(shoot: Shoot) -> Text {
  master = shoot.cover([1, 2, 3])
  shoot.judge(shoot.log([2], [shoot.red, shoot.blue], recording: :sound_only), :sound, :accepted)
  for actor_id in [shoot.ngozi, shoot.emeka] { shoot.sign(actor_id) }
  master
}

test "the director is told whose release a rejection reopens, and asking changes nothing" {
  play(() => {
    shoot = Shoot()
    _ = wrap_both(shoot)
    tab = shoot.unit.director.open_tab("/scenes/{shoot.scene}")
    for (button, warning) in [
      ("Reject the picture of 4/1/1", "This reopens the signed releases of Emeka and Ngozi."),
      ("Reject the sound of 4/1/2", "No signed release depends on it."),
      ("Accept the sound of 4/1/1", "This reopens the signed release of Ngozi."),
    ] {
      tab.click(button)
      expect tab.is_visible(warning)
      tab.click("Cancel")
    }

    expect shoot.stages() == (:released, :released)
    for step in ["Reject the sound of 4/1/1", "Reject it"] { tab.click(step) }
    expect shoot.stages() == (:needed, :released)
  })
}

test "the crew is told the same before removing a copy or reporting a drive lost" {
  play(() => {
    shoot = Shoot()
    tab = shoot.unit.crew.open_tab("/takes/{wrap_both(shoot)}")
    warning = "This reopens the signed releases of Emeka and Ngozi."
    tab.click("Remove the copy of 4/1/1 on Blue")
    expect tab.has_text(css("dialog"), warning)
    tab.click("Cancel")

    tab.visit("/drives")
    for step in ["Change Red", "It's lost or broken"] { tab.click(step) }
    expect tab.has_text(css("dialog"), warning)
    tab.click("Report it lost")
    expect shoot.stages() == (:needed, :needed)
  })
}

test "on a slow connection, the director can't reject before they've been warned" {
  play(() => {
    shoot = Shoot()
    tab = shoot.unit.director.open_tab("/takes/{wrap_both(shoot)}")
    tab.set_network(:late_request(5s), only: "/_calls/warnings/reopened_by")
    tab.click("Reject the sound of 4/1/1")
    tab.press("enter")
    wait(10s)
    expect shoot.stages() == (:released, :released)
    expect tab.is_visible("This reopens the signed release of Ngozi.")
  })
}

test "the director is warned of a release that's signed while they're being asked" {
  play(() => {
    shoot = Shoot()
    tab = shoot.unit.director.open_tab("/takes/{shoot.cover([2])}")
    tab.click("Accept the sound of 4/1/1")
    shoot.sign(shoot.emeka)
    expect becomes_true(5s, () => tab.is_visible("This reopens the signed release of Emeka."))
  })
}

type Question = reject | clear | remove_copy | lose_drive

// Returns the tab that's asking, and the button that says yes.
fn ask(shoot: Shoot, take_id: Str, question: Question, is_slow: Bool) -> (BrowserTab, Text) {
  address = if question is :lose_drive { "/drives" } else { "/takes/{take_id}" }
  tab = shoot.unit.director.open_tab(address)
  if is_slow {
    tab.set_network(:late_request(3s), only: "/_calls/warnings/reopened_by")
  }

  if question is :lose_drive { tab.click("Change Red") }
  (opener, yes) = match question {
    :reject => ("Reject the sound of 4/1/1", "Reject it")
    :clear => ("Accept the sound of 4/1/1", "Clear it")
    :remove_copy => ("Remove the copy of 4/1/1 on Red", "Remove")
    :lose_drive => ("It's lost or broken", "Report it lost")
  }

  tab.click(opener)
  (tab, yes)
}

test "whenever a question can be answered, it names the release that a yes reopens" {
  set_time_limit(5m)
  (question, is_slow, is_signed_meanwhile) =
    (each(Question.all), each(false, true), each(false, true))

  play(() => {
    shoot = Shoot()
    take_id = shoot.cover([2])
    if not is_signed_meanwhile { shoot.sign(shoot.emeka) }
    (tab, yes) = ask(shoot, take_id, question, is_slow)
    if is_signed_meanwhile {
      shoot.sign(shoot.emeka)
      wait(10s)
    }

    expect becomes_true(10s, () => tab.is_visible(yes) and tab.is_enabled(yes))
    expect tab.has_text(css("dialog"), "This reopens the signed release of Emeka.")
    tab.click(yes)
    wait(5s)  // for the late request
    expect shoot.stages().1 == :needed and tab.count(css("dialog")) == 0
  })
}
