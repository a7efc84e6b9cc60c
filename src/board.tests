import test_tabs { BrowserTab, css }
import server/scenarios { becomes_true }
import ./main { play }
import ./on_set { accepted_two_hander, Shoot }
import ./week { answer }

with scenarios

fn names_in(tab: BrowserTab, section: Str) -> List<Text> {
  tab.texts(css("section[aria-label='{section}'] h3"))
}

test "the board says what each line is waiting for, and adds them up" with test_tabs {
  play(() => {
    shoot = Shoot()
    unit = shoot.unit
    unit.add_lines(shoot.scene, shoot.ngozi, "4-8")
    unit.add_lines(unit.add_scene("10"), shoot.ngozi, "1")
    unit.add_lines(unit.add_scene("2"), shoot.ngozi, "7")
    _ = (unit.add_actor("Abu"), shoot.cover([1]), shoot.log([2, 3, 4], []))
    shoot.accept(shoot.log([3, 5], [shoot.red]))

    tab = unit.crew.open_tab("/")
    expect tab.texts(css(".stats dd")) == ["0 of 3", "1 of 10", "5", "2", "2"]
    expect names_in(tab, "Still needed") == ["Emeka", "Ngozi", "Abu"]
    expect tab.texts(css(".tally")) == ["0 of 1", "1 of 9"]
    expect tab.texts(css("[aria-label=Ngozi] .wait :is(b, li)")) == [
      "5 to shoot",
      "Scene 2, line 7",
      "Scene 4, lines 6–8",
      "Scene 10, line 1",
      "1 to judge",
      "Scene 4, line 4",
      "2 to back up",
      "Scene 4, lines 3, 5",
    ]

    for (progress, count) in [("usable", 1), ("to_copy", 2), ("to_judge", 1), ("to_shoot", 5)] {
      style = tab.attribute(css("[aria-label=Ngozi] .bar .{progress}"), "style") else never
      expect style.contains("flex-grow: {count}")
    }
  })
}

test "an open board follows an actor from ready to released to reopened" with test_tabs {
  play(() => {
    shoot = Shoot()
    take_id = shoot.cover([2])
    tab = shoot.unit.producer.open_tab("/")
    expect names_in(tab, "Ready to sign") == ["Emeka"] and tab.is_visible("Review and sign")
    expect not shoot.unit.director.open_tab("/").is_visible("Review and sign")

    shoot.sign(shoot.emeka)
    expect becomes_true(5s, () => names_in(tab, "Clear to go home") == ["Emeka"])
    expect tab.texts(css(".stats dd")) == ["1 of 2", "1 of 3", "2", "0", "0"]

    shoot.judge(take_id, :picture, :rejected)
    expect becomes_true(5s, () => names_in(tab, "Release reopened") == ["Emeka"])
    expect tab.has_text(css(".last-step"), "Reopened when Kemi rejected the picture of take 4/1/1")
    expect names_in(tab, "Still needed") == ["Ngozi"]
  })
}

test "a reopened release shows on every screen, until its lines are covered again" with test_tabs {
  play(() => {
    shoot = Shoot()
    take_id = shoot.cover([2])
    shoot.sign(shoot.emeka)
    tab = shoot.unit.producer.open_tab("/drives")
    expect tab.count(css(".urgent")) == 0
    shoot.judge(take_id, :sound, :rejected)
    expect becomes_true(5s, () => tab.texts(css(".urgent")) == ["1"])
    _ = shoot.cover([2])
    expect becomes_true(5s, () => tab.count(css(".urgent")) == 0)
  })
}

test "a card lists an actor's first three scenes, and counts the rest" with test_tabs {
  play(() => {
    shoot = Shoot()
    for number in 5..=8 {
      shoot.unit.add_lines(shoot.unit.add_scene("{number}"), shoot.emeka, "1")
    }

    expect shoot.unit.crew.open_tab("/").texts(css("[aria-label=Emeka] .wait :is(b, li)")) == [
      "5 to shoot", "Scene 4, line 2", "Scene 5, line 1", "Scene 6, line 1", "and 2 more scenes",
    ]
  })
}

test "a withdrawal only says that it's a release's once a day is current" with test_tabs {
  play(() => {
    (shoot, _) = accepted_two_hander()
    shoot.sign(shoot.emeka)
    shoot.withdraw(shoot.emeka)
    (tab, last_step) = (shoot.unit.producer.open_tab("/"), css("[aria-label=Emeka] .last-step"))
    expect names_in(tab, "Ready to sign") == ["Emeka", "Ngozi"]
    expect tab.texts(last_step)[0].starts_with("Withdrawn by Funke,")

    shoot.add_day(11)
    shoot.make_current(11)
    expect becomes_true(5s, () => names_in(tab, "Ready for their release") == ["Emeka", "Ngozi"])
    expect tab.texts(last_step)[0].starts_with("Release withdrawn by Funke,")
  })
}

test "an actor who has no lines is still needed while a day is current" with test_tabs {
  play(() => {
    (shoot, _) = accepted_two_hander()
    musa = shoot.account_of("musa", shoot.unit.add_actor("Musa"))
    shoot.add_day(11)
    shoot.make_current(11)
    tab = shoot.unit.producer.open_tab("/")
    expect names_in(tab, "Still needed") == ["Musa"]
    expect tab.texts(css("[aria-label=Musa] p")) == ["No lines have been listed yet."]
    expect answer(musa.open_tab("/"))
      == ["Please don't leave yet", "Your lines haven't been listed yet."]
  })
}

test "a take whose every copy is lost keeps its verdicts, but its lines are to shoot"
    with test_tabs {
  play(() => {
    (shoot, take_id) = accepted_two_hander()
    for drive_id in [shoot.red, shoot.blue] { shoot.unit.set_lost(drive_id, true) }
    tab = shoot.unit.producer.open_tab("/takes/{take_id}")
    expect tab.texts(css(".copy-count, .drive-chip"))
      == ["Every copy is lost", "Red (lost)", "Blue (lost)"]
    expect tab.texts(css(".track .badge")) == ["Accepted", "Accepted"]
    tab.visit("/")
    expect tab.texts(css("[aria-label=Ngozi] .wait b")) == ["1 to shoot"]
  })
}
