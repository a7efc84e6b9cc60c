import test_tabs { css }
import server/scenarios { becomes_true }
import ./day_sheets
import ./main { play }
import ./week { answer, unscheduled_week, Week }

with scenarios, test_tabs

test "the board names the current day, and says where each actor stands on it" {
  play(() => {
    week = Week()
    tab = week.shoot.unit.crew.open_tab("/")
    expect tab.has_text(css(".current-day"), "11 January 2027")
    expect tab.texts(css(".stats dd")) == ["0 of 3", "2 of 4", "2", "0", "0"]
    expect week.card("Ngozi") == ["Ready to sign out", "Next on 13 January 2027"]
    expect week.card("Emeka") == ["Ready for their release"]
    expect week.card("Bisi") == ["Not called", "Next on 12 January 2027"]
    expect week.shoot.sign(week.shoot.ngozi) fails e and e.message.contains("can't go yet")
  })
}

test "an actor is held for just the lines that are on no later day" {
  play(() => {
    week = Week()
    (shoot, unit) = (week.shoot, week.shoot.unit)
    (earlier, unplanned) = (unit.add_scene("1"), unit.add_scene("2"))
    for scene_id in [earlier, unplanned] { unit.add_lines(scene_id, shoot.ngozi, "1") }
    unit.add_lines(shoot.scene, shoot.ngozi, "3")
    shoot.add_day(10, scene_ids: [earlier, week.seven])
    _ = shoot.log([3], [])
    shoot.remove_copy(week.take_id, shoot.blue)
    expect week.card("Ngozi").join("; ")
      == "Held; 2 to shoot; Scene 1, line 1; Scene 2, line 1; "
        + "1 to judge; Scene 4, line 3; 1 to back up; Scene 4, line 1"
    expect answer(week.phone("ngozi", shoot.ngozi))
      == ["Please don't leave yet", "4 lines of yours are due."]
  })
}

test "a line that's on the current day and a later one is carried over" {
  play(() => {
    week = Week()
    shoot = week.shoot
    shoot.unit.set_lost(shoot.blue, true)
    shoot.put_on(12, [shoot.scene])
    for name in ["Ngozi", "Emeka"] {
      line = if name == "Ngozi" { "Scene 4, line 1" } else { "Scene 4, line 2" }
      expect week.card(name)
        == ["Ready to sign out", "Carried over", line, "Next on 12 January 2027"]
    }

    // Once it's covered, the 12th has nothing of hers to come back for.
    shoot.unit.set_lost(shoot.blue, false)
    expect week.card("Ngozi") == ["Ready to sign out", "Next on 13 January 2027"]
  })
}

test "a phone says that its actor isn't called, and its other answers stay" {
  play(() => {
    week = Week()
    bisi = week.phone("bisi", week.bisi)
    expect answer(bisi)
      == ["You aren't called on 11 January 2027", "You're next on 12 January 2027."]
    expect answer(week.phone("ngozi", week.shoot.ngozi))
      == ["Please don't leave yet", "The crew still needs 1 of your 2 lines."]
    expect answer(week.phone("emeka", week.shoot.emeka))[1].contains("Wait for the producer")

    week.shoot.make_current(12)
    expect becomes_true(5s, () => answer(bisi)[1] == "1 line of yours is due.")
  })
}

test "with no current day, the board and the phones go by every uncovered line" {
  play(() => {
    week = Week()
    week.shoot.make_current(none)
    expect week.card("Ngozi") == ["Still needed", "1 to shoot", "Scene 7, line 1"]
    expect week.card("Emeka") == ["Ready to sign"]
    expect answer(week.phone("bisi", week.bisi))
      == ["Please don't leave yet", "The crew still needs 1 of your 1 line."]
  })
}

test "a film with no days signs nobody out, and an empty first day holds whoever has a line left" {
  set_time_limit(2m)
  play(() => {
    week = unscheduled_week()
    week.shoot.sign(week.shoot.emeka)
    expect week.card("Ngozi") == ["Still needed", "1 to shoot", "Scene 7, line 1"]
    expect answer(week.phone("ngozi", week.shoot.ngozi))[0] == "Please don't leave yet"
    expect week.shoot.sign_out(week.shoot.ngozi) fails e and e.message.contains("No day is current")

    week.shoot.add_day(11)
    week.shoot.make_current(11)
    expect week.card("Ngozi") == ["Held", "1 to shoot", "Scene 7, line 1"]
    expect week.card("Bisi") == ["Held", "1 to shoot", "Scene 9, line 1"]
    expect week.card("Emeka") == ["Clear to go home"]
    need_a_day = week.shoot.unit.crew.send(Server.day_sheets.all()).need_a_day
    expect need_a_day.map(scene => scene.number) == ["7", "9"]
  })
}
