import calls { Edit }
import test_tabs { BrowserTab, css }
import server/scenarios
import ./main { play }
import ./on_set { Shoot }
import ./week { unscheduled_week, Week }

with scenarios, test_tabs

fn rows_of(tab: BrowserTab, label: Str) -> List<Text> {
  tab.texts(css("[aria-label='{label}'] .counts :is(a, .left)"))
}

fn needing_a_day(shoot: Shoot) -> List<Text> {
  shoot.unit.crew.send(Server.day_sheets.all()).need_a_day.map(scene => scene.number)
}

test "the crew reads each day in order, with what's left for its scenes and its actors" {
  play(() => {
    week = Week()
    shoot = week.shoot
    shoot.unit.add_lines(week.nine, shoot.ngozi, "2-3")
    shoot.unit.add_lines(shoot.unit.add_scene("10", heading: "INT. BUS"), shoot.emeka, "1-4")
    shoot.add_day(2, scene_ids: [week.nine, week.seven, shoot.scene])
    tab = shoot.unit.crew.open_tab("/")
    tab.click("Schedule")
    expect tab.texts(css(".day h2"))
      == ["2 January 2027", "11 January 2027", "12 January 2027", "13 January 2027"]
    expect tab.texts(css(".day[aria-current] h2")) == ["11 January 2027"]
    expect rows_of(tab, "2 January 2027").join(", ")
      == "4, 0 lines left, 7, 1 line left, 9, 3 lines left, "
        + "Bisi, 1 line left, Emeka, 0 lines left, Ngozi, 3 lines left"
    expect rows_of(tab, "13 January 2027") == ["7", "1 line left", "Ngozi", "1 line left"]
    expect rows_of(tab, "Scenes that need a day") == ["10 INT. BUS", "4 lines left"]
    expect tab.count(css("main button")) == 0
  })
}

test "a scene needs a day if it has an uncovered line, and isn't on the current day or a later one" {
  play(() => {
    week = unscheduled_week()
    shoot = week.shoot
    expect needing_a_day(shoot) == ["7", "9"]
    shoot.add_day(12, scene_ids: [week.nine])
    expect needing_a_day(shoot) == ["7"]
    shoot.add_day(13, scene_ids: [week.seven])
    shoot.make_current(12)
    expect needing_a_day(shoot) == []
    shoot.make_current(13)
    expect needing_a_day(shoot) == ["9"]
  })
}

test "a scene that's renumbered stays on its days" {
  play(() => {
    week = Week()
    details = week.shoot.unit.crew.send(Server.scenes.one(week.nine)).details
    change = Edit.of(details, scenes.Details { ..details, number: "9A" })
    _ = week.shoot.unit.producer.send(Server.scenes.update(week.nine, change))
    expect needing_a_day(week.shoot) == []
  })
}

test "the producer adds a day, fills it, redates it, makes it current and removes it" {
  play(() => {
    tab = unscheduled_week().shoot.unit.producer.open_tab("/schedule")
    expect tab.is_visible("The producer hasn't added any days yet.")
    tab.click("Add a day")
    tab.type("Date", "2027-01-11")
    for step in ["Add the day", "Change 11 January 2027", "Add scenes"] { tab.click(step) }
    for number in ["9", "7"] {
      tab.type("Scenes to add", number)
      tab.click(css("[role=option]", text: number))
    }

    for step in ["Add to the day", "Take scene 7 off 11 January 2027", "Take it off"] {
      tab.click(step)
    }

    for step in ["Change 11 January 2027", "Change the date"] { tab.click(step) }
    tab.type("New date", "2027-02-01")
    tab.click("Redate it")
    expect rows_of(tab, "1 February 2027") == ["9", "1 line left", "Bisi", "1 line left"]

    menu = "Change 1 February 2027"
    for step in [menu, "Make it current", "Change the day"] { tab.click(step) }
    expect tab.is_visible("The current day is 1 February 2027.")
    for step in [menu, "Have no current day", "Change the day"] { tab.click(step) }
    for step in [menu, "Remove the day", "Remove"] { tab.click(step) }
    expect tab.count(css(".day")) == 0
  })
}
