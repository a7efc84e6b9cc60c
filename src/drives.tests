import test_tabs { css }
import server/scenarios
import ./main { play }
import ./on_set { Shoot, Unit }

with scenarios

test "the crew adds a drive, relabels it, loses it, finds it and removes it" with test_tabs {
  play(() => {
    unit = Unit()
    _ = unit.add_drive("Red")
    tab = unit.crew.open_tab("/drives")
    warning = "No line can be covered until there are two working drives."
    expect tab.is_visible(warning)
    tab.click("Add a drive")
    tab.type("Label on the drive", "Teal")
    tab.click("Add the drive")
    expect not tab.is_visible(warning)

    tab.click("Change Teal")
    tab.click("Edit the drive")
    tab.type("Label on the drive", "Blue")
    tab.click("Save")
    expect tab.texts(css(".drive h2")) == ["Blue", "Red"]

    for step in ["Change Blue", "It's lost or broken", "Report it lost"] { tab.click(step) }
    expect tab.is_visible("Lost") and tab.is_visible(warning)
    for step in ["Change Blue", "It's been found", "Its copies are good"] { tab.click(step) }
    expect not tab.is_visible("Lost")
    for step in ["Change Blue", "Remove the drive"] { tab.click(step) }
    expect tab.texts(css(".drive h2")) == ["Red"]
  })
}

test "one drive can't be listed twice under the same label" {
  play(() => {
    unit = Unit()
    (_, other) = (unit.add_drive("LaCie 1"), unit.add_drive("LaCie 2"))
    label = each("lacie 1", " LACIE1 ", "LaCie\u{a0}1")
    expect unit.add_drive(label) fails e and e.message == "There's already a drive called LaCie 1."
    change = Edit.of(Details { label: "LaCie 2", kept_by: "" }, Details { label, kept_by: "" })
    expect unit.crew.send(Server.drives.update(other, change)) fails e and e.kind is :invalid
  })
}

test "a label that's pasted with an invisible mark isn't a second drive" {
  play(() => {
    unit = Unit()
    _ = unit.add_drive("Red")
    expect unit.add_drive("\u{200e}Red") fails e
      and e.message == "There's already a drive called Red."
  })
}

test "editing a lost drive doesn't make its copies count again" {
  play(() => {
    shoot = Shoot()
    _ = shoot.cover([2])
    shoot.unit.set_lost(shoot.red, true)
    saved = shoot.unit.drive(shoot.red).details
    edited = each(Details { ..saved, label: "Old red" }, Details { ..saved, kept_by: "Bo" }, saved)
    expect shoot.unit.crew.send(Server.drives.update(shoot.red, Edit.of(saved, edited))) == edited
    expect shoot.unit.drive(shoot.red)
      == ListedDrive { id: shoot.red, details: edited, is_lost: true }
    expect shoot.sign(shoot.emeka) fails e and e.message.contains("isn't covered")
  })
}

test "a drive isn't reported found from a screen that shows it under another label" {
  play(() => {
    shoot = Shoot()
    shoot.unit.set_lost(shoot.red, true)
    (crew, seen) = (shoot.unit.crew, shoot.unit.drive(shoot.red))
    finding = shoot.unit.reporting(shoot.red, false)
    relabeled = Details { ..seen.details, label: "Old red" }
    _ = crew.send(Server.drives.update(shoot.red, Edit.of(seen.details, relabeled)))
    expect crew.send(finding) fails e and e.code == "changed_elsewhere"
  })
}
