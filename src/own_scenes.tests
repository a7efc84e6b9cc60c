import calls { Edit }
import test_tabs { BrowserTab, css }
import server/scenarios { becomes_true, wait }
import ./main { play }
import ./on_set { Shoot }
import ./week { answer, Week }

with scenarios, test_tabs

// The week with headings, a second line of Ngozi's in scene 7, and one in scene 10, which is on the
// 13th too. Returns scene 10's id as well.
fn headed_week() -> (Week, Text) {
  week = Week()
  (shoot, unit) = (week.shoot, week.shoot.unit)
  retitle(shoot, shoot.scene, "4", "EXT. MARKET – DAY")
  retitle(shoot, week.nine, "9", "INT. BUS – DUSK")
  retitle(shoot, week.seven, "7", "INT. PARLOR – NIGHT")
  ten = unit.add_scene("10", heading: "EXT. COMPOUND – DAY")
  unit.add_lines(week.seven, shoot.ngozi, "2")
  unit.add_lines(ten, shoot.ngozi, "1")
  shoot.put_on(13, [ten])
  (week, ten)
}

fn retitle(shoot: Shoot, id: Str, number: Str, heading: Str) {
  saved = shoot.unit.crew.send(Server.scenes.one(id)).details
  change = Edit.of(saved, scenes.Details { number, heading })
  _ = shoot.unit.producer.send(Server.scenes.update(id, change))
}

// Each list's date, and then each of its scenes' number, heading and count.
fn lists(phone: BrowserTab) -> Text { phone.texts(css(".scenes :is(h2, li > *)")).join(" | ") }

fn comes_to_list(phone: BrowserTab, expected: [Text]) -> Bool {
  becomes_true(5s, () => lists(phone) == expected.join(" | "))
}

const the_11th = "11 January 2027 | 4 | EXT. MARKET – DAY | 0 lines left"
const the_12th = "12 January 2027 | 9 | INT. BUS – DUSK | 1 line left"
const scene_10 = "10 | EXT. COMPOUND – DAY | 1 line left"
const the_13th = "13 January 2027 | 7 | INT. PARLOR – NIGHT | 2 lines left | {scene_10}"

test "a phone lists today's scenes and the next date's, and only the next once it's signed out" {
  play(() => {
    (week, _) = headed_week()
    phone = week.phone("ngozi", week.shoot.ngozi)
    expect phone.texts(css("main :is(h1, h2)")) == [
      "Please don't leave yet",
      "11 January 2027",
      "13 January 2027",
      "Not covered yet",
      "In the can",
    ]

    expect comes_to_list(phone, [the_11th, the_13th])
    week.shoot.sign_out(week.shoot.ngozi)
    expect comes_to_list(phone, [the_13th])
    expect answer(phone) == ["You're done for 11 January 2027", "You're back on 13 January 2027."]
  })
}

test "someone who isn't called has only their next date's list, and has it once on that day" {
  play(() => {
    (week, _) = headed_week()
    phone = week.phone("bisi", week.bisi)
    expect answer(phone)[0] == "You aren't called on 11 January 2027" and lists(phone) == the_12th
    week.shoot.make_current(12)
    expect becomes_true(5s, () => phone.is_visible("1 line of yours is due."))
    expect lists(phone) == the_12th
  })
}

test "each held actor is counted only their own lines, and keeps their next date's list" {
  play(() => {
    (week, _) = headed_week()
    shoot = week.shoot
    (emeka, ngozi) = (week.phone("emeka", shoot.emeka), week.phone("ngozi", shoot.ngozi))
    shoot.judge(week.take_id, :sound, :rejected)
    one_left = "11 January 2027 | 4 | EXT. MARKET – DAY | 1 line left"
    expect comes_to_list(emeka, [one_left]) and comes_to_list(ngozi, [one_left, the_13th])
  })
}

test "the lists follow the schedule and the headings, and a scene can be in both" {
  play(() => {
    (week, _) = headed_week()
    shoot = week.shoot
    phone = week.phone("ngozi", shoot.ngozi)
    shoot.put_on(13, [shoot.scene])
    market = "4 | EXT. MARKET – DAY | 0 lines left"
    parlor = "7 | INT. PARLOR – NIGHT | 2 lines left"
    expect comes_to_list(phone, [the_11th, "13 January 2027", market, parlor, scene_10])

    shoot.redate(13, 14)
    expect comes_to_list(phone, [the_11th, "14 January 2027", market, parlor, scene_10])
    retitle(shoot, week.seven, "7", "INT. KITCHEN – NIGHT")
    kitchen = "7 | INT. KITCHEN – NIGHT | 2 lines left"
    expect comes_to_list(phone, [the_11th, "14 January 2027", market, kitchen, scene_10])

    retitle(shoot, shoot.scene, "10A", "")
    last = "10A |  | 0 lines left"
    expect comes_to_list(phone, [
      "11 January 2027",
      last,
      "14 January 2027",
      kitchen,
      scene_10,
      last,
    ])
  })
}

test "a covered scene stays listed until its day has nothing left, and a release ends both lists" {
  play(() => {
    (week, ten) = headed_week()
    shoot = week.shoot
    phone = week.phone("ngozi", shoot.ngozi)
    _ = shoot.in_scene(week.seven).cover([1, 2])
    parlor = "7 | INT. PARLOR – NIGHT | 0 lines left"
    expect comes_to_list(phone, [the_11th, "13 January 2027", parlor, scene_10])
    _ = shoot.in_scene(ten).cover([1])
    expect comes_to_list(phone, [the_11th])
    shoot.sign(shoot.ngozi)
    expect comes_to_list(phone, []) and phone.is_visible("You're clear to go home")
  })
}

test "a phone has no lists while it's cut off, or while no day is current" {
  play(() => {
    (week, _) = headed_week()
    phone = week.phone("ngozi", week.shoot.ngozi)
    phone.set_network(:offline)
    expect becomes_true(10s, () => phone.is_visible("We can't check right now"))
    expect lists(phone) == ""
    phone.set_network(:ok)
    expect comes_to_list(phone, [the_11th, the_13th])
    week.shoot.make_current(none)
    expect comes_to_list(phone, [])
  })
}

test "a held actor who has no scene today isn't shown today's date" {
  play(() => {
    (week, _) = headed_week()
    week.shoot.unit.add_lines(week.shoot.unit.add_scene("20"), week.bisi, "1")
    phone = week.phone("bisi", week.bisi)
    expect answer(phone) == ["Please don't leave yet", "1 line of yours is due."]
    expect lists(phone) == the_12th
  })
}

test "a phone is sent nothing of other people's scenes, even on its actor's own days" {
  play(() => {
    (week, _) = headed_week()
    shoot = week.shoot
    phone = week.phone("ngozi", shoot.ngozi)
    silent = shoot.unit.add_scene("1", heading: "EXT. LAGOON – DAWN")
    for day in [11, 13] { shoot.put_on(day, [week.nine, silent]) }
    for scene_id in [shoot.scene, week.seven] { shoot.unit.add_lines(scene_id, week.bisi, "5-9") }
    wait(5s)
    phone.reload()
    expect comes_to_list(phone, [the_11th, the_13th])
    sent = phone.received_text()
    expect sent.contains("PARLOR") and sent.contains(week.seven)
    for secret in ["INT. BUS", week.nine, "LAGOON", silent] { expect not sent.contains(secret) }
  })
}

test "a scene leaves the lists with its actor's last line in it, or when it's taken off the day" {
  play(() => {
    (week, ten) = headed_week()
    shoot = week.shoot
    phone = week.phone("ngozi", shoot.ngozi)
    shoot.in_scene(ten).edit_line(1, false, line => line.actor_id = week.bisi)
    shoot.take_off(11, shoot.scene)
    expect comes_to_list(phone, ["13 January 2027 | 7 | INT. PARLOR – NIGHT | 2 lines left"])
  })
}

test "the longest number and heading fit a narrow phone" {
  play(() => {
    (week, ten) = headed_week()
    retitle(week.shoot, ten, "W".repeat(8), "W".repeat(100))
    week.shoot.unit.add_lines(ten, week.shoot.ngozi, "2-120")
    phone = week.phone("ngozi", week.shoot.ngozi)
    phone.resize(360, 740)
    expect lists(phone).ends_with("WWW | 120 lines left")
    for part in ["html", "[aria-label='13 January 2027'] li:last-child"] {
      expect not phone.overflows_horizontally(css(part))
    }
  })
}
