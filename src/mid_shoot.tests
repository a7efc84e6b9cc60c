// A film in the middle of its shoot, with an actor at every stage. It's for looking at screens, as
// in:
//     stet eval src/main.stet 'mid_shoot().unit.producer.open_tab("/").screenshot("board")'
import calls { Edit }
import test_tabs { css }
import server/scenarios { stored_rows, wait }
import ./main { play }
import ./on_set { Shoot, Unit }
import ./pasting
import ./people { invited }
import ./title

const market = """
  AMARA: Three thousand for tomatoes? Are they wearing gold?
  MAMA PUT: Fuel is dear, my daughter. Even the tomatoes came by Uber.
  AMARA: Two thousand, and I won't tell anyone about your scale.
  OBI: Amara! Is that you? I heard you were in Abuja.
  AMARA: You heard wrong. You always hear wrong, Obi, and then you go and build a whole house on it.
  OBI: Your father asked me to find you.
  MAMA PUT: Are you people buying, or acting film?
  """

const bus = """
  CONDUCTOR: Obalende! Obalende! Enter with your change!
  AMARA: I only have one thousand.
  CONDUCTOR: Then you and this uncle are married until we find change.
  OBI: I don't mind.
  """

const parlor = """
  CHIEF: Sit down. You've grown thin.
  AMARA: I didn't come to eat, Papa.
  CHIEF: Nobody ever does.
  SISI: There's egusi, if anybody is interested.
  """

// Ngozi plays Amara, and Emeka plays Obi. The Shoot's scene is the one in the market.
pub fn mid_shoot() -> Shoot {
  unit = Unit()
  _ = unit.producer.send(Server.title.set(Edit.of("", "Change for a Thousand")))
  (ngozi, emeka) =
    (unit.add_actor("Ngozi Eze", character: "Amara"), unit.add_actor("Emeka Obi", character: "Obi"))
  bisi = unit.add_actor("Bisi Ogunleye", character: "Mama Put")
  musa = unit.add_actor("Musa Danjuma", character: "Conductor")
  (olumide, _) = (
    unit.add_actor("Olumide Bankole", character: "Chief"),
    unit.add_actor("Yewande Coker", character: "Sisi"),
  )
  red = unit.add_drive("LaCie Red", kept_by: "With Tunde on set")
  blue = unit.add_drive("Samsung T7", kept_by: "Office safe, Surulere")
  scene = written(unit, "4", "EXT. BALOGUN MARKET – DAY", market)
  shoot = Shoot { unit, scene, ngozi, emeka, red, blue }
  on_the_bus = shoot.in_scene(written(unit, "7A", "INT. DANFO BUS – DUSK", bus))
  at_home = shoot.in_scene(written(unit, "12", "INT. CHIEF'S PARLOR – NIGHT", parlor))

  shoot.add_day(11, scene_ids: [scene, on_the_bus.scene])
  shoot.add_day(12, scene_ids: [on_the_bus.scene])
  shoot.add_day(14, scene_ids: [at_home.scene])
  shoot.make_current(11)

  master = shoot.cover([1, 2, 3, 7])
  shoot.judge(shoot.log([1, 2, 3, 4, 5], [red, blue]), :picture, :rejected, reason: "Boom in shot")
  shoot.accept(shoot.log([4, 5], [red]))
  _ = (on_the_bus.cover([1, 2, 3]), at_home.cover([4]), at_home.log([1, 2], []))
  for actor_id in [bisi, musa] { shoot.sign(actor_id) }
  shoot.sign_out(olumide)

  wait(20m)
  shoot.judge(master, :sound, :rejected, reason: "A generator starts under Mama Put's last line")
  _ = shoot.log([1, 2, 3], [red], recording: :sound_only)
  shoot
}

fn written(unit: Unit, number: Str, heading: Str, dialogue: Str) -> Text {
  id = unit.add_scene(number, heading: heading)
  unit.producer.send(Server.pasting.add(id, dialogue))
  id
}

test "no screen is too wide for a phone" with scenarios, test_tabs {
  set_time_limit(2m)
  play(() => {
    shoot = mid_shoot()
    tab = each(shoot.unit.director, shoot.unit.producer).open_tab("/")
    tab.resize(360, 740)
    for address in shoot.crew_screens() {
      tab.visit(address)
      expect not tab.overflows_horizontally(css("html"))
    }
  })
}

// A field that saves as its value changes would act on each choice that's passed on the way.
test "the arrow keys save nothing, in any field of any screen" with scenarios, test_tabs {
  set_time_limit(5m)
  play(() => {
    shoot = mid_shoot()
    _ = invited("ngozi")
    tab = shoot.unit.producer.open_tab("/")
    saved = stored_rows()

    // Each screen has a run of its own, since the sessions' rows are rewritten every minute.
    tab.visit(each(shoot.crew_screens()))
    for _ in 0..tab.count(css("main :is(input, select)")) {
      tab.press("tab")
      while tab.count(css("main :is(input, select):focus")) == 0 { tab.press("tab") }
      tab.press("down")
    }

    wait(5s)
    expect stored_rows().filter(row => not saved.has(row)) == []
  })
}
