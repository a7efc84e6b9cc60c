// The film that the tests of the schedule and of sign-outs start from.
import test_tabs { BrowserTab, css }
import ./on_set { Shoot, Unit }

// Ngozi and Emeka each have a line in scene 4, which is the Shoot's. Bisi has one in scene 9, and
// Ngozi in scene 7. The only take covers scene 4. The texts are ids.
pub data Week { shoot: Shoot, bisi: Text, nine: Text, seven: Text, take_id: Text }

pub fn unscheduled_week() -> Week {
  unit = Unit()
  shoot = Shoot {
    unit,
    scene: unit.add_scene("4"),
    ngozi: unit.add_actor("Ngozi"),
    emeka: unit.add_actor("Emeka"),
    red: unit.add_drive("Red"),
    blue: unit.add_drive("Blue"),
  }

  (bisi, nine, seven) = (unit.add_actor("Bisi"), unit.add_scene("9"), unit.add_scene("7"))
  unit.add_lines(shoot.scene, shoot.ngozi, "1")
  unit.add_lines(shoot.scene, shoot.emeka, "2")
  unit.add_lines(nine, bisi, "1")
  unit.add_lines(seven, shoot.ngozi, "1")
  Week { shoot, bisi, nine, seven, take_id: shoot.cover([1, 2]) }
}

// Scene 4 is on the 11th, which is current, scene 9 on the 12th and scene 7 on the 13th.
pub fn Week.new() -> Week {
  week = unscheduled_week()
  week.shoot.add_day(11, scene_ids: [week.shoot.scene])
  week.shoot.add_day(12, scene_ids: [week.nine])
  week.shoot.add_day(13, scene_ids: [week.seven])
  week.shoot.make_current(11)
  week
}

// The first screen of an account that's linked to this actor.
pub fn Week.phone(self, name: Str, actor_id: Str) -> BrowserTab {
  @shoot.account_of(name, actor_id).open_tab("/")
}

pub fn answer(phone: BrowserTab) -> List<Text> { phone.texts(css(".answer :is(h1, p)")) }

// Where the board has an actor, and then what their card says of their lines and their next date.
pub fn Week.card(self, name: Str) -> List<Text> {
  tab = @shoot.unit.producer.open_tab("/")
  card = "[aria-label={name}]"
  shown = tab.texts(css("section:has({card}) > h2, {card} :is(.wait :is(b, li), .next-date)"))
  tab.close()
  shown
}
