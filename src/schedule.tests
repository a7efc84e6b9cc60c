import server/scenarios
import ./main { play }
import ./on_set { january }
import ./week { Week }

with scenarios

fn days_of(calendar: Calendar) -> List<Int> { calendar.days.map(it => Int(it.date.day)) }

test "days are in the order of their dates, and no two share one" {
  play(() => {
    shoot = Week().shoot
    shoot.add_day(2)
    shoot.redate(12, 30)
    shoot.remove_day(13)
    expect days_of(shoot.calendar()) == [2, 11, 30]
    refusal = "30 January 2027 is already a shooting day."
    expect shoot.add_day(30) fails e and e.message == refusal
    expect shoot.redate(2, 30) fails e and e.message == refusal
  })
}

test "the current day can't be redated or removed, until it isn't current" {
  play(() => {
    shoot = Week().shoot
    refusal = "The current day can't be redated or removed."
    expect shoot.redate(11, 10) fails e and e.message == refusal
    expect shoot.remove_day(11) fails e and e.message == refusal
    shoot.make_current(none)
    shoot.redate(11, 10)
    shoot.remove_day(10)
    expect days_of(shoot.calendar()) == [12, 13] and shoot.calendar().current is none
  })
}

test "only the producer changes the schedule" {
  play(() => {
    week = Week()
    shoot = week.shoot
    (other, day) = (each(shoot.unit.director, shoot.unit.crew), shoot.day(12))
    for reply in [
      other.post_call(Server.schedule.add(january(14))),
      other.post_call(Server.schedule.redate(day.id, Edit.of(day.date, january(14)))),
      other.post_call(Server.schedule.remove(Seen.of(day))),
      other.post_call(Server.schedule.add_scenes(Seen.of(day), [week.seven])),
      other.post_call(Server.schedule.remove_scene(Seen.of(day), week.nine)),
      other.post_call(shoot.making_current(12)),
    ] {
      expect reply.status() == 403 and reply.contains("Only the producer can change the schedule.")
    }
  })
}

test "a press on a day that has been redated, or after the current day changed, is refused" {
  play(() => {
    week = Week()
    (shoot, day) = (week.shoot, Seen.of(week.shoot.day(12)))
    late = [
      Server.schedule.remove(day),
      Server.schedule.add_scenes(day, [week.seven]),
      Server.schedule.remove_scene(day, week.nine),
      shoot.making_current(12),
    ]

    shoot.redate(12, 14)
    for call in late {
      expect shoot.unit.producer.send(call) fails e and e.code == "changed_elsewhere"
    }

    clearing = shoot.making_current(none)
    for current in [13, 11] { shoot.make_current(current) }
    expect shoot.unit.producer.send(clearing) fails e and e.code == "changed_elsewhere"
  })
}

test "the activity has each change to the schedule, and nothing that changed nothing" {
  play(() => {
    week = Week()
    (shoot, spare) = (week.shoot, week.shoot.unit.add_scene("20"))
    shoot.add_day(14, scene_ids: [spare, week.nine, spare])
    for _ in 0..2 {
      shoot.put_on(12, [spare, week.nine])
      shoot.take_off(14, week.nine)
      shoot.redate(13, 13)
      shoot.make_current(12)
    }

    shoot.redate(13, 3)
    shoot.remove_day(3)
    shoot.make_current(none)
    heading = shoot.unit.crew.send(Server.scenes.one(spare))
    shoot.unit.producer.send(Server.scenes.remove(Seen.of(heading)))
    expect shoot.latest(9).reversed() == [
      "Funke added 14 January 2027 to the schedule",
      "Funke put scenes 20, 9 on 14 January 2027",
      "Funke put scene 20 on 12 January 2027",
      "Funke took scene 9 off 14 January 2027",
      "Funke made 12 January 2027 current",
      "Funke redated 13 January 2027 as 3 January 2027",
      "Funke removed 3 January 2027 from the schedule",
      "Funke made no day current",
      "Funke removed scene 20, and so took it off 12 January 2027, 14 January 2027",
    ]
  })
}
