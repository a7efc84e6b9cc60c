import test_tabs { BrowserTab, css }
import server/scenarios { becomes_true, kill, start, wait }
import ./day_sheets
import ./main { play }
import ./on_set { accepted_two_hander, january, Shoot }
import ./week { answer, unscheduled_week, Week }
import ./board

with scenarios

fn flag_count(shoot: Shoot) -> Int { shoot.unit.crew.send(Server.board.called_back_count()) }

test "only the producer signs someone out or withdraws that, and both are in the activity" {
  play(() => {
    shoot = Week().shoot
    other = each(shoot.unit.director, shoot.unit.crew)
    expect other.send(shoot.signing_out(shoot.ngozi)) fails e and e.kind is :forbidden
    shoot.sign_out(shoot.ngozi)
    expect shoot.day_stage(shoot.ngozi) == :signed_out

    expect other.send(shoot.withdrawing_sign_out(shoot.ngozi)) fails e and e.kind is :forbidden
    shoot.unit.producer.send(shoot.withdrawing_sign_out(shoot.ngozi))
    expect shoot.day_stage(shoot.ngozi) == :ready_to_sign_out and flag_count(shoot) == 0
    expect shoot.latest(2)
      == ["Funke withdrew the sign-out of Ngozi", "Funke signed out Ngozi for 11 January 2027"]
  })
}

fn refusal(shoot: Shoot, actor_id: Str) -> Text {
  shoot.sign_out(actor_id) catch e { return e.message }
  "It wasn't refused."
}

test "a sign-out needs a current day, and an unreleased actor who has lines and none due" {
  play(() => {
    week = unscheduled_week()
    shoot = week.shoot
    expect refusal(shoot, shoot.emeka) == "No day is current, so nobody can be signed out."
    shoot.add_day(11)
    shoot.add_day(12, scene_ids: [week.nine])
    shoot.make_current(11)
    expect refusal(shoot, shoot.ngozi) == "Ngozi can't go yet, because a line of theirs is due."
    expect refusal(shoot, shoot.unit.add_actor("Musa")).starts_with("Musa has no lines yet.")

    // Bisi isn't called, and Emeka is ready for his release.
    for actor_id in [week.bisi, shoot.emeka] { shoot.sign_out(actor_id) }
    expect refusal(shoot, week.bisi) == "Bisi has already been signed out."
    shoot.sign(shoot.emeka)
    expect refusal(shoot, shoot.emeka) == "Emeka has already been released."
  })
}

type Setback = earlier_date | day_removed | scene_taken_off | line_with_no_day

test "a sign-out stands while its lines stay on later days, and reopens once one doesn't" {
  play(() => {
    week = Week()
    shoot = week.shoot
    shoot.sign_out(shoot.ngozi)
    expect shoot.redate(13, 12) fails _
    expect shoot.redate(11, 10) fails _
    expect shoot.remove_day(11) fails _
    shoot.redate(13, 14)
    expect shoot.sheet(shoot.ngozi).today?.next_date == january(14)
    shoot.unit.add_lines(week.nine, shoot.ngozi, "2")
    expect shoot.sheet(shoot.ngozi).today?.next_date == january(12)
    expect shoot.day_stage(shoot.ngozi) == :signed_out

    setback = each(Setback.all)
    match setback {
      :earlier_date => shoot.redate(14, 10)
      :day_removed => shoot.remove_day(14)
      :scene_taken_off => shoot.take_off(14, week.seven)
      :line_with_no_day => shoot.unit.add_lines(shoot.unit.add_scene("20"), shoot.ngozi, "1")
    }

    expect shoot.day_stage(shoot.ngozi) == :held and flag_count(shoot) == 1
    expect shoot.sheet(shoot.ngozi).today?.sign_out?.step == :reopened(cause_of(setback))
  })
}

table cause_of(setback: Setback) -> Str {
  :earlier_date     => "redated 14 January 2027 as 10 January 2027"
  :day_removed      => "removed 14 January 2027 from the schedule"
  :scene_taken_off  => "took scene 7 off 14 January 2027"
  :line_with_no_day => "added line 1 to scene 20"
}

test "the flag on a reopened sign-out goes for good once nothing is due, or the day changes" {
  play(() => {
    week = Week()
    shoot = week.shoot
    shoot.sign_out(shoot.ngozi)
    shoot.judge(week.take_id, :sound, :rejected)
    expect flag_count(shoot) == 1
    if each(false, true) {
      shoot.judge(week.take_id, :sound, :accepted)
      shoot.judge(week.take_id, :sound, :rejected)
    } else {
      for day in [12, 11] { shoot.make_current(day) }
    }

    expect shoot.day_stage(shoot.ngozi) == :held and flag_count(shoot) == 0
  })
}

test "midnight and a restart leave a sign-out, and the next day ends it with no flag" {
  play(() => {
    week = Week()
    shoot = week.shoot
    shoot.sign_out(shoot.ngozi)
    wait(24h)
    kill()
    start([])
    expect shoot.day_stage(shoot.ngozi) == :signed_out
    expect shoot.sheet(shoot.ngozi).date == january(11)

    shoot.make_current(11)
    expect shoot.day_stage(shoot.ngozi) == :signed_out
    shoot.make_current(12)
    expect shoot.day_stage(shoot.ngozi) == :not_called and flag_count(shoot) == 0
    expect shoot.sheet(shoot.ngozi).today?.next_date == january(13)
    expect due_to_shoot(shoot, week.bisi) == ["9"]

    shoot.judge(week.take_id, :picture, :rejected)
    for actor_id in [shoot.ngozi, shoot.emeka] { expect due_to_shoot(shoot, actor_id) == ["4"] }
    expect shoot.unit.crew.send(Server.day_sheets.all()).need_a_day.map(it => it.number) == ["4"]
  })
}

// The scene of a held actor's only due line.
fn due_to_shoot(shoot: Shoot, actor_id: Str) -> List<Text> {
  today = shoot.sheet(actor_id).today else never
  [wait] = today.due else never
  expect today.stage is :held and wait.progress is :to_shoot and wait.count == 1
  wait.scenes.map(it => it.scene)
}

test "someone whose lines are all cut stays signed out, and can still be removed from the cast" {
  play(() => {
    week = Week()
    (shoot, producer) = (week.shoot, week.shoot.unit.producer)
    shoot.sign_out(week.bisi)
    shoot.in_scene(week.nine).cut(1)
    expect shoot.day_stage(week.bisi) == :signed_out
    producer.send(Server.cast.remove(Seen.of(shoot.release(week.bisi).terms.actor)))
    expect shoot.day_stage(week.bisi) is none
  })
}

// ## Presses that arrive late

type Detour = day | no_day | added_line | renumbering | correction | recasting | release | sign_out

// Changes something that Emeka's sign-out depends on, and leaves it all as it was.
fn go_there_and_back(week: Week, detour: Detour) {
  (shoot, producer) = (week.shoot, week.shoot.unit.producer)
  was_signed_out = shoot.day_stage(shoot.emeka) == :signed_out
  match detour {
    :day | :no_day => {
      shoot.make_current(if detour is :day { some(12) } else { none })
      shoot.make_current(11)
    }
    :added_line => {
      shoot.unit.add_lines(week.nine, shoot.emeka, "2")
      shoot.in_scene(week.nine).cut(2)
    }
    :renumbering => for (from, to) in [(2, 9), (9, 2)] {
      shoot.edit_line(from, true, line => line.number = to)
    }
    :correction => for words in ["No.", ""] { shoot.edit_line(2, true, line => line.words = words) }
    :recasting => for actor_id in [shoot.emeka, week.bisi] {
      shoot.in_scene(week.nine).edit_line(1, true, line => line.actor_id = actor_id)
    }
    :release => {
      shoot.sign(shoot.emeka)
      shoot.withdraw(shoot.emeka)
    }
    :sign_out => {
      if not was_signed_out { shoot.sign_out(shoot.emeka) }
      producer.send(shoot.withdrawing_sign_out(shoot.emeka))
    }
  }

  if was_signed_out and shoot.day_stage(shoot.emeka) != :signed_out { shoot.sign_out(shoot.emeka) }
}

test "either press is refused after a change to the actor's lines, release or sign-out, or the day" {
  set_time_limit(5m)
  (detour, is_withdrawal) = (each(Detour.all), each(false, true))
  play(() => {
    week = Week()
    (shoot, emeka) = (week.shoot, week.shoot.emeka)
    if is_withdrawal { shoot.sign_out(emeka) }
    late = if is_withdrawal { shoot.withdrawing_sign_out(emeka) } else { shoot.signing_out(emeka) }
    go_there_and_back(week, detour)
    expect shoot.unit.producer.send(late) fails e and e.code == "changed_elsewhere"
    expect (shoot.day_stage(emeka) == :signed_out) == is_withdrawal

    if is_withdrawal {
      shoot.unit.producer.send(shoot.withdrawing_sign_out(emeka))
    } else {
      shoot.sign_out(emeka)
    }
  })
}

test "neither press is refused for a change to someone else" {
  play(() => {
    week = Week()
    (shoot, producer) = (week.shoot, week.shoot.unit.producer)
    late = shoot.signing_out(shoot.ngozi)
    for detour in [Detour.added_line, :release, :sign_out] { go_there_and_back(week, detour) }
    producer.send(late)

    withdrawal = shoot.withdrawing_sign_out(shoot.ngozi)
    shoot.sign_out(shoot.emeka)
    shoot.redate(13, 14)
    producer.send(withdrawal)
  })
}

type Mishap = verdict | removed_copy | lost_drive

test "neither press is refused for a verdict, a copy or a drive that changed and changed back" {
  (mishap, is_withdrawal) = (each(Mishap.all), each(false, true))
  play(() => {
    week = Week()
    (shoot, emeka, take_id) = (week.shoot, week.shoot.emeka, week.take_id)
    shoot.put_on(13, [shoot.scene])  // His line is then never due, so a sign-out stands.
    if is_withdrawal { shoot.sign_out(emeka) }
    late = if is_withdrawal { shoot.withdrawing_sign_out(emeka) } else { shoot.signing_out(emeka) }
    match mishap {
      :verdict => {
        shoot.judge(take_id, :sound, :rejected)
        shoot.judge(take_id, :sound, :accepted)
      }
      :removed_copy => {
        shoot.remove_copy(take_id, shoot.blue)
        shoot.add_copy(take_id, shoot.blue)
      }
      :lost_drive => {
        for is_lost in [true, false] { shoot.unit.set_lost(shoot.blue, is_lost) }
      }
    }

    shoot.unit.producer.send(late)
    expect (shoot.day_stage(emeka) == :signed_out) != is_withdrawal
  })
}

test "nobody is signed out from a screen that had other carried-over lines, or another next date" {
  play(() => {
    week = Week()
    shoot = week.shoot
    shoot.put_on(13, [shoot.scene])
    late = shoot.signing_out(shoot.ngozi)
    if each(false, true) { shoot.redate(13, 14) } else { shoot.unit.set_lost(shoot.blue, true) }
    expect shoot.unit.producer.send(late) fails e and e.code == "changed_elsewhere"
    shoot.sign_out(shoot.ngozi)
  })
}

// ## Through the page

fn flags(board: BrowserTab) -> List<Text> {
  board.texts(css(".reopened")).map(text => Text(text.cut(',').0))
}

test "the producer signs Ngozi out, and her phone tells her of no day but her own" with test_tabs {
  set_time_limit(2m)
  play(() => {
    week = Week()
    phone = week.phone("ngozi", week.shoot.ngozi)
    expect not week.shoot.unit.crew.open_tab("/cast/{week.shoot.ngozi}").is_visible(sign_out_button)
    tab = week.shoot.unit.producer.open_tab("/")
    tab.click("Review and sign out")
    expect tab.texts(css(".sign-out :is(h2, p)")) == [
      "Ready to sign out for 11 January 2027",
      "Nothing of theirs is due or carried over.",
      "Next on 13 January 2027",
    ]

    tab.click(sign_out_button)
    done: List<Text> = ["You're done for 11 January 2027", "You're back on 13 January 2027."]
    expect becomes_true(5s, () => answer(phone) == done)
    expect week.card("Ngozi") == ["Signed out", "Next on 13 January 2027"]
    expect not phone.screen().contains("clear to go") and phone.count(css(".released")) == 0

    sent = phone.received_text()
    expect sent.contains("2027-01-13") and sent.contains(`"scene":"7"`)
    for secret in ["2027-01-12", `"scene":"9"`, week.nine, week.shoot.day(12).id, "Bisi"] {
      expect not sent.contains(secret)
    }

    for step in ["Withdraw the sign-out", "Withdraw it"] { tab.click(step) }
    expect becomes_true(5s, () => phone.is_visible("Please don't leave yet"))
  })
}

const sign_out_button = "Sign out for the day"

test "the producer is shown every carried-over line before she signs someone out" with test_tabs {
  play(() => {
    week = Week()
    shoot = week.shoot
    scene_ids = [20, 21, 22, 23].map(number => shoot.unit.add_scene("{number}"))
    for scene_id in scene_ids { shoot.unit.add_lines(scene_id, shoot.ngozi, "1-2") }
    for day in [11, 12] { shoot.put_on(day, scene_ids) }
    tab = shoot.unit.producer.open_tab("/cast/{shoot.ngozi}")
    expect tab.texts(css(".carried-over li")) == [20, 21, 22, 23].map(it => "Scene {it}, lines 1–2")
    expect tab.is_visible("Next on 12 January 2027")
  })
}

test "a rejection flags and holds both someone who's signed out and someone released"
    with test_tabs {
  play(() => {
    week = Week()
    shoot = week.shoot
    shoot.sign_out(shoot.ngozi)
    shoot.sign(shoot.emeka)
    (phone, board) = (week.phone("ngozi", shoot.ngozi), shoot.unit.crew.open_tab("/"))
    shoot.judge(week.take_id, :sound, :rejected)
    expect week.card("Ngozi") == ["Held: sign-out reopened", "1 to shoot", "Scene 4, line 1"]
    expect week.card("Emeka") == ["Held: release reopened", "1 to shoot", "Scene 4, line 2"]
    expect becomes_true(5s, () => board.texts(css(".urgent")) == ["2"])
    expect flags(board) == [
      "Sign-out reopened when Kemi rejected the sound of take 4/1/1",
      "Release reopened when Kemi rejected the sound of take 4/1/1",
    ]

    expect answer(phone) == ["Please don't leave yet", "1 line of yours is due."]

    shoot.judge(week.take_id, :sound, :accepted)
    expect week.card("Ngozi") == ["Ready to sign out", "Next on 13 January 2027"]
    expect becomes_true(5s, () => board.count(css(".urgent, [aria-label=Ngozi] .reopened")) == 0)
    board.click("Activity")
    expect board.texts(css(".entry")).filter(entry => entry.contains("Ngozi"))[..3] == [
      "Kemi reopened the sign-out of Ngozi when they rejected the sound of take 4/1/1",
      "Funke linked the account of ngozi to Ngozi in the cast",
      "Funke signed out Ngozi for 11 January 2027",
    ]
  })
}

test "someone whose release and sign-out both reopened has both flags, and is counted once"
    with test_tabs {
  play(() => {
    (shoot, take_id) = accepted_two_hander()
    for day in [11, 12] { shoot.add_day(day, scene_ids: [shoot.scene]) }
    shoot.make_current(11)
    shoot.sign(shoot.ngozi)
    shoot.judge(take_id, :sound, :rejected)
    shoot.sign_out(shoot.ngozi)
    shoot.take_off(12, shoot.scene)

    board = shoot.unit.producer.open_tab("/")
    expect board.texts(css("[aria-label='Held: sign-out reopened'] h3")) == ["Ngozi"]
    expect flags(board) == [
      "Release reopened when Kemi rejected the sound of take 4/1/1",
      "Sign-out reopened when Funke took scene 4 off 12 January 2027",
    ]

    expect board.texts(css(".urgent")) == ["1"]
    board.click("Activity")
    expect board.texts(css(".entry")).filter(entry => entry.contains("reopened")) == [
      "Funke reopened the sign-out of Ngozi when they took scene 4 off 12 January 2027",
      "Kemi reopened the release of Ngozi",
    ]
  })
}

test "a press from a phone is refused if the day changed and changed back" with test_tabs {
  play(() => {
    shoot = Week().shoot
    tab = shoot.unit.producer.open_tab("/cast/{shoot.ngozi}")
    tab.set_network(:lost_request(1))  // The page sends it again two seconds later.
    tab.click(sign_out_button)
    for day in [12, 11] { shoot.make_current(day) }
    wait(10s)
    expect tab.has_text(css("body"), "has changed since")
    expect shoot.day_stage(shoot.ngozi) == :ready_to_sign_out

    tab.click(sign_out_button)
    expect shoot.day_stage(shoot.ngozi) == :signed_out
    for day in [12, 11] { shoot.make_current(day) }
    expect shoot.day_stage(shoot.ngozi) == :ready_to_sign_out
  })
}

test "a phone that's cut off doesn't say that its actor is done, or isn't called" with test_tabs {
  play(() => {
    week = Week()
    week.shoot.sign_out(week.shoot.ngozi)
    phone = week.phone("actor", each(week.shoot.ngozi, week.bisi))
    shown = answer(phone)
    phone.set_network(:offline)
    expect becomes_true(10s, () => phone.is_visible("We can't check right now"))
    for words in ["done", "called", "January"] { expect not phone.screen().contains(words) }
    phone.set_network(:ok)
    expect becomes_true(10s, () => answer(phone) == shown)
  })
}

test "a release ends a sign-out, which stays ended when the release reopens" with test_tabs {
  set_time_limit(2m)
  play(() => {
    week = Week()
    shoot = week.shoot
    shoot.sign_out(shoot.ngozi)
    green = shoot.unit.add_drive("Green")
    _ = Shoot { ..shoot, scene: week.seven, blue: green }.cover([1])
    expect week.card("Ngozi") == ["Signed out"]
    expect answer(week.phone("ngozi", shoot.ngozi)) == ["You're done for 11 January 2027"]

    tab = shoot.unit.producer.open_tab("/")
    tab.click(css("[aria-label=Ngozi] a", text: "Review and sign"))
    tab.click("Sign the release")
    expect week.card("Ngozi") == ["Clear to go home"]

    shoot.unit.set_lost(green, true)
    expect week.card("Ngozi") == ["Ready to sign out", "Next on 13 January 2027"]
    tab.visit("/")
    expect flags(tab) == ["Release reopened when Tunde reported the drive Green lost"]
  })
}
