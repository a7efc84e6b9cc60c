import calls { Edit }
import server/scenarios { kill, start, wait }
import ./day_sheets
import ./lines
import ./main { play }
import ./on_set { january, Shoot }
import ./week { unscheduled_week, Week }

with scenarios

fn flag_count(shoot: Shoot) -> Int { shoot.unit.crew.send(Server.board.called_back_count()) }

test "only the producer signs someone out or withdraws that, and both are in the activity" {
  play(() => {
    shoot = Week().shoot
    other = each(shoot.unit.director, shoot.unit.crew)
    expect other.send(shoot.signing_out(shoot.ngozi)) fails e and e.kind is :forbidden
    shoot.sign_out(shoot.ngozi)
    expect shoot.day_stage(shoot.ngozi) == :signed_out

    expect other.send(shoot.withdrawing(shoot.ngozi)) fails e and e.kind is :forbidden
    shoot.unit.producer.send(shoot.withdrawing(shoot.ngozi))
    expect shoot.day_stage(shoot.ngozi) == :ready_to_sign_out and flag_count(shoot) == 0
    expect shoot.latest(2)
      == ["Funke withdrew the sign-out of Ngozi", "Funke signed out Ngozi for 11 January 2027"]
  })
}

fn refusal(shoot: Shoot, actor_id: Str) -> Text {
  shoot.sign_out(actor_id) catch e { return e.message }
  "It wasn't refused."
}

test "a sign-out needs a current day, and an unreleased actor who has lines and none due" {
  play(() => {
    week = unscheduled_week()
    shoot = week.shoot
    expect refusal(shoot, shoot.emeka) == "No day is current, so nobody can be signed out."
    shoot.add_day(11)
    shoot.add_day(12, scene_ids: [week.nine])
    shoot.make_current(11)
    expect refusal(shoot, shoot.ngozi) == "Ngozi can't go yet, because a line of theirs is due."
    expect refusal(shoot, shoot.unit.add_actor("Musa")).starts_with("Musa has no lines yet.")

    // Bisi isn't called, and Emeka is ready for his release.
    for actor_id in [week.bisi, shoot.emeka] { shoot.sign_out(actor_id) }
    expect refusal(shoot, week.bisi) == "Bisi has already been signed out."
    shoot.sign(shoot.emeka)
    expect refusal(shoot, shoot.emeka) == "Emeka has already been released."
  })
}

type Setback = earlier_date | day_removed | scene_taken_off | line_with_no_day

test "a sign-out stands while its lines stay on later days, and reopens once one doesn't" {
  play(() => {
    week = Week()
    shoot = week.shoot
    shoot.sign_out(shoot.ngozi)
    expect shoot.redate(13, 12) fails _
    expect shoot.redate(11, 10) fails _
    expect shoot.remove_day(11) fails _
    shoot.redate(13, 14)
    expect shoot.sheet(shoot.ngozi).today?.next_date == january(14)
    shoot.unit.add_lines(week.nine, shoot.ngozi, "2")
    expect shoot.sheet(shoot.ngozi).today?.next_date == january(12)
    expect shoot.day_stage(shoot.ngozi) == :signed_out

    setback = each(Setback.all)
    match setback {
      :earlier_date => shoot.redate(14, 10)
      :day_removed => shoot.remove_day(14)
      :scene_taken_off => shoot.take_off(14, week.seven)
      :line_with_no_day => shoot.unit.add_lines(shoot.unit.add_scene("20"), shoot.ngozi, "1")
    }

    expect shoot.day_stage(shoot.ngozi) == :held and flag_count(shoot) == 1
    expect shoot.sheet(shoot.ngozi).today?.sign_out?.step == :reopened(cause_of(setback))
  })
}

table cause_of(setback: Setback) -> Str {
  :earlier_date     => "redated 14 January 2027 as 10 January 2027"
  :day_removed      => "removed 14 January 2027 from the schedule"
  :scene_taken_off  => "took scene 7 off 14 January 2027"
  :line_with_no_day => "added line 1 to scene 20"
}

test "the flag on a reopened sign-out goes for good once nothing is due, or the day changes" {
  play(() => {
    week = Week()
    shoot = week.shoot
    shoot.sign_out(shoot.ngozi)
    shoot.judge(week.take_id, :sound, :rejected)
    expect flag_count(shoot) == 1
    if each(false, true) {
      shoot.judge(week.take_id, :sound, :accepted)
      shoot.judge(week.take_id, :sound, :rejected)
    } else {
      for day in [12, 11] { shoot.make_current(day) }
    }

    expect shoot.day_stage(shoot.ngozi) == :held and flag_count(shoot) == 0
  })
}

test "midnight and a restart leave a sign-out, and the next day ends it with no flag" {
  play(() => {
    week = Week()
    shoot = week.shoot
    shoot.sign_out(shoot.ngozi)
    wait(24h)
    kill()
    start([])
    expect shoot.day_stage(shoot.ngozi) == :signed_out
    expect shoot.sheet(shoot.ngozi).date == january(11)

    shoot.make_current(11)
    expect shoot.day_stage(shoot.ngozi) == :signed_out
    shoot.make_current(12)
    expect shoot.day_stage(shoot.ngozi) == :not_called and flag_count(shoot) == 0
    expect shoot.sheet(shoot.ngozi).today?.next_date == january(13)
    expect due_to_shoot(shoot, week.bisi) == ["9"]

    shoot.judge(week.take_id, :picture, :rejected)
    for actor_id in [shoot.ngozi, shoot.emeka] { expect due_to_shoot(shoot, actor_id) == ["4"] }
    expect shoot.unit.crew.send(Server.day_sheets.all()).need_a_day.map(it => it.number) == ["4"]
  })
}

// The scene of a held actor's only due line.
fn due_to_shoot(shoot: Shoot, actor_id: Str) -> List<Text> {
  today = shoot.sheet(actor_id).today else never
  [wait] = today.due else never
  expect today.stage is :held and wait.progress is :to_shoot and wait.count == 1
  wait.scenes.map(it => it.scene)
}

test "someone whose lines are all cut stays signed out, and can still be removed from the cast" {
  play(() => {
    week = Week()
    (shoot, producer) = (week.shoot, week.shoot.unit.producer)
    shoot.sign_out(week.bisi)
    cut_last_line(shoot, week.nine)
    expect shoot.day_stage(week.bisi) == :signed_out
    producer.send(Server.cast.remove(Seen.of(shoot.release(week.bisi).terms.actor)))
    expect shoot.day_stage(week.bisi) is none
  })
}

fn cut_last_line(shoot: Shoot, scene_id: Str) {
  line = shoot.unit.lines_of(scene_id).last() else never
  listed = lines.ListedLine { id: line.id, details: line.details }
  shoot.unit.producer.send(Server.lines.cut(Seen.of([listed])))
}

// ## Presses that arrive late

type Detour = day | no_day | added_line | renumbering | correction | recasting | release | sign_out

// Changes something that Emeka's sign-out depends on, and leaves it all as it was.
fn go_there_and_back(week: Week, detour: Detour) {
  (shoot, producer) = (week.shoot, week.shoot.unit.producer)
  was_signed_out = shoot.day_stage(shoot.emeka) == :signed_out
  match detour {
    :day | :no_day => {
      shoot.make_current(if detour is :day { some(12) } else { none })
      shoot.make_current(11)
    }
    :added_line => {
      shoot.unit.add_lines(week.nine, shoot.emeka, "2")
      cut_last_line(shoot, week.nine)
    }
    :renumbering => edit_and_undo(shoot, shoot.scene, it => it.number = 9)
    :correction => edit_and_undo(shoot, shoot.scene, it => it.words = "No.")
    :recasting => edit_and_undo(shoot, week.nine, it => it.actor_id = shoot.emeka)
    :release => {
      shoot.sign(shoot.emeka)
      producer.send(Server.releases.withdraw(shoot.terms(shoot.emeka)))
    }
    :sign_out => {
      if not was_signed_out { shoot.sign_out(shoot.emeka) }
      producer.send(shoot.withdrawing(shoot.emeka))
    }
  }

  if was_signed_out and shoot.day_stage(shoot.emeka) != :signed_out { shoot.sign_out(shoot.emeka) }
}

// Edits the scene's last line.
fn edit_and_undo(shoot: Shoot, scene_id: Str, make_edit: fn(edit lines.Details)) {
  was = (shoot.unit.lines_of(scene_id).last() else never).details
  var edited = copy was
  make_edit(edit edited)
  for change in [Edit.of(was, edited), Edit.of(edited, was)] {
    line = shoot.unit.lines_of(scene_id).last() else never
    _ = shoot.unit.producer.send(Server.lines.update(line.id, change, true))
  }
}

test "either press is refused after a change to the actor's lines, release or sign-out, or the day" {
  set_time_limit(5m)
  (detour, is_withdrawal) = (each(Detour.all), each(false, true))
  play(() => {
    week = Week()
    (shoot, emeka) = (week.shoot, week.shoot.emeka)
    if is_withdrawal { shoot.sign_out(emeka) }
    late = if is_withdrawal { shoot.withdrawing(emeka) } else { shoot.signing_out(emeka) }
    go_there_and_back(week, detour)
    expect shoot.unit.producer.send(late) fails e and e.code == "changed_elsewhere"
    expect (shoot.day_stage(emeka) == :signed_out) == is_withdrawal

    if is_withdrawal {
      shoot.unit.producer.send(shoot.withdrawing(emeka))
    } else {
      shoot.sign_out(emeka)
    }
  })
}

test "neither press is refused for a change to someone else" {
  play(() => {
    week = Week()
    (shoot, producer) = (week.shoot, week.shoot.unit.producer)
    late = shoot.signing_out(shoot.ngozi)
    for detour in [Detour.added_line, :release, :sign_out] { go_there_and_back(week, detour) }
    producer.send(late)

    withdrawal = shoot.withdrawing(shoot.ngozi)
    shoot.sign_out(shoot.emeka)
    shoot.redate(13, 14)
    producer.send(withdrawal)
  })
}

test "nobody is signed out from a screen that had other carried-over lines, or another next date" {
  play(() => {
    week = Week()
    shoot = week.shoot
    shoot.put_on(13, [shoot.scene])
    late = shoot.signing_out(shoot.ngozi)
    if each(false, true) { shoot.redate(13, 14) } else { shoot.unit.set_lost(shoot.blue, true) }
    expect shoot.unit.producer.send(late) fails e and e.code == "changed_elsewhere"
    shoot.sign_out(shoot.ngozi)
  })
}
