// What happens between people: races, lost replies, crashes and screens that are behind.
import calls { Edit, Seen }
import tasks
import test_tabs { css }
import server/scenarios { becomes_true, kill, start, wait }
import ./main { play }
import ./on_set { Shoot }
import ./people { invited }
import ./releases
import ./takes
import ./copies
import ./week { Week }
import ./schedule
import ./board

with scenarios

test "whichever of a signature and a rejection lands first, the actor isn't left released" {
  play(() => {
    shoot = Shoot()
    take_id = shoot.cover([2])
    (producer, director) = (shoot.unit.producer, shoot.unit.director)
    sends = [
      (producer, Server.releases.sign(shoot.terms(shoot.emeka))),
      (director, shoot.judging(take_id, :sound, :rejected)),
    ]

    first = each(0, 1)
    simulate(only: [], () => {
      _ = tasks.map_index(2, i => sends[(first + i) % 2].0.post_call(sends[(first + i) % 2].1))
    })

    expect shoot.stages() == (:needed, :needed)
    steps = shoot.release(shoot.emeka).steps.map(it => it.step)
    expect steps.is_empty() or steps == [:signed, :reopened("rejected the sound of take 4/1/1")]
  })
}

type Rival = rejection | day_removed | next_day | second_press

test "whichever of a sign-out and a rival lands first, nobody's signed out twice or wrongly" {
  (rival, first) = (each(Rival.all), each(0, 1))
  play(() => {
    week = Week()
    (shoot, producer) = (week.shoot, week.shoot.unit.producer)
    sends = [
      (producer, shoot.signing_out(shoot.ngozi)),
      match rival {
        :rejection => (shoot.unit.director, shoot.judging(week.take_id, :sound, :rejected))
        :day_removed => (producer, Server.schedule.remove(Seen.of(shoot.day(13))))
        :next_day => (producer, shoot.making_current(12))
        :second_press => (producer, shoot.signing_out(shoot.ngozi))
      },
    ]

    simulate(only: [], () => {
      _ = tasks.map_index(2, i => sends[(first + i) % 2].0.post_call(sends[(first + i) % 2].1))
    })

    signings = shoot.latest(3).count(entry => entry.contains("signed out Ngozi"))
    is_flagged = producer.send(Server.board.called_back_count()) == 1
    expect match rival {
      :rejection | :day_removed =>
        shoot.day_stage(shoot.ngozi) == :held and is_flagged == (signings == 1)
      :next_day => shoot.day_stage(shoot.ngozi) == :not_called and not is_flagged
      :second_press => shoot.day_stage(shoot.ngozi) == :signed_out and signings == 1
    }
  })
}

test "of three people who log the same take at once, exactly one succeeds" {
  play(() => {
    shoot = Shoot()
    people = [shoot.unit.crew, shoot.unit.director, shoot.unit.producer]
    details = takes.Details { shot: 1, number: 1, line_ids: shoot.line_ids([1]), note: "" }
    simulate(only: [], () => {
      replies =
        tasks.map_index(3, i => people[i].post_call(Server.takes.log(shoot.scene, details, [])))
      expect replies.map(reply => reply.status()).sorted() == [200, 400, 400]
    })
  })
}

test "two copies and a verdict that are saved at once are all kept" {
  play(() => {
    shoot = Shoot()
    take_id = shoot.log([2], [])
    shoot.judge(take_id, :picture, :accepted)
    sends = [
      (shoot.unit.crew, shoot.copying([take_id], shoot.red)),
      (shoot.unit.producer, shoot.copying([take_id], shoot.blue)),
      (shoot.unit.director, shoot.judging(take_id, :sound, :accepted)),
    ]

    simulate(only: [], () => {
      _ = tasks.map_index(3, i => sends[i].0.post_call(sends[i].1))
    })

    expect shoot.stages() == (:needed, :ready)
  })
}

test "whichever of a late copy and its removal lands first, the copy is gone" {
  play(() => {
    shoot = Shoot()
    take_id = shoot.log([2], [])
    sends = [
      (shoot.unit.crew, shoot.copying([take_id], shoot.blue)),
      (shoot.unit.producer, Server.copies.remove(take_id, shoot.blue)),
    ]

    shoot.add_copy(take_id, shoot.blue)
    first = each(0, 1)
    simulate(only: [], () => {
      _ = tasks.map_index(2, i => sends[(first + i) % 2].0.post_call(sends[(first + i) % 2].1))
    })

    expect shoot.card(take_id).drives.is_empty()
  })
}

test "a rejection and its reopening are saved together, even if the server crashes" {
  set_time_limit(5m)
  play(() => {
    shoot = Shoot()
    take_id = shoot.cover([2])
    shoot.sign(shoot.emeka)
    rejection = shoot.judging(take_id, :sound, :rejected)
    same_call = shoot.unit.director.with_header("idempotency-key", "rejection")
    _ = simulate(() => same_call.post_call(rejection))

    is_rejected = shoot.card(take_id).sound?.verdict == :rejected
    expect shoot.stages().1 == if is_rejected { :needed } else { :released }
    same_call.send(rejection)
    expect shoot.stages().1 == :needed and shoot.release(shoot.emeka).steps.size == 2
  })
}

test "a restart keeps the releases, and a rejection weeks later still reopens one" {
  play(() => {
    shoot = Shoot()
    take_id = shoot.cover([1, 2, 3])
    shoot.sign(shoot.ngozi)
    kill()
    start([])
    for _ in 0..14 {
      wait(24h)
      expect shoot.stages() == (:released, :ready)
    }

    shoot.judge(take_id, :picture, :rejected)
    expect shoot.stages() == (:needed, :needed)
  })
}

test "a director who has been replaced can't judge any more, though their verdicts stand" {
  play(() => {
    shoot = Shoot()
    (former, id) = invited("bayo", :director)
    take_id = shoot.log([2], [shoot.red, shoot.blue])
    former.send(shoot.judging(take_id, :picture, :accepted))
    shoot.unit.producer.send(Server.people.set_role(id, :crew))
    expect former.send(shoot.judging(take_id, :sound, :accepted)) fails e and e.kind is :forbidden
    shoot.judge(take_id, :sound, :accepted)
    expect shoot.stages().1 == :ready
  })
}

// ## Through the page

test "a take is logged once, whatever the network does" with test_tabs {
  play(() => {
    shoot = Shoot()
    tab = shoot.unit.crew.open_tab("/scenes/{shoot.scene}")
    for step in ["Log a take", "All"] { tab.click(step) }
    tab.set_network(each(:lost_request(1), :lost_reply(1), :repeat(5s)), only: "/_calls/takes/log")
    tab.click("Log the take")
    wait(45s)
    expect tab.texts(css(".take h3")) == ["Lines 1–3"] and tab.count(css("dialog")) == 0
  })
}

test "a director whose screen was asleep is told that the take's lines have changed"
    with test_tabs {
  play(() => {
    shoot = Shoot()
    take_id = shoot.log([1], [])
    tab = shoot.unit.director.open_tab("/review")
    tab.hide()
    logged = shoot.card(take_id).details
    corrected = takes.Details { ..logged, line_ids: shoot.line_ids([1, 2]) }
    _ = shoot.unit.crew.send(Server.takes.correct(take_id, Edit.of(logged, corrected)))
    tab.show()
    wait(2s)
    tab.click("Accept the picture of 4/1/1")
    expect tab.has_text(css("body"), "has changed since") and shoot.card(take_id).picture is none
    tab.click("Accept the picture of 4/1/1")
    expect shoot.card(take_id).picture is not none
  })
}

test "a line that's rewritten while the crew has it ticked isn't counted, and they can go on"
    with test_tabs {
  play(() => {
    shoot = Shoot()
    tab = shoot.unit.crew.open_tab("/scenes/{shoot.scene}")
    for step in ["Log a take", "Line 1", "Line 2"] { tab.click(step) }
    shoot.edit_line(1, false, line => line.words = "Go away.")
    expect becomes_true(5s, () => not tab.is_checked("Line 1"))

    wait(1s)
    tab.click("Log the take")
    expect tab.has_text(css("dialog"), "Check the lines again.")
    tab.click("Leave it out")
    tab.click("Log the take")
    expect tab.texts(css(".take h3")) == ["Line 2"]
  })
}
