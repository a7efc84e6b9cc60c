import calls { Edit }
import test_tabs { BrowserTab, css }
import server/scenarios { becomes_true, wait }
import ./main { play }
import ./on_set { Shoot }
import ./people { invited }

with scenarios

test "only the director judges, and not even the producer can" {
  play(() => {
    shoot = Shoot()
    id = shoot.log([1], [])
    judging =
      shoot.judging(id, :picture, each(some(Verdict.accepted), some(Verdict.rejected), none))
    for other in [shoot.unit.producer, shoot.unit.crew] {
      expect other.send(judging) fails e and e.message == "Only the director can judge takes."
    }

    expect invited("ngozi").0.send(judging) fails e and e.kind is :forbidden
    expect shoot.card(id).picture is none
  })
}

test "what wasn't recorded can't be accepted" {
  play(() => {
    shoot = Shoot()
    id = shoot.log([1], [], recording: :picture_only)
    expect shoot.judge(id, :sound, :accepted) fails e
      and e.message == "No sound was recorded for take 4/1/1."
  })
}

test "a verdict never spreads to a line that the crew adds before it lands, or after" {
  play(() => {
    shoot = Shoot()
    (id, crew) = (shoot.log([1], []), shoot.unit.crew)
    (late_verdict, one_line) = (shoot.judging(id, :picture, :accepted), shoot.card(id).details)
    with_lines = takes.Details { ..one_line, line_ids: shoot.line_ids([1, 2]) }
    two_lines = crew.send(Server.takes.correct(id, Edit.of(one_line, with_lines)))
    expect shoot.unit.director.send(late_verdict) fails e and e.code == "changed_elsewhere"

    shoot.judge(id, :picture, :accepted)
    refusal = "The director has judged this take. Ask them to clear their verdict first."
    three_lines = takes.Details { ..two_lines, line_ids: shoot.line_ids([1, 2, 3]) }
    adding = Server.takes.correct(id, Edit.of(two_lines, three_lines))
    expect crew.send(adding) fails e and e.message == refusal
    expect shoot.delete(id) fails e and e.message == refusal

    noted = takes.Details { ..two_lines, note: "Best one" }
    expect crew.send(Server.takes.correct(id, Edit.of(two_lines, noted))) == noted
    shoot.judge(id, :picture, none)
    expect crew.send(Server.takes.correct(id, Edit.of(noted, three_lines))) == three_lines
  })
}

test "an acceptance that arrives late doesn't undo a rejection" {
  play(() => {
    shoot = Shoot()
    id = shoot.log([1], [])
    late = shoot.judging(id, :sound, :accepted)
    shoot.judge(id, :sound, :rejected)
    expect shoot.unit.director.send(late) fails e and e.code == "changed_elsewhere"
  })
}

test "a reason belongs to one verdict, and goes with it" {
  play(() => {
    shoot = Shoot()
    id = shoot.log([1], [])
    shoot.judge(id, :picture, :rejected, reason: "Soft")
    shoot.judge(id, :sound, :rejected, reason: "Hum")
    expect shoot.card(id).picture?.reason == "Soft" and shoot.card(id).sound?.reason == "Hum"
    shoot.judge(id, :picture, :accepted, reason: "Soft")
    shoot.judge(id, :sound, :rejected)
    expect shoot.card(id).picture?.reason == "" and shoot.card(id).sound?.reason == ""
  })
}

test "a take is needed if a line is waiting for either half of it" {
  play(() => {
    shoot = Shoot()
    shoot.judge(shoot.cover([1]), each(:picture, :sound), :rejected)
    retake = shoot.log([1], [])
    expect shoot.unit.director.send(Server.judging.queue()).needed.cards.map(it => it.id)
      == [retake]
  })
}

test "the director works through the takes that lines are waiting for" with test_tabs {
  play(() => {
    shoot = Shoot()
    _ = (shoot.log([1, 2], []), shoot.log([1], []), shoot.log([3], [], recording: :sound_only))
    tab = shoot.unit.director.open_tab("/review")
    (needed, spare) =
      (css("[aria-label='Needed takes'] .slate"), css("[aria-label='Spare takes'] .slate"))
    expect tab.texts(needed) == ["4/1/1", "4/1/2", "4/1/3"]
      and tab.texts(css("nav .count")) == ["3"]
    expect not tab.is_visible("Accept the picture of 4/1/3")

    tab.click("Accept the picture of 4/1/1")
    tab.click("Accept the sound of 4/1/1")
    expect tab.texts(needed) == ["4/1/3"] and tab.texts(spare) == ["4/1/2"]
    expect tab.texts(css("nav .count")) == ["1"]

    for step in ["Reject the sound of 4/1/3", "Reject it"] { tab.click(step) }
    expect tab.is_visible("No line is waiting for a verdict.")
  })
}

test "the crew sees a rejection and its reason, until the director clears it" with test_tabs {
  play(() => {
    shoot = Shoot()
    address = "/takes/{shoot.log([1], [])}"
    (director, crew) = (shoot.unit.director.open_tab(address), shoot.unit.crew.open_tab(address))
    director.click("Accept the picture of 4/1/1")
    director.click("Reject the sound of 4/1/1")
    director.type(css("[name=reason]"), "Generator hum")
    director.click("Reject it")
    expect becomes_true(5s, () => crew.is_visible("“Generator hum” – Kemi"))
    expect crew.texts(css(".track .badge")) == ["Accepted", "Rejected"]
    expect crew.texts(css(".progress")) == ["To back up", "To shoot"]
    expect not crew.is_visible("Accept the sound of 4/1/1")

    for step in ["Reject the sound of 4/1/1", "Clear it"] { director.click(step) }
    expect becomes_true(5s, () => crew.texts(css(".track .badge")) == ["Accepted", "Not judged"])
    expect crew.count(css(".reason")) == 0
  })
}

test "a long queue shows its oldest takes, and says how many there are" with test_tabs {
  play(() => {
    shoot = Shoot()
    for _ in 0..26 { _ = shoot.log([1], []) }
    tab = shoot.unit.director.open_tab("/review")
    expect tab.texts(css(".slate")).last() == "4/1/24" and tab.texts(css("nav .count")) == ["26"]
    expect tab.is_visible("These are the oldest 24 of 26.")
  })
}

// ## Takes that move under a finger

// Aims at a button, and taps that spot just after `move` has changed the takes on the screen.
fn tap_as_takes_move(tab: BrowserTab, button: Str, move: fn()) {
  tab.resize(390, 2000)
  wait(5s)
  (spot, shown) = (tab.bounding_box(button), tab.texts(css(".take .slate")))
  move()
  expect becomes_true(5s, () => tab.texts(css(".take .slate")) != shown)
  wait(400ms)
  tab.finger_down(css("body"), spot.x + spot.width / 2.0, spot.y + spot.height / 2.0)
  tab.finger_up()
  wait(2s)
}

test "a take that's logged as the director taps Accept on another isn't accepted" with test_tabs {
  play(() => {
    shoot = Shoot()
    _ = shoot.log([1], [])
    tab = shoot.unit.director.open_tab("/scenes/{shoot.scene}")
    tap_as_takes_move(tab, "Accept the sound of 4/1/1", () => _ = shoot.log([2], []))
    expect shoot.unit.crew.send(Server.take_cards.of_scene(shoot.scene))[1].sound is none
  })
}

type Shuffle = logged | deleted | judged | made_spare

test "a tap that's aimed at one take never accepts another, whatever moves them" with test_tabs {
  set_time_limit(5m)
  (is_in_review, shuffle) = each(
    (false, Shuffle.logged),
    (false, Shuffle.deleted),
    (true, Shuffle.deleted),
    (true, Shuffle.judged),
    (true, Shuffle.made_spare),
  )

  play(() => {
    shoot = Shoot()
    (first, second, third) = (shoot.log([1], []), shoot.log([2], []), shoot.log([3], []))
    address = if is_in_review { "/review" } else { "/scenes/{shoot.scene}" }
    tab = shoot.unit.director.open_tab(address)
    var others = verdicts_but_on(shoot, second)
    tap_as_takes_move(tab, "Accept the sound of 4/1/2", () => {
      match shuffle {
        :logged => _ = shoot.log([1], [])
        :deleted => shoot.delete(if is_in_review { first } else { third })
        :judged => shoot.accept(first)
        :made_spare => shoot.accept(shoot.log([1], []))
      }

      others = verdicts_but_on(shoot, second)
    })

    expect verdicts_but_on(shoot, second) == others
    tab.tap("Accept the picture of 4/1/2")
    expect becomes_true(5s, () => shoot.card(second).picture?.verdict == :accepted)
  })
}

fn verdicts_but_on(shoot: Shoot, id: Str) -> List<(Verdict?, Verdict?)> {
  cards = shoot.unit.crew.send(Server.take_cards.of_scene(shoot.scene))
  cards.filter(card => card.id != id).map(card => (card.picture?.verdict, card.sound?.verdict))
}
