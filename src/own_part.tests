import calls { Seen }
import test_tabs { BrowserTab, css }
import server/scenarios { becomes_true, wait }
import ./cut_off { cut_off, dismiss_notices, Outage, reconnect }
import ./main { play }
import ./on_set { Shoot, one_take }
import ./people { invited }
import ./board

with scenarios

test "an actor sees their own lines once they're linked, and when they can go" with test_tabs {
  play(() => {
    shoot = Shoot()
    _ = shoot.cover([1, 2])
    tab = invited("ngozi").0.open_tab("/")
    expect tab.has_text(css("main"), "once the producer links your account")
      and tab.count(css("nav a")) == 0

    office = shoot.unit.producer.open_tab("/people")
    for step in ["Who ngozi is in the cast", "Ngozi, as Amara"] { office.click(step) }
    expect becomes_true(5s, () => tab.is_visible("The crew still needs 1 of your 2 lines."))
    expect tab.texts(css("[aria-label='Not covered yet'] b")) == ["Scene 4, line 3"]
    expect tab.is_visible("Who is there?") and not tab.received_text().contains("only me")

    last = shoot.cover([3])
    expect becomes_true(5s, () => tab.has_text(css(".answer"), "Wait for the producer to sign"))
    shoot.sign(shoot.ngozi)
    expect becomes_true(5s, () => tab.is_visible("You're clear to go home"))
    shoot.judge(last, :picture, :rejected)
    expect becomes_true(5s, () => tab.is_visible("Please don't leave yet"))

    tab.visit("/scenes/{shoot.scene}")
    expect tab.is_visible("That's only for the crew. Your own lines are on the first screen.")
  })
}

test "an actor can't link themselves, and loses a link that's undone or whose actor is removed" {
  play(() => {
    shoot = Shoot()
    ((actor, id), producer) = (invited("musa"), shoot.unit.producer)
    expect actor.send(Server.own_part.link(id, shoot.ngozi)) fails e and e.kind is :forbidden

    producer.send(Server.own_part.link(id, shoot.ngozi))
    producer.send(Server.own_part.link(id, none))
    expect actor.send(Server.board.home()) == :own(none)

    musa = shoot.unit.add_actor("Musa")
    producer.send(Server.own_part.link(id, musa))
    producer.send(Server.cast.remove(Seen.of(shoot.release(musa).terms.actor)))
    expect actor.send(Server.board.home()) == :own(none)
  })
}

test "an account is only linked to someone in the cast, and stays so when another is removed" {
  play(() => {
    shoot = Shoot()
    ((_, id), producer) = (invited("ngozi"), shoot.unit.producer)
    producer.send(Server.own_part.link(id, shoot.ngozi))
    extra = shoot.release(shoot.unit.add_actor("Musa")).terms.actor
    producer.send(Server.cast.remove(Seen.of(extra)))
    expect producer.send(Server.own_part.link(id, extra.id)) fails e and e.kind is :not_found
    expect producer.send(Server.own_part.links()) == [Link { user_id: id, actor_id: shoot.ngozi }]
  })
}

test "an actor's line isn't in the can while either half is missing" with test_tabs {
  play(() => {
    shoot = Shoot()
    actor = shoot.account_of("emeka", shoot.emeka)
    shoot.judge(shoot.cover([2]), each(:picture, :sound), :rejected)
    tab = actor.open_tab("/")
    expect tab.texts(css("[aria-label='Not covered yet'] b")) == ["Scene 4, line 2"]
    expect not tab.is_visible("In the can")
  })
}

test "looking through the cast with the arrow keys links the account to nobody" with test_tabs {
  play(() => {
    shoot = Shoot()
    _ = shoot.cover([2])
    shoot.sign(shoot.emeka)
    phone = invited("ngozi").0.open_tab("/")
    office = shoot.unit.producer.open_tab("/people")
    office.press_in("Who ngozi is in the cast", "down")
    wait(5s)
    expect not phone.is_visible("You're clear to go home")

    for key in ["down", "down", "enter"] { office.press(key) }
    expect becomes_true(5s, () => phone.is_visible("The crew still needs 2 of your 2 lines."))
    expect not phone.received_text().contains("only me")

    for step in ["Who ngozi is in the cast", "Not linked to the cast"] { office.click(step) }
    expect becomes_true(5s, () => phone.has_text(css("main"), "once the producer links"))
  })
}

// ## A phone that's cut off

// Returns Ngozi's phone, which says that she can go, and the take that her release rests on.
fn released_phone() -> (Shoot, BrowserTab, Text) {
  (shoot, take_id) = one_take()
  actor = shoot.account_of("ngozi", shoot.ngozi)
  shoot.add_copy(take_id, shoot.blue)
  shoot.sign(shoot.ngozi)
  phone = actor.open_tab("/")
  expect phone.is_visible("You're clear to go home")
  (shoot, phone, take_id)
}

fn says_it_cannot_check(phone: BrowserTab) -> Bool {
  shown = phone.screen().lower_ascii()
  shown.contains("can't check")
    and shown.contains("ask the producer before you leave")
    and not shown.contains("clear to go")
    and not shown.contains("was signed")
    and not shown.contains("in the can")
    and phone.count(css(".released")) == 0
}

test "a phone that's cut off says that it can't check, until it's back" with test_tabs {
  play(() => {
    (shoot, phone, take_id) = released_phone()
    phone.set_network(:offline)
    shoot.judge(take_id, :sound, :rejected)
    expect becomes_true(10s, () => says_it_cannot_check(phone))
    phone.set_network(:ok)
    expect becomes_true(10s, () => phone.is_visible("Please don't leave yet"))
  })
}

type Fidget = dismisses | dismisses_elsewhere | locks_phone | opens_menu

test "nothing that an actor does in an outage brings back “clear to go home”" with test_tabs {
  set_time_limit(5m)
  (outage, fidget) = (each(Outage.all), each(Fidget.all))
  play(() => {
    (shoot, phone, take_id) = released_phone()
    if fidget is :dismisses_elsewhere {
      for step in ["Your account and more", "Your account"] { phone.click(step) }
    }

    cut_off(phone, outage)
    if not outage.is_the_servers() { shoot.judge(take_id, :sound, :rejected) }
    wait(10s)
    dismiss_notices(phone)
    if fidget is :dismisses_elsewhere { phone.back() }
    if fidget is :opens_menu { phone.click("Your account and more") }
    if fidget is :locks_phone {
      phone.hide()
      wait(1m)
      phone.show()
    }

    expect not becomes_true(15s, () => not says_it_cannot_check(phone))
    reconnect(phone, outage)
    if outage.is_the_servers() {
      expect becomes_true(15s, () => phone.is_visible("You're clear to go home"))
    } else {
      expect not becomes_true(15s, () => phone.is_visible("You're clear to go home"))
      expect phone.is_visible("Please don't leave yet")
    }
  })
}

test "a signal that comes back isn't enough, until the server has answered" with test_tabs {
  play(() => {
    (_, phone, _) = released_phone()
    cut_off(phone, :signal_but_no_data)
    expect not becomes_true(10s, () => not says_it_cannot_check(phone))
  })
}

test "Back doesn't bring back an old answer, even for a moment" with test_tabs {
  set_time_limit(2m)
  outage = each(Outage.all)
  play(() => {
    (_, phone, _) = released_phone()
    for step in ["Your account and more", "Your account"] { phone.click(step) }
    cut_off(phone, outage)
    always(
      () => not phone.is_visible("You're clear to go home"),
      () => {
        phone.back()
        wait(10s)
      },
    )

    expect says_it_cannot_check(phone)
  })
}
