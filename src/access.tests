import calls { Edit, Seen }
import server/access_test { Customer }
import server/scenarios { anonymous, Reply, TestClient }
import server/two_worlds
import ./account { signed_in }
import ./main { play }
import ./on_set { january, Shoot, Unit }
import ./people { invited }
import ./scenes
import ./pasting
import ./lines
import ./cast
import ./title
import ./warnings
import ./week { Week }

with scenarios

// Everyone works on the same film, so this is about roles. It finds each export by itself, and
// fails if a role can use one that isn't listed for it below.
test "each role is refused whatever isn't theirs" {
  set_time_limit(10m)
  access_test.run(play, set_up_users, [:shared("/*")])
}

// Each list names what a role may use after `except`, so a route that's added later is refused too.
const closed_to_actors = """
  /_calls/* except /_calls/account/* /_calls/reset/* /_calls/session /_calls/sign_out
  /_calls/board/home
  """

const closed_to_crew = """
  {closed_to_actors} /_calls/title/get /_calls/cast/list /_calls/own_part/links /_calls/parts/*
  /_calls/scenes/list /_calls/scenes/one /_calls/lines/of_scene /_calls/releases/one
  /_calls/drives/* /_calls/takes/* /_calls/copies/* /_calls/take_cards/* /_calls/take_log/*
  /_calls/judging/queue /_calls/judging/needed_count /_calls/warnings/* /_calls/activity/*
  /_calls/board/called_back_count /_calls/schedule/calendar /_calls/day_sheets/all /_calls/sign_outs/one
  """

const closed_to_directors = "{closed_to_crew} /_calls/judging/judge"

// This is called twice, on one server. If the test can't make an export work, it prints a line to
// add here.
fn set_up_users(name: Str) -> Customer {
  unit = Unit {
    producer: signed_in("producer"),
    director: invited("director-{name}", :director).0,
    crew: invited("crew-{name}", :crew).0,
  }

  shoot = shoot_for(unit, name)
  actor = shoot.account_of("actor-{name}", shoot.ngozi)
  (signed_out, _) = invited("old-{name}", :crew)
  expect signed_out.post("/_calls/sign_out", "").status() == 204
  Customer {
    people: [unit.producer, unit.director, unit.crew, copy actor],
    refused: [
      (signed_out, "/_calls/account/me"),
      (actor, closed_to_actors),
      (unit.crew, closed_to_crew),
      (unit.director, closed_to_directors),
      (unit.producer, "/_calls/judging/judge"),
    ],
  }
}

fn shoot_for(unit: Unit, name: Str) -> Shoot {
  number = name.first_bytes(8).upper_ascii()
  scene = unit.add_scene(number)
  details = scenes.Details { number, heading: "" }
  change = Edit.of(details, scenes.Details { number, heading: "INT. {name}" })
  _ = unit.producer.send(Server.scenes.update(scene, change))

  (ngozi, emeka) = (unit.add_actor("Ngozi {name}"), unit.add_actor("Emeka {name}"))
  unit.producer.send(Server.pasting.add(scene, "Ngozi {name}: Hello\nEmeka {name}: Hi, {name}"))
  (red, blue) = (unit.add_drive("Red {name}"), unit.add_drive("Blue {name}"))
  for is_lost in [true, false] { unit.set_lost(blue, is_lost) }
  shoot = Shoot { unit, scene, ngozi, emeka, red, blue }
  _ = (shoot.cover([1, 2]), shoot.log([1], [red]))
  shoot.sign(emeka)
  day = shoot.calendar().days.size + 1
  shoot.add_day(day, scene_ids: [scene])
  shoot.make_current(day)
  shoot.sign_out(ngozi)
  unit.producer.send(shoot.withdrawing_sign_out(ngozi))

  extra = shoot.release(unit.add_actor("Extra {name}")).terms.actor
  unit.producer.send(Server.cast.remove(Seen.of(extra)))
  shoot
}

// ## Secrets
// Each of these plays a scene twice, changing only a secret, and fails if any route then sends an
// outsider something different.

test "an actor can't tell why the director rejected their take" {
  set_time_limit(10m)
  two_worlds.run(play, worlds => {
    shoot = Shoot()
    (ngozi, take_id) = (shoot.account_of("ngozi", shoot.ngozi), shoot.cover([1, 3]))
    shoot.sign(shoot.ngozi)
    director = shoot.unit.director
    flat = shoot.judging(take_id, :picture, :rejected, reason: "Flat")
    dark = shoot.judging(take_id, :picture, :rejected, reason: "Too dark")
    pry(
      edit worlds,
      shoot,
      director,
      ngozi,
      () => director.post_call(flat),
      () => director.post_call(dark),
    )
  })
}

test "an actor can't tell what another actor says" {
  set_time_limit(10m)
  two_worlds.run(play, worlds => {
    shoot = Shoot()
    (ngozi, _) = (shoot.account_of("ngozi", shoot.ngozi), shoot.cover([1, 3]))
    pry(
      edit worlds,
      shoot,
      shoot.unit.producer,
      ngozi,
      () => give_emeka(shoot, "I killed him."),
      () => give_emeka(shoot, "I was at home all night."),
    )
  })
}

test "an actor can't tell when someone else is called, or whether they're signed out" {
  set_time_limit(10m)
  two_worlds.run(play, worlds => {
    week = Week()
    shoot = week.shoot
    ngozi = shoot.account_of("ngozi", shoot.ngozi)
    shoot.sign_out(shoot.ngozi)
    pry(
      edit worlds,
      shoot,
      shoot.unit.producer,
      ngozi,
      () => shoot.unit.producer.post_call(shoot.signing_out(week.bisi)),
      () => {
        shoot.redate(12, 25)
        shoot.put_on(13, [week.nine])
        shoot.unit.producer.post_call(Server.schedule.add(january(12)))
      },
    )
  })
}

// Takes the words through each mutation that handles them: they're added, pasted, written over
// another line, corrected and cut.
fn give_emeka(shoot: Shoot, words: Str) -> Reply {
  (unit, producer) = (shoot.unit, shoot.unit.producer)
  unit.add_lines(shoot.scene, shoot.emeka, "4", words: words)
  producer.send(Server.pasting.add(shoot.scene, "Emeka: {words}"))
  for is_correction in [false, true] {
    shoot.edit_line(2, is_correction, line => line.words = "{line.words} {words}")
  }

  producer.post_call(shoot.cutting(5))
}

test "only the producer can tell what someone's email address is" {
  set_time_limit(10m)
  two_worlds.run(play, worlds => {
    shoot = Shoot()
    (producer, _) = (shoot.unit.producer, shoot.cover([1, 3]))
    pry(
      edit worlds,
      shoot,
      producer,
      shoot.unit.director,
      () => manage_ann(shoot, "ann@example.com"),
      () => manage_ann(shoot, "amy@example.com"),
    )
  })
}

// Takes an account through each change that the activity tells of, and leaves it invited.
fn manage_ann(shoot: Shoot, email: Str) -> Reply {
  (producer, inviting) = (shoot.unit.producer, Server.people.invite("Ann", email, :crew))
  producer.send(inviting)
  id = copy (producer.send(Server.people.list()).first_where(it => it.email == email) else never).id
  producer.send(Server.people.set_role(id, :actor))
  producer.send(Server.own_part.link(id, shoot.ngozi))
  for is_disabled in [true, false] { producer.send(Server.people.set_disabled(id, is_disabled)) }
  producer.send(Server.people.withdraw(id))
  producer.post_call(inviting)
}

// The owner does one of two things, and the outsiders then try to find out which.
fn pry(
  edit worlds: two_worlds.Worlds,
  shoot: Shoot,
  owner: TestClient,
  outsider: TestClient,
  first: fn() -> Reply,
  second: fn() -> Reply,
) {
  outsiders = [outsider, anonymous()]
  shoot.add_day(1)
  reply = worlds.secretly_either(owner: owner, outsiders: outsiders, first, second)
  expect reply.status() < 300
  for person in outsiders { send_awkward_calls(shoot, person) }
}

// two_worlds can't make up arguments that work for these, so they're taken from the crew's screens.
fn send_awkward_calls(shoot: Shoot, outsider: TestClient) {
  crew = shoot.unit.crew
  covering_id = copy crew.send(Server.take_cards.of_scene(shoot.scene))[0].id
  _ = outsider.post_call(Server.warnings.reopened_by(:verdict(covering_id, :picture)))
  _ = outsider.post_call(shoot.deleting(shoot.log([2], [])))

  heading = crew.send(Server.scenes.one(shoot.scene)).details
  renumbered = scenes.Details { ..heading, number: "5" }
  _ = outsider.post_call(Server.scenes.update(shoot.scene, Edit.of(heading, renumbered)))
  _ = outsider.post_call(Server.title.set(Edit.of("", "Go-Slow")))
  _ = outsider.post_call(Server.pasting.add(shoot.scene, "Emeka: I killed him."))

  // If a guess at the words got another refusal when it was right, that would give them away.
  line = copy shoot.unit.lines_of(shoot.scene).last() else never
  guess = lines.Details { ..line.details, words: "I killed him." }
  _ = outsider.post_call(Server.lines.update(line.id, Edit.of(guess, guess), false))

  day = shoot.calendar().days.first() else never
  _ = outsider.post_call(Server.schedule.redate(day.id, Edit.of(day.date, january(20))))

  _ = outsider.post_call(Server.releases.sign(shoot.terms(shoot.ngozi)))
  _ = outsider.post_call(Server.releases.withdraw(shoot.terms(shoot.ngozi)))
  _ = outsider.post_call(shoot.signing_out(shoot.emeka))
  _ = outsider.post_call(shoot.withdrawing_sign_out(shoot.emeka))
}
