import calls { Edit, ExportCall, Seen }
import server/access_test { Customer }
import server/scenarios { anonymous, TestClient }
import server/two_worlds
import ./account { signed_in }
import ./main { play }
import ./on_set { Shoot, Unit }
import ./people { invited }
import ./scenes
import ./pasting
import ./lines
import ./cast

with scenarios

// Everyone works on the same film, so this is about roles. It finds each export by itself, and
// fails if a role can use one that isn't listed for it below.
test "each role is refused whatever isn't theirs" {
  set_time_limit(10m)
  access_test.run(play, set_up_users, [:shared("/*")])
}

// Each list names what a role may use after `except`, so a route that's added later is refused too.
const closed_to_actors = """
  /_calls/* except /_calls/account/* /_calls/reset/* /_calls/session /_calls/sign_out
  /_calls/board/home
  """

const closed_to_crew = """
  {closed_to_actors} /_calls/title/get /_calls/cast/list /_calls/own_part/links /_calls/parts/*
  /_calls/scenes/list /_calls/scenes/one /_calls/lines/of_scene /_calls/releases/one
  /_calls/drives/* /_calls/takes/* /_calls/copies/* /_calls/take_cards/* /_calls/take_log/*
  /_calls/judging/queue /_calls/judging/needed_count /_calls/warnings/* /_calls/activity/*
  /_calls/board/called_back_count
  """

const closed_to_directors = "{closed_to_crew} /_calls/judging/judge"

// This is called twice, on one server. If the test can't make an export work, it prints a line to
// add here.
fn set_up_users(name: Str) -> Customer {
  unit = Unit {
    producer: signed_in("producer"),
    director: invited("director-{name}", :director).0,
    crew: invited("crew-{name}", :crew).0,
  }

  shoot = shoot_for(unit, name)
  actor = linked_actor(shoot, "actor-{name}")
  (signed_out, _) = invited("old-{name}", :crew)
  expect signed_out.post("/_calls/sign_out", "").status() == 204
  Customer {
    people: [unit.producer, unit.director, unit.crew, copy actor],
    refused: [
      (signed_out, "/_calls/account/me"),
      (actor, closed_to_actors),
      (unit.crew, closed_to_crew),
      (unit.director, closed_to_directors),
      (unit.producer, "/_calls/judging/judge"),
    ],
  }
}

fn shoot_for(unit: Unit, name: Str) -> Shoot {
  number = name.first_bytes(8).upper_ascii()
  scene = unit.add_scene(number)
  details = scenes.Details { number, heading: "" }
  change = Edit.of(details, scenes.Details { number, heading: "INT. {name}" })
  _ = unit.producer.send(Server.scenes.update(scene, change))

  (ngozi, emeka) = (unit.add_actor("Ngozi {name}"), unit.add_actor("Emeka {name}"))
  unit.producer.send(Server.pasting.add(scene, "Ngozi {name}: Hello\nEmeka {name}: Hi, {name}"))
  (red, blue) = (unit.add_drive("Red {name}"), unit.add_drive("Blue {name}"))
  shoot = Shoot { unit, scene, ngozi, emeka, red, blue }
  _ = (shoot.cover([1, 2]), shoot.log([1], [red]))
  shoot.sign(emeka)

  extra = shoot.release(unit.add_actor("Extra {name}")).terms.actor
  unit.producer.send(Server.cast.remove(Seen.of(extra)))
  shoot
}

// Returns a client for an account that's linked to Ngozi.
fn linked_actor(shoot: Shoot, name: Str) -> TestClient {
  (actor, id) = invited(name)
  shoot.unit.producer.send(Server.own_part.link(id, shoot.ngozi))
  actor
}

// ## Secrets
// Each of these plays a scene twice, changing only a secret, and fails if any route then sends an
// outsider something different.

test "an actor can't tell why the director rejected their take" {
  set_time_limit(10m)
  two_worlds.run(play, worlds => {
    shoot = Shoot()
    (ngozi, take_id) = (linked_actor(shoot, "ngozi"), shoot.log([1], []))
    flat = shoot.judging(take_id, :picture, :rejected, reason: "Flat")
    dark = shoot.judging(take_id, :picture, :rejected, reason: "Dark")
    either(edit worlds, shoot.unit.director, ngozi, flat, dark)
  })
}

test "an actor can't tell what another actor says" {
  set_time_limit(10m)
  two_worlds.run(play, worlds => {
    shoot = Shoot()
    guilty = Server.lines.add(shoot.scene, shoot.emeka, "4", "I killed him.")
    innocent = Server.lines.add(shoot.scene, shoot.emeka, "4", "I was at home.")
    either(edit worlds, shoot.unit.producer, linked_actor(shoot, "ngozi"), guilty, innocent)
  })
}

test "only the producer can tell what someone's email address is" {
  set_time_limit(10m)
  two_worlds.run(play, worlds => {
    ann = Server.people.invite("Ann", "ann@example.com", :crew)
    amy = Server.people.invite("Ann", "amy@example.com", :crew)
    either(edit worlds, signed_in("producer"), invited("bo", :director).0, ann, amy)
  })
}

fn either(
  edit worlds: two_worlds.Worlds,
  owner: TestClient,
  outsider: TestClient,
  first: ExportCall<()>,
  second: ExportCall<()>,
) {
  _ = worlds.secretly_either(
    owner: owner,
    outsiders: [outsider, anonymous()],
    () => owner.post_call(first),
    () => owner.post_call(second),
  )
}
