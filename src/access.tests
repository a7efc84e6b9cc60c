import server/access_test { Customer }
import server/scenarios { anonymous }
import server/two_worlds
import ./account { signed_in }
import ./main { play }
import ./people { invited }

// Everyone works on the same film, so this is about roles. It finds each export by itself, and
// fails if a role can use one that isn't listed for it below.
test "each role is refused whatever isn't theirs" with scenarios {
  set_time_limit(5m)
  access_test.run(play, set_up_users, [:shared("/*")])
}

// This plays a scene twice, changing only a secret, and fails if any route then sends an outsider
// something different.
test "only the producer can tell what someone's email address is" with scenarios {
  set_time_limit(5m)
  two_worlds.run(play, worlds => {
    (producer, (bo, _)) = (signed_in("producer"), invited("bo", :director))
    _ = worlds.secretly_either(
      owner: producer,
      outsiders: [bo, anonymous()],
      () => producer.post_call(Server.people.invite("Ann", "ann@example.com", :crew)),
      () => producer.post_call(Server.people.invite("Ann", "amy@example.com", :crew)),
    )
  })
}

// Each list names what a role may use after `except`, so a route that's added later is refused too.
const closed_to_actors = """
  /_calls/* except /_calls/account/* /_calls/reset/* /_calls/session /_calls/sign_out
  /_calls/board/home
  """

const closed_to_crew = """
  {closed_to_actors} /_calls/cast/list /_calls/scenes/list /_calls/scenes/one
  /_calls/lines/of_scene /_calls/drives/* /_calls/takes/* /_calls/take_cards/*
  /_calls/judging/queue /_calls/judging/needed_count /_calls/copies/* /_calls/releases/one
  /_calls/own_part/links /_calls/parts/* /_calls/warnings/* /_calls/take_log/* /_calls/activity/* /_calls/title/get
  """

// This is called twice, on one server. If the test can't make an export work, it prints a line to
// add here.
fn set_up_users(name: Str) -> Customer {
  (actor, _) = invited("actor-{name}")
  (crew, _) = invited("crew-{name}", :crew)
  (signed_out, _) = invited("old-{name}", :crew)
  expect signed_out.post("/_calls/sign_out", "").status() == 204
  Customer {
    people: [signed_in("producer"), copy crew, copy actor],
    refused: [
      (signed_out, "/_calls/account/me"),
      (actor, closed_to_actors),
      (crew, closed_to_crew),
    ],
  }
}
