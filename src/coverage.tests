import ./film { accepted_take, judged, unjudged_take, unshot_film }

fn coverage_with(takes: [Take]) -> (Progress, Progress) {
  var film = unshot_film()
  for i, logged in takes { film.takes.insert("take {i}", logged) }
  greeting = of_line(film, "greeting")
  (greeting.picture, greeting.sound)
}

fn accepted_on(drive_ids: List<Text>) -> Take { accepted_take(["greeting"], drive_ids) }

fn good_take() -> Take { accepted_on(["red", "blue"]) }

test "a line moves from being shot to judged, backed up and covered" {
  expect coverage_with([]) == (:to_shoot, :to_shoot)
  expect coverage_with([unjudged_take(["greeting"], ["red", "blue"])]) == (:to_judge, :to_judge)
  expect coverage_with([accepted_on([])]) == (:to_copy, :to_copy)
  expect coverage_with([accepted_on(["red"])]) == (:to_copy, :to_copy)
  expect coverage_with([good_take()]) == (:usable, :usable)
}

test "a drive doesn't count twice, or if it's lost or unknown" {
  expect coverage_with([accepted_on(["red", each("red", "lost", "green")])]) == (:to_copy, :to_copy)
}

test "two takes on one drive each aren't a backup" {
  expect coverage_with([accepted_on(["red"]), accepted_on(["blue"])]) == (:to_copy, :to_copy)
}

test "a take whose only drive is lost has to be shot again" {
  expect coverage_with([accepted_on(["lost"])]) == (:to_shoot, :to_shoot)
}

test "picture and sound may come from different takes" {
  noisy = Take { ..good_take(), sound: judged(:rejected) }
  var wild = Take { ..good_take(), picture: none }
  wild.slate.recording = :sound_only
  expect coverage_with([noisy]) == (:usable, :to_shoot)
  expect coverage_with([wild]) == (:to_shoot, :usable)
  expect coverage_with([noisy, wild]) == (:usable, :usable)
}

test "a take of another line doesn't count" {
  expect coverage_with([accepted_take(["reply"], ["red", "blue"])]) == (:to_shoot, :to_shoot)
}

test "a line is as far along as its worse half" {
  expect Coverage { picture: :usable, sound: :to_judge }.overall() == :to_judge
  expect Coverage { picture: :to_shoot, sound: :to_copy }.overall() == :to_shoot
}
