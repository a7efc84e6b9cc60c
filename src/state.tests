// These tests break each rule on purpose, in the order of `State.rules`. The mutations never do, so
// nothing else would notice if one were weakened or removed. The invariants can't be broken here,
// since `add_to_change` mends them first, so release_reopening.tests and sign_outs.tests cover
// those.
import server/private_rows { Private }
import ../share/tracks { Recording, Track }
import ./cast
import ./film { accepted_take, judged, unjudged_take, unshot_film }
import ./on_set { january }

// The take "good" covers Ngozi's line, and her release is signed. Emeka's line is covered too, but
// he's not signed for. The take "new" isn't judged yet. Of the two days, Monday is current.
fn sample_state() -> State {
  var sample = State { film: unshot_film() }
  sample.film.takes.insert("good", accepted_take(["greeting"], ["red", "blue"]))
  sample.film.drives.insert("teal", film.Drive { label: "Teal", kept_by: "" })
  sample.film.takes.insert("emeka's", accepted_take(["reply"], ["red", "blue"]))
  sample.film.takes.insert("new", unjudged_take(["reply"], ["red"]))
  sample.film.signatures.insert("ngozi", stamp_of("funke"))
  sample.film.history.insert("first", event_by("funke"))
  signing = film.ReleaseChange { actor_id: "ngozi", step: :signed }
  sample.film.history.insert("signing", film.Event { ..event_by("funke"), release: signing })
  sample.names.insert("funke", "Funke")
  sample.film.former_names.insert("funke", ["Producer"])
  sample.film.days.insert("monday", day_on(11))
  sample.film.days.insert("tuesday", day_on(12))
  sample.film.current_day_id = "monday"
  sample
}

fn stamp_of(by: Str) -> film.Stamp { film.Stamp { by, at: Moment.epoch() } }

fn event_by(by: Str) -> film.Event {
  film.Event { stamp: stamp_of(by), what: "did something", release: none }
}

// Returns whether the rules let Ann make this edit, when she has this role.
fn is_allowed(role: Role, make_edit: fn(edit State)) -> Bool {
  is_allowed_from(sample_state(), role, (edit db) => make_edit(edit db))
}

// As a mutation would, this adds an entry to the history, unless the edit is about that or about a
// signature. Otherwise most edits would be refused for that alone.
fn is_allowed_from(before: State, role: Role, make_edit: fn(edit State)) -> Bool {
  passes_rules(before, role, db => {
    make_edit(edit db)
    if db.film.history.size() == before.film.history.size()
        and db.film.signatures.size() == before.film.signatures.size() {
      db.film.history.put("edit", event_by("ann"))
    }
  })
}

fn is_allowed_off_the_record(make_edit: fn(edit State)) -> Bool {
  passes_rules(sample_state(), :producer, (edit db) => make_edit(edit db))
}

// For the same reason, this begins by counting a change to each actor's lines.
fn passes_rules(before: State, role: Role, make_edit: fn(edit State)) -> Bool {
  var after = copy before, tx = saved_state.fake_tx("ann", Moment.epoch(), role.rank())
  for id in ["ngozi", "emeka"] {
    after.film.line_revisions.put(id, before.film.line_revision(id) + 1)
  }

  make_edit(edit after)
  saved_state.run_rules(before, after, edit tx)
  tx.broken_rule is none
}

fn roles_allowed(make_edit: fn(edit State)) -> List<Role> {
  Role.all.filter(role => is_allowed(role, (edit db) => make_edit(edit db)))
}

fn roles_allowed_on_take(id: Str, make_edit: fn(edit film.Take)) -> List<Role> {
  roles_allowed(db => {
    _ = db.film.takes.update(id, (edit logged) => make_edit(edit logged))
  })
}

const everyone_on_set: List<Role> = [:crew, :director, :producer]

// ## Names

test "only the producer sets someone else's name" {
  expect roles_allowed(db => db.names.put("ann", "Ann")) == Role.all
  expect roles_allowed(db => db.names.put("bo", "Bo")) == [:producer]
}

test "a name that's replaced is kept, and the history has an entry for it" {
  expect is_allowed(:producer, db => rename_funke(edit db, ["Producer", "Funke"]))
  expect not is_allowed(:producer, db => db.names.put("funke", "Kemi"))
  expect not is_allowed(:producer, db => db.names.remove("funke"))
  expect not is_allowed(:producer, db => db.film.former_names.remove("funke"))
  expect not is_allowed_off_the_record(db => rename_funke(edit db, ["Producer", "Funke"]))

  forged: List<List<Name>> = [["Producer"], ["Funke"], ["Kemi", "Funke"], ["Producer", "Kemi"]]
  for former in forged {
    expect not is_allowed(:producer, db => rename_funke(edit db, former))
  }
}

test "nobody's former names grow without limit" {
  count = each(99, 100)
  former = List.filled(count, Name("Producer"))
  var before = sample_state()
  before.film.former_names.put("funke", former)
  expect is_allowed_from(before, :producer, db => rename_funke(edit db, former + ["Funke"]))
    == (count == 99)
}

fn rename_funke(edit db: State, former_names: List<Name>) {
  db.names.put("funke", "Kemi")
  db.film.former_names.put("funke", former_names)
}

// ## The cast and the script

test "only the producer changes the cast and the script" {
  expect roles_allowed(db => db.film.title = "Go-Slow") == [:producer]
  expect roles_allowed(db => db.film.actors.remove("emeka")) == [:producer]
  expect roles_allowed(db => db.film.accounts.put("ann", "emeka")) == [:producer]
  expect roles_allowed(db => db.film.scenes.remove("market")) == [:producer]
  expect roles_allowed(db => db.film.lines.remove("reply")) == [:producer]
  expect roles_allowed(db => db.film.words.put("reply", Private("emeka", "No."))) == [:producer]
}

test "no actor is given another's name" {
  id = each("emeka", "more")
  called_musa = film.Actor { name: "Musa", character: "Amara" }
  expect roles_allowed(db => db.film.actors.put(id, called_musa)) == [:producer]
  named_again = film.Actor { name: each("Ngozi", " ngo ZI"), character: "Nurse" }
  expect roles_allowed(db => db.film.actors.put(id, named_again)).is_empty()
}

// Has the producer edit an actor, and checks that the rules would let that be saved.
fn edit_actor(edit db: State, id: Str, edited: cast.Details) {
  before = copy db
  var tx = saved_state.fake_tx("ann", Moment.epoch(), Role.producer.rank())
  _ = cast.update(edit db, edit tx, id, calls.Edit.of(cast.listed(db.film, id).details, edited))
  saved_state.run_rules(before, db, edit tx)
  expect tx.broken_rule is none
}

test "a film that already repeats a name can be edited, but gains no more repeats" {
  var db = sample_state(), tx = saved_state.fake_tx("ann", Moment.epoch(), Role.producer.rank())
  db.film.actors.insert("nurse", film.Actor { name: "Ngozi", character: "Nurse" })
  midwife = cast.Details { name: "Ngozi", character: "Midwife" }
  edit_actor(edit db, "nurse", midwife)
  expect cast.add(edit db, edit tx, midwife) fails calls.CallError(e) and e.field == "name"
  edit_actor(edit db, "nurse", cast.Details { ..midwife, name: "Ngozi B" })
  expect edit_actor(edit db, "nurse", midwife) fails calls.CallError(e) and e.field == "name"
}

test "each change to an account's link to the cast has an entry in the history" {
  var linked = sample_state()
  linked.film.accounts.put("bo", "ngozi")
  expect not passes_rules(linked, :producer, db => db.film.accounts.put("cy", "emeka"))
  expect not passes_rules(linked, :producer, db => db.film.accounts.put("bo", "emeka"))
  expect not passes_rules(linked, :producer, db => db.film.accounts.remove("bo"))
}

test "a line keeps its speaker and its scene" {
  line = sample_state().film.lines.get("reply") else never
  expect is_allowed(:producer, db => db.film.lines.put("reply", film.Line { ..line, number: 9 }))
  moved = each(film.Line { ..line, actor_id: "ngozi" }, film.Line { ..line, scene_id: "bridge" })
  expect roles_allowed(db => db.film.lines.put("reply", moved)).is_empty()
}

test "an actor's revision goes up with each change to their lines, and never goes down" {
  line = sample_state().film.lines.get("reply") else never
  (which, is_counted) = (each(0..4), each(false, true))
  expect is_counted == is_allowed(:producer, db => {
    if not is_counted { db.film.line_revisions.remove("emeka") }
    match which {
      0 => db.film.lines.put("more", film.Line { ..line, number: 9 })
      1 => db.film.lines.put("reply", film.Line { ..line, number: 9 })
      2 => db.film.lines.remove("reply")
      else => db.film.words.put("reply", Private("emeka", "No."))
    }
  })

  var counted = sample_state()
  counted.film.line_revisions.put("emeka", 2)
  expect not is_allowed_from(counted, :producer, db => db.film.line_revisions.put("emeka", 1))
}

test "each change to a line has an entry in the history" {
  expect is_allowed_off_the_record(db => db.film.title = "Go-Slow")
  expect not is_allowed_off_the_record(db => db.film.lines.remove("reply"))
  expect not is_allowed_off_the_record(db => db.film.words.put("reply", Private("emeka", "No.")))
}

test "when a line's words change and it keeps its takes, the history has both wordings" {
  (yes, no) = (Private("emeka", Words("Yes.")), Private("emeka", Words("No.")))
  var worded = sample_state()
  worded.film.words.put("reply", yes)
  rewordings: List<film.Rewording?> = [
    film.Rewording { line_id: "reply", before: yes, after: no },
    film.Rewording { line_id: "reply", before: no, after: no },
    film.Rewording { line_id: "reply", before: yes, after: yes },
    none,
  ]

  allowed = rewordings.map(rewording => passes_rules(worded, :producer, db => {
    db.film.words.put("reply", no)
    db.film.history.put("second", film.Event { ..event_by("ann"), rewording })
  }))

  expect allowed == [true, false, false, false]
}

// ## The schedule

fn day_on(day: Int) -> film.ShootingDay { film.ShootingDay { date: january(day) } }

fn make_current(edit db: State, day_id: Text?) {
  db.film.current_day_id = day_id
  db.film.day_revision += 1
}

fn change_schedule(edit db: State, which: Int) {
  match which {
    0 => db.film.days.put("friday", day_on(15))
    1 => db.film.days.put("tuesday", day_on(15))
    2 => db.film.days.remove("tuesday")
    3 => _ = db.film.scenes.update("market", scene => scene.day_ids.push("monday"))
    4 => make_current(edit db, "tuesday")
    else => make_current(edit db, none)
  }
}

test "only the producer changes the schedule, and each change has an entry in the history" {
  which = each(0..=5)
  expect roles_allowed(db => change_schedule(edit db, which)) == [:producer]
  expect not is_allowed_off_the_record(db => change_schedule(edit db, which))
}

test "no day is given another's date" {
  id = each("tuesday", "friday")
  expect roles_allowed(db => db.film.days.put(id, day_on(11))).is_empty()
}

test "the current day is in the schedule, keeps its date, and has its changes counted" {
  expect roles_allowed(db => make_current(edit db, "made up")).is_empty()
  expect roles_allowed(db => db.film.days.remove("monday")).is_empty()
  expect roles_allowed(db => db.film.days.put("monday", day_on(15))).is_empty()
  expect roles_allowed(db => db.film.current_day_id = "tuesday").is_empty()
  expect roles_allowed(db => db.film.day_revision += 1).is_empty()
}

// ## Drives

test "an actor changes no drive" {
  expect roles_allowed(db => db.film.drives.remove("lost")) == everyone_on_set
}

test "a drive is only lost or found on the record, and never as part of an edit" {
  id = each("teal", "lost")
  drive = sample_state().film.drives.get(id) else never
  reported = film.Drive { ..drive, is_lost: not drive.is_lost, revision: 1 }
  expect roles_allowed(db => db.film.drives.put(id, reported)) == everyone_on_set
  expect not is_allowed_off_the_record(db => db.film.drives.put(id, reported))
  for edited in [
    film.Drive { ..reported, label: "Gold" },
    film.Drive { ..reported, kept_by: "Bo" },
  ] {
    expect roles_allowed(db => db.film.drives.put(id, edited)).is_empty()
  }
}

test "a drive's revision goes up exactly when it's lost or found" {
  teal = sample_state().film.drives.get("teal") else never
  for edited in [film.Drive { ..teal, is_lost: true }, film.Drive { ..teal, revision: 1 }] {
    expect not is_allowed(:director, db => db.film.drives.put("teal", edited))
  }
}

test "no drive is given another's label" {
  id = each("teal", "more")
  labeled_gold = film.Drive { label: "Gold", kept_by: "" }
  expect roles_allowed(db => db.film.drives.put(id, labeled_gold)) == everyone_on_set
  labeled_again = film.Drive { label: each("Red", " r ED", "Lost"), kept_by: "" }
  expect roles_allowed(db => db.film.drives.put(id, labeled_again)).is_empty()
}

// ## Takes

test "an actor changes no take" {
  expect roles_allowed(db => db.film.takes.remove("new")) == everyone_on_set
}

test "a take is logged in the caller's own name, and keeps it" {
  by_tunde = unjudged_take([], [])
  by_ann = film.Take { ..by_tunde, logged: stamp_of("ann") }
  expect roles_allowed(db => db.film.takes.put("more", by_ann)) == everyone_on_set
  expect roles_allowed(db => db.film.takes.put("more", by_tunde)).is_empty()
  expect roles_allowed_on_take("new", logged => logged.logged = stamp_of("ann")).is_empty()
}

test "each change to a take has an entry in the history" {
  expect not is_allowed_off_the_record(db => db.film.takes.remove("new"))
}

test "a take is only copied to a drive that's listed and isn't lost" {
  id = each("lost", "made up")
  expect roles_allowed_on_take("new", logged => logged.set_copy(id, true)).is_empty()
  copied = film.Take { ..unjudged_take([], [id]), logged: stamp_of("ann") }
  expect roles_allowed(db => db.film.takes.put("more", copied)).is_empty()
}

test "only the director judges takes, and in their own name" {
  verdict = judged(each(:accepted, :rejected))
  expect roles_allowed_on_take("new", logged => logged.set_judgement(:picture, verdict))
    == [:director]
  expect roles_allowed_on_take("new", logged => logged.set_judgement(:sound, verdict))
    == [:director]
  expect roles_allowed_on_take("good", logged => logged.set_judgement(:sound, none)) == [:director]
  already_judged = film.Take { ..accepted_take([], []), logged: stamp_of("ann") }
  expect roles_allowed(db => db.film.takes.put("more", already_judged)) == [:director]
  expect roles_allowed(db => db.film.reasons.put(("new", "sound"), Private("", "Hum")))
    == [:director]

  forged = judged(:accepted, by: "bo")
  expect roles_allowed_on_take("new", logged => logged.set_judgement(:sound, forged)).is_empty()
}

test "what has been judged isn't changed or deleted" {
  expect roles_allowed_on_take("new", logged => logged.slate.line_ids.clear()) == everyone_on_set
  expect roles_allowed_on_take("good", logged => logged.set_copy("teal", true)) == everyone_on_set
  expect roles_allowed_on_take("good", logged => logged.slate.line_ids.push("reply")).is_empty()
  expect roles_allowed_on_take("good", logged => logged.scene_id = "bridge").is_empty()
  expect roles_allowed(db => db.film.takes.remove("good")).is_empty()
}

test "a single verdict of either kind protects a take, whatever it recorded" {
  recording = each(Recording.both, :picture_only, :sound_only)
  track = each(Track.picture, :sound)
  var judged_take = unjudged_take(["reply"], ["red"]), before = sample_state()
  judged_take.slate.recording = recording
  judged_take.set_judgement(track, judged(each(:accepted, :rejected)))
  before.film.takes.put("new", judged_take)

  slate = judged_take.slate
  edited_takes: List<film.Take> = [
    film.Take { ..judged_take, scene_id: "bridge" },
    film.Take { ..judged_take, slate: film.Slate { ..slate, shot: 2 } },
    film.Take { ..judged_take, slate: film.Slate { ..slate, number: 2 } },
    film.Take { ..judged_take, slate: film.Slate { ..slate, line_ids: ["greeting", "reply"] } },
    film.Take {
      ..judged_take,
      slate: film.Slate {
        ..slate,
        recording: if recording is :both { :sound_only } else { :both },
      },
    },
  ]

  for edited in edited_takes {
    expect not is_allowed_from(before, :director, db => db.film.takes.put("new", edited))
  }

  expect not is_allowed_from(before, :director, db => db.film.takes.remove("new"))
  noted = film.Take { ..judged_take, note: "Best one" }
  expect is_allowed_from(before, :crew, db => db.film.takes.put("new", noted))
}

test "a take's revision goes up exactly when its copy or its verdict changes" {
  var before = sample_state(), good = accepted_take(["greeting"], ["red", "blue"])
  for is_there in [true, false] { good.set_copy("teal", is_there) }
  before.film.takes.put("good", good)
  miscounted: List<film.Take> = [
    film.Take { ..good, picture: none },
    film.Take { ..good, sound: none },
    film.Take { ..good, sound_revision: 1 },
    film.Take { ..good, drive_ids: ["red"] },
    film.Take { ..good, drive_ids: ["red", "blue", "teal"] },
    film.Take { ..good, copy_revisions: Map() },
  ]

  for edited in miscounted {
    expect not is_allowed_from(before, :director, db => db.film.takes.put("good", edited))
  }
}

// ## Releases

// Adds an entry that says that Ann took this step.
fn record_step(edit db: State, actor_id: Str, step: film.Step) {
  release = film.ReleaseChange { actor_id, step }
  db.film.history.put("step", film.Event { ..event_by("ann"), release })
}

fn sign(edit db: State, actor_id: Str, by: Str = "ann") {
  db.film.signatures.put(actor_id, stamp_of(by))
  record_step(edit db, actor_id, :signed)
}

fn unsign_ngozi(edit db: State, step: film.Step) {
  db.film.signatures.remove("ngozi")
  record_step(edit db, "ngozi", step)
}

test "only the producer signs a release, or withdraws one whose lines are covered" {
  expect roles_allowed(db => sign(edit db, "emeka")) == [:producer]
  expect roles_allowed(db => sign(edit db, "emeka", by: "bo")).is_empty()
  expect roles_allowed(db => sign(edit db, "ngozi")).is_empty()
  expect roles_allowed(db => unsign_ngozi(edit db, :withdrawn)) == [:producer]
}

test "a change that signs a release does nothing else" {
  for extra in 0..5 {
    expect not is_allowed(:producer, db => {
      sign(edit db, "emeka")
      match extra {
        0 => {
          _ = db.film.takes.update("new", logged => logged.set_copy("blue", true))
        }
        1 => {
          _ = db.film.drives.update("red", drive => drive.kept_by = "Ann")
        }
        2 => db.film.lines.remove("greeting")
        3 => db.film.days.remove("tuesday")
        else => db.film.history.put("second", event_by("ann"))
      }
    })
  }
}

test "an actor who has no lines isn't signed for" {
  expect roles_allowed(db => sign(edit db, "musa")).is_empty()
}

test "each signing, withdrawal and reopening is in the history" {
  expect roles_allowed(db => db.film.signatures.put("emeka", stamp_of("ann"))).is_empty()
  expect roles_allowed(db => db.film.signatures.remove("ngozi")).is_empty()
  expect roles_allowed(db => {
    _ = db.film.takes.update("good", logged => logged.set_copy("red", false))
    db.film.signatures.remove("ngozi")
    db.film.history.put("second", event_by("ann"))
  }).is_empty()
}

test "the history has no signing, withdrawal or reopening that didn't happen" {
  steps: List<film.Step> = [:signed, :withdrawn, :reopened("did something")]
  for step in steps {
    for actor_id in ["ngozi", "emeka"] {
      expect roles_allowed(db => record_step(edit db, actor_id, step)).is_empty()
    }
  }

  expect roles_allowed(db => unsign_ngozi(edit db, steps[2])).is_empty()
  allowed_once_uncovered = steps.map(step => roles_allowed(db => {
    _ = db.film.takes.update("good", logged => logged.set_copy("red", false))
    unsign_ngozi(edit db, step)
  }))

  expect allowed_once_uncovered == [[], [:producer], everyone_on_set]

  // Emeka's line is uncovered here, but he had no release to reopen.
  expect not is_allowed(:producer, db => {
    _ = db.film.takes.update("emeka's", logged => logged.set_copy("red", false))
    record_step(edit db, "emeka", steps[2])
  })
}

// ## Sign-outs
// Emeka's line is covered, and he isn't released.

fn record_sign_out(edit db: State, actor_id: Str, step: film.Step) {
  sign_out = film.SignOutChange { actor_id, step }
  db.film.history.put("sign-out", film.Event { ..event_by("ann"), sign_out })
}

fn sign_out(edit db: State, actor_id: Str, by: Str = "ann") {
  db.film.sign_outs.put(actor_id, stamp_of(by))
  record_sign_out(edit db, actor_id, :signed)
}

fn end_sign_out(edit db: State, step: film.Step) {
  db.film.sign_outs.remove("emeka")
  record_sign_out(edit db, "emeka", step)
}

fn uncover_emeka(edit db: State) {
  _ = db.film.takes.update("emeka's", logged => logged.set_copy("red", false))
}

fn roles_allowed_once_signed_out(make_edit: fn(edit State)) -> List<Role> {
  var before = sample_state()
  before.film.sign_outs.put("emeka", stamp_of("funke"))
  Role.all.filter(role => is_allowed_from(before, role, (edit db) => make_edit(edit db)))
}

test "only the producer signs someone out, or ends a sign-out while nothing is due" {
  expect roles_allowed(db => sign_out(edit db, "emeka")) == [:producer]
  expect roles_allowed(db => sign_out(edit db, "emeka", by: "bo")).is_empty()
  expect roles_allowed_once_signed_out(db => end_sign_out(edit db, :withdrawn)) == [:producer]
  expect roles_allowed_once_signed_out(db => uncover_emeka(edit db)) == everyone_on_set
}

test "a change that signs someone out leaves the script, the schedule and the takes" {
  extra = each(0..3)
  expect not is_allowed(:producer, db => {
    sign_out(edit db, "emeka")
    match extra {
      0 => db.film.title = "Go-Slow"
      1 => db.film.days.remove("tuesday")
      else => db.film.takes.remove("new")
    }
  })
}

test "a sign-out is for a current day, and an unreleased actor who has lines" {
  for actor_id in ["ngozi", "musa"] {
    expect roles_allowed(db => sign_out(edit db, actor_id)).is_empty()
  }

  var between_days = sample_state()
  between_days.film.current_day_id = none
  expect not is_allowed_from(between_days, :producer, db => sign_out(edit db, "emeka"))
}

test "each sign-out, and its withdrawal or reopening, is in the history" {
  expect roles_allowed(db => db.film.sign_outs.put("emeka", stamp_of("ann"))).is_empty()
  is_due = each(false, true)
  expect roles_allowed_once_signed_out(db => {
    if is_due { uncover_emeka(edit db) }
    db.film.sign_outs.remove("emeka")
  }).is_empty()
}

test "the history has no step of a sign-out that didn't happen" {
  steps: List<film.Step> = [:signed, :withdrawn, :reopened("did something")]
  for step in steps {
    expect roles_allowed(db => record_sign_out(edit db, "emeka", step)).is_empty()
    expect roles_allowed_once_signed_out(db => record_sign_out(edit db, "emeka", step)).is_empty()
  }

  expect roles_allowed_once_signed_out(db => end_sign_out(edit db, steps[2])).is_empty()
  allowed_once_due = steps.map(step => roles_allowed_once_signed_out(db => {
    uncover_emeka(edit db)
    end_sign_out(edit db, step)
  }))

  expect allowed_once_due == [[], [:producer], everyone_on_set]
}

test "another current day ends every sign-out and flag, and a release ends its actor's" {
  is_ended = each(false, true)
  for is_release in [false, true] {
    allowed = roles_allowed_once_signed_out(db => {
      if is_release { sign(edit db, "emeka") } else { make_current(edit db, "tuesday") }
      if is_ended { db.film.sign_outs.remove("emeka") }
    })

    expect allowed.has(:producer) == is_ended
  }

  expect is_ended == is_allowed_from(flagged_state(), :producer, db => {
    make_current(edit db, "tuesday")
    if is_ended { db.film.sign_out_flags.remove("emeka") }
  })
}

fn flag_emeka(edit db: State) {
  uncover_emeka(edit db)
  db.film.sign_out_flags.put("emeka", film.SignOutFlag {
    cause: "did something",
    stamp: stamp_of("ann"),
  })
}

fn flagged_state() -> State {
  var flagged = sample_state()
  flag_emeka(edit flagged)
  flagged
}

test "only a reopened sign-out is flagged, and stays so that day while a line is due" {
  expect roles_allowed(db => flag_emeka(edit db)).is_empty()
  expect not is_allowed_from(
    flagged_state(),
    :producer,
    db => db.film.sign_out_flags.remove("emeka"),
  )
}

// ## The history

test "the history only grows, in the caller's own name" {
  expect roles_allowed(db => db.film.history.put("second", event_by("ann"))) == Role.all
  expect roles_allowed(db => db.film.history.put("second", event_by("bo"))).is_empty()
  expect roles_allowed(db => db.film.history.put("first", event_by("ann"))).is_empty()
  expect roles_allowed(db => db.film.history.remove("first")).is_empty()
}

test "nothing is stamped with another time, or with another of the caller's names" {
  own = stamp_of("ann")
  stamp = each(Stamp { ..own, at: own.at + 1h }, Stamp { ..own, renamings: 1 })
  event = film.Event { ..event_by("ann"), stamp }
  expect roles_allowed(db => db.film.history.put("second", event)).is_empty()
  verdict = film.Judgement { verdict: :accepted, stamp }
  expect roles_allowed_on_take("new", logged => logged.set_judgement(:sound, verdict)).is_empty()
  expect not is_allowed(:producer, db => {
    sign(edit db, "emeka")
    db.film.signatures.put("emeka", stamp)
  })
}
