import server/scenarios
import ./main { play }
import ./on_set { Shoot }
import ./copies

with scenarios

test "a release can be signed once every line is accepted and on two drives, and no sooner" {
  play(() => {
    shoot = Shoot()
    refusal = "Ngozi can't go yet, because a line of theirs isn't covered."
    _ = shoot.cover([1, 2])
    last = shoot.log([3], [shoot.red])
    shoot.judge(last, :picture, :accepted)
    expect shoot.sign(shoot.ngozi) fails e and e.message == refusal
    shoot.judge(last, :sound, :accepted)
    expect shoot.sign(shoot.ngozi) fails e and e.message == refusal

    shoot.add_copy(last, shoot.blue)
    expect shoot.stages() == (:ready, :ready)
    shoot.sign(shoot.ngozi)
    expect shoot.stages() == (:released, :ready)
    expect shoot.sign(shoot.ngozi) fails e and e.message.contains("already been signed")
  })
}

test "an actor whose lines haven't been listed can't be released" {
  play(() => {
    shoot = Shoot()
    expect shoot.sign(shoot.unit.add_actor("Musa")) fails e
      and e.message == "Musa has no lines yet. List them before you sign."
  })
}

test "only the producer signs or withdraws a release" {
  play(() => {
    shoot = Shoot()
    _ = shoot.cover([1, 2, 3])
    shoot.sign(shoot.emeka)
    other = each(shoot.unit.director, shoot.unit.crew)
    refusal = "Only the producer can sign or withdraw a release."
    expect other.send(Server.releases.sign(shoot.terms(shoot.ngozi))) fails e
      and e.message == refusal
    expect other.send(Server.releases.withdraw(shoot.terms(shoot.emeka))) fails e
      and e.message == refusal
  })
}

test "a signature that arrives late doesn't undo a withdrawal" {
  play(() => {
    shoot = Shoot()
    _ = shoot.cover([2])
    late = Server.releases.sign(shoot.terms(shoot.emeka))
    shoot.sign(shoot.emeka)
    shoot.withdraw(shoot.emeka)
    expect shoot.unit.producer.send(late) fails e and e.code == "changed_elsewhere"
    expect shoot.stages() == (:needed, :ready)
  })
}

test "a release isn't signed from a screen that shows other lines than the actor has now" {
  play(() => {
    shoot = Shoot()
    _ = shoot.cover([1, 2, 3])
    behind = Server.releases.sign(shoot.terms(shoot.ngozi))
    match each(0..3) {
      0 => shoot.unit.add_lines(shoot.scene, shoot.ngozi, "4")
      1 => shoot.edit_line(1, false, line => line.words = "Go away.")
      else => shoot.edit_line(3, false, line => line.actor_id = shoot.emeka)
    }

    _ = shoot.cover(shoot.unit.lines_of(shoot.scene).map(line => Int(line.details.number)))
    expect shoot.unit.producer.send(behind) fails e and e.code == "changed_elsewhere"
    expect shoot.stages() == (:ready, :ready)
    shoot.sign(shoot.ngozi)
  })
}

test "a withdrawal that arrives late doesn't undo a newer signature" {
  play(() => {
    shoot = Shoot()
    take_id = shoot.cover([2])
    shoot.sign(shoot.emeka)
    late = Server.releases.withdraw(shoot.terms(shoot.emeka))
    shoot.judge(take_id, :sound, :rejected)
    shoot.judge(take_id, :sound, :accepted)
    shoot.sign(shoot.emeka)
    expect shoot.unit.producer.send(late) fails e and e.code == "changed_elsewhere"
    expect shoot.stages() == (:needed, :released)
  })
}

type Mishap = rejection | cleared_verdict | bad_copy | lost_drive | new_line | rewrite | recasting

// Makes the mishap happen to Ngozi, whose lines are only in this take. Returns the cause to expect.
fn cause(shoot: Shoot, take_id: Str, mishap: Mishap) -> Str {
  match mishap {
    :rejection => {
      shoot.judge(take_id, :sound, :rejected)
      "rejected the sound of take 4/1/1"
    }
    :cleared_verdict => {
      shoot.judge(take_id, :picture, none)
      "cleared the verdict on the picture of take 4/1/1"
    }
    :bad_copy => {
      shoot.unit.crew.send(Server.copies.remove(take_id, shoot.red))
      "removed the copy of take 4/1/1 on Red"
    }
    :lost_drive => {
      shoot.unit.set_lost(shoot.red, true)
      "reported the drive Red lost"
    }
    :new_line => {
      shoot.unit.add_lines(shoot.scene, shoot.ngozi, "9")
      "added line 9 to scene 4"
    }
    :rewrite => {
      shoot.edit_line(1, false, line => line.words = "Go away.")
      "rewrote line 1 of scene 4"
    }
    :recasting => {
      shoot.edit_line(2, true, line => line.actor_id = shoot.ngozi)
      "rewrote line 2 of scene 4"
    }
  }
}

// Both are released. The take that's returned has every line, and Emeka has a second one, on
// another pair of drives.
fn release_with_spare_take(shoot: Shoot) -> Text {
  master = shoot.cover([1, 2, 3])
  shoot.accept(shoot.log([2], [shoot.blue, shoot.unit.add_drive("Teal")]))
  shoot.release_both()
  master
}

test "whatever uncovers a line reopens that actor's release, says why, and leaves the others" {
  play(() => {
    shoot = Shoot()
    master = release_with_spare_take(shoot)
    expected = cause(shoot, master, Mishap.all[each(0..Mishap.all.size)])
    expect shoot.stages() == (:needed, :released)
    expect shoot.release(shoot.ngozi).steps.map(it => it.step) == [:signed, :reopened(expected)]
  })
}

test "a reopened release has to be signed again" {
  play(() => {
    shoot = Shoot()
    master = release_with_spare_take(shoot)
    shoot.judge(master, :sound, :rejected)
    shoot.judge(master, :sound, :accepted)
    expect shoot.stages() == (:ready, :released)
    shoot.sign(shoot.ngozi)
    expect shoot.release(shoot.ngozi).steps.map(it => it.byline.name) == ["Funke", "Kemi", "Funke"]
  })
}

test "correcting or renumbering a line reopens nothing" {
  play(() => {
    shoot = Shoot()
    _ = release_with_spare_take(shoot)
    shoot.edit_line(1, true, line => line.words = "Who's there?")
    shoot.edit_line(3, false, line => line.number = 30)
    shoot.edit_line(30, false, line => line.words = "These were never typed in.")
    expect shoot.stages() == (:released, :released)
    expect shoot.edit_line(30, false, line => line.number = 2) fails e
      and e.message == "This scene already has a line 2."
  })
}
