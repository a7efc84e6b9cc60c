// Presses that reach the server after someone else's change.
import calls { Edit, ExportCall }
import test_tabs { css }
import server/scenarios { wait }
import ../share/tracks { Track, Verdict }
import ./activity
import ./drives
import ./main { play }
import ./on_set { Shoot, one_take }
import ./people { invited }
import ./copies

with scenarios

// What Ngozi's one line is waiting for.
fn progress(shoot: Shoot) -> Text {
  Text(shoot.unit.lines_of(shoot.scene)[0].coverage.overall().label)
}

test "a late “It's on Blue” doesn't bring back a copy that was removed" {
  play(() => {
    ((shoot, id), (femi, _)) = (one_take(), invited("Femi", :crew))
    late = shoot.copying([id], shoot.blue)
    femi.send(shoot.copying([id], shoot.blue))
    femi.send(Server.copies.remove(id, shoot.blue))
    expect shoot.unit.crew.send(late) fails e and e.message.contains("Look again")
    expect progress(shoot) == "To back up"

    shoot.add_copy(id, shoot.blue)
    expect shoot.stages().0 == :ready
  })
}

test "a late copy is saved after other changes, and is no error if it's there already" {
  play(() => {
    ((shoot, id), (femi, _)) = (one_take(), invited("Femi", :crew))
    (late, green) = (shoot.copying([id], shoot.blue), shoot.unit.add_drive("Green"))
    femi.send(shoot.copying([id], green))
    shoot.judge(id, :sound, none)
    shoot.judge(id, :sound, :accepted)
    if each(false, true) { femi.send(shoot.copying([id], shoot.blue)) }
    shoot.unit.crew.send(late)
    expect shoot.card(id).drives.map(it => Text(it.details.label)) == ["Red", "Green", "Blue"]
  })
}

test "a late “It's been found” doesn't bring back a drive that was lost again" {
  play(() => {
    ((shoot, id), (femi, _)) = (one_take(), invited("Femi", :crew))
    shoot.add_copy(id, shoot.blue)
    shoot.unit.set_lost(shoot.blue, true)
    late = shoot.unit.reporting(shoot.blue, false)
    for is_lost in [false, true] { femi.send(shoot.unit.reporting(shoot.blue, is_lost)) }
    expect shoot.unit.crew.send(late) fails e and e.message.contains("Look again")
    expect shoot.unit.drive(shoot.blue).is_lost
  })
}

test "a late Accept doesn't bring back an acceptance that was cleared" {
  play(() => {
    (shoot, id) = one_take()
    shoot.judge(id, :sound, none)
    late = shoot.judging(id, :sound, :accepted)
    shoot.judge(id, :sound, :accepted)
    shoot.judge(id, :sound, none)
    expect shoot.unit.director.send(late) fails e and e.message.contains("Look again")
    expect progress(shoot) == "To judge"
  })
}

test "if one of the ticked takes is refused, none is copied" {
  play(() => {
    shoot = Shoot()
    (ids, crew) = (List.filled_by(3, _ => shoot.log([1], [])), shoot.unit.crew)
    late = shoot.copying(ids, shoot.blue)
    shoot.add_copy(ids[1], shoot.blue)
    shoot.remove_copy(ids[1], shoot.blue)
    entries = crew.send(Server.activity.newest(none))
    expect crew.send(late) fails e
      and e.message.starts_with("The copy of 4/1/2 on Blue has changed")
    expect ids.all(id => shoot.card(id).drives.is_empty())
    expect crew.send(Server.activity.newest(none)) == entries
  })
}

test "editing a drive doesn't let a late “It's been found” through" {
  play(() => {
    (shoot, _) = one_take()
    shoot.unit.set_lost(shoot.blue, true)
    late = shoot.unit.reporting(shoot.blue, false)
    shoot.unit.set_lost(shoot.blue, false)
    details = shoot.unit.drive(shoot.blue).details
    _ = shoot.unit.crew.send(Server.drives.update(shoot.blue, Edit.of(details, details)))
    shoot.unit.set_lost(shoot.blue, true)
    expect shoot.unit.crew.send(late) fails e and e.message.contains("Look again")
  })
}

// ## Through the page

type Button = on_blue | copied_to | found | accept

// Gives the take what that button would, or takes it away.
fn set_by_hand(shoot: Shoot, id: Str, button: Button, is_given: Bool) {
  match button {
    :on_blue | :copied_to if is_given => shoot.add_copy(id, shoot.blue)
    :on_blue | :copied_to => shoot.remove_copy(id, shoot.blue)
    :found => shoot.unit.set_lost(shoot.blue, not is_given)
    :accept => shoot.judge(id, :sound, if is_given { some(:accepted) } else { none })
  }
}

test "each button's late press says to look again, and the next press is saved" with test_tabs {
  set_time_limit(5m)
  button = each(Button.all)
  play(() => {
    (shoot, id) = one_take()
    shoot.add_copy(id, shoot.blue)
    set_by_hand(shoot, id, button, false)
    (address, steps): (Text, List<Text>) = match button {
      :on_blue => ("/takes/{id}", ["Add a copy of 4/1/1", "It's on Blue"])
      :copied_to => ("/takes", ["Copied to…", "Blue"])
      :found => ("/drives", ["Change Blue", "It's been found", "Its copies are good"])
      :accept => ("/takes/{id}", ["Accept the sound of 4/1/1"])
    }

    tab = shoot.unit.director.open_tab(address)
    if button is :copied_to { tab.click("Select 4/1/1") }
    tab.set_network(:lost_request(1))  // The page sends it again two seconds later.
    for step in steps { tab.click(step) }
    for is_given in [true, false] { set_by_hand(shoot, id, button, is_given) }
    wait(10s)
    expect tab.has_text(css("body"), "Look again.") and shoot.stages().0 == :needed

    for step in steps { tab.click(step) }
    expect shoot.stages().0 == :ready
  })
}

test "a drive that's found and lost while the question is open stays lost" with test_tabs {
  play(() => {
    (shoot, _) = one_take()
    shoot.unit.set_lost(shoot.blue, true)
    tab = shoot.unit.crew.open_tab("/drives")
    for step in ["Change Blue", "It's been found"] { tab.click(step) }
    if each(false, true) { tab.hide() }
    for is_lost in [false, true] { shoot.unit.set_lost(shoot.blue, is_lost) }
    tab.show()
    wait(5s)
    tab.click("Its copies are good")
    expect tab.has_text(css("body"), "has changed since") and shoot.unit.drive(shoot.blue).is_lost
  })
}

// ## Drawn presses
// These go by every screen that there has been since the press, and count nothing.

type Index = Int where 0 <= it <= 1

// What a screen shows of one thing, or what a press asks for.
type Fact =
  | copied(take_index: Index, drive: Index, is_there: Bool)
  | lost(drive: Index, is_lost: Bool)
  | judged(take_index: Index, track: Track, verdict: Verdict?)

fn is_about_same_thing(a: Fact, b: Fact) -> Bool {
  match (a, b) {
    (:copied(i, drive, _), :copied(j, other, _)) => i == j and drive == other
    (:lost(drive, _), :lost(other, _)) => drive == other
    (:judged(i, track, _), :judged(j, other, _)) => i == j and track == other
    else => false
  }
}

// `screens` go from the one that it was pressed on to the present one.
fn should_be_saved(press: Fact, screens: [List<Fact>]) -> Bool {
  values = screens.flat_map(screen => screen.filter(it => is_about_same_thing(it, press)))
  (seen, present) = (values[0], values[values.size - 1])
  is_untouched = values.all(it => it == seen)
  match press {
    :copied(_, drive, true) =>
      screens[screens.size - 1].has(:lost(drive, false)) and (is_untouched or present == press)
    :lost(_, false) | :judged(_, _, some(:accepted)) => is_untouched

    // The rest take something away, so a change that was undone doesn't stop them. A verdict that's
    // given again is a new one, though, with its own time.
    :copied(_, _, false) => true
    :lost(_, true) => present == seen
    :judged(_, _, _) => is_untouched or (present == seen and seen is :judged(_, _, none))
  }
}

data Bench { shoot: Shoot, take_ids: [Text; 2], drive_ids: [Text; 2] }

fn Bench.screen(self) -> List<Fact> {
  var facts = List<Fact>()
  for i, id in @drive_ids { facts.push(:lost(i, @shoot.unit.drive(id).is_lost)) }
  for i, take_id in @take_ids {
    card = @shoot.card(take_id)
    facts.push(:judged(i, :picture, card.picture?.verdict))
    facts.push(:judged(i, :sound, card.sound?.verdict))
    for j, id in @drive_ids {
      facts.push(:copied(i, j, card.drives.any(it => it.id == id)))
    }
  }

  facts
}

fn Bench.pressing(self, press: Fact) -> ExportCall<()> {
  match press {
    :copied(i, drive, true) => @shoot.copying([@take_ids[i]], @drive_ids[drive])
    :copied(i, drive, false) => Server.copies.remove(@take_ids[i], @drive_ids[drive])
    :lost(drive, is_lost) => @shoot.unit.reporting(@drive_ids[drive], is_lost)
    :judged(i, track, verdict) => @shoot.judging(@take_ids[i], track, verdict)
  }
}

// Lets a press arrive, checks what it did, and returns the screen that follows.
fn Bench.deliver(self, press: Fact, call: ExportCall<()>, screens: [List<Fact>]) -> List<Fact> {
  var expected = copy screens[screens.size - 1]
  if should_be_saved(press, screens) {
    @shoot.unit.director.send(call)
    expected = expected.map(it => if is_about_same_thing(it, press) { press } else { it })
  } else {
    expect @shoot.unit.director.send(call) fails e and e.kind is :invalid
  }

  expect @screen() == expected
  expected
}

// A press is held up while others are made, and those may then be undone.
data Delay { late: Fact, meanwhile: [Fact; 6], is_undone: Bool }

test "a late press is refused just if it would put back what has changed since" (
  delays: [Delay; 6],
) {
  set_time_limit(5m)
  play(() => {
    shoot = Shoot()
    take_ids = [shoot.log([1], [shoot.red]), shoot.log([2], [])]
    bench = Bench { shoot, take_ids, drive_ids: [shoot.red, shoot.blue] }
    for Delay { late, meanwhile, is_undone } in delays {
      (drawn, held) = (bench.screen(), bench.pressing(late))
      var screens: List<List<Fact>> = [drawn], others: List<Fact> = meanwhile
      if is_undone { others.extend(drawn) }
      for press in others {
        present = copy screens[screens.size - 1]
        if present.has(press) { continue }
        screens.push(bench.deliver(press, bench.pressing(press), [present]))
      }

      _ = bench.deliver(late, held, screens)
    }
  })
}
